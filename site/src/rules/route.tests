import ./samples { follower_of }
import ./thread { Thread }

fn books_on_route(thread: Thread, finished: [Book]) -> List<Book> {
  route_for(follower_of(thread, finished)).map(leg => leg.book)
}

test "the series that was heard last comes first" {
  expect books_on_route(:detective(:teague), [:salt_ledger, :lamplighter])[..3]
    == [:wet_footprints, :whistle_in_the_fog, :bell_under_water]
  expect books_on_route(:detective(:teague), [:lamplighter, :salt_ledger, :small_catches])[..5]
    == [:bell_under_water, :pilots_widow, :low_tide, :last_ferry, :signal_at_danger]
}

test "a collection stands in for an unrecorded volume, and a detour comes last" {
  expect route_for(follower_of(:series(:night_train), [:empty_berth, :signal_at_danger])) == [
    Leg { book: :snow_on_the_line, purpose: :on_thread },
    Leg { book: :left_luggage, purpose: :stands_in_for(:snow_on_the_line) },
    Leg { book: :midnight_connection, purpose: :on_thread },
    Leg { book: :wolf_note, purpose: :clears_the_way_for(:midnight_connection) },
  ]
}

test "a detour gets a detour of its own" {
  expect detours([Leg { book: :duet_for_strangers, purpose: :on_thread }], Listener()) == [
    Leg { book: :eighty_seven_keys, purpose: :clears_the_way_for(:duet_for_strangers) },
    Leg { book: :wolf_note, purpose: :clears_the_way_for(:eighty_seven_keys) },
  ]
}

test "a collection drops out once the detective's own stories in it have been heard" {
  expect books_on_route(:detective(:baptiste), []).has(:winter_casebook)
  expect not books_on_route(:detective(:baptiste), [:small_catches]).has(:winter_casebook)
}

test "no book is on a route twice" (thread: Thread, finished: List<Book>) {
  books = books_on_route(thread, finished)
  expect Set.of(books).size == books.size
}
