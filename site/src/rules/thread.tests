import ./samples { follower_of }

// Written out by hand from the catalog, in the order of publication.
pub fn books_of(thread: Thread) -> List<Book> {
  match thread {
    :detective(:teague) => [
      :salt_ledger, :bell_under_water, :pilots_widow, :signal_at_danger, :low_tide, :lamplighter,
      :small_catches, :wet_footprints, :duet_for_strangers, :last_ferry, :table_for_three,
      :winter_casebook, :whistle_in_the_fog,
    ]
    :detective(:baptiste) => [
      :salt_ledger, :bell_under_water, :pilots_widow, :low_tide, :eighty_seven_keys, :small_catches,
      :last_ferry, :winter_casebook,
    ]
    :detective(:obi) => [
      :empty_berth, :signal_at_danger, :snow_on_the_line, :left_luggage, :midnight_connection,
      :table_for_three,
    ]
    :detective(:lark) => [
      :wolf_note, :eighty_seven_keys, :midnight_connection, :duet_for_strangers, :table_for_three,
      :winter_casebook,
    ]
    :narrator(:adeyemi) => [
      :salt_ledger, :pilots_widow, :signal_at_danger, :low_tide, :duet_for_strangers,
    ]
    :narrator(:brandt) => [:lamplighter, :small_catches, :wet_footprints, :last_ferry]
    :narrator(:sato) => [:wolf_note, :eighty_seven_keys, :duet_for_strangers, :table_for_three]
    :narrator(:varga) => [
      :empty_berth, :signal_at_danger, :left_luggage, :midnight_connection, :table_for_three,
    ]
    :series(:harbor) => [:salt_ledger, :bell_under_water, :pilots_widow, :low_tide, :last_ferry]
    :series(:constable) => [:lamplighter, :wet_footprints, :whistle_in_the_fog]
    :series(:night_train) => [
      :empty_berth, :signal_at_danger, :snow_on_the_line, :midnight_connection,
    ]
    :series(:tuner) => [:wolf_note, :eighty_seven_keys, :duet_for_strangers]
  }
}

test "each detective, narrator and series has just its own books, and all are to come at first" {
  thread = each(all_threads)
  expect thread.books() == books_of(thread)
  expect follower_of(thread, []).books_to_come() == books_of(thread)
}
