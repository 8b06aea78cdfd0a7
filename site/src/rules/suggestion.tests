import ../catalog/stories { endings_told_in }

// Every book that she'd hear if she took each suggestion until there were none.
fn journey(thread: Thread, finished: [Book]) -> List<Book> {
  var history = History.of(finished), books = List<Book>()
  while suggest(thread, history) is some(next) {
    books.push(next.book)
    history.add(:book(next.book))
  }

  books
}

test "a detective is followed through every series, with the one spoiler put off to the last" {
  expect journey(:detective(:teague), [:salt_ledger]) == [
    :low_tide, :lamplighter, :wet_footprints, :small_catches, :table_for_three, :empty_berth,
    :signal_at_danger, :wolf_note, :eighty_seven_keys, :duet_for_strangers, :pilots_widow,
    :last_ferry,
  ]
}

test "a series is heard whole, by way of a collection and a detour" {
  expect journey(:series(:night_train), [])
    == [:empty_berth, :signal_at_danger, :left_luggage, :wolf_note, :midnight_connection]
}

test "when only spoilers are left, the suggestion has a warning" {
  next = suggest(:series(:harbor), History.of([:salt_ledger, :low_tide]))
  expect next?.book == :pilots_widow
  expect next?.warning is some(warning) and warning.contains("A Bell Under Water")
}

test "taking every suggestion never spoils a story that has a recording" (
  thread: Thread,
  finished: List<Book>,
) {
  var heard = Set.of(finished.flat_map(book => book.stories()))
  for track in journey(thread, finished).flat_map(book => book.stories()) {
    for told in endings_told_in(track) { expect heard.has(told) or recordings_of(told).is_empty() }
    heard.add(track)
  }
}

test "a suggestion leaves the thread only to come back to it, or to stand in for a volume" (
  thread: Thread,
  finished: List<Book>,
) {
  last = journey(thread, finished).last() else return
  on_thread = thread.books().flat_map(book => book.stories())
  expect last.stories().any(story => on_thread.has(story))
}
