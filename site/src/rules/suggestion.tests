import ../catalog/series { Series, earlier_volumes, volumes }
import ../catalog/stories { endings_told_in }
import ./thread { all_threads }

// Every book that she'd hear if she took each suggestion until there were none.
fn journey(thread: Thread, finished: [Book]) -> List<Book> {
  var history = History.of(finished), books = List<Book>()
  while suggest(thread, history) is some(next) {
    books.push(next.book)
    history.add(:book(next.book))
  }

  books
}

test "a detective is followed through every series, with the one spoiler put off to the last" {
  expect journey(:detective(:teague), [:salt_ledger]) == [
    :low_tide, :lamplighter, :wet_footprints, :small_catches, :table_for_three, :empty_berth,
    :signal_at_danger, :wolf_note, :eighty_seven_keys, :duet_for_strangers, :pilots_widow,
    :last_ferry,
  ]
}

test "a series is heard whole, by way of a collection and a detour" {
  expect journey(:series(:night_train), [])
    == [:empty_berth, :signal_at_danger, :left_luggage, :wolf_note, :midnight_connection]
}

test "a narrator is followed through the books that she shares with another, too" {
  expect journey(:narrator(:adeyemi), []) == [
    :salt_ledger, :low_tide, :empty_berth, :signal_at_danger, :wolf_note, :eighty_seven_keys,
    :duet_for_strangers, :pilots_widow,
  ]
}

test "when only spoilers are left, the suggestion has a warning" {
  next = suggest(:series(:harbor), History.of([:salt_ledger, :low_tide]))
  expect next?.book == :pilots_widow
  expect next?.warning is some(warning) and warning.contains("A Bell Under Water")
}

test "taking every suggestion never spoils a story that has a recording" (
  thread: Thread,
  finished: List<Book>,
) {
  var heard = Set.of(finished.flat_map(book => book.stories()))
  for track in journey(thread, finished).flat_map(book => book.stories()) {
    for told in endings_told_in(track) { expect heard.has(told) or recordings_of(told).is_empty() }
    heard.add(track)
  }
}

test "a suggestion leaves the thread only to come back to it, or to stand in for a volume" (
  thread: Thread,
  finished: List<Book>,
) {
  last = journey(thread, finished).last() else return
  on_thread = thread.books().flat_map(book => book.stories())
  expect last.stories().any(story => on_thread.has(story))
}

// Whether a recording that she's on her way to would spoil this novel. It doesn't ask the route.
fn is_in_the_way(novel: Book, thread: Thread, history: History) -> Bool {
  Book.all.any(later => {
    later.is_recorded()
      and spoiled_by(later, history).has(novel.stories()[0])
      and (thread.has_more_in(later, history) or is_in_the_way(later, thread, history))
  })
}

test "whichever volumes of a series she has heard, no detour passes an earlier one that's safe" {
  (thread, shelf) = (each(all_threads), volumes(each(Series.all)))
  others = if each(false, true) { Book.all.filter(book => not shelf.has(book)) } else { [] }
  var selections: List<List<Book>> = [others]
  for volume in shelf {
    selections += selections.map(finished => finished + [volume])
  }

  for finished in selections {
    history = History.of(finished)
    next = suggest(thread, history) else continue
    if next.purpose is not :clears_the_way_for(_) { continue }
    for earlier in earlier_volumes(next.book) {
      is_safe = earlier.is_recorded() and warning_for(earlier, history) is none
      expect not (is_safe and is_in_the_way(earlier, thread, history))
    }
  }
}

test "detours in different series come as the books that they clear are due, and not by year" {
  history = History.of([
    :salt_ledger, :low_tide, :lamplighter, :wet_footprints, :small_catches, :table_for_three,
    :wolf_note,
  ])
  expect suggest(:detective(:teague), history)?.book == :eighty_seven_keys
}
