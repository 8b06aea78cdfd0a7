import ../catalog/books { recordings_of }
import ../catalog/series { Series, earlier_volumes, volumes }
import ../catalog/stories { endings_told_in }
import ./history { History }
import ./samples { follower_of }
import ./spoilers { spoiled_by }
import ./thread { Thread, all_threads }

// Every book that she'd hear if she took each suggestion until there were none.
fn journey(thread: Thread, finished: [Book], unwanted: [Book] = []) -> List<Book> {
  var listener = follower_of(thread, finished, unwanted: unwanted), books = List<Book>()
  while suggest(listener) is some(next) {
    books.push(next.leg.book)
    listener.history.add(:book(next.leg.book))
  }

  books
}

test "a detective is followed through every series, with the one spoiler put off to the last" {
  expect journey(:detective(:teague), [:salt_ledger]) == [
    :low_tide, :lamplighter, :wet_footprints, :small_catches, :table_for_three, :empty_berth,
    :signal_at_danger, :wolf_note, :eighty_seven_keys, :duet_for_strangers, :pilots_widow,
    :last_ferry,
  ]
}

test "a series is heard whole, by way of a collection and a detour" {
  expect journey(:series(:night_train), [])
    == [:empty_berth, :signal_at_danger, :left_luggage, :wolf_note, :midnight_connection]
}

test "a narrator is followed through the books that she shares with another, too" {
  expect journey(:narrator(:adeyemi), []) == [
    :salt_ledger, :low_tide, :empty_berth, :signal_at_danger, :wolf_note, :eighty_seven_keys,
    :duet_for_strangers, :pilots_widow,
  ]
}

test "when only spoilers are left, the suggestion has a warning" {
  next = suggest(follower_of(:series(:harbor), [:salt_ledger, :low_tide]))
  expect next?.leg.book == :pilots_widow
  expect next?.warning is some(warning) and warning.contains("A Bell Under Water")
}

test "taking every suggestion never spoils a story that has a recording" (
  thread: Thread,
  finished: List<Book>,
) {
  var heard = Set.of(finished.flat_map(book => book.stories()))
  for track in journey(thread, finished).flat_map(book => book.stories()) {
    for told in endings_told_in(track) { expect heard.has(told) or recordings_of(told).is_empty() }
    heard.add(track)
  }
}

test "a suggestion leaves the thread only to come back to it, or to stand in for a volume" (
  thread: Thread,
  finished: List<Book>,
) {
  last = journey(thread, finished).last() else return
  on_thread = thread.books().flat_map(book => book.stories())
  expect last.stories().any(story => on_thread.has(story))
}

// Whether a recording that she's on her way to would spoil this novel. It doesn't ask the route.
fn is_in_the_way(novel: Book, listener: Listener) -> Bool {
  Book.all.any(later => {
    later.is_recorded()
      and spoiled_by(later, listener.history).has(novel.stories()[0])
      and (listener.has_more_in(later) or is_in_the_way(later, listener))
  })
}

test "whichever volumes of a series she has heard, no detour passes an earlier one that's safe" {
  (thread, shelf) = (each(all_threads), volumes(each(Series.all)))
  others = if each(false, true) { Book.all.filter(book => not shelf.has(book)) } else { [] }
  var selections: List<List<Book>> = [others]
  for volume in shelf {
    selections += selections.map(finished => finished + [volume])
  }

  for finished in selections {
    listener = follower_of(thread, finished)
    next = suggest(listener) else continue
    if next.leg.purpose is not :clears_the_way_for(_) { continue }
    for earlier in earlier_volumes(next.leg.book) {
      is_safe = earlier.is_recorded() and warning_for(earlier, listener.history) is none
      expect not (is_safe and is_in_the_way(earlier, listener))
    }
  }
}

test "detours in different series come as the books that they clear are due, and not by year" {
  listener = follower_of(:detective(:teague), [
    :salt_ledger, :low_tide, :lamplighter, :wet_footprints, :small_catches, :table_for_three,
    :wolf_note,
  ])
  expect suggest(listener)?.leg.book == :eighty_seven_keys
}

test "a book that spoils only a given-up story comes in its turn, with its warning" {
  next = suggest(follower_of(:detective(:teague), [:salt_ledger], unwanted: [:bell_under_water]))
  expect next?.leg.book == :pilots_widow
  expect next?.warning is some(warning) and warning.contains("A Bell Under Water")
}

test "a given-up story gets no stand-in and no detour, and nor do the books that it would spoil" {
  expect journey(:series(:night_train), [], unwanted: [:snow_on_the_line, :wolf_note])
    == [:empty_berth, :signal_at_danger, :midnight_connection]
  expect journey(:narrator(:adeyemi), [], unwanted: [:signal_at_danger, :eighty_seven_keys])
    == [:salt_ledger, :low_tide, :duet_for_strangers, :pilots_widow]
}

test "a collection isn't suggested when all that's new in it has been given up" {
  thread = each(Thread.detective(:obi), Thread.narrator(:varga))
  heard: List<Book> = [:empty_berth, :signal_at_danger, :wolf_note]
  var listener = follower_of(thread, heard, unwanted: [:snow_on_the_line])
  listener.history.add(:story(:wrong_hat))
  expect suggest(listener)?.leg.book == :left_luggage
  listener.history.add(:story(:ticket_for_the_dog))
  expect suggest(listener)?.leg.book == :midnight_connection
}

test "a story whose only recording is set aside is protected as an unrecorded one is" {
  heard: List<Book> = [:empty_berth, :signal_at_danger, :wolf_note]

  // The Midnight Connection waits for every safe book, but not for one that spoils a recording.
  expect journey(:detective(:obi), heard, unwanted: [:left_luggage])
    == [:small_catches, :table_for_three, :midnight_connection]
  expect journey(:detective(:lark), heard + [:duet_for_strangers, :eighty_seven_keys], unwanted: [
    :left_luggage, :small_catches,
  ]) == [:midnight_connection, :table_for_three]
}

test "a safe detour that spoils a given-up story still comes before a later volume" {
  heard: List<Book> = [:lamplighter, :wet_footprints, :small_catches]
  expect journey(:narrator(:brandt), heard, unwanted: [:bell_under_water])
    == [:salt_ledger, :pilots_widow, :low_tide, :last_ferry]
}

// This asks neither the route nor Aside what's given up.
test "whatever is set aside, she gets all the rest, and no detour or spoiler that she could do without" (
  finished: List<Book>,
  unwanted: List<Book>,
) {
  thread = each(all_threads)
  given_up = unwanted.filter(book => not book.is_collection()).flat_map(book => book.stories())
  left = Book.all.filter(book => book.is_recorded() and not unwanted.has(book))
  books = journey(thread, finished, unwanted: unwanted)
  var history = History.of(finished)
  for at, book in books {
    expect left.has(book)
    fresh = book.stories().filter(story => not history.has_heard(story) and not given_up.has(story))
    expect fresh.any(story => {
      is_followed = thread.books().any(own => not unwanted.has(own) and own.stories().has(story))
      is_followed or books[at + 1..].any(later => spoiled_by(later, history).has(story))
    })

    for story in spoiled_by(book, history) {
      expect given_up.has(story)
        or left.all(other => other == book or not other.stories().has(story))
    }

    history.add(:book(book))
  }

  for story in left.filter(book => thread.includes(book)).flat_map(book => book.stories()) {
    is_anothers = thread is :detective(followed) and not story.detectives.has(followed)
    expect history.has_heard(story) or given_up.has(story) or is_anothers
  }
}
