import ./history { Entry }
import ./samples { follower_of, history_of }
import ./thread { Thread, all_threads }

test "a jump from the first volume to the fourth accounts for the two between" {
  expect gaps_before(:low_tide, follower_of(:detective(:teague), [:salt_ledger])) == [
    Gap { book: :bell_under_water, reason: :unrecorded(:tapes_lost) },
    Gap { book: :pilots_widow, reason: :would_spoil },
  ]
}

test "an earlier volume with another narrator is a gap, unless it has been heard" {
  listener = follower_of(:narrator(:brandt), [:salt_ledger, :bell_under_water, :low_tide])
  expect gaps_before(:last_ferry, listener) == [Gap { book: :pilots_widow, reason: :off_thread }]
}

test "a book is only said to be off the thread if it is" (thread: Thread, finished: List<Book>) {
  listener = follower_of(thread, finished)
  next = suggest(listener) else return
  for gap in gaps_before(next.leg.book, listener) {
    expect not listener.history.has_finished(gap.book)
    expect gap.reason != :off_thread or not thread.includes(gap.book)
  }
}

test "at the end of a thread, only its unrecorded volumes are left" {
  expect gaps_at_end(follower_of(:series(:constable), [:lamplighter, :wet_footprints]))
    == [Gap { book: :whistle_in_the_fog, reason: :unrecorded(:in_studio) }]
}

test "no gap is listed twice, and a suggestion from off the thread accounts for what it puts off" (
  thread: Thread,
  marked: List<Entry>,
  unwanted: List<Book>,
) {
  var listener = follower_of(thread, [], unwanted: each([], unwanted))
  listener.history = history_of(marked)
  while suggest(listener) is some(next) {
    books = gaps_before(next.leg.book, listener).map(gap => gap.book)
    expect Set.of(books).size == books.size
    if next.leg.purpose is :stands_in_for(missing) { expect books.last() == missing }
    if next.leg.purpose is :clears_the_way_for(_) {
      expect listener.books_to_come().all(book => books.has(book))
    }

    listener.history.add(:book(next.leg.book))
  }
}

test "a book that's held back is one that the suggestions bring her to in the end" (
  marked: List<Entry>,
  unwanted: List<Book>,
) {
  var listener = follower_of(each(all_threads), [], unwanted: each([], unwanted))
  var held_back = List<Book>()
  listener.history = history_of(marked)
  while suggest(listener) is some(next) {
    for gap in gaps_before(next.leg.book, listener) {
      if gap.reason == :would_spoil { held_back.push(gap.book) }
    }

    listener.history.add(:book(next.leg.book))
  }

  expect held_back.filter(book => not listener.history.has_finished(book)) == []
}

test "a detour that has to wait is held back, though it's no part of what she follows" {
  listener =
    follower_of(:narrator(:brandt), [:lamplighter, :wet_footprints, :small_catches, :salt_ledger])
  expect suggest(listener)?.leg.book == :low_tide
  expect gaps_before(:low_tide, listener).has(Gap { book: :pilots_widow, reason: :would_spoil })
}

test "a set-aside book is a gap only as an earlier volume, even if it's unrecorded" {
  unwanted: List<Book> = [:bell_under_water, :last_ferry, :signal_at_danger, :lamplighter]
  var listener = follower_of(:detective(:teague), [:salt_ledger], unwanted: unwanted)
  expect gaps_before(:pilots_widow, listener)
    == [Gap { book: :bell_under_water, reason: :set_aside }]
  for book in [Book.pilots_widow, :low_tide, :small_catches] { listener.history.add(:book(book)) }
  expect gaps_before(:wet_footprints, listener) == [Gap { book: :lamplighter, reason: :set_aside }]
}

test "a set-aside book isn't among what's left at the end" {
  unwanted: List<Book> = [:wet_footprints, :whistle_in_the_fog]
  expect gaps_at_end(follower_of(:series(:constable), [:lamplighter], unwanted: unwanted)) == []
}
