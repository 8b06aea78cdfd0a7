import ./history { Entry }
import ./thread { all_threads }

test "a jump from the first volume to the fourth accounts for the two between" {
  expect gaps_before(:low_tide, :detective(:teague), History.of([:salt_ledger]), Aside()) == [
    Gap { book: :bell_under_water, reason: :unrecorded(:tapes_lost) },
    Gap { book: :pilots_widow, reason: :would_spoil },
  ]
}

test "an earlier volume with another narrator is a gap, unless it has been heard" {
  history = History.of([:salt_ledger, :bell_under_water, :low_tide])
  expect gaps_before(:last_ferry, :narrator(:brandt), history, Aside())
    == [Gap { book: :pilots_widow, reason: :off_thread }]
}

test "a book is only said to be off the thread if it is" (thread: Thread, finished: List<Book>) {
  history = History.of(finished)
  next = suggest(thread, history, Aside()) else return
  for gap in gaps_before(next.leg.book, thread, history, Aside()) {
    expect not history.has_finished(gap.book)
    expect gap.reason != :off_thread or not thread.includes(gap.book)
  }
}

test "at the end of a thread, only its unrecorded volumes are left" {
  expect gaps_at_end(:series(:constable), History.of([:lamplighter, :wet_footprints]), Aside())
    == [Gap { book: :whistle_in_the_fog, reason: :unrecorded(:in_studio) }]
}

test "no gap is listed twice, and a suggestion from off the thread accounts for what it puts off" (
  thread: Thread,
  marked: List<Entry>,
  unwanted: List<Book>,
) {
  aside = each(Aside(), Aside.of(unwanted))
  var history = History()
  for entry in marked { history.add(entry) }
  while suggest(thread, history, aside) is some(next) {
    books = gaps_before(next.leg.book, thread, history, aside).map(gap => gap.book)
    expect Set.of(books).size == books.size
    if next.leg.purpose is :stands_in_for(missing) { expect books.last() == missing }
    if next.leg.purpose is :clears_the_way_for(_) {
      expect thread.books_to_come(history, aside).all(book => books.has(book))
    }

    history.add(:book(next.leg.book))
  }
}

test "a book that's held back is one that the suggestions bring her to in the end" (
  marked: List<Entry>,
  unwanted: List<Book>,
) {
  (thread, aside) = (each(all_threads), each(Aside(), Aside.of(unwanted)))
  var history = History(), held_back = List<Book>()
  for entry in marked { history.add(entry) }
  while suggest(thread, history, aside) is some(next) {
    for gap in gaps_before(next.leg.book, thread, history, aside) {
      if gap.reason == :would_spoil { held_back.push(gap.book) }
    }

    history.add(:book(next.leg.book))
  }

  expect held_back.filter(book => not history.has_finished(book)) == []
}

test "a detour that has to wait is held back, though it's no part of what she follows" {
  history = History.of([:lamplighter, :wet_footprints, :small_catches, :salt_ledger])
  expect suggest(:narrator(:brandt), history, Aside())?.leg.book == :low_tide
  expect gaps_before(:low_tide, :narrator(:brandt), history, Aside())
    .has(Gap { book: :pilots_widow, reason: :would_spoil })
}

test "a set-aside book is a gap only as an earlier volume, even if it's unrecorded" {
  aside = Aside.of([:bell_under_water, :last_ferry, :signal_at_danger, :lamplighter])
  history = History.of([:salt_ledger])
  expect gaps_before(:pilots_widow, :detective(:teague), history, aside)
    == [Gap { book: :bell_under_water, reason: :set_aside }]
  expect gaps_before(
    :wet_footprints,
    :detective(:teague),
    History.of([:salt_ledger, :pilots_widow, :low_tide, :small_catches]),
    aside,
  ) == [Gap { book: :lamplighter, reason: :set_aside }]
}

test "a set-aside book isn't among what's left at the end" {
  aside = Aside.of([:wet_footprints, :whistle_in_the_fog])
  expect gaps_at_end(:series(:constable), History.of([:lamplighter]), aside) == []
}
