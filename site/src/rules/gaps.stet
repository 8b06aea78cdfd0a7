// The unheard books that a suggestion passes over, and why.
import ../catalog/books { Absence, Book }
import ../catalog/series { comes_before, earlier_volumes }
import ../catalog/stories { Story }
import ./aside { Aside }
import ./listener { Listener }
import ./route { Leg, is_due_before, is_in_order, route_for, serves_its_purpose }
import ./suggestion { is_ready, passes_nothing_ready, suggest }
import ./waiting { awaited_by, waits_for }

pub type Reason = unrecorded(Absence) | would_spoil | off_thread | set_aside

pub data Gap { key book: Book, reason: Reason }

// A book is only held back if she's on her way to it, for its own sake or as a detour.
spec fn has_true_reason(gap: Gap, listener: Listener) -> Bool {
  match gap.reason {
    :unrecorded(absence) => gap.book.audio == :missing(absence)
    :would_spoil => gap.book.is_recorded()
      and is_on(route_for(listener), gap.book)
      and any story: Story { waits_for(gap.book, story, listener) }
    :off_thread => gap.book.is_recorded() and not listener.following.includes(gap.book)
    :set_aside => listener.aside.has(gap.book)
  }
}

spec fn is_on(route: [Leg], book: Book) -> Bool {
  any leg in route { leg.book == book }
}

spec fn mentions(gaps: [Gap], book: Book) -> Bool {
  any gap in gaps { gap.book == book }
}

// Whether she'd have expected to hear `book` before `next`, which is one of the thread's own.
spec fn was_expected_before(book: Book, next: Book, listener: Listener) -> Bool {
  (comes_before(book, next) and not listener.history.has_finished(book))
    or (listener.has_more_in(book) and is_due_before(book, next, listener.history))
}

pub fn gaps_before(next: Book, listener: Listener) -> List<Gap> {
  // No volume is passed over in silence.
  claim every book: Book {
    if comes_before(book, next) and not listener.history.has_finished(book) {
      mentions(result, book)
    }
  }

  // She's never told that she has missed a book which she has heard, or has no reason to want.
  claim every gap in result {
    not listener.history.has_finished(gap.book)
      and gap.book != next
      and (comes_before(gap.book, next) or listener.following.includes(gap.book))
  }

  // A book that she set aside only comes up as an earlier volume, and with that as its reason.
  claim every gap in result {
    if listener.aside.has(gap.book) { comes_before(gap.book, next) and gap.reason == :set_aside }
  }

  claim if listener.has_more_in(next) {
    every book: Book {
      mentions(result, book) == was_expected_before(book, next, listener)
    }
  }

  claim if suggest(listener)?.leg.book == next {
    every gap in result { has_true_reason(gap, listener) }
  }

  route = route_for(listener)
  passed = passed_over(route, next, listener)
  other_volumes = earlier_volumes(next)
    .filter(book => not listener.history.has_finished(book) and not passed.has(book))
  prove every book in other_volumes {
    if suggest(listener)?.leg.book == next
        and listener.following.includes(book)
        and not listener.aside.has(book) {
      is_on(route, book) and not is_ready(book, listener)
    }
  } by {
    an_earlier_volume_is_due(book, next, listener)
  }

  prove every book in passed + other_volumes {
    not listener.history.has_finished(book)
      and if suggest(listener)?.leg.book == next
          and listener.following.includes(book)
          and not listener.aside.has(book) {
            is_on(route, book) and not is_ready(book, listener)
          }
  }

  gaps_at(set_aside_first(passed + other_volumes, listener.aside), route, listener)
}

// A long list is cut short, which mustn't hide the volumes that she set aside.
fn set_aside_first(books: [Book], aside: Aside) -> List<Book> {
  claim every book: Book { result.has(book) == books.has(book) }

  aside.among(books) + books.filter(book => not aside.has(book))
}

// The thread's books that are ahead of `next` on the route.
fn passed_over(route: [Leg], next: Book, listener: Listener) -> List<Book> {
  proved require is_in_order(route, listener.history)
  proved require every leg in route { serves_its_purpose(leg, listener) }
  proved require every book: Book {
    if listener.has_more_in(book) { route.has(Leg { book, purpose: :on_thread }) }
  }

  claim every book in result {
    listener.following.includes(book)
      and not listener.aside.has(book)
      and is_on(route, book)
      and not listener.history.has_finished(book)
      and book != next
  }

  claim if listener.has_more_in(next) {
    every book: Book {
      result.has(book)
        == (listener.has_more_in(book) and is_due_before(book, next, listener.history))
    }
  }

  claim if passes_nothing_ready(route, next, listener) {
    every book in result { not is_ready(book, listener) }
  }

  books = route.map(leg => leg.book)
  ahead = books[..(books.find(next) else 0)]
  prove if listener.has_more_in(next) {
    route.get(ahead.size) == Leg { book: next, purpose: :on_thread }
  }

  prove every at, leg in route {
    if listener.has_more_in(next) and leg.purpose == :on_thread {
      is_due_before(leg.book, next, listener.history) == (at < ahead.size)
    }
  }

  ahead.filter(book => listener.following.includes(book))
}

// What's left of a thread that has no more recordings.
pub fn gaps_at_end(listener: Listener) -> List<Gap> {
  claim every book: Book { mentions(result, book) == listener.has_more_in(book) }

  claim if suggest(listener) is none {
    every gap in result {
      gap.reason is :unrecorded(_) and has_true_reason(gap, listener)
    }
  }

  gaps_at(listener.books_to_come(), route_for(listener), listener)
}

fn gaps_at(books: [Book], route: [Leg], listener: Listener) -> List<Gap> {
  claim every book: Book { mentions(result, book) == books.has(book) }
  claim every gap in result {
    books.has(gap.book) and gap == gap_at(gap.book, route, listener)
  }

  books.map(book => gap_at(book, route, listener))
}

fn gap_at(book: Book, route: [Leg], listener: Listener) -> Gap {
  claim result.book == book
  claim (result.reason == :set_aside) == listener.aside.has(book)
  claim match result.reason {
    :unrecorded(absence) => book.audio == :missing(absence)
    :would_spoil => book.is_recorded()
      and is_on(route, book)
      and any story: Story { waits_for(book, story, listener) }
    :off_thread => book.is_recorded()
      and (not is_on(route, book) or every story: Story { not waits_for(book, story, listener) })
    :set_aside => true
  }

  if listener.aside.has(book) { return Gap { book, reason: :set_aside } }
  if book.audio is :missing(absence) { return Gap { book, reason: :unrecorded(absence) } }
  is_held_back = route.any(leg => leg.book == book) and not awaited_by(book, listener).is_empty()
  Gap { book, reason: if is_held_back { :would_spoil } else { :off_thread } }
}

// This rests on the catalog: a volume is one story, and only a collection stands in for a book.
proof fn an_earlier_volume_is_due(book: Book, next: Book, listener: Listener) {
  require comes_before(book, next)
  claim is_due_before(book, next, listener.history)
  claim if listener.following.includes(book)
      and not listener.aside.has(book)
      and not listener.history.has_finished(book) {
    listener.has_more_in(book)
  }

  claim every missing: Book {
    not serves_its_purpose(Leg { book: next, purpose: :stands_in_for(missing) }, listener)
  }
}
