// The unheard books that a suggestion passes over, and why.
import ../catalog/books { Absence, Book }
import ../catalog/series { comes_before, earlier_volumes }
import ../catalog/stories { Story }
import ./history { History }
import ./route { Leg, is_due_before, is_in_order, plan_route, serves_its_purpose }
import ./spoilers { spoils, warning_for }
import ./suggestion { is_ready, passes_nothing_ready, suggest }
import ./thread { Thread }

pub type Reason = unrecorded(Absence) | would_spoil | off_thread

pub data Gap { key book: Book, reason: Reason }

// A book is only held back if she's on her way to it, for its own sake or as a detour.
spec fn has_true_reason(gap: Gap, thread: Thread, history: History) -> Bool {
  match gap.reason {
    :unrecorded(absence) => gap.book.audio == :missing(absence)
    :would_spoil => gap.book.is_recorded()
      and is_on(plan_route(thread, history), gap.book)
      and any story: Story { spoils(gap.book, story, history) }
    :off_thread => gap.book.is_recorded() and not thread.includes(gap.book)
  }
}

spec fn is_on(route: [Leg], book: Book) -> Bool {
  any leg in route { leg.book == book }
}

spec fn mentions(gaps: [Gap], book: Book) -> Bool {
  any gap in gaps { gap.book == book }
}

// Whether she'd have expected to hear `book` before `next`, which is one of the thread's own.
spec fn is_skipped(book: Book, next: Book, thread: Thread, history: History) -> Bool {
  (comes_before(book, next) and not history.has_finished(book))
    or (thread.has_more_in(book, history) and is_due_before(book, next, history))
}

pub fn gaps_before(next: Book, thread: Thread, history: History) -> List<Gap> {
  // No volume is skipped in silence.
  claim every book: Book {
    if comes_before(book, next) and not history.has_finished(book) { mentions(result, book) }
  }

  // She's never told that she has missed a book which she has heard, or has no reason to want.
  claim every gap in result {
    not history.has_finished(gap.book)
      and gap.book != next
      and (comes_before(gap.book, next) or thread.includes(gap.book))
  }

  claim if thread.has_more_in(next, history) {
    every book: Book {
      mentions(result, book) == is_skipped(book, next, thread, history)
    }
  }

  claim if suggest(thread, history)?.book == next {
    every gap in result { has_true_reason(gap, thread, history) }
  }

  route = plan_route(thread, history)
  passed = passed_over(route, next, thread, history)
  skipped =
    earlier_volumes(next).filter(book => not history.has_finished(book) and not passed.has(book))
  prove every book in skipped {
    if suggest(thread, history)?.book == next and thread.includes(book) {
      is_on(route, book) and not is_ready(book, history)
    }
  } by {
    an_earlier_volume_is_due(book, next, thread, history)
  }

  prove every book in passed + skipped {
    not history.has_finished(book)
      and if suggest(thread, history)?.book == next and thread.includes(book) {
        is_on(route, book) and not is_ready(book, history)
      }
  }

  gaps_at(passed + skipped, route, history)
}

// The thread's books that are ahead of `next` on the route.
fn passed_over(route: [Leg], next: Book, thread: Thread, history: History) -> List<Book> {
  proved require is_in_order(route, history)
  proved require every leg in route { serves_its_purpose(leg, thread, history) }
  proved require every book: Book {
    if thread.has_more_in(book, history) { route.has(Leg { book, purpose: :on_thread }) }
  }

  claim every book in result {
    thread.includes(book) and is_on(route, book) and not history.has_finished(book) and book != next
  }

  claim if thread.has_more_in(next, history) {
    every book: Book {
      result.has(book) == (thread.has_more_in(book, history) and is_due_before(book, next, history))
    }
  }

  claim if passes_nothing_ready(route, next, history) {
    every book in result { not is_ready(book, history) }
  }

  books = route.map(leg => leg.book)
  ahead = books[..(books.find(next) else 0)]
  prove if thread.has_more_in(next, history) {
    route.get(ahead.size) == Leg { book: next, purpose: :on_thread }
  }

  prove every at, leg in route {
    if thread.has_more_in(next, history) and leg.purpose == :on_thread {
      is_due_before(leg.book, next, history) == (at < ahead.size)
    }
  }

  prove every at in 0..ahead.size { ahead.has(route[at].book) }
  ahead.filter(book => thread.includes(book))
}

// What's left of a thread that has no more recordings.
pub fn gaps_at_end(thread: Thread, history: History) -> List<Gap> {
  claim every book: Book { mentions(result, book) == thread.has_more_in(book, history) }

  claim if suggest(thread, history) is none {
    every gap in result {
      gap.reason is :unrecorded(_) and has_true_reason(gap, thread, history)
    }
  }

  gaps_at(thread.books_to_come(history), plan_route(thread, history), history)
}

fn gaps_at(books: [Book], route: [Leg], history: History) -> List<Gap> {
  claim every book: Book { mentions(result, book) == books.has(book) }
  claim every gap in result {
    books.has(gap.book) and gap == gap_at(gap.book, route, history)
  }

  books.map(book => gap_at(book, route, history))
}

fn gap_at(book: Book, route: [Leg], history: History) -> Gap {
  claim result.book == book
  claim match result.reason {
    :unrecorded(absence) => book.audio == :missing(absence)
    :would_spoil => book.is_recorded()
      and is_on(route, book)
      and any story: Story { spoils(book, story, history) }
    :off_thread => book.is_recorded()
      and (not is_on(route, book) or every story: Story { not spoils(book, story, history) })
  }

  if book.audio is :missing(absence) { return Gap { book, reason: :unrecorded(absence) } }
  is_held_back = route.any(leg => leg.book == book) and warning_for(book, history) is not none
  Gap { book, reason: if is_held_back { :would_spoil } else { :off_thread } }
}

// This rests on the catalog: a volume is one story, and only a collection stands in for a book.
proof fn an_earlier_volume_is_due(book: Book, next: Book, thread: Thread, history: History) {
  require comes_before(book, next)
  claim is_due_before(book, next, history)
  claim if thread.includes(book) and not history.has_finished(book) {
    thread.has_more_in(book, history)
  }

  claim every missing: Book {
    not serves_its_purpose(Leg { book: next, purpose: :stands_in_for(missing) }, thread, history)
  }
}
