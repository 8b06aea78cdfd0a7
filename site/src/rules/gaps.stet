// The unheard books that a suggestion passes over, and why.
import ../catalog/books { Absence, Book }
import ../catalog/series { comes_before, earlier_volumes }
import ../catalog/stories { Story }
import ./history { History }
import ./route { Leg, is_due_before, plan_route, serves_its_purpose }
import ./spoilers { spoils, warning_for }
import ./suggestion { is_ready, passes_nothing_ready, suggest }
import ./thread { Thread }

pub type Reason = unrecorded(Absence) | would_spoil | off_thread

pub data Gap { key book: Book, reason: Reason }

spec fn has_true_reason(gap: Gap, thread: Thread, history: History) -> Bool {
  match gap.reason {
    :unrecorded(absence) => gap.book.audio == :missing(absence)
    :would_spoil => gap.book.is_recorded() and any story: Story { spoils(gap.book, story, history) }
    :off_thread => gap.book.is_recorded() and not thread.includes(gap.book)
  }
}

spec fn mentions(gaps: [Gap], book: Book) -> Bool {
  any gap in gaps { gap.book == book }
}

// Whether she'd have expected to hear `book` before `next`, which is one of the thread's own.
spec fn is_skipped(book: Book, next: Book, thread: Thread, history: History) -> Bool {
  (comes_before(book, next) and not history.has_finished(book))
    or (thread.has_more_in(book, history) and is_due_before(book, next, history))
}

pub fn gaps_before(next: Book, thread: Thread, history: History) -> List<Gap> {
  // No volume is skipped in silence.
  claim every book: Book {
    if comes_before(book, next) and not history.has_finished(book) { mentions(result, book) }
  }

  // She's never told that she has missed a book which she has heard, or has no reason to want.
  claim every gap in result {
    not history.has_finished(gap.book)
      and gap.book != next
      and (comes_before(gap.book, next) or thread.includes(gap.book))
  }

  claim if thread.has_more_in(next, history) {
    every book: Book {
      mentions(result, book) == is_skipped(book, next, thread, history)
    }
  }

  claim if suggest(thread, history)?.book == next {
    every gap in result { has_true_reason(gap, thread, history) }
  }

  passed = passed_over(next, thread, history)
  skipped =
    earlier_volumes(next).filter(book => not history.has_finished(book) and not passed.has(book))
  prove every book in skipped {
    if suggest(thread, history)?.book == next and thread.includes(book) {
      not is_ready(book, history)
    }
  } by {
    an_earlier_volume_is_due(book, next, thread, history)
  }

  gaps_at(passed + skipped, history)
}

// The thread's books that are ahead of `next` on the route.
fn passed_over(next: Book, thread: Thread, history: History) -> List<Book> {
  claim every book in result {
    thread.includes(book) and not history.has_finished(book) and book != next
  }

  claim if thread.has_more_in(next, history) {
    every book: Book {
      result.has(book) == (thread.has_more_in(book, history) and is_due_before(book, next, history))
    }
  }

  claim if passes_nothing_ready(plan_route(thread, history), next, history) {
    every book in result { not is_ready(book, history) }
  }

  route = plan_route(thread, history).map(leg => leg.book)
  route[..(route.find(next) else 0)].filter(book => thread.includes(book))
}

// What's left of a thread that has no more recordings.
pub fn gaps_at_end(thread: Thread, history: History) -> List<Gap> {
  claim every book: Book { mentions(result, book) == thread.has_more_in(book, history) }

  claim if suggest(thread, history) is none {
    every gap in result {
      gap.reason is :unrecorded(_) and has_true_reason(gap, thread, history)
    }
  }

  gaps_at(thread.books_to_come(history), history)
}

fn gaps_at(books: [Book], history: History) -> List<Gap> {
  claim every book: Book { mentions(result, book) == books.has(book) }
  claim every gap in result { books.has(gap.book) and gap == gap_at(gap.book, history) }

  books.map(book => gap_at(book, history))
}

fn gap_at(book: Book, history: History) -> Gap {
  claim result.book == book
  claim match result.reason {
    :unrecorded(absence) => book.audio == :missing(absence)
    :would_spoil => book.is_recorded() and any story: Story { spoils(book, story, history) }
    :off_thread => book.is_recorded() and every story: Story { not spoils(book, story, history) }
  }

  if book.audio is :missing(absence) { return Gap { book, reason: :unrecorded(absence) } }
  Gap { book, reason: if warning_for(book, history) is none { :off_thread } else { :would_spoil } }
}

// This is true of the catalog as it is, where a volume is one story that no unrecorded book shares.
proof fn an_earlier_volume_is_due(book: Book, next: Book, thread: Thread, history: History) {
  require comes_before(book, next)
  claim is_due_before(book, next, history)
  claim if thread.includes(book) and not history.has_finished(book) {
    thread.has_more_in(book, history)
  }

  claim every missing: Book {
    not serves_its_purpose(Leg { book: next, purpose: :stands_in_for(missing) }, thread, history)
  }
}
