// The unheard books that a suggestion passes over, and why.
import ../catalog/books { Absence, Book }
import ../catalog/series { earlier_volumes }
import ./history { History }
import ./route { plan_route }
import ./spoilers { warning_for }
import ./thread { Thread }

pub type Reason = unrecorded(Absence) | would_spoil | off_thread

pub data Gap { key book: Book, reason: Reason }

pub fn gaps_before(next: Book, thread: Thread, history: History) -> List<Gap> {
  // No volume is skipped in silence.
  claim every book in earlier_volumes(next) {
    history.has_finished(book) or result.has(gap_at(book, history))
  }

  route = plan_route(thread, history).map(leg => leg.book)
  passed = route[..(route.find(next) else 0)].filter(book => thread.includes(book))
  skipped = earlier_volumes(next).filter(book => not history.has_finished(book))
  var gaps = passed.map(book => gap_at(book, history))
  for book in skipped { gaps.push_unique(gap_at(book, history)) }
  gaps
}

// What's left of a thread that has no more recordings.
pub fn gaps_at_end(thread: Thread, history: History) -> List<Gap> {
  thread.books_to_come(history).map(book => gap_at(book, history))
}

fn gap_at(book: Book, history: History) -> Gap {
  if book.audio is :missing(absence) { return Gap { book, reason: :unrecorded(absence) } }
  Gap { book, reason: if warning_for(book, history) is none { :off_thread } else { :would_spoil } }
}
