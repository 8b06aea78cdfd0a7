// Chooses the next recording.
import ../catalog/books { Book, recordings_of }
import ../catalog/stories { Story }
import ./history { History }
import ./route { Leg, Purpose, plan_route }
import ./spoilers { spoiled_by, spoils, warning_for }
import ./thread { Thread }

// Only this file can make one, so a suggestion can't be parted from its warning.
pub type Suggestion {
  pub readonly book: Book,
  pub readonly purpose: Purpose,
  pub readonly warning: Text?,
}

pub fn suggest(thread: Thread, history: History) -> Suggestion? {
  claim if result is some(next) {
    next.book.is_recorded() and not history.has_finished(next.book)
  }

  claim if result is some(next) { next.warning == warning_for(next.book, history) }

  // She is never told an ending without having been warned.
  claim if result is some(next) and next.warning is none {
    every story: Story { not spoils(next.book, story, history) }
  }

  // While the thread has a recording left there's a suggestion, and a safe one if there can be.
  claim every book: Book {
    if thread.has_more_in(book, history) and book.is_recorded() {
      result is some(next) and (next.warning is none or warning_for(book, history) is not none)
    }
  }

  leg = try choose(plan_route(thread, history), history)
  Suggestion { book: leg.book, purpose: leg.purpose, warning: warning_for(leg.book, history) }
}

fn choose(route: [Leg], history: History) -> Leg? {
  route
    .filter(leg => leg.book.is_recorded() and not history.has_finished(leg.book))
    .min_by(leg => Int(cost_of(leg.book, history)))
}

// What she'd give up by hearing a book now, from least to most.
type Cost = nothing | an_unrecorded_ending | an_ending_she_could_hear

fn cost_of(book: Book, history: History) -> Cost {
  if warning_for(book, history) is none { return :nothing }
  could_hear = spoiled_by(book, history).any(story => not recordings_of(story).is_empty())
  if could_hear { :an_ending_she_could_hear } else { :an_unrecorded_ending }
}
