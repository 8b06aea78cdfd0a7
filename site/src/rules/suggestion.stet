// Chooses the next recording.
import ../catalog/books { Book, recordings_of }
import ../catalog/series { comes_before }
import ../catalog/stories { Story }
import ./history { History }
import ./route { Leg, Purpose, is_due_before, plan_route, serves_its_purpose }
import ./spoilers { spoiled_by, spoils, warning_for }
import ./thread { Thread }

// Only this file can make one, so a suggestion can't be parted from its warning.
pub type Suggestion {
  pub readonly book: Book,
  pub readonly purpose: Purpose,
  pub readonly warning: Text?,
}

// Whether she could play this book now, hear something new, and have nothing spoiled.
pub spec fn is_ready(book: Book, history: History) -> Bool {
  book.is_recorded()
    and not history.has_finished(book)
    and every story: Story { not spoils(book, story, history) }
}

pub spec fn passes_nothing_ready(route: [Leg], next: Book, history: History) -> Bool {
  any at in 0..route.size {
    route[at].book == next and every passed in 0..at { not is_ready(route[passed].book, history) }
  }
}

pub fn suggest(thread: Thread, history: History) -> Suggestion? {
  claim if result is some(next) {
    next.book.is_recorded() and not history.has_finished(next.book)
  }

  claim if result is some(next) { next.warning == warning_for(next.book, history) }

  // She is never told an ending without having been warned.
  claim if result is some(next) and next.warning is none {
    every story: Story { not spoils(next.book, story, history) }
  }

  // While the thread has a recording left there's a suggestion, and a safe one if there can be.
  claim every book: Book {
    if thread.has_more_in(book, history) and book.is_recorded() {
      result is some(next)
        and (next.warning is none or any story: Story { spoils(book, story, history) })
    }
  }

  // What she's told about why it was chosen is true.
  claim if result is some(next) {
    serves_its_purpose(Leg { book: next.book, purpose: next.purpose }, thread, history)
  }

  // A safe book of the thread is never put off for a later one, or for a detour.
  claim every book: Book {
    if thread.has_more_in(book, history) and is_ready(book, history) and result is some(next) {
      next.purpose is :stands_in_for(_)
        or (next.purpose == :on_thread and not is_due_before(book, next.book, history))
    }
  }

  // No detour goes to a later volume while an earlier one of its series is a safe detour too.
  claim if result is some(next) and next.purpose is :clears_the_way_for(_) {
    every leg in plan_route(thread, history) {
      if leg.purpose is :clears_the_way_for(_) and is_ready(leg.book, history) {
        not comes_before(leg.book, next.book)
      }
    }
  }

  // The reasons that gaps.stet gives rely on this.
  claim if result is some(next) {
    passes_nothing_ready(plan_route(thread, history), next.book, history)
  }

  leg = try choose(plan_route(thread, history), history)
  Suggestion { book: leg.book, purpose: leg.purpose, warning: warning_for(leg.book, history) }
}

// She's never told that she has caught up while a story that she wants can be heard in any edition.
pub proof fn caught_up_leaves_no_recording(
  thread: Thread,
  history: History,
  book: Book,
  story: Story,
  edition: Book,
) {
  require thread.includes(book) and book.stories().has(story) and thread.wants(story, history)
  require edition.is_recorded() and edition.stories().has(story)
  claim suggest(thread, history) is not none
}

fn choose(route: [Leg], history: History) -> Leg? {
  claim if result is some(leg) {
    any at in 0..route.size {
      route[at] == leg and every passed in 0..at { not is_ready(route[passed].book, history) }
    }
  }

  claim every leg in route {
    if is_playable(leg.book, history) {
      result is some(best) and (is_ready(best.book, history) or not is_ready(leg.book, history))
    }
  }

  leg = try route.min_by(it => (not is_playable(it.book, history), Int(cost_of(it.book, history))))
  if is_playable(leg.book, history) { leg } else { none }
}

fn is_playable(book: Book, history: History) -> Bool {
  book.is_recorded() and not history.has_finished(book)
}

// What she'd give up by hearing a book now, from least to most.
type Cost = nothing | an_unrecorded_ending | an_ending_she_could_hear

fn cost_of(book: Book, history: History) -> Cost {
  if warning_for(book, history) is none { return :nothing }
  could_hear = spoiled_by(book, history).any(story => not recordings_of(story).is_empty())
  if could_hear { :an_ending_she_could_hear } else { :an_unrecorded_ending }
}
