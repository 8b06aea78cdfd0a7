// Chooses the next recording.
import ../catalog/books { Book }
import ../catalog/series { comes_before }
import ../catalog/stories { Story }
import ./history { History }
import ./listener { Listener }
import ./route { Leg, is_due_before, route_for, serves_its_purpose }
import ./skip { Skip, skip_for, spoils_from }
import ./spoilers { spoils, warning_for }
import ./waiting { awaited_by, waits_for }

// Only this file can make one, so a suggestion can't be parted from its warning.
pub type Suggestion { pub readonly leg: Leg, pub readonly warning: Text?, pub readonly skip: Skip? }

// Whether she could play this book now, hear something new, and have nothing spoiled but what she
// has given up.
pub spec fn is_ready(book: Book, listener: Listener) -> Bool {
  book.is_recorded()
    and not listener.history.has_finished(book)
    and every story: Story { not waits_for(book, story, listener) }
}

pub spec fn passes_nothing_ready(route: [Leg], next: Book, listener: Listener) -> Bool {
  any at in 0..route.size {
    route[at].book == next and every passed in 0..at { not is_ready(route[passed].book, listener) }
  }
}

pub fn suggest(listener: Listener) -> Suggestion? {
  claim if result is some(next) {
    next.leg.book.is_recorded() and not listener.history.has_finished(next.leg.book)
  }

  // It's never a book that she has turned down, or one whose only news she has given up.
  claim if result is some(next) {
    not listener.aside.has(next.leg.book) and any story in next.leg.book.stories() {
      not listener.history.has_heard(story) and not listener.aside.gives_up(story)
    }
  }

  claim if result is some(next) { next.warning == warning_for(next.leg.book, listener.history) }

  // She is never told an ending without having been warned.
  claim if result is some(next) and next.warning is none {
    every story: Story { not spoils(next.leg.book, story, listener.history) }
  }

  claim if result is some(next) { next.skip == skip_for(next.leg, listener) }

  // Nor is she if she skips ahead as she's told to.
  claim if result is some(next) and next.skip is some(skip) {
    every story: Story {
      if spoils_from(skip.number, next.leg.book, story, listener.history) {
        next.warning is some(warning) and warning.contains(story.title)
      }
    }
  }

  // While the thread has a recording left there's a suggestion, and a safe one if there can be.
  claim every book: Book {
    if listener.has_more_in(book) and book.is_recorded() {
      result is some(next) and (is_ready(next.leg.book, listener) or not is_ready(book, listener))
    }
  }

  // What she's told about why it was chosen is true.
  claim if result is some(next) { serves_its_purpose(next.leg, listener) }

  // A safe book of the thread is never put off for a later one, or for a detour.
  claim every book: Book {
    if listener.has_more_in(book) and is_ready(book, listener) and result is some(next) {
      next.leg.purpose is :stands_in_for(_)
        or (next.leg.purpose == :on_thread
          and not is_due_before(book, next.leg.book, listener.history))
    }
  }

  // No detour goes to a later volume while an earlier one of its series is a safe detour too.
  claim if result is some(next) and next.leg.purpose is :clears_the_way_for(_) {
    every leg in route_for(listener) {
      if leg.purpose is :clears_the_way_for(_) and is_ready(leg.book, listener) {
        not comes_before(leg.book, next.leg.book)
      }
    }
  }

  // The reasons that gaps.stet gives rely on this.
  claim if result is some(next) {
    passes_nothing_ready(route_for(listener), next.leg.book, listener)
  }

  leg = try choose(route_for(listener), listener)
  Suggestion {
    leg,
    warning: warning_for(leg.book, listener.history),
    skip: skip_for(leg, listener),
  }
}

// She's never told that she has caught up while a story that she wants can be heard in any edition.
pub proof fn caught_up_leaves_no_recording(
  listener: Listener,
  book: Book,
  story: Story,
  edition: Book,
) {
  require listener.following.includes(book) and book.stories().has(story) and listener.wants(story)
  require edition.is_recorded() and edition.stories().has(story)
  require not listener.aside.has(book) and not listener.aside.has(edition)
  claim suggest(listener) is not none
}

fn choose(route: [Leg], listener: Listener) -> Leg? {
  claim if result is some(leg) {
    any at in 0..route.size {
      route[at] == leg and every passed in 0..at { not is_ready(route[passed].book, listener) }
    }
  }

  claim every leg in route {
    if is_playable(leg.book, listener.history) {
      result is some(best) and (is_ready(best.book, listener) or not is_ready(leg.book, listener))
    }
  }

  leg = try route.min_by(
    it => (not is_playable(it.book, listener.history), Int(cost_of(it.book, listener)))
  )
  if is_playable(leg.book, listener.history) { leg } else { none }
}

fn is_playable(book: Book, history: History) -> Bool {
  book.is_recorded() and not history.has_finished(book)
}

// What she'd lose by hearing a book now, from least to most.
type Cost = nothing | an_unrecorded_ending | an_ending_she_could_hear

fn cost_of(book: Book, listener: Listener) -> Cost {
  claim (result == :nothing) == every story: Story { not waits_for(book, story, listener) }

  awaited = awaited_by(book, listener)
  if awaited.is_empty() { return :nothing }
  could_hear = awaited.any(story => not listener.aside.recordings_left(story).is_empty())
  if could_hear { :an_ending_she_could_hear } else { :an_unrecorded_ending }
}
