// Puts in order the books that a listener might hear next. This only proposes, and suggestion.stet
// decides which of them is safe.
import ../catalog/books { Book, is_as_published, recordings_of_any }
import ../catalog/series { Series, earlier_volumes, series_of }
import ../catalog/stories { Story }
import ./aside { Aside }
import ./history { History }
import ./spoilers { awaited_by, waits_for }
import ./thread { Thread }

pub type Purpose =
  | on_thread
  // It has a recording of a story from that book, which has no recording of its own.
  | stands_in_for(Book)
  // It has a story which that book would spoil.
  | clears_the_way_for(Book)

pub data Leg { book: Book, purpose: Purpose }

pub spec fn serves_its_purpose(leg: Leg, thread: Thread, history: History, aside: Aside) -> Bool {
  claim if result {
    not history.has_finished(leg.book) and not aside.has(leg.book)
  }

  match leg.purpose {
    :on_thread => thread.has_more_in(leg.book, history, aside)
    :stands_in_for(missing) => thread.has_more_in(missing, history, aside)
      and can_stand_in(leg.book, missing, thread, history, aside)
    :clears_the_way_for(later) => is_detour_for(leg.book, later, history, aside)
  }
}

spec fn can_stand_in(
  book: Book,
  missing: Book,
  thread: Thread,
  history: History,
  aside: Aside,
) -> Bool {
  not missing.is_recorded()
    and book.is_recorded()
    and not thread.includes(book)
    and not aside.has(book)
    and any story in missing.stories() {
      thread.wants(story, history, aside) and book.stories().has(story)
    }
}

spec fn is_detour_for(book: Book, later: Book, history: History, aside: Aside) -> Bool {
  opaque
  not aside.has(book) and not aside.has(later) and any story: Story {
    book.stories().has(story) and waits_for(later, story, history, aside)
  }
}

// The series that she's in the middle of comes first, and the rest stay as they were published.
pub spec fn is_due_before(first: Book, second: Book, history: History) -> Bool {
  if is_current(first, history) == is_current(second, history) { return Int(first) < Int(second) }
  is_current(first, history)
}

spec fn is_current(book: Book, history: History) -> Bool {
  opaque
  current_series(history) is some(current) and series_of(book) == current
}

// The thread's own books come as they're due, and no detour comes before one of them.
pub spec fn is_in_order(route: [Leg], history: History) -> Bool {
  every later in 0..route.size {
    every earlier in 0..later { may_precede(route[earlier], route[later], history) }
  }
}

spec fn may_precede(first: Leg, second: Leg, history: History) -> Bool {
  second.purpose != :on_thread
    or first.purpose is :stands_in_for(_)
    or (first.purpose == :on_thread and is_due_before(first.book, second.book, history))
}

// Of two safe detours in one series, the earlier volume comes first.
pub spec fn has_detours_in_order(route: [Leg], history: History, aside: Aside) -> Bool {
  every later in 0..route.size {
    every earlier in 0..later {
      not must_wait_for(route[earlier], route[later], history, aside)
    }
  }
}

pub fn plan_route(thread: Thread, history: History, aside: Aside) -> List<Leg> {
  claim every book: Book {
    if thread.has_more_in(book, history, aside) { result.has(Leg { book, purpose: :on_thread }) }
  }

  claim every missing: Book {
    every book: Book {
      if thread.has_more_in(missing, history, aside)
          and can_stand_in(book, missing, thread, history, aside) {
        result.has(Leg { book, purpose: :stands_in_for(missing) })
      }
    }
  }

  claim every leg in result { serves_its_purpose(leg, thread, history, aside) }
  claim is_in_order(result, history)
  claim has_detours_in_order(result, history, aside)

  books = current_series_first(thread.books_to_come(history, aside), history)
  var route = List<Leg>()
  for at, book in books {
    invariant every done in books[..at] { route.has(Leg { book: done, purpose: :on_thread }) }
    invariant every done in books[..at] {
      every other: Book {
        if can_stand_in(other, done, thread, history, aside) {
          route.has(Leg { book: other, purpose: :stands_in_for(done) })
        }
      }
    }

    invariant every leg in route { serves_its_purpose(leg, thread, history, aside) }
    invariant every leg in route {
      leg.purpose is :stands_in_for(_) or (leg.purpose == :on_thread and books[..at].has(leg.book))
    }

    invariant is_in_order(route, history)

    route.push(Leg { book, purpose: :on_thread })
    route.extend(stand_ins(book, thread, history, aside))
  }

  route + earlier_volumes_first(detours(route, history, aside), history, aside)
}

fn current_series_first(books: [Book], history: History) -> List<Book> {
  proved require is_as_published(books)
  claim is_permutation(result, books)
  claim every later in 0..result.size {
    every earlier in 0..later { is_due_before(result[earlier], result[later], history) }
  }

  current = current_series(history) else return books
  books.sorted_by(book => series_of(book) != current)
}

fn current_series(history: History) -> Series? {
  history.entries.filter_map(entry => series_of(entry.listed_under())).last()
}

fn stand_ins(missing: Book, thread: Thread, history: History, aside: Aside) -> List<Leg> {
  claim every leg in result {
    leg.purpose == :stands_in_for(missing)
      and can_stand_in(leg.book, missing, thread, history, aside)
  }

  claim every book: Book {
    if can_stand_in(book, missing, thread, history, aside) {
      result.has(Leg { book, purpose: :stands_in_for(missing) })
    }
  }

  if missing.is_recorded() { return [] }
  recordings_of_any(missing.stories().filter(story => thread.wants(story, history, aside)))
    .filter(book => not thread.includes(book) and not aside.has(book))
    .map(book => Leg { book, purpose: :stands_in_for(missing) })
}

// The books off the route that have to be heard before one that's on it. A detour may need a detour
// of its own, so each is looked at in its turn.
fn detours(route: [Leg], history: History, aside: Aside) -> List<Leg> {
  proved require every leg in route { not aside.has(leg.book) }
  claim every leg in result { is_detour(leg, history, aside) }

  var legs: List<Leg> = route, next = 0
  while next < legs.size {
    blocked = legs[next].book
    next += 1
    if not blocked.is_recorded() { continue }
    for book in recordings_awaited_by(blocked, history, aside) {
      if legs.any(leg => leg.book == book) { continue }
      legs.push(Leg { book, purpose: :clears_the_way_for(blocked) })
    }
  }

  legs.split_off(route.size)
}

// A detour only moves up to pass a later volume, so the others keep their order.
fn earlier_volumes_first(legs: [Leg], history: History, aside: Aside) -> List<Leg> {
  claim is_permutation(result, legs)
  claim has_detours_in_order(result, history, aside)

  var ordered = List<Leg>()
  for leg in legs {
    invariant has_detours_in_order(ordered, history, aside)

    at = ordered.find_where(other => must_wait_for(other, leg, history, aside)) else ordered.size
    prove every passed in at..ordered.size {
      not must_wait_for(leg, ordered[passed], history, aside)
    } by {
      waiting_is_passed_on(ordered[at], leg, ordered[passed], history, aside)
    }

    ordered.insert(at, leg)
  }

  ordered
}

fn must_wait_for(leg: Leg, other: Leg, history: History, aside: Aside) -> Bool {
  earlier_volumes(leg.book).has(other.book)
    and is_safe_detour(leg, history, aside)
    and is_safe_detour(other, history, aside)
}

proof fn waiting_is_passed_on(third: Leg, second: Leg, first: Leg, history: History, aside: Aside) {
  require must_wait_for(third, second, history, aside)
  claim if must_wait_for(second, first, history, aside) {
    must_wait_for(third, first, history, aside)
  }
}

fn is_safe_detour(leg: Leg, history: History, aside: Aside) -> Bool {
  leg.purpose is :clears_the_way_for(_) and awaited_by(leg.book, history, aside).is_empty()
}

fn recordings_awaited_by(later: Book, history: History, aside: Aside) -> List<Book> {
  claim every book in result {
    aside.has(later) or is_detour_for(book, later, history, aside)
  }

  recordings_of_any(awaited_by(later, history, aside)).filter(book => not aside.has(book))
}

spec fn is_detour(leg: Leg, history: History, aside: Aside) -> Bool {
  leg.purpose is :clears_the_way_for(later) and is_detour_for(leg.book, later, history, aside)
}
