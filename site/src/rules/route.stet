// Puts in order the books that a listener might hear next. This only proposes, and suggestion.stet
// decides which of them is safe.
import ../catalog/books { Book, is_as_published, recordings_of_any }
import ../catalog/series { Series, earlier_volumes, series_of }
import ../catalog/stories { Story }
import ./history { History }
import ./listener { Listener }
import ./waiting { awaited_by, waits_for }

pub type Purpose =
  | on_thread
  // It has a recording of a story from that book, which has no recording of its own.
  | stands_in_for(Book)
  // It has a story which that book would spoil.
  | clears_the_way_for(Book)

pub data Leg { book: Book, purpose: Purpose }

pub spec fn serves_its_purpose(leg: Leg, listener: Listener) -> Bool {
  claim if result {
    not listener.history.has_finished(leg.book) and not listener.aside.has(leg.book)
  }

  match leg.purpose {
    :on_thread => listener.has_more_in(leg.book)
    :stands_in_for(missing) =>
      listener.has_more_in(missing) and can_stand_in(leg.book, missing, listener)
    :clears_the_way_for(later) => is_detour_for(leg.book, later, listener)
  }
}

spec fn can_stand_in(book: Book, missing: Book, listener: Listener) -> Bool {
  not missing.is_recorded()
    and book.is_recorded()
    and not listener.following.includes(book)
    and not listener.aside.has(book)
    and any story in missing.stories() { listener.wants(story) and book.stories().has(story) }
}

spec fn is_detour_for(book: Book, later: Book, listener: Listener) -> Bool {
  opaque
  not listener.aside.has(book) and not listener.aside.has(later) and any story: Story {
    book.stories().has(story) and waits_for(later, story, listener)
  }
}

// The series that she's in the middle of comes first, and the rest stay as they were published.
pub spec fn is_due_before(first: Book, second: Book, history: History) -> Bool {
  if is_current(first, history) == is_current(second, history) { return Int(first) < Int(second) }
  is_current(first, history)
}

spec fn is_current(book: Book, history: History) -> Bool {
  opaque
  current_series(history) is some(current) and series_of(book) == current
}

// The thread's own books come as they're due, and no detour comes before one of them.
pub spec fn is_in_order(route: [Leg], history: History) -> Bool {
  every later in 0..route.size {
    every earlier in 0..later { may_precede(route[earlier], route[later], history) }
  }
}

spec fn may_precede(first: Leg, second: Leg, history: History) -> Bool {
  second.purpose != :on_thread
    or first.purpose is :stands_in_for(_)
    or (first.purpose == :on_thread and is_due_before(first.book, second.book, history))
}

// Of two safe detours in one series, the earlier volume comes first.
pub spec fn has_detours_in_order(route: [Leg], listener: Listener) -> Bool {
  every later in 0..route.size {
    every earlier in 0..later { not must_wait_for(route[earlier], route[later], listener) }
  }
}

pub fn route_for(listener: Listener) -> List<Leg> {
  claim every book: Book {
    if listener.has_more_in(book) { result.has(Leg { book, purpose: :on_thread }) }
  }

  claim every missing: Book {
    every book: Book {
      if listener.has_more_in(missing) and can_stand_in(book, missing, listener) {
        result.has(Leg { book, purpose: :stands_in_for(missing) })
      }
    }
  }

  claim every leg in result { serves_its_purpose(leg, listener) }
  claim is_in_order(result, listener.history)
  claim has_detours_in_order(result, listener)

  books = current_series_first(listener.books_to_come(), listener.history)
  var route = List<Leg>()
  for at, book in books {
    invariant every done in books[..at] { route.has(Leg { book: done, purpose: :on_thread }) }
    invariant every done in books[..at] {
      every other: Book {
        if can_stand_in(other, done, listener) {
          route.has(Leg { book: other, purpose: :stands_in_for(done) })
        }
      }
    }

    invariant every leg in route { serves_its_purpose(leg, listener) }
    invariant every leg in route {
      leg.purpose is :stands_in_for(_) or (leg.purpose == :on_thread and books[..at].has(leg.book))
    }

    invariant is_in_order(route, listener.history)

    route.push(Leg { book, purpose: :on_thread })
    route.extend(stand_ins(book, listener))
  }

  route + earlier_volumes_first(detours(route, listener), listener)
}

fn current_series_first(books: [Book], history: History) -> List<Book> {
  proved require is_as_published(books)
  claim is_permutation(result, books)
  claim every later in 0..result.size {
    every earlier in 0..later { is_due_before(result[earlier], result[later], history) }
  }

  current = current_series(history) else return books
  books.sorted_by(book => series_of(book) != current)
}

fn current_series(history: History) -> Series? {
  history.entries.filter_map(entry => series_of(entry.listed_under())).last()
}

fn stand_ins(missing: Book, listener: Listener) -> List<Leg> {
  claim every leg in result {
    leg.purpose == :stands_in_for(missing) and can_stand_in(leg.book, missing, listener)
  }

  claim every book: Book {
    if can_stand_in(book, missing, listener) {
      result.has(Leg { book, purpose: :stands_in_for(missing) })
    }
  }

  if missing.is_recorded() { return [] }
  recordings_of_any(missing.stories().filter(story => listener.wants(story)))
    .filter(book => not listener.following.includes(book) and not listener.aside.has(book))
    .map(book => Leg { book, purpose: :stands_in_for(missing) })
}

// The books off the route that have to be heard before one that's on it. A detour may need a detour
// of its own, so each is looked at in its turn.
fn detours(route: [Leg], listener: Listener) -> List<Leg> {
  proved require every leg in route { not listener.aside.has(leg.book) }
  claim every leg in result { is_detour(leg, listener) }

  var legs: List<Leg> = route, next = 0
  while next < legs.size {
    blocked = legs[next].book
    next += 1
    if not blocked.is_recorded() { continue }
    for book in recordings_awaited_by(blocked, listener) {
      if legs.any(leg => leg.book == book) { continue }
      legs.push(Leg { book, purpose: :clears_the_way_for(blocked) })
    }
  }

  legs.split_off(route.size)
}

// A detour only moves up to pass a later volume, so the others keep their order.
fn earlier_volumes_first(legs: [Leg], listener: Listener) -> List<Leg> {
  claim is_permutation(result, legs)
  claim has_detours_in_order(result, listener)

  var ordered = List<Leg>()
  for leg in legs {
    invariant has_detours_in_order(ordered, listener)

    at = ordered.find_where(other => must_wait_for(other, leg, listener)) else ordered.size
    prove every passed in at..ordered.size {
      not must_wait_for(leg, ordered[passed], listener)
    } by {
      waiting_is_passed_on(ordered[at], leg, ordered[passed], listener)
    }

    ordered.insert(at, leg)
  }

  ordered
}

fn must_wait_for(leg: Leg, other: Leg, listener: Listener) -> Bool {
  earlier_volumes(leg.book).has(other.book)
    and is_safe_detour(leg, listener)
    and is_safe_detour(other, listener)
}

proof fn waiting_is_passed_on(third: Leg, second: Leg, first: Leg, listener: Listener) {
  require must_wait_for(third, second, listener)
  claim if must_wait_for(second, first, listener) { must_wait_for(third, first, listener) }
}

fn is_safe_detour(leg: Leg, listener: Listener) -> Bool {
  leg.purpose is :clears_the_way_for(_) and awaited_by(leg.book, listener).is_empty()
}

fn recordings_awaited_by(later: Book, listener: Listener) -> List<Book> {
  claim every book in result {
    listener.aside.has(later) or is_detour_for(book, later, listener)
  }

  recordings_of_any(awaited_by(later, listener)).filter(book => not listener.aside.has(book))
}

spec fn is_detour(leg: Leg, listener: Listener) -> Bool {
  leg.purpose is :clears_the_way_for(later) and is_detour_for(leg.book, later, listener)
}
