// Puts in order the books that a listener might hear next. This only proposes, and suggestion.stet
// decides which of them is safe.
import ../catalog/books { Book, recordings_of }
import ../catalog/series { Series, series_of }
import ./history { History }
import ./spoilers { spoiled_by }
import ./thread { Thread }

pub type Purpose =
  | on_thread
  // It has a recording of a story from that book, which has no recording of its own.
  | stands_in_for(Book)
  // It has a story which that book would spoil.
  | clears_the_way_for(Book)

pub data Leg { book: Book, purpose: Purpose }

pub fn plan_route(thread: Thread, history: History) -> List<Leg> {
  claim every book: Book {
    if thread.has_more_in(book, history) { result.has(Leg { book, purpose: :on_thread }) }
  }

  books = current_series_first(thread.books_to_come(history), history)
  var route = List<Leg>()
  for at, book in books {
    invariant every done in books[..at] { route.has(Leg { book: done, purpose: :on_thread }) }

    route.push(Leg { book, purpose: :on_thread })
    route.extend(stand_ins(book, thread, history))
  }

  route + detours(route, history)
}

// The series that she's in the middle of comes first, and the rest stay as they were published.
fn current_series_first(books: [Book], history: History) -> List<Book> {
  claim is_permutation(result, books)

  current = current_series(history) else return books
  books.sorted_by(book => series_of(book) != current)
}

fn current_series(history: History) -> Series? {
  history.entries.filter_map(entry => series_of(entry.listed_under())).last()
}

fn stand_ins(missing: Book, thread: Thread, history: History) -> List<Leg> {
  if missing.is_recorded() { return [] }
  missing.stories()
    .filter(story => thread.wants(story, history))
    .flat_map(recordings_of)
    .filter(book => not thread.includes(book))
    .map(book => Leg { book, purpose: :stands_in_for(missing) })
}

// The books off the route that have to be heard before one that's on it. A detour may need a detour
// of its own, so each is looked at in its turn.
fn detours(route: [Leg], history: History) -> List<Leg> {
  var legs: List<Leg> = route, next = 0
  while next < legs.size {
    blocked = legs[next].book
    next += 1
    if not blocked.is_recorded() { continue }
    for book in spoiled_by(blocked, history).flat_map(recordings_of) {
      if legs.any(leg => leg.book == book) { continue }
      legs.push(Leg { book, purpose: :clears_the_way_for(blocked) })
    }
  }

  legs.split_off(route.size)
}
