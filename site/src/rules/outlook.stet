// What's left for a listener who has caught up with what she follows.
import ../catalog/books { Book }
import ../catalog/people { Detective }
import ./aside { Aside }
import ./listener { Listener }
import ./suggestion { suggest }

// How much she has caught up with. She can do that by setting books aside, and mustn't then be told
// that she has heard them, or that they have no recording.
pub type Extent = thread | thread_but_for_aside | catalog | catalog_but_for_aside

// The other detectives are those for whom there'd still be a suggestion.
pub data Outlook { extent: Extent, other_detectives: List<Detective> }

pub fn outlook_for(listener: Listener) -> Outlook {
  // She's never told that she has heard every recording while there's one that she hasn't.
  claim if result.extent == :catalog {
    every book: Book {
      if book.is_recorded() { listener.history.has_finished(book) }
    }
  }

  other_detectives = Detective.all.filter(
    it => suggest(Listener { ..listener, following: :detective(it) }) is not none
  )
  extent = if other_detectives.is_empty() {
    extent_in_catalog(listener)
  } else {
    extent_on_thread(listener)
  }

  Outlook { extent, other_detectives }
}

fn extent_on_thread(listener: Listener) -> Extent {
  if suggest(Listener { ..listener, aside: Aside() }) is none {
    :thread
  } else {
    :thread_but_for_aside
  }
}

fn extent_in_catalog(listener: Listener) -> Extent {
  has_heard_all =
    Book.all.all(book => listener.history.has_finished(book) or not book.is_recorded())
  if has_heard_all { :catalog } else { :catalog_but_for_aside }
}
