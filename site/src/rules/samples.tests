// Listeners for the tests to ask about.
import ../catalog/books { Book }
import ./aside { Aside }
import ./history { Entry, History }
import ./listener { Listener }
import ./thread { Thread }

// Unlike the page, this lets a book be both finished and set aside.
pub fn follower_of(thread: Thread, finished: [Book], unwanted: [Book] = []) -> Listener {
  Listener { history: History.of(finished), following: thread, aside: Aside.of(unwanted) }
}

pub fn history_of(marked: [Entry]) -> History {
  var history = History()
  for entry in marked { history.add(entry) }
  history
}

// As on the page, a book that she has finished can't be set aside.
pub fn having_marked(thread: Thread, marked: [Entry], unwanted: [Book]) -> Listener {
  var listener = Listener { history: history_of(marked), following: thread }
  for book in unwanted { listener.set_aside(book) }
  listener
}
