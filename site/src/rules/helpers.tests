// Listeners for the tests to ask about.
import ../catalog/books { Book }
import ./aside { Aside }
import ./history { History }
import ./listener { Listener }
import ./thread { Thread }

// Unlike the page, this lets a book be both finished and set aside.
pub fn follower_of(thread: Thread, finished: [Book], unwanted: [Book] = []) -> Listener {
  Listener { history: History.of(finished), following: thread, aside: Aside.of(unwanted) }
}
