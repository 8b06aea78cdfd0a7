// The stories that a book is held back for. Unlike its warning, this goes by what's set aside.
import ../catalog/books { Book }
import ../catalog/stories { Story }
import ./listener { Listener }
import ./spoilers { spoiled_by, spoils }

// Whether `story` is a reason to hold `book` back. One that she has given up still gets its
// warning.
pub spec fn waits_for(book: Book, story: Story, listener: Listener) -> Bool {
  spoils(book, story, listener.history) and not listener.aside.gives_up(story)
}

pub fn awaited_by(book: Book, listener: Listener) -> List<Story> {
  claim every story: Story { result.has(story) == waits_for(book, story, listener) }

  spoiled_by(book, listener.history).filter(story => not listener.aside.gives_up(story))
}
