// The books that a listener has turned down. They're kept apart from her history, so that none of
// them can count as heard, and no warning can depend on them.
import json { Json }
import ../catalog/books { Book, recordings_of }
import ../catalog/stories { Story }
import ./history { History }

pub type Aside { books: List<Book> }
pub Aside is Json

pub fn Aside.new() -> Aside {
  claim every book: Book { not result.has(book) }

  Aside { books: [] }
}

pub fn Aside.of(unwanted: [Book]) -> Aside {
  var aside = Aside()
  for book in unwanted { aside.add(book) }
  aside
}

pub fn Aside.has(self, book: Book) -> Bool { @books.has(book) }

pub fn Aside.among(self, shelf: [Book]) -> List<Book> {
  claim every book: Book { result.has(book) == (shelf.has(book) and @has(book)) }

  shelf.filter(book => @has(book))
}

// Turning down a collection says nothing about any one of its stories.
pub fn Aside.gives_up(self, story: Story) -> Bool {
  claim result == any book: Book {
    @has(book) and not book.is_collection() and book.stories().has(story)
  }

  @books.any(book => book.contents == :novel(story))
}

// The recordings of a story that she could still be sent to.
pub fn Aside.recordings_left(self, story: Story) -> List<Book> {
  claim every book: Book {
    result.has(book) == (book.is_recorded() and book.stories().has(story) and not @has(book))
  }

  recordings_of(story).filter(book => not @has(book))
}

pub fn Aside.add(edit self, book: Book) {
  claim every other: Book { @has(other) == (other == book or (old self).has(other)) }

  if not @has(book) { @books.push(book) }
}

pub fn Aside.remove(edit self, book: Book) {
  claim every other: Book { @has(other) == (other != book and (old self).has(other)) }

  @books.retain(other => other != book)
}

pub fn Aside.remove_finished(edit self, history: History) {
  claim every book: Book {
    @has(book) == ((old self).has(book) and not history.has_finished(book))
  }

  @books.retain(book => not history.has_finished(book))
}

test "a book gives up its own story, and a collection gives up none" {
  aside = Aside.of([:snow_on_the_line, :small_catches, :winter_casebook, :low_tide])
  expect Story.all.filter(story => aside.gives_up(story)) == [:low_tide, :snow_on_the_line]
}
