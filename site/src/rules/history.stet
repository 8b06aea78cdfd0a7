// What a listener has heard. The history keeps just what she marked, and works out the stories from
// that. So taking back one collection can't make her lose a story that she also heard in another.
import json { Json }
import ../catalog/books { Book, first_edition }
import ../catalog/stories { Story }

pub type Entry = book(Book) | story(Story)
pub Entry is Json

// A story that's also a book by itself is entered as that book, so that it can't be listed twice.
pub fn Entry.for_story(story: Story) -> Entry {
  claim result.stories() == [story]

  edition = first_edition(story)
  if edition.is_collection() { :story(story) } else { :book(edition) }
}

pub fn Entry.stories(self) -> List<Story> {
  match self {
    :book(book) => book.stories()
    :story(story) => [story]
  }
}

pub fn Entry.title(self) -> Text {
  match self {
    :book(book) => book.title()
    :story(story) => story.title
  }
}

// The book under which the catalog lists this entry.
pub fn Entry.listed_under(self) -> Book {
  match self {
    :book(book) => book
    :story(story) => first_edition(story)
  }
}

// The oldest entry is first.
pub type History { pub readonly entries: List<Entry> }
pub History is Json

pub fn History.new() -> History {
  claim every story: Story { not result.has_heard(story) }

  History { entries: [] }
}

pub fn History.of(finished: [Book]) -> History {
  var history = History()
  for book in finished { history.add(:book(book)) }
  history
}

pub fn History.has_heard(self, story: Story) -> Bool {
  claim result
    == (@entries.has(:story(story))
      or any book: Book { @entries.has(:book(book)) and book.stories().has(story) })

  @entries.any(entry => entry.stories().has(story))
}

// A book is finished once each of its stories has been heard, in whatever edition.
pub fn History.has_finished(self, book: Book) -> Bool {
  claim result == every story in book.stories() { @has_heard(story) }

  book.stories().all(story => @has_heard(story))
}

pub fn History.heard_count(self, book: Book) -> Int {
  book.stories().count(story => @has_heard(story))
}

// The entries through which any of these stories were heard.
pub fn History.sources(self, stories: [Story]) -> List<Entry> {
  @entries.filter(entry => stories.any(story => entry.stories().has(story)))
}

pub fn History.add(edit self, entry: Entry) {
  claim every story: Story {
    @has_heard(story) == ((old self).has_heard(story) or entry.stories().has(story))
  }

  // A mark is kept even if its stories were all heard elsewhere, since those may be taken back.
  claim every other: Entry {
    @entries.has(other) == (other == entry or (old @entries).has(other))
  }

  if not @entries.has(entry) { @entries.push(entry) }
}

pub fn History.remove(edit self, entry: Entry) {
  claim every story: Story {
    @has_heard(story) == any other in old @entries { other != entry and other.stories().has(story) }
  }

  claim every other: Entry {
    @entries.has(other) == (other != entry and (old @entries).has(other))
  }

  @entries.retain(other => other != entry)
}

pub proof fn a_collection_is_exactly_its_stories(book: Book, story: Story) {
  claim if book.contents is :collection(collection) {
    Entry.book(book).stories().has(story) == collection.stories.has(story)
  }
}

pub proof fn nothing_else_counts_as_more_than_one_story(book: Book, story: Story) {
  claim if book.contents == :novel(story) { Entry.book(book).stories() == [story] }
  claim Entry.story(story).stories() == [story]
}
