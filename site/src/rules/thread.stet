// A thread is what a listener follows through the catalog.
import json { Json }
import ../catalog/books { Book, is_as_published }
import ../catalog/people { Detective, Narrator }
import ../catalog/series { Series, series_of, volumes }
import ../catalog/stories { Story }
import ./aside { Aside }
import ./history { History }

pub type Thread = detective(Detective) | narrator(Narrator) | series(Series)
pub Thread is Json

pub const all_threads: List<Thread> = Detective.all.map(it => Thread.detective(it))
  + Narrator.all.map(it => Thread.narrator(it))
  + Series.all.map(it => Thread.series(it))

pub fn Thread.title(self) -> Text {
  match self {
    :detective(detective) => detective.full_name
    :narrator(narrator) => narrator.full_name
    :series(series) => series.title
  }
}

pub fn Thread.kind(self) -> Text {
  match self {
    :detective(_) => "Detective"
    :narrator(_) => "Narrator"
    :series(_) => "Series"
  }
}

pub fn Thread.about(self) -> Text {
  match self {
    :detective(detective) => detective.about
    :narrator(narrator) => narrator.about
    :series(series) => "{series.about} By {series.author}."
  }
}

pub fn Thread.includes(self, book: Book) -> Bool {
  // A book belongs to everyone whom it credits, whether or not they're named first.
  claim result == match self {
    :detective(detective) => book.detectives().has(detective)
    :narrator(narrator) => book.audio is :recorded(readers, _) and readers.has(narrator)
    :series(series) => series_of(book) == series
  }

  match self {
    :detective(detective) => book.stories().any(story => story.detectives.has(detective))
    :narrator(narrator) => book.narrators().has(narrator)
    :series(series) => volumes(series).has(book)
  }
}

pub fn Thread.books(self) -> List<Book> {
  claim every book: Book { result.has(book) == @includes(book) }

  Book.all.filter(book => @includes(book))
}

// Someone who follows a detective has no need of the other detectives' stories in an anthology.
pub fn Thread.wants(self, story: Story, history: History, aside: Aside) -> Bool {
  if self is :detective(detective) and not story.detectives.has(detective) { return false }
  not history.has_heard(story) and not aside.gives_up(story)
}

pub fn Thread.has_more_in(self, book: Book, history: History, aside: Aside) -> Bool {
  @includes(book)
    and not aside.has(book)
    and book.stories().any(story => @wants(story, history, aside))
}

pub fn Thread.books_to_come(self, history: History, aside: Aside) -> List<Book> {
  claim every book: Book { result.has(book) == @has_more_in(book, history, aside) }
  claim is_as_published(result)

  proof filter_keeps_order(Book.all, book => @has_more_in(book, history, aside))
  Book.all.filter(book => @has_more_in(book, history, aside))
}

proof fn filter_keeps_order(books: [Book], is_kept: fn(Book) -> Bool) {
  require is_as_published(books)
  claim is_as_published(books.filter(is_kept))

  if books.size > 0 { filter_keeps_order(books[..books.size - 1], is_kept) }
}
