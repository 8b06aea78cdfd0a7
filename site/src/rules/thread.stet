// A thread is what a listener follows through the catalog.
import json { Json }
import ../catalog/books { Book }
import ../catalog/people { Detective, Narrator }
import ../catalog/series { Series, series_of, volumes }

pub type Thread = detective(Detective) | narrator(Narrator) | series(Series)
pub Thread is Json

pub const all_threads: List<Thread> = Detective.all.map(it => Thread.detective(it))
  + Narrator.all.map(it => Thread.narrator(it))
  + Series.all.map(it => Thread.series(it))

pub fn Thread.title(self) -> Text {
  match self {
    :detective(detective) => detective.full_name
    :narrator(narrator) => narrator.full_name
    :series(series) => series.title
  }
}

pub fn Thread.kind(self) -> Text {
  match self {
    :detective(_) => "Detective"
    :narrator(_) => "Narrator"
    :series(_) => "Series"
  }
}

pub fn Thread.about(self) -> Text {
  match self {
    :detective(detective) => detective.about
    :narrator(narrator) => narrator.about
    :series(series) => "{series.about} By {series.author}."
  }
}

pub fn Thread.includes(self, book: Book) -> Bool {
  // A book belongs to everyone whom it credits, whether or not they're named first.
  claim result == match self {
    :detective(detective) => book.detectives().has(detective)
    :narrator(narrator) => book.audio is :recorded(readers, _) and readers.has(narrator)
    :series(series) => series_of(book) == series
  }

  match self {
    :detective(detective) => book.stories().any(story => story.detectives.has(detective))
    :narrator(narrator) => book.narrators().has(narrator)
    :series(series) => volumes(series).has(book)
  }
}

pub fn Thread.books(self) -> List<Book> {
  claim every book: Book { result.has(book) == @includes(book) }

  Book.all.filter(book => @includes(book))
}
