// What the catalog says about a book, whoever is listening.
import ../catalog/books { Book }
import ../catalog/people { Detective }
import ../catalog/series { Crossover, earlier_volumes, series_of, volumes }
import ../catalog/stories { Story }
import ./phrases { spoken_length, spoken_list }

pub fn place_in_series(book: Book) -> Text {
  series = series_of(book) else return "A collection of {book.stories().size} stories"
  "Book {earlier_volumes(book).size + 1} of {volumes(series).size} in {series.title}"
}

pub fn byline(book: Book) -> Text {
  author = if series_of(book) is some(series) { ", by {series.author}" } else { "" }
  "{place_in_series(book)}{author}, {book.year}."
}

pub fn audio_details(book: Book) -> Text {
  match book.audio {
    :recorded(narrators, minutes) => {
      names = spoken_list(narrators.map(narrator => Text(narrator.full_name)))
      "Read by {names}, in {spoken_length(minutes)}."
    }
    :missing(absence) => "Not recorded. {absence.explanation}"
  }
}

pub fn crossover_note(crossover: Crossover) -> Text {
  "{names_of(crossover.shared)}, in {crossover.series.title}."
}

pub fn names_of(detectives: [Detective]) -> Text {
  spoken_list(detectives.map(detective => Text(detective.full_name)))
}

pub fn titles_of(stories: [Story]) -> Text { spoken_list(stories.map(story => Text(story.title))) }

expect byline(:low_tide) == "Book 4 of 5 in The Harbor Mysteries, by Edith Carrow, 1991."
expect byline(:table_for_three) == "A collection of 4 stories, 2000."

expect audio_details(:signal_at_danger)
  == "Read by Peter Varga and Ruth Adeyemi, in 8 hours 35 minutes."

expect audio_details(:whistle_in_the_fog) == "Not recorded. It's in the studio now."
