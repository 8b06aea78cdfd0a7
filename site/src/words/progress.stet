// The sentences that tell a listener how much she has heard.
import ../catalog/books { Book }
import ../catalog/stories { Story }
import ../rules/history { Entry, History }
import ./facts { names_of, place_in_series, titles_of }
import ./phrases { spoken_list }

pub const unreadable_notice = "Your saved history couldn't be read. Please mark your books again."

pub fn book_progress(book: Book, history: History) -> Text {
  count = history.heard_count(book)
  if count == 0 { return "You haven't heard this." }
  if history.entries.has(:book(book)) { return "You've heard this." }
  if book.is_collection() {
    return "You've heard {count} of its {book.stories().size} stories."
  }

  "You've heard this in {titles(history.sources(book.stories()))}."
}

pub fn story_note(story: Story, history: History) -> Text {
  collections = history.sources([story]).filter(source => source != Entry.for_story(story))
  where_heard = if collections.is_empty() { "" } else { " Heard in {titles(collections)}." }
  "With {names_of(story.detectives)}.{where_heard}"
}

pub fn shelf_progress(shelf: [Book], history: History) -> Text {
  heard = "You've heard {shelf.count(book => history.has_finished(book))} of {shelf.size} books."
  missing = shelf.count(book => not book.is_recorded())
  if missing == 0 { heard } else { "{heard} {missing.with_noun("has", "have")} no recording." }
}

pub fn entry_note(entry: Entry) -> Text {
  match entry {
    :book(book) if book.is_collection() => "Counts as {titles_of(book.stories())}."
    :book(book) => "{place_in_series(book)}."
    :story(_) => "One story from {entry.listed_under().title()}."
  }
}

fn titles(entries: [Entry]) -> Text { spoken_list(entries.map(entry => entry.title())) }
