// The sentences that tell a listener how much she has heard.
import ../catalog/books { Book }
import ../catalog/stories { Story }
import ../rules/history { Entry, History }
import ./facts { names_of }
import ./phrases { spoken_list }

pub fn book_progress(book: Book, history: History) -> Text {
  count = history.heard_count(book)
  if count == 0 { return "You haven't heard this." }
  if history.entries.has(:book(book)) { return "You've heard this." }
  if book.is_collection() {
    return "You've heard {count} of its {book.stories().size} stories."
  }

  "You've heard this in {titles(history.sources(book.stories()))}."
}

pub fn story_note(story: Story, history: History) -> Text {
  collections = history.sources([story]).filter(source => source != Entry.for_story(story))
  where_heard = if collections.is_empty() { "" } else { " Heard in {titles(collections)}." }
  "With {names_of(story.detectives)}.{where_heard}"
}

fn titles(entries: [Entry]) -> Text { spoken_list(entries.map(entry => entry.title())) }
