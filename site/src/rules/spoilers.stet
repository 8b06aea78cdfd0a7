// Which endings a book would give away, and the warning that says so. These functions take her
// history and never the whole listener, so that no warning can depend on what she has set aside.
import ../catalog/books { Book }
import ../catalog/stories { Story, endings_told_in }
import ../words/phrases { said_in_turn, spoken_list }
import ./history { History }

// Whether a listener who plays `book` from its start is told how `story` ends before she has heard
// it. A collection is harmless if it reads that story first, and isn't if it reads it too late.
pub spec fn spoils(book: Book, story: Story, history: History) -> Bool {
  not history.has_heard(story) and is_told_too_soon(story, book.stories())
}

pub spec fn is_told_too_soon(story: Story, tracks: [Story]) -> Bool {
  any at in 0..tracks.size {
    endings_told_in(tracks[at]).has(story) and not tracks[..at].has(story)
  }
}

// The stories that should be heard before these tracks are played in order.
pub fn prerequisites(tracks: [Story]) -> List<Story> {
  claim every story: Story { result.has(story) == is_told_too_soon(story, tracks) }

  Story.all.filter(story => ending_comes_first(story, tracks))
}

fn ending_comes_first(story: Story, tracks: [Story]) -> Bool {
  claim result == is_told_too_soon(story, tracks)

  for track in tracks {
    if endings_told_in(track).has(story) { return true }
    if track == story { return false }
  }

  false
}

pub fn spoiled_by(book: Book, history: History) -> List<Story> {
  claim every story: Story { result.has(story) == spoils(book, story, history) }
  claim result == Story.all.filter(story => spoils(book, story, history))

  tracks = book.stories()
  Story.all.filter(story => ending_comes_first(story, tracks) and not history.has_heard(story))
}

// The other books that would give away a story in this one.
pub fn spoilers_of(book: Book, history: History) -> List<Book> {
  claim every other: Book {
    result.has(other)
      == (other != book and any story in book.stories() { spoils(other, story, history) })
  }

  Book.all.filter(other => other != book and gives_away(other, book, history))
}

fn gives_away(later: Book, book: Book, history: History) -> Bool {
  claim result == any story in book.stories() { spoils(later, story, history) }

  spoiled_by(later, history).any(story => book.stories().has(story))
}

pub fn warning_for(book: Book, history: History) -> Text? {
  claim (result is none) == every story: Story { not spoils(book, story, history) }

  // She can't take a story to be safe because the warning left it out.
  claim every story: Story {
    if spoils(book, story, history) { result is some(warning) and warning.contains(story.title) }
  }

  // There's no room for plot in a warning, since only the spoiled titles vary.
  claim if result is some(warning) {
    warning
      == "Spoiler warning: this book gives away the ending of "
        + said_in_turn(spoiled_by(book, history).map(story => Text(story.title)))
        + ", which you haven't heard."
  }

  spoiled = spoiled_by(book, history)
  if spoiled.is_empty() { none } else { warning_about(spoiled) }
}

pub fn warning_about(spoiled: [Story]) -> Text {
  claim every story in spoiled { result.contains(story.title) }
  claim result
    == "Spoiler warning: this book gives away the ending of "
      + said_in_turn(spoiled.map(story => Text(story.title)))
      + ", which you haven't heard."

  titles = spoiled.map(story => Text(story.title))
  "Spoiler warning: this book gives away the ending of {spoken_list(titles)}, which you haven't heard."
}
