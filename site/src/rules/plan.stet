// The next few suggestions, for someone who orders several recordings at once.
import ../catalog/books { Book }
import ../catalog/stories { Story }
import ../words/phrases { said_in_turn, spoken_list }
import ./history { History }
import ./listener { Listener }
import ./spoilers { spoiled_by, spoils, warning_about }
import ./suggestion { Suggestion }

const plan_size = 5

// Only this file can make one, so a row can't be parted from its warnings.
pub type Row {
  pub readonly book: Book,
  pub readonly is_detour: Bool,
  pub readonly warnings: List<Text>,
}

// How things would stand once she had marked this many suggestions in turn.
spec fn after_taking(listener: Listener, count: Int) -> Listener {
  if count <= 0 { return listener }
  var ahead = after_taking(listener, count - 1)
  if ahead.next() is some(next) { ahead.finish(next.book) }
  ahead
}

// Whether one of the warnings names the story, or a book among `earlier` that holds it.
pub spec fn warns_of(story: Story, warnings: [Text], earlier: [Book]) -> Bool {
  any warning in warnings {
    warning.contains(story.title) or any holder in earlier {
      holder.stories().has(story) and warning.contains(holder.title())
    }
  }
}

pub fn plan_for(listener: Listener) -> List<Row> {
  // The plan is what Hear next would give her, in order, and only ends early if she'd catch up.
  claim every at, row in result {
    after_taking(listener, at).next() is some(next)
      and row.book == next.book
      and row.is_detour == (next.purpose is :clears_the_way_for(_))
  }

  claim result.size == 5 or (result.size < 5 and after_taking(listener, result.size).next() is none)

  // She never orders a book that she has turned down, has heard or can't play.
  claim every row in result {
    row.book.is_recorded()
      and not listener.aside.has(row.book)
      and not listener.history.has_finished(row.book)
  }

  // Books may arrive in any order, so the warnings go by what she has really heard.
  claim every at, row in result {
    every story: Story {
      if spoils(row.book, story, listener.history) {
        warns_of(story, row.warnings, result.map(it => it.book)[..at])
      }
    }
  }

  coming = suggestions_in_turn(listener)
  books = coming.map(next => next.book)
  List.filled_by(coming.size, at => Row {
    book: books[at],
    is_detour: coming[at].purpose is :clears_the_way_for(_),
    warnings: warnings_after(books[..at], books[at], listener.history),
  })
}

fn suggestions_in_turn(listener: Listener) -> List<Suggestion> {
  var ahead = copy listener, coming = List<Suggestion>()
  while coming.size < plan_size {
    next = ahead.next() else break
    ahead.finish(next.book)
    coming.push(next)
  }

  coming
}

fn warnings_after(earlier: [Book], book: Book, history: History) -> List<Text> {
  claim every story: Story {
    if spoils(book, story, history) { warns_of(story, result, earlier) }
  }

  claim result.is_empty() == every story: Story { not spoils(book, story, history) }

  spoiled = spoiled_by(book, history)
  holders = earlier.filter(it => spoiled.any(story => first_holder(story, earlier) == it))
  others = spoiled.filter(story => first_holder(story, earlier) is none)
  var warnings = List<Text>()
  if not holders.is_empty() { warnings.push(warning_to_wait_for(holders)) }
  if not others.is_empty() { warnings.push(warning_about(others)) }
  warnings
}

fn first_holder(story: Story, books: [Book]) -> Book? {
  books.first_where(book => book.stories().has(story))
}

fn warning_to_wait_for(books: [Book]) -> Text {
  claim every book in books { result.contains(book.title()) }

  // Like the usual warning, this has no room for plot.
  claim result
    == "Spoiler warning: hear this only after " + said_in_turn(books.map(it => it.title())) + "."

  "Spoiler warning: hear this only after {spoken_list(books.map(it => it.title()))}."
}
