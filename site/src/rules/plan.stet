// The next few suggestions, for someone who orders several recordings at once.
import ../catalog/books { Book }
import ../catalog/stories { Story }
import ../words/phrases { said_in_turn, spoken_list }
import ./history { History }
import ./listener { Listener }
import ./skip { Skip }
import ./spoilers { spoiled_by, spoils, warning_about }
import ./suggestion { Suggestion, suggest }

const plan_size = 5

// Only this file can make one, so a row can't be parted from its warnings.
pub type Row {
  pub readonly book: Book,
  pub readonly is_detour: Bool,
  pub readonly skip: Skip?,
  pub readonly warnings: List<Text>,
}

// How things would stand once she had marked this many suggestions in turn.
spec fn after_taking(listener: Listener, count: Int) -> Listener {
  if count <= 0 { return listener }
  before = after_taking(listener, count - 1)
  if suggest(before) is some(next) { before.having_finished(next.leg.book) } else { before }
}

// She never orders a book that she can't play, has turned down or has heard.
spec fn may_order(book: Book, listener: Listener) -> Bool {
  book.is_recorded() and not listener.aside.has(book) and not listener.history.has_finished(book)
}

// Whether one of the warnings names the story, or a book among `earlier` that holds it.
pub spec fn warns_of(story: Story, warnings: [Text], earlier: [Book]) -> Bool {
  any warning in warnings {
    warning.contains(story.title) or any holder in earlier {
      holder.stories().has(story) and warning.contains(holder.title())
    }
  }
}

pub fn plan_for(listener: Listener) -> List<Row> {
  // The plan is what Hear next would give her, in order, and only ends early if she'd catch up.
  claim every at, row in result {
    suggest(after_taking(listener, at)) is some(next)
      and row.book == next.leg.book
      and row.is_detour == (next.leg.purpose is :clears_the_way_for(_))
      and row.skip == next.skip
  }

  claim result.size == 5
    or (result.size < 5 and suggest(after_taking(listener, result.size)) is none)

  claim every row in result { may_order(row.book, listener) }

  // Books may arrive in any order, so the warnings go by what she has really heard.
  claim every at, row in result {
    every story: Story {
      if spoils(row.book, story, listener.history) {
        warns_of(story, row.warnings, result.map(it => it.book)[..at])
      }
    }
  }

  claim every row in result {
    row.warnings.is_empty() == every story: Story { not spoils(row.book, story, listener.history) }
  }

  coming = suggestions_in_turn(listener)
  books = coming.map(next => next.leg.book)
  rows = List.filled_by(coming.size, at => Row {
    book: books[at],
    is_detour: coming[at].leg.purpose is :clears_the_way_for(_),
    skip: coming[at].skip,
    warnings: warnings_after(books[..at], books[at], listener.history),
  })

  prove rows.map(it => it.book) == books

  rows
}

fn suggestions_in_turn(listener: Listener) -> List<Suggestion> {
  claim every at, next in result { suggest(after_taking(listener, at)) == next }
  claim result.size == 5
    or (result.size < 5 and suggest(after_taking(listener, result.size)) is none)
  claim every next in result { may_order(next.leg.book, listener) }

  var ahead = listener, coming = List<Suggestion>()
  while coming.size < plan_size {
    invariant coming.size <= plan_size and ahead == after_taking(listener, coming.size)
    invariant every story: Story {
      if listener.history.has_heard(story) { ahead.history.has_heard(story) }
    }

    invariant every book: Book {
      if listener.aside.has(book) { ahead.aside.has(book) or ahead.history.has_finished(book) }
    }

    next = suggest(ahead) else break
    ahead = ahead.having_finished(next.leg.book)
    coming.push(next)
  }

  coming
}

fn warnings_after(earlier: [Book], book: Book, history: History) -> List<Text> {
  claim every story: Story {
    if spoils(book, story, history) { warns_of(story, result, earlier) }
  }

  claim result.is_empty() == every story: Story { not spoils(book, story, history) }

  spoiled = spoiled_by(book, history)
  holders = earlier.filter(it => spoiled.any(story => first_holder(story, earlier) == it))
  others = spoiled.filter(story => first_holder(story, earlier) is none)
  prove every story in spoiled {
    others.has(story) or (first_holder(story, earlier) is some(holder) and holders.has(holder))
  }

  var warnings = List<Text>()
  if not holders.is_empty() { warnings.push(warning_to_wait_for(holders)) }
  if not others.is_empty() { warnings.push(warning_about(others)) }
  prove every holder in holders { warnings[0].contains(holder.title()) }
  prove every story in spoiled { warns_of(story, warnings, earlier) }
  warnings
}

fn first_holder(story: Story, books: [Book]) -> Book? {
  claim if result is some(book) { books.has(book) and book.stories().has(story) }

  books.first_where(book => book.stories().has(story))
}

fn warning_to_wait_for(books: [Book]) -> Text {
  claim every book in books { result.contains(book.title()) }

  // Like the usual warning, this has no room for plot.
  claim result
    == "Spoiler warning: hear this only after " + said_in_turn(books.map(it => it.title())) + "."

  "Spoiler warning: hear this only after {spoken_list(books.map(it => it.title()))}."
}
