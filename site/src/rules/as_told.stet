// The page can't know which stories she played, and Mark as heard marks a whole collection. This
// follows what she has really heard, if she plays just what she's told to.
import ../catalog/books { Book }
import ../catalog/stories { Story, endings_told_in }
import ./history { History }
import ./listener { Listener }
import ./spoilers { is_told_too_soon, spoils }
import ./suggestion { Suggestion, suggest }

spec fn told_to_play(next: Suggestion) -> [Story] {
  next.leg.book.stories()[(next.skip?.number else 1) - 1..]
}

// Whether she has really heard every story that counts as heard and could be spoiled.
spec fn costs_no_warning(history: History, really_heard: [Story]) -> Bool {
  every teller: Story {
    every story in endings_told_in(teller) {
      if history.has_heard(story) { really_heard.has(story) }
    }
  }
}

// If her history costs her no warning, it still doesn't once she has played the suggestion as she's
// told to and marked it. So that holds however many she takes.
pub proof fn doing_as_told_costs_no_warning(listener: Listener, really_heard: [Story]) {
  require costs_no_warning(listener.history, really_heard)
  claim if suggest(listener) is some(next) {
    costs_no_warning(
      listener.having_finished(next.leg.book).history,
      really_heard + told_to_play(next),
    )
  }

  next = suggest(listener) else return
  prove every teller: Story {
    every story in endings_told_in(teller) {
      if next.leg.book.stories().has(story) and not listener.history.has_heard(story) {
        told_to_play(next).has(story)
      }
    }
  }
}

// With such a history, the warnings of every book go by what she has really heard.
pub proof fn warnings_cover_what_she_has_not_really_heard(
  history: History,
  really_heard: [Story],
  book: Book,
  story: Story,
) {
  require costs_no_warning(history, really_heard) and not really_heard.has(story)
  claim if is_told_too_soon(story, book.stories()) { spoils(book, story, history) }
}
