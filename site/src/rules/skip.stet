// Where to begin a collection, for someone who has no need of its first stories.
import ../catalog/books { Book }
import ../catalog/stories { Story, endings_told_in }
import ./history { History }
import ./listener { Listener }
import ./route { Leg }
import ./spoilers { is_told_too_soon, spoils }
import ./waiting { awaited_by }

// Stories are numbered from 1, as the recording plays them.
pub data Skip { number: Int, story: Story }

// Whether a listener who plays `book` from this story on is told how `story` ends too soon.
pub spec fn spoils_from(number: Int, book: Book, story: Story, history: History) -> Bool {
  not history.has_heard(story) and is_told_too_soon(story, book.stories()[number - 1..])
}

pub fn skip_for(leg: Leg, listener: Listener) -> Skip? {
  // The story has that number, isn't the first, and is one that she hasn't heard and is there for.
  claim if result is some(skip) {
    2 <= skip.number <= leg.book.stories().size
      and leg.book.stories()[skip.number - 1] == skip.story
      and not listener.history.has_heard(skip.story)
      and is_there_for(skip.story, leg, listener)
  }

  // She never skips past a story that she's there for, or one that could still be spoiled.
  claim if result is some(skip) {
    every passed in leg.book.stories()[..skip.number - 1] {
      not is_there_for(passed, leg, listener) and not could_be_spoiled(passed, listener.history)
    }
  }

  // Nothing else keeps her from being sent to a later story, if it's the first that she's there
  // for.
  claim every place, track in leg.book.stories() {
    if place > 0
        and is_there_for(track, leg, listener)
        and every passed in leg.book.stories()[..place] {
          not is_there_for(passed, leg, listener)
        } {
      result == Skip { number: place + 1, story: track }
        or any passed in leg.book.stories()[..place] { could_be_spoiled(passed, listener.history) }
    }
  }

  tracks = leg.book.stories()
  at = try tracks.find_where(story => is_there_for(story, leg, listener))
  if at == 0 or tracks[..at].any(passed => could_be_spoiled(passed, listener.history)) {
    return none
  }

  Skip { number: at + 1, story: tracks[at] }
}

fn is_there_for(story: Story, leg: Leg, listener: Listener) -> Bool {
  claim result
    == (not listener.history.has_heard(story)
      and not listener.aside.gives_up(story)
      and match leg.purpose {
        :on_thread => if listener.following is :detective(detective) {
          story.detectives.has(detective)
        }
        :stands_in_for(missing) => missing.stories().has(story)
        :clears_the_way_for(later) => spoils(later, story, listener.history)
      })

  match leg.purpose {
    :on_thread => listener.wants(story)
    :stands_in_for(missing) => missing.stories().has(story)
      and not listener.history.has_heard(story)
      and not listener.aside.gives_up(story)
    :clears_the_way_for(later) => awaited_by(later, listener).has(story)
  }
}

// A skipped story counts as heard once she marks the collection, and would get no more warnings.
// One that she has given up is still owed them.
fn could_be_spoiled(story: Story, history: History) -> Bool {
  claim result
    == (not history.has_heard(story) and any teller: Story { endings_told_in(teller).has(story) })

  not history.has_heard(story) and Story.all.any(teller => endings_told_in(teller).has(story))
}
