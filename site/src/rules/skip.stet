// Where to begin a collection, for someone who has no need of its first stories.
import ../catalog/books { Book }
import ../catalog/stories { Story, endings_told_in }
import ./aside { Aside }
import ./history { History }
import ./route { Leg }
import ./spoilers { awaited_by, is_told_too_soon, spoils }
import ./thread { Thread }

// Stories are numbered from 1, as the recording plays them.
pub data Skip { number: Int, story: Story }

// Whether a listener who plays `book` from this story on is told how `story` ends too soon.
pub spec fn spoils_from(number: Int, book: Book, story: Story, history: History) -> Bool {
  not history.has_heard(story) and is_told_too_soon(story, book.stories()[number - 1..])
}

pub fn skip_for(leg: Leg, thread: Thread, history: History, aside: Aside) -> Skip? {
  // The story has that number, isn't the first, and is one that she hasn't heard and is there for.
  claim if result is some(skip) {
    2 <= skip.number <= leg.book.stories().size
      and leg.book.stories()[skip.number - 1] == skip.story
      and not history.has_heard(skip.story)
      and is_there_for(skip.story, leg, thread, history, aside)
  }

  // She never skips past a story that she's there for, or one that could still be spoiled.
  claim if result is some(skip) {
    every passed in leg.book.stories()[..skip.number - 1] {
      not is_there_for(passed, leg, thread, history, aside)
        and not could_be_spoiled(passed, history)
    }
  }

  // Skipping spoils nothing that the whole book wouldn't.
  claim if result is some(skip) {
    every story: Story {
      if spoils_from(skip.number, leg.book, story, history) { spoils(leg.book, story, history) }
    }
  }

  // Nothing else keeps her from being sent to a later story, if it's the first that she's there
  // for.
  claim every place, track in leg.book.stories() {
    if place > 0
        and is_there_for(track, leg, thread, history, aside)
        and every passed in leg.book.stories()[..place] {
          not is_there_for(passed, leg, thread, history, aside)
        } {
      result == Skip { number: place + 1, story: track }
        or any passed in leg.book.stories()[..place] { could_be_spoiled(passed, history) }
    }
  }

  tracks = leg.book.stories()
  at = try tracks.find_where(story => is_there_for(story, leg, thread, history, aside))
  if at == 0 or tracks[..at].any(passed => could_be_spoiled(passed, history)) { return none }
  Skip { number: at + 1, story: tracks[at] }
}

fn is_there_for(story: Story, leg: Leg, thread: Thread, history: History, aside: Aside) -> Bool {
  claim result
    == (not history.has_heard(story) and not aside.gives_up(story) and match leg.purpose {
      :on_thread => if thread is :detective(detective) { story.detectives.has(detective) }
      :stands_in_for(missing) => missing.stories().has(story)
      :clears_the_way_for(later) => spoils(later, story, history)
    })

  match leg.purpose {
    :on_thread => thread.wants(story, history, aside)
    :stands_in_for(missing) =>
      missing.stories().has(story) and not history.has_heard(story) and not aside.gives_up(story)
    :clears_the_way_for(later) => awaited_by(later, history, aside).has(story)
  }
}

// A skipped story counts as heard once she marks the collection, and would get no more warnings.
// One that she has given up is still owed them.
fn could_be_spoiled(story: Story, history: History) -> Bool {
  claim result
    == (not history.has_heard(story) and any teller: Story { endings_told_in(teller).has(story) })

  not history.has_heard(story) and Story.all.any(teller => endings_told_in(teller).has(story))
}
