// Where to begin a collection, for someone who has no need of its first stories.
import ../catalog/stories { Story }
import ./aside { Aside }
import ./history { History }
import ./route { Leg }
import ./spoilers { awaited_by, prerequisites }
import ./thread { Thread }

// Stories are numbered from 1, as the recording plays them.
pub data Skip { number: Int, story: Story }

pub fn skip_for(leg: Leg, thread: Thread, history: History, aside: Aside) -> Skip? {
  tracks = leg.book.stories()
  at = try tracks.find_where(story => is_there_for(story, leg, thread, history, aside))
  if at == 0 or spoils_more_from(at, tracks, history) { return none }
  Skip { number: at + 1, story: tracks[at] }
}

fn is_there_for(story: Story, leg: Leg, thread: Thread, history: History, aside: Aside) -> Bool {
  match leg.purpose {
    :on_thread => thread.wants(story, history, aside)
    :stands_in_for(missing) =>
      missing.stories().has(story) and not history.has_heard(story) and not aside.gives_up(story)
    :clears_the_way_for(later) => awaited_by(later, history, aside).has(story)
  }
}

// A book's warning supposes that she plays it from its start. If she skips a story and a later one
// tells its ending, she has had no warning of that.
fn spoils_more_from(at: Int, tracks: [Story], history: History) -> Bool {
  warned_of = prerequisites(tracks)
  prerequisites(tracks[at..])
    .any(story => not history.has_heard(story) and not warned_of.has(story))
}
