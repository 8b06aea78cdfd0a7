// All that the page saves about a listener.
import json { Json }
import ../catalog/stories { Story }
import ./history { Entry, History }
import ./suggestion { suggest }
import ./thread { Thread }

const first_thread = Thread.detective(:teague)

pub data Listener { history: History, following: Thread }
pub Listener is Json

// A first visit supposes nothing, since a story that counts as heard gets no spoiler warning.
pub fn Listener.new() -> Listener {
  claim every story: Story { not result.history.has_heard(story) }

  Listener { history: History(), following: first_thread }
}

// If she has gone to another detective of her own accord, the suggestions go with her. One short
// story isn't such a change of heart, and nor is a detour that the page suggested.
pub fn Listener.finish(edit self, entry: Entry) {
  claim every story: Story {
    @history.has_heard(story) == ((old @history).has_heard(story) or entry.stories().has(story))
  }

  claim every other: Entry {
    @history.entries.has(other) == (other == entry or (old @history.entries).has(other))
  }

  is_own_choice = entry is :book(book) and suggest(@following, @history)?.book != book
  @history.add(entry)
  if @following is :detective(_) and is_own_choice and not @follows_detective_of(entry) {
    @following = lead_of(entry)
  }
}

// Taking back her only book with this detective also takes back the change that it made.
pub fn Listener.take_back(edit self, entry: Entry) {
  claim every story: Story {
    @history.has_heard(story)
      == any other in old @history.entries { other != entry and other.stories().has(story) }
  }

  claim every other: Entry {
    @history.entries.has(other) == (other != entry and (old @history.entries).has(other))
  }

  @history.remove(entry)
  has_others = @history.entries.any(other => @follows_detective_of(other))
  if @follows_detective_of(entry) and not has_others {
    @following = @history.entries.last().map(lead_of) else first_thread
  }
}

fn Listener.follows_detective_of(self, entry: Entry) -> Bool {
  @following is :detective(followed)
    and entry.stories().any(story => story.detectives.has(followed))
}

fn lead_of(entry: Entry) -> Thread { :detective(entry.stories()[0].detectives[0]) }
