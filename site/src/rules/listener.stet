// All that the page saves about a listener.
import json { Json }
import ../catalog/books { Book }
import ../catalog/stories { Story }
import ./history { Entry, History }
import ./suggestion { suggest }
import ./thread { Thread }

const first_thread = Thread.detective(:teague)

pub data Listener { history: History, following: Thread }
pub Listener is Json

// A first visit supposes nothing, since a story that counts as heard gets no spoiler warning.
pub fn Listener.new() -> Listener {
  claim every story: Story { not result.history.has_heard(story) }

  Listener { history: History(), following: first_thread }
}

// If she has gone to another detective of her own accord, the suggestions go with her. A detour
// that the page suggested isn't such a change of heart.
pub fn Listener.finish(edit self, book: Book) {
  claim every story: Story {
    @history.has_heard(story) == ((old @history).has_heard(story) or book.stories().has(story))
  }

  claim every other: Entry {
    @history.entries.has(other) == (other == :book(book) or (old @history.entries).has(other))
  }

  // Taking the page's advice never costs her what she follows.
  claim if suggest(old @following, old @history)?.book == book { @following == old @following }
  claim if old @following is not :detective(_) { @following == old @following }

  entry = Entry.book(book)
  is_own_choice = suggest(@following, @history)?.book != book
  @history.add(entry)
  if @following is :detective(_) and is_own_choice and not @follows_detective_of(entry) {
    @following = lead_of(entry)
  }
}

// Nor is one story of a collection, even if it's also a book by itself.
pub fn Listener.mark_story(edit self, story: Story, is_heard: Bool) {
  claim @following == old @following
  claim if is_heard { @history.has_heard(story) }
  claim every other: Entry {
    @history.entries.has(other)
      == if other == Entry.for_story(story) { is_heard } else { (old @history.entries).has(other) }
  }

  entry = Entry.for_story(story)
  if is_heard { @history.add(entry) } else { @history.remove(entry) }
}

// Taking back her only book with this detective also takes back the change that it made.
pub fn Listener.take_back(edit self, entry: Entry) {
  claim every story: Story {
    @history.has_heard(story)
      == any other in old @history.entries { other != entry and other.stories().has(story) }
  }

  claim every other: Entry {
    @history.entries.has(other) == (other != entry and (old @history.entries).has(other))
  }

  claim if entry is :story(_) or old @following is not :detective(_) {
    @following == old @following
  }

  @history.remove(entry)
  has_others = @history.entries.any(other => @follows_detective_of(other))
  if entry is :book(_) and @follows_detective_of(entry) and not has_others {
    @following = @history.entries.last().map(lead_of) else first_thread
  }
}

fn Listener.follows_detective_of(self, entry: Entry) -> Bool {
  @following is :detective(followed)
    and entry.stories().any(story => story.detectives.has(followed))
}

fn lead_of(entry: Entry) -> Thread { :detective(entry.stories()[0].detectives[0]) }
