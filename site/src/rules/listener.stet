// All that the page saves about a listener, what she still wants, and every change to that.
import json { Json }
import ../catalog/books { Book, is_as_published }
import ../catalog/stories { Story }
import ./aside { Aside }
import ./history { Entry, History }
import ./suggestion { suggest }
import ./thread { Thread }

const first_thread = Thread.detective(:teague)

pub data Listener {
  history: History,
  following: Thread,
  // This is saved, and only `has_chosen` reads it. An earlier version's save has no such field.
  is_detective_chosen: Bool = false,
  aside: Aside = Aside(),
}

pub Listener is Json

// A first visit supposes nothing, since a story that counts as heard gets no spoiler warning.
pub fn Listener.new() -> Listener {
  claim every story: Story { not result.history.has_heard(story) }
  claim every book: Book { not result.aside.has(book) }
  claim not result.has_chosen()

  Listener { history: History(), following: first_thread }
}

// Someone who follows a detective has no need of the other detectives' stories in an anthology.
pub fn Listener.wants(self, story: Story) -> Bool {
  if @following is :detective(detective) and not story.detectives.has(detective) { return false }
  not @history.has_heard(story) and not @aside.gives_up(story)
}

pub fn Listener.has_more_in(self, book: Book) -> Bool {
  @following.includes(book) and not @aside.has(book) and book.stories().any(story => @wants(story))
}

pub fn Listener.books_to_come(self) -> List<Book> {
  claim every book: Book { result.has(book) == @has_more_in(book) }
  claim is_as_published(result)

  proof filter_keeps_order(Book.all, book => @has_more_in(book))
  Book.all.filter(book => @has_more_in(book))
}

proof fn filter_keeps_order(books: [Book], is_kept: fn(Book) -> Bool) {
  require is_as_published(books)
  claim is_as_published(books.filter(is_kept))

  if books.size > 0 { filter_keeps_order(books[..books.size - 1], is_kept) }
}

// Whether she chose what she follows. The page only ever guesses at a detective, so only a
// detective needs the saved flag. A narrator or a series is her choice, even in a save that has no
// flag.
fn Listener.has_chosen(self) -> Bool { @is_detective_chosen or @following is not :detective(_) }

pub fn Listener.choose(edit self, thread: Thread) {
  claim @following == thread and @has_chosen()
  claim @history == old @history and @aside == old @aside

  @following = thread
  @is_detective_chosen = thread is :detective(_)
}

// Nothing is guessed once she has chosen, and a guess never passes for her choice.
spec fn respects_her_choice(before: Listener, after: Listener) -> Bool {
  after.has_chosen() == before.has_chosen()
    and if before.has_chosen() { after.following == before.following }
}

// A mark sets nothing aside, and brings back just the books that are now finished.
spec fn brings_back_the_finished(before: Listener, after: Listener) -> Bool {
  every book: Book {
    after.aside.has(book) == (before.aside.has(book) and not after.history.has_finished(book))
  }
}

// Until she has chosen, the suggestions go with her to another detective's book. A detour that the
// page suggested isn't such a change of heart.
pub fn Listener.finish(edit self, book: Book) {
  claim every story: Story {
    @history.has_heard(story) == ((old @history).has_heard(story) or book.stories().has(story))
  }

  claim every other: Entry {
    @history.entries.has(other) == (other == :book(book) or (old @history.entries).has(other))
  }

  // Taking the page's advice never costs her what she follows.
  claim if suggest(old self)?.leg.book == book { @following == old @following }

  claim respects_her_choice(old self, self)
  claim brings_back_the_finished(old self, self)

  entry = Entry.book(book)
  is_own_idea = suggest(self)?.leg.book != book
  @history.add(entry)
  @aside.remove_finished(@history)
  if not @has_chosen() and is_own_idea and not @follows_detective_of(entry) {
    @following = lead_of(entry)
  }
}

// How things would stand after Mark as heard.
pub fn Listener.having_finished(take self, book: Book) -> Listener {
  @finish(book)
  self
}

// Checking or clearing one story of a collection never changes what she follows, even if that story
// is also a book by itself.
pub fn Listener.mark_story(edit self, story: Story, is_heard: Bool) {
  claim @following == old @following and respects_her_choice(old self, self)
  claim brings_back_the_finished(old self, self)
  claim if is_heard { @history.has_heard(story) }
  claim every other: Entry {
    @history.entries.has(other)
      == if other == Entry.for_story(story) { is_heard } else { (old @history.entries).has(other) }
  }

  entry = Entry.for_story(story)
  if is_heard { @history.add(entry) } else { @history.remove(entry) }
  @aside.remove_finished(@history)
}

// Taking back her only book with this detective also takes back the change that it made.
pub fn Listener.take_back(edit self, entry: Entry) {
  claim every story: Story {
    @history.has_heard(story)
      == any other in old @history.entries { other != entry and other.stories().has(story) }
  }

  claim every other: Entry {
    @history.entries.has(other) == (other != entry and (old @history.entries).has(other))
  }

  claim if entry is :story(_) { @following == old @following }
  claim respects_her_choice(old self, self)
  claim @aside == old @aside

  @history.remove(entry)
  has_others = @history.entries.any(other => @follows_detective_of(other))
  if not @has_chosen() and entry is :book(_) and @follows_detective_of(entry) and not has_others {
    @following = @history.entries.last().map(lead_of) else first_thread
  }
}

pub fn Listener.clear_history(edit self) {
  claim @history.entries.is_empty()

  // She follows what she did, and nothing that she set aside comes back.
  claim identical(self, Listener { ..old self, history: @history })

  @history = History()
}

pub fn Listener.set_aside(edit self, book: Book) {
  claim every other: Book {
    @aside.has(other)
      == ((old @aside).has(other) or (other == book and not @history.has_finished(book)))
  }

  // It doesn't count as heard, and she follows what she did.
  claim identical(self, Listener { ..old self, aside: @aside })

  if not @history.has_finished(book) { @aside.add(book) }
}

pub fn Listener.bring_back(edit self, book: Book) {
  claim every other: Book {
    @aside.has(other) == (other != book and (old @aside).has(other))
  }

  claim identical(self, Listener { ..old self, aside: @aside })

  @aside.remove(book)
}

fn Listener.follows_detective_of(self, entry: Entry) -> Bool {
  @following is :detective(followed)
    and entry.stories().any(story => story.detectives.has(followed))
}

fn lead_of(entry: Entry) -> Thread { :detective(entry.stories()[0].detectives[0]) }
