// Plays whole sessions from a first visit on, and judges the page by what the listener really
// did. The model uses the catalog's facts, and neither the rules nor what the page has saved.
import test_tabs { BrowserTab, css, open_tab }
import ./catalog/books { Book, books_holding }
import ./catalog/stories { Story, endings_told_in }
import ./helpers {
  FakeSpeech, clear_the_history, go_to_book, go_to_name, nothing_marked, open_with_saved, skip_to,
  unreadable,
}
import ./rules/endings { endings_in }
import ./rules/place { Place }
import ./rules/thread { Thread, all_threads }
import ./state/voice { Speech }

with test_tabs, Speech = FakeSpeech {}

type Step =
  | explore(Book)
  | toggle_book(Book)
  | toggle_story(Story)
  | take_suggestion
  | toggle_aside(Book)
  | refuse_suggestion
  | follow(Thread)
  | clear
  | undo
  | reload

type Steps = List<Step> where it.size <= 10

type Mark { title: Text, stories: List<Story> }

// `earlier` has her marks, her choice and what she had set aside, as they were before each change
// that she can still undo.
type Patron {
  marks: List<Mark> = [],
  chosen: Thread? = none,
  unwanted: List<Book> = [],
  is_owed_notice: Bool = false,
  earlier: List<(List<Mark>, Thread?, List<Book>)> = [],
}

fn Patron.begin_change(edit self) {
  @earlier.push((@marks, @chosen, @unwanted))
  @is_owed_notice = false
}

fn Patron.has_heard(self, story: Story) -> Bool { @marks.any(mark => mark.stories.has(story)) }

fn Patron.toggle(edit self, mark: Mark) {
  @begin_change()
  if @marks.has(mark) { @marks.retain(other => other != mark) } else { @marks.push(mark) }
  @unwanted = @unwanted.filter(book => not @has_finished(book))
}

fn Patron.has_finished(self, book: Book) -> Bool { book.stories().all(story => @has_heard(story)) }

fn Patron.toggle_aside(edit self, book: Book) {
  if @has_finished(book) { return }
  @begin_change()
  if @unwanted.has(book) { @unwanted.retain(other => other != book) } else { @unwanted.push(book) }
}

test "only what she marked counts as heard, and warnings and endings go by that" (
  start: Place,
  is_torn: Bool,
  is_read_aloud: Bool,
  steps: Steps,
) {
  set_time_limit(120s)
  tab = open_with_saved(if is_torn { "torn" } else { none }, "/{start.address()}")
  if is_read_aloud { tab.press("r") }
  var patron = Patron { is_owed_notice: is_torn }
  check_endings(tab, asked_for: [])
  if start is :book(book) { check_book_screen(tab, book, patron) }
  check_history_and_suggestion(tab, patron)
  for step in steps {
    take_step(tab, step, edit patron)
    if is_read_aloud and step == :reload { tab.press("r") }
    check_history_and_suggestion(tab, patron)
  }

  check_plan(tab, patron)
}

test "whichever book she sets aside first, the plan has the warnings that it needs" {
  set_time_limit(120s)
  tab = open_tab("/")
  var patron = Patron {}
  take_step(tab, :toggle_aside(each(Book.all)), edit patron)
  check_history_and_suggestion(tab, patron)
  check_plan(tab, patron)
}

test "whatever she has chosen to follow, she still does after marking and unmarking any book" {
  set_time_limit(120s)
  tab = open_tab("/")
  var patron = Patron {}
  thread = each(all_threads)
  take_step(tab, :follow(thread), edit patron)
  for book in Book.all {
    go_to_book(tab, book)
    for _ in 0..2 {
      tab.press("m")
      expect not tab.has_text(css(".toast", showing: "{book.title()} is"), "Now following")
    }
  }

  check_history_and_suggestion(tab, patron)
}

test "whichever book she marks first, every suggestion after it has the warning that it needs" {
  set_time_limit(120s)
  tab = open_tab("/")
  var patron = Patron {}
  take_step(tab, :toggle_book(each(Book.all)), edit patron)
  tab.press("n")
  while suggested_book(tab) is some(book) {
    check_warning(tab, book, patron)
    check_skip(tab, book, patron)
    take_step(tab, :take_suggestion, edit patron)
  }

  check_history_and_suggestion(tab, patron)
}

test "whichever book she marks first, the shelves and the finder tag every spoiler" {
  tab = open_tab("/")
  var patron = Patron {}
  take_step(tab, :toggle_book(each(Book.all)), edit patron)
  tab.press("a")
  check_links(tab, patron)
  tab.press("g")
  expect tab.is_visible(css("[role=option]"))
  check_links(tab, patron)
}

// Each step begins at Hear next.
fn take_step(tab: BrowserTab, step: Step, edit patron: Patron) {
  match step {
    :explore(book) => explore(tab, book, patron)
    :toggle_book(book) => {
      explore(tab, book, patron)
      tab.press("m")
      patron.toggle(Mark { title: book.title(), stories: book.stories() })
    }
    :toggle_story(story) => {
      collection = books_holding(story).first_where(book => book.is_collection()) else return
      explore(tab, collection, patron)
      if tab.is_disabled("Heard {story.title}") { return }
      tab.click("Heard {story.title}")
      patron.toggle(Mark { title: story.title, stories: [story] })
    }
    :take_suggestion => {
      book = suggested_book(tab) else return
      tab.press("m")
      patron.toggle(Mark { title: book.title(), stories: book.stories() })
    }
    :toggle_aside(book) => {
      explore(tab, book, patron)
      tab.press("x")
      patron.toggle_aside(book)
    }
    :refuse_suggestion => {
      book = suggested_book(tab) else return
      tab.press("x")
      patron.toggle_aside(book)
    }
    :follow(thread) => {
      if patron.chosen == thread { return }
      go_to_name(tab, "{thread.title()}, {thread.kind()}")
      check_links(tab, patron)
      tab.click("Follow {thread.title()}")
      patron.begin_change()
      patron.chosen = thread
    }
    :clear => {
      if patron.marks.is_empty() { return }
      clear_the_history(tab)
      patron.begin_change()
      patron.marks.clear()
    }
    :undo => {
      tab.press("u")
      if patron.earlier.pop() is some(before) {
        (patron.marks, patron.chosen, patron.unwanted) = before
      }
    }
    :reload => {
      tab.reload()
      patron.earlier.clear()
    }
  }
}

fn explore(tab: BrowserTab, book: Book, patron: Patron) {
  go_to_book(tab, book)
  check_book_screen(tab, book, patron)
}

fn suggested_book(tab: BrowserTab) -> Book? {
  heading = tab.texts(css("h1"))[0]
  found = Book.all.first_where(book => heading == "Hear next: {book.title()}")
  expect found is not none or heading.starts_with("You've caught up")
  found
}

fn check_history_and_suggestion(tab: BrowserTab, patron: Patron) {
  tab.press("h")
  expect tab.texts(css("#entries .entry a")) == patron.marks.map(mark => mark.title).reversed()
  expect tab.texts(css("#aside .book-title"))
    == Book.all.filter(book => patron.unwanted.has(book)).map(book => book.title())
  count = Story.all.count(story => patron.has_heard(story))
  expect tab.has_text(css("main"), "You've heard {count} of 23 novels and stories.")
  expect tab.is_visible(unreadable) == patron.is_owed_notice
  check_endings(tab, asked_for: [])
  tab.press("n")
  expect tab.is_visible(unreadable) == patron.is_owed_notice
  expect tab.is_visible(nothing_marked) == (patron.marks.is_empty() and not patron.is_owed_notice)
  if patron.chosen is some(thread) { expect tab.value("Following") == thread.title() }
  check_endings(tab, asked_for: [])
  check_links(tab, patron)
  if suggested_book(tab) is some(book) {
    expect not patron.unwanted.has(book)
    check_warning(tab, book, patron)
    check_skip(tab, book, patron)
  }
}

// She's sent to an unheard story by its true number, and skips none that could still be spoiled.
fn check_skip(tab: BrowserTab, book: Book, patron: Patron) {
  sentence = tab.texts(css("main p")).first_where(line => line.contains("skip to")) else return
  tracks = book.stories()
  at = tracks.find_where(track => sentence.contains(track.title))
    else panic("{book.title()} has no such story: {sentence}")
  expect at > 0 and sentence == skip_to(at + 1, tracks[at].title)
  expect not patron.has_heard(tracks[at])
  told = Story.all.flat_map(story => endings_told_in(story))
  expect tracks[..at].all(skipped => patron.has_heard(skipped) or not told.has(skipped))
}

// This begins at Hear next.
fn check_plan(tab: BrowserTab, patron: Patron) {
  suggested = suggested_book(tab)
  tab.press("p")
  planned = tab.texts(css("#planned .book-title"))
    .flat_map(title => Book.all.filter(it => it.title() == title))
  expect planned.first() == suggested and not planned.any(book => patron.unwanted.has(book))
  check_links(tab, patron)
  if planned.is_empty() { return }
  tab.click("Copy this list")
  check_endings(tab, asked_for: [])
  copied = (tab.copied() else "").lines()
  for at, book in planned {
    warnings = tab.texts(css("#planned li:nth-child({at + 1}) .spoiler-warning")).join(" ")
    spoiled = given_away_by(book).filter(story => not patron.has_heard(story))
    expect warnings.is_empty() == spoiled.is_empty() and copied[at].ends_with(warnings)
    for story in spoiled {
      holder = planned[..at].first_where(earlier => earlier.stories().has(story))
      expect warnings.contains(holder?.title() else story.title)
    }
  }
}

fn check_book_screen(tab: BrowserTab, book: Book, patron: Patron) {
  expect tab.texts(css("h1")) == [book.title()]
  check_warning(tab, book, patron)
  check_links(tab, patron)
  offered = if patron.unwanted.has(book) { "Bring it back" } else { "Not for me" }
  expect tab.texts(css(".intro .row button"))[1..]
    == if patron.has_finished(book) { [] } else { [offered] }
  known = given_away_by(book).filter(story => patron.has_heard(story))
  expect tab.texts(css(".recap")) == known.map(story => "Remind me how {story.title} ended")
  check_endings(tab, asked_for: [])
  for story in known {
    tab.press_in("Remind me how {story.title} ended", "enter")
    check_endings(tab, asked_for: [story])
    tab.press("enter")
  }
}

// The page shows just these endings, and has spoken no others since the last check.
fn check_endings(tab: BrowserTab, asked_for: [Story]) {
  screen = tab.screen()
  expect endings_in(screen) == asked_for
  expect endings_in(Speech.take_begun())
    == if screen.contains("[Read aloud, on]") { asked_for } else { [] }
}

fn check_warning(tab: BrowserTab, book: Book, patron: Patron) {
  warning = tab.texts(css("#warning")).join("")
  expect Story.all.filter(story => warning.contains(story.title))
    == given_away_by(book).filter(story => not patron.has_heard(story))
}

// "You last heard" offers her nothing, so its link has no tags.
fn check_links(tab: BrowserTab, patron: Patron) {
  for words in tab.texts(css("main > :not(.starting-point) a, [role=option]")) {
    parts =
      words.split_text(", ").list().map(part => Text(part.strip_prefix("a story in ") else part))
    book = Book.all.first_where(it => parts.has(it.title())) else continue
    is_heard = patron.has_finished(book)
    is_spoiler = given_away_by(book).any(story => not patron.has_heard(story))
    expect parts.has("heard") == is_heard
    expect parts.has("spoiler warning") == (is_spoiler and not is_heard)
    expect parts.has("set aside") == patron.unwanted.has(book)
    expect parts.has("not recorded") == (book.audio is :missing(_) and not is_heard)
  }
}

// The stories whose endings a book tells without having read them first.
fn given_away_by(book: Book) -> List<Story> {
  tracks = book.stories()
  Story.all.filter(story => {
    tracks[..(tracks.find(story) else tracks.size)].any(track => endings_told_in(track).has(story))
  })
}
