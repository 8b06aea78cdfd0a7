// What the page's tests share. rules/samples.tests builds their listeners.
import json
import test_tabs { BrowserTab, css, open_blank_tab, open_tab }
import ./catalog/books { Book }
import ./rules/samples { follower_of }
import ./rules/thread { Thread }
import ./state/voice { Speech }

// Opens the page in a browser that has saved these texts, where none means that nothing was saved.
pub fn open_with_saved(listener: Str?, address: Str, trail: Str? = none) -> BrowserTab {
  tab = open_blank_tab()
  tab.store(:local, "listener", listener)
  tab.store(:session, "trail", trail)
  tab.visit(address)
  tab
}

// Opens the page for someone who follows Marian Teague, and has heard just these books.
pub fn open_having_heard(finished: [Book], address: Str) -> BrowserTab {
  open_with_saved(json.encode(follower_of(:detective(:teague), finished)), address)
}

// Opens Hear next for someone who has chosen what to follow.
pub fn open_following(thread: Thread, finished: [Book], unwanted: [Book] = []) -> BrowserTab {
  var saved = follower_of(thread, finished, unwanted: unwanted)
  saved.choose(thread)
  open_with_saved(json.encode(saved), "/")
}

// A newcomer and someone with a history each have controls that the other doesn't.
pub fn open_as_each_patron(address: Str) -> BrowserTab {
  is_new = each(true, false)
  if is_new { open_tab(address) } else { open_having_heard([:salt_ledger], address) }
}

// The ways to get somewhere: a shortcut, Enter on a link or a button, or an address.
pub type Way = key(Text) | control(Text) | address(Text)

pub fn go_by(tab: BrowserTab, way: Way) {
  match way {
    :key(key) => tab.press(key)
    :control(label) => tab.press_in(label, "enter")
    :address(address) => tab.visit(address)
  }
}

pub fn go_to_name(tab: BrowserTab, name: Str) {
  tab.press("g")
  tab.paste(css("#finder"), name)
  tab.press("enter")
}

pub fn go_to_book(tab: BrowserTab, book: Book) {
  go_to_name(tab, book.title())
  expect tab.texts(css("h1")) == [book.title()]
}

pub fn clear_the_history(tab: BrowserTab) {
  tab.press("h")
  tab.click("Clear the history")
  tab.click("Clear it")
}

// A chord is written as it is for `press`, such as "n" or "alt+shift+n".
pub fn keys_of(chord: Str) -> List<Text> { chord.split('+').list().map(key => Text(key)) }

// Presses a chord and keeps it down, while its last key repeats.
pub fn hold(tab: BrowserTab, chord: Str, repeats: Int = 3) {
  keys = keys_of(chord)
  for key in keys { tab.key_down(key) }
  for _ in 0..repeats { tab.key_repeat(keys[keys.size - 1]) }
}

pub fn hold_and_let_go(tab: BrowserTab, chord: Str, repeats: Int = 3) {
  hold(tab, chord, repeats: repeats)
  for key in keys_of(chord) { tab.key_up(key) }
}

pub fn usual_warning(titles: Str) -> Text {
  "Spoiler warning: this book gives away the ending of {titles}, which you haven't heard."
}

pub fn skip_to(number: Int, title: Str) -> Text {
  "You can skip to story {number}, {title}, and play on from there."
}

pub const find_button = "Find a book you've finished"
pub const nothing_marked = "You haven't marked anything as heard."
pub const unreadable = "Your saved history couldn't be read. Please mark your books again."

// A save that can't be read, since it names a book that isn't in the catalog.
pub const with_unknown_book =
  `{"history":{"entries":[{"book":"moby_dick"}]},"following":{"detective":"obi"}}`

// `queued` is what she'd hear if she pressed nothing more. `begun` also has what was cut short.
pub shared type FakeSpeech { pub queued: Text = "", pub begun: Text = "" }

pub FakeSpeech is Speech {
  fn say(edit self, text: Str) {
    @begun.add("{text}\n")
    for line in text.lines() {
      if not line.is_blank() { @queued.add("{line.trim()} | ") }
    }
  }

  fn hush(edit self) { @queued = "" }
}

// All that the voice has been given since this was last called.
pub fn FakeSpeech.take_begun(edit self) -> Text { replace(edit @begun, "") }
