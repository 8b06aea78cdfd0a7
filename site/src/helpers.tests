import json
import test_tabs { BrowserTab, open_blank_tab }
import ./catalog/books { Book }
import ./rules/aside { Aside }
import ./rules/history { History }
import ./rules/listener { Listener }
import ./rules/thread { Thread }
import ./state/voice { Speech }

// Opens the page for someone who follows Marian Teague, and has heard just these books.
pub fn open_having_heard(finished: [Book], address: Str) -> BrowserTab {
  open_as(Listener { history: History.of(finished), following: :detective(:teague) }, address)
}

// Opens Hear next for someone who has chosen what to follow.
pub fn open_following(thread: Thread, finished: [Book], unwanted: [Book] = []) -> BrowserTab {
  var saved = Listener {
    history: History.of(finished),
    following: thread,
    aside: Aside.of(unwanted),
  }

  saved.choose(thread)
  open_as(saved, "/")
}

fn open_as(saved: Listener, address: Str) -> BrowserTab {
  tab = open_blank_tab()
  tab.store(:local, "listener", json.encode(saved))
  tab.visit(address)
  tab
}

pub fn usual_warning(titles: Str) -> Text {
  "Spoiler warning: this book gives away the ending of {titles}, which you haven't heard."
}

pub fn skip_to(number: Int, title: Str) -> Text {
  "You can skip to story {number}, {title}, and play on from there."
}

pub const nothing_marked = "You haven't marked anything as heard."
pub const unreadable = "Your saved history couldn't be read. Please mark your books again."

// `queued` is what she'd hear if she pressed nothing more. `begun` also has what was cut short.
pub shared type FakeSpeech { pub queued: Text = "", pub begun: Text = "" }

pub FakeSpeech is Speech {
  fn say(edit self, text: Str) {
    @begun.add("{text}\n")
    for line in text.lines() {
      if not line.is_blank() { @queued.add("{line.trim()} | ") }
    }
  }

  fn hush(edit self) { @queued = "" }
}

// All that the voice has been given since this was last called.
pub fn FakeSpeech.take_begun(edit self) -> Text { replace(edit @begun, "") }
