import test_tabs { BrowserTab, css, open_tab }
import ../helpers { FakeSpeech, Way, go_by, open_having_heard }
import ./voice { Speech }

with test_tabs, Speech = FakeSpeech {}

test "a title is read with its warning, and no ending is read unasked" {
  tab = open_having_heard([:salt_ledger], "/#book-salt_ledger")
  tab.press("r")
  tab.press_in(css("#sequels a", showing: "The Pilot's Widow"), "enter")
  expect Speech.queued.starts_with("The Pilot's Widow | Spoiler warning: this book gives away")
  tab.press("e")
  expect Speech.queued.contains("Remind me how") and not Speech.queued.contains("harbormaster")
  tab.press_in(css(".recap button"), "enter")
  expect Speech.queued.starts_with("The harbormaster")
}

test "a list, a checkbox and a text field are each read with their name and how they stand" {
  tab = open_tab("/")
  for key in ["r", "shift+tab"] { tab.press(key) }
  expect Speech.queued == "Following Marian Teague | List | "
  tab.visit("/#book-left_luggage")
  tab.press("s")
  expect tab.is_focused(css("h2", text: "Stories inside"))
  tab.press("tab")
  expect Speech.queued == "Heard The Wrong Hat | Not checked | "
  for key in ["space", "tab", "shift+tab"] { tab.press(key) }
  expect Speech.queued == "Heard The Wrong Hat | Checked | "
  for key in ["s", "g"] { tab.press(key) }
  expect Speech.queued == "Name to find | Text field | The Salt Ledger | "
}

test "the finder's Close button isn't read as if it were a book" {
  tab = open_having_heard([], "/")
  tab.press("r")
  tab.press("g")
  tab.press("shift+tab")
  expect Speech.queued == "Close | Button | "
}

test "a link in her history isn't read as if it would remove the book" {
  tab = open_having_heard([:salt_ledger], "/#history")
  tab.press("r")
  tab.press_in("Clear the history", "tab")
  expect Speech.queued == "The Salt Ledger | Book 1 of 5 in The Harbor Mysteries. | Link | "
}

// Opens each kind of screen and dialog with the voice on. Gives a selector for what can be reached.
fn open_each_kind() -> (BrowserTab, Text) {
  tab = open_having_heard([:salt_ledger, :low_tide], "/")
  tab.press("r")
  go_by(
    tab,
    each<Way>(
      :key("n"),
      :key("p"),
      :key("a"),
      :key("h"),
      :key("g"),
      :key("k"),
      :address("/#book-last_ferry"),
      :address("/#book-left_luggage"),
      :address("/#narrator-sato"),
    ),
  )
  (tab, if tab.count(css("dialog")) > 0 { "dialog" } else { "#top" })
}

test "a button or a link is read as just what it is, and a box answers when it's pressed" {
  set_time_limit(120s)
  (tab, scope) = open_each_kind()
  buttons = tab.texts(css("{scope} button"))

  // The finder's names are reached by the arrows, and not by Tab.
  var unread = tab.texts(css("{scope} :is(a, button:enabled):not([role=option])"))

  // One more press leaves the page, and a notice may add two buttons on the way.
  for _ in 0..tab.count(css("{scope} :is(a, button, input, select)")) + 3 {
    tab.press("shift+tab")
    if tab.count(css("[type=checkbox]:focus")) == 1 {
      for _ in 0..2 {
        tab.press("space")
        expect Speech.queued != ""
      }
    }

    [own] = tab.texts(css(":is(a, button):focus")) else continue
    lines = Speech.queued.split_text(" | ").list().filter(line => not line.is_empty())
    expect lines.last() == if tab.count(css("a:focus")) == 1 { "Link" } else { "Button" }
    expect lines.all(line => line == own or not buttons.has(line))
    unread.retain(other => other != own)
  }

  expect unread == []
}
