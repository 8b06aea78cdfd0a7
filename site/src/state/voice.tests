import test_tabs { BrowserTab, css, open_tab }
import ../helpers {
  FakeSpeech, Way, clear_the_history, go_by, hold, hold_and_let_go, keys_of, open_having_heard,
}
import ./commands { Command }

with test_tabs, Speech = FakeSpeech {}

test "the voice is silent until it's turned on, and after it's turned off" {
  tab = open_having_heard([:salt_ledger], "/")
  tab.press("m")
  expect Speech.queued == ""
  tab.press("r")
  expect Speech.queued.starts_with("Voice on. | Hear next: | The Lamplighter's Round | Book 1 of 3")
  tab.click("Read aloud")
  tab.press("m")
  expect Speech.queued == "Voice off. | "
}

test "a title is read with its warning, and no ending is read unasked" {
  tab = open_having_heard([:salt_ledger], "/#book-salt_ledger")
  tab.press("r")
  tab.press_in(css("#sequels a", showing: "The Pilot's Widow"), "enter")
  expect Speech.queued.starts_with("The Pilot's Widow | Spoiler warning: this book gives away")
  tab.press("e")
  expect Speech.queued.contains("Remind me how") and not Speech.queued.contains("harbormaster")
  tab.press_in(css(".recap button"), "enter")
  expect Speech.queued.starts_with("The harbormaster")
}

// Only spoilers are left in this series, until she marks A Bell Under Water.
fn open_late_in_the_harbor() -> BrowserTab {
  tab = open_having_heard([:salt_ledger, :low_tide], "/")
  tab.type("Following", "The Harbor Mysteries")
  tab.click("Read aloud")
  tab
}

test "when Undo turns the suggestion into a spoiler, it's read again with its warning" {
  tab = open_late_in_the_harbor()
  tab.click(css("#gaps a", showing: "A Bell Under Water"))
  tab.press("m")
  tab.press("n")
  expect Speech.queued.starts_with("Hear next: | The Pilot's Widow | Book 3 of 5")
  tab.press("u")
  expect Speech.queued.starts_with(
    "Your last change is undone. | Hear next: | The Pilot's Widow | Spoiler warning:"
  )
}

test "N reads the suggestion again, if she cut it short before its warning" {
  tab = open_late_in_the_harbor()
  tab.press("shift")
  tab.press("n")
  expect Speech.queued.starts_with("Hear next: | The Pilot's Widow | Spoiler warning:")
}

test "a held N reads the suggestion and its warning once, until Tab cuts it short" {
  tab = open_late_in_the_harbor()
  _ = Speech.take_begun()
  hold_and_let_go(tab, each("n", "alt+shift+n"))
  expect Speech.queued.starts_with(
    "Hear next: | The Pilot's Widow | Spoiler warning: this book gives away the ending of A Bell Under Water"
  )
  expect Speech.take_begun().split_text("Spoiler warning").list().size == 2
  tab.press("tab")
  expect Speech.queued == "Mark as heard | Button | "
}

test "every key gets an answer, and a new or asked-for suggestion is read once, with its warning" {
  set_time_limit(120s)
  tab = open_late_in_the_harbor()
  if each(false, true) { tab.click(css("#gaps a", showing: "A Bell Under Water")) }

  // An odd number of presses leaves a mark for Undo to take back.
  first = each(Command.all)
  for key in [first, first, first, :next, :next, :undo] {
    before = tab.texts(css("h1, #warning"))
    tab.press(key.letter)
    expect Speech.queued != ""
    after = tab.texts(css("h1, #warning"))
    if after[0].starts_with("Hear next") and (after != before or key == :next) {
      expect Speech.queued.replace(" | ", " ").split_text(after.join(" ")).list().size == 2
    }

    // The next key should find no dialog in its way, and the voice on.
    if key is :find | :keys { tab.press("escape") }
    if key == :read_aloud { tab.press("r") }
  }
}

test "each key cuts off what was being said" {
  tab = open_having_heard([:salt_ledger], "/#book-pilots_widow")
  tab.press("r")
  tab.press("s")
  expect Speech.queued
    == "Sequels | Low Tide at Noon, hear next | The Last Ferry Out, spoiler warning | "
  tab.press("tab")
  expect Speech.queued == "Low Tide at Noon, hear next | Link | "
  tab.press("m")
  expect Speech.queued == "The Pilot's Widow is marked as heard. | "
}

// Presses a key that's already held once more, and checks that the voice takes no notice.
fn repeat_idly(tab: BrowserTab, key: Str) {
  queued = copy Speech.queued
  expect queued != ""
  _ = Speech.take_begun()
  tab.key_repeat(key)
  expect Speech.queued == queued and Speech.take_begun() == ""
}

test "whichever shortcut is held, its repeats leave the voice talking, and so do Alt's and Shift's" {
  set_time_limit(120s)
  tab = open_late_in_the_harbor()
  command = each(Command.all)
  chord = "{each("", "alt+shift+")}{command.letter}"
  hold(tab, chord, repeats: 0)
  for key in keys_of(chord).reversed() {
    for _ in 0..2 { repeat_idly(tab, key) }
    tab.key_up(key)
  }
}

test "so do the repeats of Enter, which presses a link or a button only once" {
  (address, control) = each(
    ("/", "Skip to the content"),
    ("/", "Mark as heard"),
    ("/", "Explore this book"),
    ("/", "Not for me"),
    ("/#book-wolf_note", "Mark as heard"),
    ("/#book-wolf_note", "Not for me"),
    ("/#book-low_tide", "Remind me how The Salt Ledger ended"),
    ("/#series-harbor", "Follow The Harbor Mysteries"),
  )
  tab = open_having_heard([:salt_ledger], address)
  tab.press("r")
  tab.focus(control)
  tab.key_down("enter")
  for _ in 0..2 { repeat_idly(tab, "enter") }
}

test "a repeat that moves the focus or changes a field cuts the voice short, as a fresh press does" {
  set_time_limit(120s)

  // From the map's last link, the second Tab leaves the page.
  (control, key) = each(
    ("Mark as heard", "tab"),
    (css("#map a", showing: "The Winter Casebook"), "tab"),
    ("Following", "down"),
  )
  var left_to_say = List<Text>()
  for is_held in [false, true] {
    tab = open_having_heard([:salt_ledger], "/")
    tab.press("r")
    tab.focus(control)
    tab.key_down(key)
    expect Speech.queued != ""
    if is_held {
      tab.key_repeat(key)
    } else {
      tab.key_up(key)
      tab.key_down(key)
    }

    left_to_say.push(Speech.queued)
    tab.close()
  }

  expect left_to_say[1] == left_to_say[0]
}

const unsaved = "Your changes couldn't be saved on this device."

test "a mark that couldn't be saved is said to be so" {
  tab = open_having_heard([], "/#book-salt_ledger")
  tab.press("r")
  tab.set_storage_full(true)
  tab.press("m")
  expect tab.has_text(css("[role=alert]"), unsaved)
  expect Speech.queued == "{unsaved} | The Salt Ledger is marked as heard. | "
}

type Change = mark | unmark | check_story | follow | set_aside | clear | undo

test "the voice says that a change is unsaved just when the screen does, whatever the change" {
  (change, is_full) = (each(Change.all), each(false, true))
  tab = open_having_heard([:salt_ledger], "/#book-left_luggage")
  tab.press("r")
  tab.click("Heard The Wrong Hat")
  tab.press(match change {
    :mark | :follow | :set_aside => "n"
    :unmark | :clear | :undo => "h"
    :check_story => "s"
  })

  tab.set_storage_full(is_full)
  match change {
    :mark => tab.click("Mark as heard")
    :unmark => tab.click("Remove The Salt Ledger")
    :check_story => tab.click("Heard A Ticket for the Dog")
    :follow => tab.type("Following", "Ida Lark")
    :set_aside => tab.click("Not for me")
    :clear => clear_the_history(tab)
    :undo => tab.click("Undo the last change")
  }

  expect tab.screen().contains(unsaved) == is_full
  expect Speech.queued.contains(unsaved) == is_full
}

test "the finder's highlighted name is read" {
  tab = open_having_heard([:salt_ledger], "/")
  tab.press("r")
  tab.press("g")
  tab.press("down")
  expect Speech.queued == "A Bell Under Water, not recorded | "
}

test "Find says its highlighted name once, however often it has been opened" {
  tab = open_tab("/")
  for key in ["r", "g", "escape", "g", "escape", "g", "down"] { tab.press(key) }
  expect Speech.queued == "A Bell Under Water, not recorded, spoiler warning | "
}

test "the finder says aloud that nothing matches" {
  tab = open_having_heard([], "/")
  tab.press("r")
  tab.press("g")
  tab.type(css("#finder"), "moby")
  expect Speech.queued == "Nothing in the catalog has that name. | "
}

test "the finder's Close button isn't read as if it were a book" {
  tab = open_having_heard([], "/")
  tab.press("r")
  tab.press("g")
  tab.press("shift+tab")
  expect Speech.queued == "Close | Button | "
}

test "a link in her history isn't read as if it would remove the book" {
  tab = open_having_heard([:salt_ledger], "/#history")
  tab.press("r")
  tab.press_in("Clear the history", "tab")
  expect Speech.queued == "The Salt Ledger | Book 1 of 5 in The Harbor Mysteries. | Link | "
}

test "the switch for single letters says how it has been set" {
  tab = open_having_heard([], "/")
  tab.press("r")
  tab.press("k")
  tab.press_in("Letters work by themselves", "space")
  expect Speech.queued == "Single letters off. | "
  tab.press("space")
  expect Speech.queued == "Single letters on. | "
}

// Opens each kind of screen and dialog with the voice on. Gives a selector for what can be reached.
fn open_each_kind() -> (BrowserTab, Text) {
  tab = open_having_heard([:salt_ledger, :low_tide], "/")
  tab.press("r")
  go_by(
    tab,
    each<Way>(
      :key("n"),
      :key("p"),
      :key("a"),
      :key("h"),
      :key("g"),
      :key("k"),
      :address("/#book-last_ferry"),
      :address("/#book-left_luggage"),
      :address("/#narrator-sato"),
    ),
  )
  (tab, if tab.count(css("dialog")) > 0 { "dialog" } else { "#top" })
}

test "a button or a link is read as just what it is, and a box answers when it's pressed" {
  set_time_limit(120s)
  (tab, scope) = open_each_kind()
  buttons = tab.texts(css("{scope} button"))

  // The finder's names are reached by the arrows, and not by Tab.
  var unread = tab.texts(css("{scope} :is(a, button:enabled):not([role=option])"))

  // One more press leaves the page, and a notice may add two buttons on the way.
  for _ in 0..tab.count(css("{scope} :is(a, button, input, select)")) + 3 {
    tab.press("shift+tab")
    if tab.count(css("[type=checkbox]:focus")) == 1 {
      for _ in 0..2 {
        tab.press("space")
        expect Speech.queued != ""
      }
    }

    [own] = tab.texts(css(":is(a, button):focus")) else continue
    lines = Speech.queued.split_text(" | ").list().filter(line => not line.is_empty())
    expect lines.last() == if tab.count(css("a:focus")) == 1 { "Link" } else { "Button" }
    expect lines.all(line => line == own or not buttons.has(line))
    unread.retain(other => other != own)
  }

  expect unread == []
}

test "a list, a checkbox and a text field are each read with their name and how they stand" {
  tab = open_tab("/")
  for key in ["r", "shift+tab"] { tab.press(key) }
  expect Speech.queued == "Following Marian Teague | List | "
  tab.visit("/#book-left_luggage")
  tab.press("s")
  expect tab.is_focused(css("h2", text: "Stories inside"))
  tab.press("tab")
  expect Speech.queued == "Heard The Wrong Hat | Not checked | "
  for key in ["space", "tab", "shift+tab"] { tab.press(key) }
  expect Speech.queued == "Heard The Wrong Hat | Checked | "
  for key in ["s", "g"] { tab.press(key) }
  expect Speech.queued == "Name to find | Text field | The Salt Ledger | "
}
