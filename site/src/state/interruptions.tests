import test_tabs { BrowserTab, css }
import ../helpers { FakeSpeech, hold, hold_and_let_go, keys_of, open_having_heard }
import ./commands { Command }
import ./voice { Speech, open_late_in_the_harbor }

with test_tabs, Speech = FakeSpeech {}

test "each key cuts off what was being said" {
  tab = open_having_heard([:salt_ledger], "/#book-pilots_widow")
  tab.press("r")
  tab.press("s")
  expect Speech.queued
    == "Sequels | Low Tide at Noon, hear next | The Last Ferry Out, spoiler warning | "
  tab.press("tab")
  expect Speech.queued == "Low Tide at Noon, hear next | Link | "
  tab.press("m")
  expect Speech.queued == "The Pilot's Widow is marked as heard. | "
}

test "a held N reads the suggestion and its warning once, until Tab cuts it short" {
  tab = open_late_in_the_harbor()
  _ = Speech.take_begun()
  hold_and_let_go(tab, each("n", "alt+shift+n"))
  expect Speech.queued.starts_with(
    "Hear next: | The Pilot's Widow | Spoiler warning: this book gives away the ending of A Bell Under Water"
  )
  expect Speech.take_begun().split_text("Spoiler warning").list().size == 2
  tab.press("tab")
  expect Speech.queued == "Mark as heard | Button | "
}

// Presses a key that's already held once more, and checks that the voice takes no notice.
fn repeat_idly(tab: BrowserTab, key: Str) {
  queued = copy Speech.queued
  expect queued != ""
  _ = Speech.take_begun()
  tab.key_repeat(key)
  expect Speech.queued == queued and Speech.take_begun() == ""
}

test "whichever shortcut is held, its repeats leave the voice talking, and so do Alt's and Shift's" {
  set_time_limit(120s)
  tab = open_late_in_the_harbor()
  command = each(Command.all)
  chord = "{each("", "alt+shift+")}{command.letter}"
  hold(tab, chord, repeats: 0)
  for key in keys_of(chord).reversed() {
    for _ in 0..2 { repeat_idly(tab, key) }
    tab.key_up(key)
  }
}

test "a held Enter presses a link or a button only once, and its repeats leave the voice talking" {
  (address, control) = each(
    ("/", "Skip to the content"),
    ("/", "Mark as heard"),
    ("/", "Explore this book"),
    ("/", "Not for me"),
    ("/#book-wolf_note", "Mark as heard"),
    ("/#book-wolf_note", "Not for me"),
    ("/#book-low_tide", "Remind me how The Salt Ledger ended"),
    ("/#series-harbor", "Follow The Harbor Mysteries"),
  )
  tab = open_having_heard([:salt_ledger], address)
  tab.press("r")
  tab.focus(control)
  tab.key_down("enter")
  for _ in 0..2 { repeat_idly(tab, "enter") }
}

test "a repeat that moves the focus or changes a field cuts the voice short, as a fresh press does" {
  set_time_limit(120s)

  // From the map's last link, the second Tab leaves the page.
  (control, key) = each(
    ("Mark as heard", "tab"),
    (css("#map a", showing: "The Winter Casebook"), "tab"),
    ("Following", "down"),
  )
  var left_to_say = List<Text>()
  for is_held in [false, true] {
    tab = open_having_heard([:salt_ledger], "/")
    tab.press("r")
    tab.focus(control)
    tab.key_down(key)
    expect Speech.queued != ""
    if is_held {
      tab.key_repeat(key)
    } else {
      tab.key_up(key)
      tab.key_down(key)
    }

    left_to_say.push(Speech.queued)
    tab.close()
  }

  expect left_to_say[1] == left_to_say[0]
}
