import test_tabs { css, open_tab }
import ../helpers { FakeSpeech, clear_the_history, open_following, open_having_heard }
import ../state/voice { Speech }

with test_tabs, Speech = FakeSpeech {}

test "the history says what each entry counts as, and counts a shared story once" {
  tab = open_having_heard([:wolf_note, :small_catches, :winter_casebook], "/#book-left_luggage")
  tab.click("Heard The Wrong Hat")
  tab.click("Your history")
  expect tab.has_text(css("main"), "You've heard 7 of 23 novels and stories.")
  expect tab.texts(css("#entries li > div")) == [
    "The Wrong Hat One story from Left Luggage.",
    "The Winter Casebook Counts as The Borrowed Oar, The Slow Metronome and The Frozen Buoy.",
    "Small Catches Counts as The Herring Alibi, The Borrowed Oar and Tea at the Customs House.",
    "The Wolf Note Book 1 of 3 in The Tuner's Cases.",
  ]
}

test "a removed entry hands on the focus, and Undo puts it back in its place" {
  tab = open_having_heard([:salt_ledger, :low_tide, :lamplighter], "/#history")
  tab.press_in("Remove Low Tide at Noon", "enter")
  expect tab.is_focused(css("#entries h2")) and tab.count(css("#entries a")) == 2
  tab.click("Undo the last change")
  expect tab.texts(css("#entries a"))
    == ["The Lamplighter's Round", "Low Tide at Noon", "The Salt Ledger"]
}

test "clearing asks first, and then the suggestions start from the beginning" {
  tab = open_having_heard([:salt_ledger], "/#history")
  tab.click("Clear the history")
  tab.press("escape")
  expect tab.texts(css("#entries a")) == ["The Salt Ledger"]
  clear_the_history(tab)
  expect tab.is_focused(css("h1")) and tab.is_visible("Choose a book that you've heard")
  tab.visit("/")
  expect tab.texts(css("h1")) == ["Hear next: The Salt Ledger"]
}

test "Read aloud asks before clearing and then reads the screen, and U puts the history back" {
  tab = open_tab("/")
  for key in ["m", "h", "r"] { tab.press(key) }
  tab.press_in("Clear the history", "enter")
  expect Speech.queued == "Clear your whole history? | Cancel | Button | "
  tab.press_in("Clear it", "enter")
  expect Speech.queued.starts_with("Your history is cleared. | Your history | You've heard 0 of 23")
  expect tab.is_focused(css("h1", text: "Your history"))
  tab.press("u")
  expect tab.texts(css("#entries a")) == ["The Salt Ledger"]
}

test "Your history lists what's set aside, and hands on the focus when one is brought back" {
  tab = open_following(:detective(:teague), [], unwanted: [:wolf_note, :low_tide, :salt_ledger])
  tab.press("h")
  tab.press("r")
  tab.focus(css("#aside a", showing: "The Wolf Note"))
  expect Speech.queued.ends_with(" | The Wolf Note, set aside | Link | ")
  tab.press("tab")
  tab.press("enter")
  expect tab.is_focused(css("h2", text: "Set aside"))
  expect tab.texts(css("#aside li")) == [
    "The Salt Ledger, set aside Bring it back",
    "Low Tide at Noon, spoiler warning, set aside Bring it back",
  ]
  tab.click("Undo the last change")
  expect tab.count(css("#aside li")) == 3
}
