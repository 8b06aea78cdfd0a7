import test_tabs { BrowserTab, css }
import ../helpers { FakeSpeech, clear_the_history, open_having_heard }
import ./commands { Command }

with test_tabs, Speech = FakeSpeech {}

test "the voice is silent until it's turned on, and after it's turned off" {
  tab = open_having_heard([:salt_ledger], "/")
  tab.press("m")
  expect Speech.queued == ""
  tab.press("r")
  expect Speech.queued.starts_with("Voice on. | Hear next: | The Lamplighter's Round | Book 1 of 3")
  tab.click("Read aloud")
  tab.press("m")
  expect Speech.queued == "Voice off. | "
}

// Only spoilers are left in this series, until she marks A Bell Under Water.
pub fn open_late_in_the_harbor() -> BrowserTab {
  tab = open_having_heard([:salt_ledger, :low_tide], "/")
  tab.type("Following", "The Harbor Mysteries")
  tab.click("Read aloud")
  tab
}

test "when Undo turns the suggestion into a spoiler, it's read again with its warning" {
  tab = open_late_in_the_harbor()
  tab.click(css("#gaps a", showing: "A Bell Under Water"))
  tab.press("m")
  tab.press("n")
  expect Speech.queued.starts_with("Hear next: | The Pilot's Widow | Book 3 of 5")
  tab.press("u")
  expect Speech.queued.starts_with(
    "Your last change is undone. | Hear next: | The Pilot's Widow | Spoiler warning:"
  )
}

test "N reads the suggestion again, if she cut it short before its warning" {
  tab = open_late_in_the_harbor()
  tab.press("shift")
  tab.press("n")
  expect Speech.queued.starts_with("Hear next: | The Pilot's Widow | Spoiler warning:")
}

test "every key gets an answer, and a new or asked-for suggestion is read once, with its warning" {
  set_time_limit(120s)
  tab = open_late_in_the_harbor()
  if each(false, true) { tab.click(css("#gaps a", showing: "A Bell Under Water")) }

  // An odd number of presses leaves a mark for Undo to take back.
  first = each(Command.all)
  for key in [first, first, first, :next, :next, :undo] {
    before = tab.texts(css("h1, #warning"))
    tab.press(key.letter)
    expect Speech.queued != ""
    after = tab.texts(css("h1, #warning"))
    if after[0].starts_with("Hear next") and (after != before or key == :next) {
      expect Speech.queued.replace(" | ", " ").split_text(after.join(" ")).list().size == 2
    }

    // The next key should find no dialog in its way, and the voice on.
    if key is :find | :keys { tab.press("escape") }
    if key == :read_aloud { tab.press("r") }
  }
}

const unsaved = "Your changes couldn't be saved on this device."

test "a mark that couldn't be saved is said to be so" {
  tab = open_having_heard([], "/#book-salt_ledger")
  tab.press("r")
  tab.set_storage_full(true)
  tab.press("m")
  expect tab.has_text(css("[role=alert]"), unsaved)
  expect Speech.queued == "{unsaved} | The Salt Ledger is marked as heard. | "
}

type Change = mark | unmark | check_story | follow | set_aside | clear | undo

test "the voice says that a change is unsaved just when the screen does, whatever the change" {
  (change, is_full) = (each(Change.all), each(false, true))
  tab = open_having_heard([:salt_ledger], "/#book-left_luggage")
  tab.press("r")
  tab.click("Heard The Wrong Hat")
  tab.press(match change {
    :mark | :follow | :set_aside => "n"
    :unmark | :clear | :undo => "h"
    :check_story => "s"
  })

  tab.set_storage_full(is_full)
  match change {
    :mark => tab.click("Mark as heard")
    :unmark => tab.click("Remove The Salt Ledger")
    :check_story => tab.click("Heard A Ticket for the Dog")
    :follow => tab.type("Following", "Ida Lark")
    :set_aside => tab.click("Not for me")
    :clear => clear_the_history(tab)
    :undo => tab.click("Undo the last change")
  }

  expect tab.screen().contains(unsaved) == is_full
  expect Speech.queued.contains(unsaved) == is_full
}

test "the switch for single letters says how it has been set" {
  tab = open_having_heard([], "/")
  tab.press("r")
  tab.press("k")
  tab.press_in("Letters work by themselves", "space")
  expect Speech.queued == "Single letters off. | "
  tab.press("space")
  expect Speech.queued == "Single letters on. | "
}
