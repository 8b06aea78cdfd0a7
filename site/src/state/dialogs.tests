import test_tabs { BrowserTab, css, open_tab }
import ../helpers { FakeSpeech, Way, go_by, open_following, open_having_heard, usual_warning }
import ./voice { Speech }

with test_tabs, Speech = FakeSpeech {}

test "if Undo changes the suggestion behind a dialog, closing it reads that with its warning" {
  tab = open_tab("/")
  for key in ["r", "x", "m"] { tab.press(key) }
  expect tab.texts(css("h1")) == ["Hear next: The Lamplighter's Round"]
  for key in [each("g", "k"), "f8", "enter", "escape"] { tab.press(key) }
  expect tab.is_focused(css("h1", text: "Hear next: Low Tide at Noon"))
  expect Speech.queued.starts_with(
    "Hear next: | Low Tide at Noon | {usual_warning("The Salt Ledger")}"
  )
}

test "closing Find reads a screen that Back has changed, and otherwise returns to its button" {
  tab = open_tab("/")
  for key in ["e", "a", "r", "g"] { tab.press(key) }
  tab.back()
  tab.press("escape")
  expect tab.is_focused(css("h1", text: "The Salt Ledger"))
  expect Speech.queued.starts_with("The Salt Ledger | Book 1 of 5")
  tab.press_in("Find", "enter")
  tab.press("escape")
  expect tab.is_focused("Find") and Speech.queued == "Find | Button | "
}

type Change = nothing | undo | back | back_and_forward | another_tab

// Undo and the other tab both unmark The Salt Ledger, which changes each of these screens.
fn open_after_a_mark(address: Str) -> BrowserTab {
  tab = open_tab("/#book-salt_ledger")
  for key in ["r", "m"] { tab.press(key) }
  tab.visit(address)
  tab
}

fn change_behind_the_dialog(tab: BrowserTab, change: Change) {
  match change {
    :nothing => {}
    :undo => for key in ["f8", "enter"] { tab.press(key) }
    :back => tab.back()
    :back_and_forward => {
      tab.back()
      tab.forward()
    }
    :another_tab => open_tab("/#book-salt_ledger").press("m")
  }
}

// The voice begins with the heading and any warning, and says them once.
fn check_screen_is_read(tab: BrowserTab) {
  expect tab.is_focused(css("h1")) and tab.count(css("dialog")) == 0
  heading = tab.texts(css("h1, #warning")).join(" ")
  said = Speech.queued.replace(" | ", " ")
  expect said.starts_with(heading) and said.split_text(heading).list().size == 2
}

test "however a dialog is opened and closed, a changed screen is read, or else the focus returns" {
  set_time_limit(120s)
  tab = open_after_a_mark(each("/#next", "/#book-low_tide", "/#plan", "/#history"))
  opener = each<Way>(:key("g"), :key("k"), :control("Find"), :control("Keys"))
  go_by(tab, opener)
  change = each(Change.all)
  change_behind_the_dialog(tab, change)
  if each(true, false) { tab.press("escape") } else { tab.press_in("Close", "enter") }
  if change == :nothing and opener is :control(label) {
    expect tab.is_focused(label) and Speech.queued == "{label} | Button | "
  } else {
    check_screen_is_read(tab)
  }
}

test "when she declines to clear her history, a changed screen is read, or else the focus returns" {
  tab = open_after_a_mark("/#history")
  tab.press_in("Clear the history", "enter")

  // The browser's Back declines the question by itself.
  change = each<Change>(:nothing, :undo, :back, :another_tab)
  change_behind_the_dialog(tab, change)
  if change != :back { tab.press("escape") }
  if change == :nothing {
    expect tab.is_focused("Clear the history")
  } else {
    expect tab.is_focused(css("h1")) and Speech.queued.contains(tab.texts(css("h1"))[0])
  }
}

test "a name that she picks is read once, even if it's the screen that changed behind Find" {
  tab = open_after_a_mark("/#book-low_tide")
  go_by(tab, each<Way>(:key("g"), :control("Find")))
  change_behind_the_dialog(tab, each(Change.all))
  name = each("Low Tide at Noon", "The Last Ferry Out")
  tab.type(css("#finder"), name)
  tab.press("enter")
  expect tab.texts(css("h1")) == [name]
  check_screen_is_read(tab)
}

test "a change that leaves the suggestion as it was doesn't move the focus" {
  tab = open_having_heard([:salt_ledger], "/")
  tab.press_in("Find", "enter")
  open_tab("/#book-wolf_note").press("x")
  tab.press("escape")
  expect tab.is_focused("Find")
}

test "if the focus has nowhere to return to, it goes to the heading" {
  tab = open_following(:detective(:teague), [], unwanted: [:wolf_note])
  key = each("g", "k")
  if each(true, false) {
    tab.press(key)
  } else {
    tab.press("h")
    tab.press_in("Bring it back: The Wolf Note", key)
    open_tab("/#book-wolf_note").press("x")
  }

  tab.press("escape")
  expect tab.is_focused(css("h1"))
}
