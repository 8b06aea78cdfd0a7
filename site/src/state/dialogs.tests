import test_tabs { BrowserTab, css, open_tab }
import ../helpers { FakeSpeech, usual_warning }
import ./voice { Speech }

with test_tabs, Speech = FakeSpeech {}

test "if Undo changes the suggestion behind a dialog, closing it reads that with its warning" {
  tab = open_tab("/")
  for key in ["r", "x", "m"] { tab.press(key) }
  expect tab.texts(css("h1")) == ["Hear next: The Lamplighter's Round"]
  for key in [each("g", "k"), "f8", "enter", "escape"] { tab.press(key) }
  expect tab.is_focused(css("h1", text: "Hear next: Low Tide at Noon"))
  expect Speech.queued.starts_with(
    "Hear next: | Low Tide at Noon | {usual_warning("The Salt Ledger")}"
  )
}

test "closing Find reads a screen that Back has changed, and otherwise returns to its button" {
  tab = open_tab("/")
  for key in ["e", "a", "r", "g"] { tab.press(key) }
  tab.back()
  tab.press("escape")
  expect tab.is_focused(css("h1", text: "The Salt Ledger"))
  expect Speech.queued.starts_with("The Salt Ledger | Book 1 of 5")
  tab.press_in("Find", "enter")
  tab.press("escape")
  expect tab.is_focused("Find") and Speech.queued == "Find | Button | "
}
