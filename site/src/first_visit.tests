// What someone meets in a browser that has no history of hers.
import test_tabs { css, open_tab }
import ./helpers { FakeSpeech, find_button, nothing_marked }
import ./rules/place { Place }
import ./rules/thread { all_threads }
import ./state/voice { Speech }

with test_tabs, Speech = FakeSpeech {}

test "a first visit to a sequel is warned, and isn't offered the earlier ending" {
  tab = open_tab("/#book-low_tide")
  expect tab.texts(css("#warning, .recap")) == [
    "Spoiler warning: this book gives away the ending of The Salt Ledger, which you haven't heard.",
  ]
  expect tab.texts(css("#hear-first li")) == ["The Salt Ledger, hear next"]
}

test "someone who began with another book hears The Salt Ledger before the book that spoils it" {
  tab = open_tab("/#book-lamplighter")
  tab.click("Mark as heard")
  tab.click("Your history")
  listed = tab.texts(css("#entries a"))
  tab.press("n")
  for title in ["Nine Wet Footprints", "The Salt Ledger", "Low Tide at Noon"] {
    expect tab.texts(css("h1, #warning")) == ["Hear next: {title}"]
    tab.click("Mark as heard")
  }

  expect listed == ["The Lamplighter's Round"]
}

test "a newcomer who skips to the content comes to the way in, and hears it with the suggestion" {
  tab = open_tab("/")
  tab.press("tab")
  expect tab.is_focused("Skip to the content")
  tab.press("enter")
  for control in ["Mark as heard", "Explore this book", "Not for me", find_button] {
    tab.press("tab")
    expect tab.texts(css(":focus")) == [control]
  }

  tab.press("r")
  expect Speech.queued.starts_with("Voice on. | Hear next: | The Salt Ledger | ")
  expect Speech.queued.ends_with(
    "Explore this book | Not for me | {nothing_marked} | {find_button} | "
  )
  expect not tab.screen().contains("couldn't be read")
}

test "whatever she follows, N reads the way in while nothing is marked" {
  tab = open_tab("/{Place.thread(each(all_threads)).address()}")
  tab.press("r")
  tab.click(css("main button"))
  tab.press("n")
  expect Speech.queued.ends_with(
    "Explore this book | Not for me | {nothing_marked} | {find_button} | "
  )
}

test "with the keyboard alone, she can find the book that she has finished and go on from it" {
  tab = open_tab("/")
  for _ in 0..tab.count(css("header :is(a, button)")) { tab.press("tab") }
  for control in ["Following", "Mark as heard", "Explore this book", "Not for me", find_button] {
    tab.press("tab")
    expect tab.is_focused(control)
  }

  tab.press("enter")
  expect tab.is_focused(css("#finder"))
  tab.press("escape")
  expect tab.is_focused(find_button)

  tab.press("enter")
  tab.type(css("#finder"), "wolf")
  tab.press("enter")
  expect tab.is_focused(css("h1", text: "The Wolf Note"))
  expect tab.is_visible("You haven't heard this.")
  tab.press("tab")
  tab.press("enter")

  tab.press("n")
  expect tab.value("Following") == "Ida Lark"
  expect tab.texts(css("h1")) == ["Hear next: Eighty-Seven Keys"]
  expect not tab.is_visible(find_button)
  tab.press("h")
  expect tab.texts(css("#entries a")) == ["The Wolf Note"]
}

test "undoing her first mark brings back the first visit, even after a reload" {
  tab = open_tab("/#book-wolf_note")
  tab.click("Mark as heard")
  tab.click("Undo")
  tab.reload()
  tab.click("Your history")
  expect tab.texts(css("#entries li")) == ["Nothing yet. Choose a book that you've heard."]
  tab.press("n")
  expect tab.value("Following") == "Marian Teague"
  expect tab.texts(css("h1")) == ["Hear next: The Salt Ledger"]
  expect tab.is_visible(find_button)
}

test "the button goes once anything is marked, even one story in another tab" {
  (first, second) = (open_tab("/"), open_tab("/#book-left_luggage"))
  second.click("Heard The Wrong Hat")
  expect first.is_visible("You last heard The Wrong Hat.") and not first.is_visible(find_button)
  second.click("Heard The Wrong Hat")
  expect first.is_visible(find_button)
}

test "marking The Salt Ledger herself leads on to Low Tide at Noon, which then needs no warning" {
  tab = open_tab("/")
  tab.press("m")
  expect tab.texts(css("h1, #warning")) == ["Hear next: Low Tide at Noon"]
  expect tab.texts(css("#gaps .book-title")) == ["A Bell Under Water", "The Pilot's Widow"]
}

test "unmarking her first book also takes back the change of detective" {
  tab = open_tab("/#book-wolf_note")
  tab.click("Mark as heard")
  tab.click("Remove from history")
  expect tab.is_visible("The Wolf Note is off your history. Now following Marian Teague.")
}

test "README.md's example goes from a finished book to a suggestion and a plan" {
  tab = open_tab("/")
  (is_read_aloud, modifiers) = (each(false, true), each("", "alt+shift+"))
  if is_read_aloud { tab.press("{modifiers}r") }
  for key in ["{modifiers}g", "w", "o", "l", "f", "enter"] { tab.press(key) }
  expect tab.texts(css("h1")) == ["The Wolf Note"] and tab.is_visible("You haven't heard this.")
  tab.press("{modifiers}m")
  expect tab.is_visible("The Wolf Note is marked as heard. Now following Ida Lark.")
  tab.press("{modifiers}n")
  expect tab.texts(css("h1")) == ["Hear next: Eighty-Seven Keys"]
  expect tab.is_visible("Ida Lark is on the case. It's the sequel to The Wolf Note.")
  tab.press("{modifiers}p")
  expect tab.is_visible("5 books, 33 hours 35 minutes.")
  tab.press_in("Copy this list", "enter")
  expect (tab.copied() else "").lines() == [
    "1. Eighty-Seven Keys. Read by June Sato, in 7 hours 30 minutes.",
    "2. A Duet for Strangers. Read by June Sato and Ruth Adeyemi, in 9 hours 40 minutes. Spoiler warning: hear this only after Eighty-Seven Keys.",
    "3. Left Luggage. Read by Peter Varga, in 4 hours 45 minutes. This is a detour. You can skip to story 2, Snow on the Line, and play on from there.",
    "4. The Midnight Connection. Read by Peter Varga, in 8 hours 50 minutes. Spoiler warning: hear this only after Left Luggage.",
    "5. Small Catches. Read by Colm Brandt, in 2 hours 50 minutes. This is a detour.",
  ]
}
