// What someone meets in a browser that has no history of hers.
import test_tabs { BrowserTab, css, open_tab }
import ./helpers { FakeSpeech, nothing_marked, open_having_heard, open_with_saved, unreadable }
import ./rules/place { Place, all_places }
import ./rules/thread { all_threads }
import ./state/voice { Speech }

with test_tabs, Speech = FakeSpeech {}

const find_button = "Find a book you've finished"

test "with no history, or one that can't be read, nothing counts as heard" {
  is_torn = each(false, true)
  tab = open_with_saved(if is_torn { "torn" } else { none }, "/")
  expect tab.texts(css("h1, #warning, #gaps")) == ["Hear next: The Salt Ledger"]
  expect tab.value("Following") == "Marian Teague"
  expect tab.texts(css(".intro"))[0].ends_with(
    "Explore this book Not for me {if is_torn { unreadable } else { nothing_marked }} {find_button}"
  )
  expect tab.is_visible(css("#map a", text: "Low Tide at Noon, spoiler warning"))
  tab.click("Your history")
  expect tab.has_text(css("main"), "You've heard 0 of 23 novels and stories.")
}

const with_unknown_book =
  `{"history":{"entries":[{"book":"moby_dick"}]},"following":{"detective":"obi"}}`

// Whether Your history and then Hear next say that her history couldn't be read.
fn notices_in(tab: BrowserTab) -> List<Bool> {
  ["h", "n"].map(key => {
    tab.press("alt+shift+{key}")
    tab.is_visible(unreadable)
  })
}

test "a history that can't be read is said to be so, until she marks a book" {
  tab = open_with_saved(with_unknown_book, "/")
  expect tab.texts(css("h1")) == ["Hear next: The Salt Ledger"]
  expect notices_in(tab) == [true, true] and not tab.is_visible(nothing_marked)
  tab.reload()
  expect notices_in(tab) == [true, true]
  tab.press("m")
  expect notices_in(tab) == [false, false]
  tab.reload()
  expect notices_in(tab) == [false, false]
  expect tab.stored(:local, "listener.unread") == with_unknown_book
}

test "there's a notice whatever is wrong with the saved history, and not if it's only empty" {
  (text, is_damaged) = each(
    ("", true),
    ("null", true),
    (`{"history":{"entries":[{"book":"salt_le`, true),
    (`{"history":{"entries":[{"story":"the_whale"}]},"following":{"detective":"obi"}}`, true),
    (`{"history":{"entries":[]},"following":{"detective":"holmes"}}`, true),
    (`{"history":{"entries":[]},"following":{"detective":"teague"}}`, false),
  )
  tab = open_with_saved(text, "/")
  expect notices_in(tab) == [is_damaged, is_damaged]
  expect tab.is_visible(nothing_marked) == not is_damaged
}

type FirstChange = mark | check_story | set_aside | pick_from_list | press_follow

test "only a mark or a choice ends the notice, in every tab, or in this one if it can't be saved" {
  (change, is_full) = (each(FirstChange.all), each(false, true))
  (other_tab, tab) = (open_with_saved(with_unknown_book, "/"), open_tab("/"))
  for key in ["u", "e", "b", "r", "a"] { tab.press(key) }
  expect notices_in(tab) == [true, true]
  tab.set_storage_full(is_full)
  match change {
    :mark => tab.click("Mark as heard")
    :check_story => {
      tab.click(css("#map a", showing: "Small Catches"))
      tab.click("Heard The Borrowed Oar")
    }
    :set_aside => tab.click("Not for me")
    :pick_from_list => tab.type("Following", "Ida Lark")
    :press_follow => {
      tab.click("Explore this book")
      tab.click("Marian Teague")
      tab.click("Follow Marian Teague")
    }
  }

  expect notices_in(tab) == [false, false]
  expect notices_in(other_tab) == [is_full, is_full]
  expect tab.stored(:local, if is_full { "listener" } else { "listener.unread" })
    == with_unknown_book
  tab.press("alt+shift+u")
  expect notices_in(tab) == [false, false]
}

test "a first visit to a sequel is warned, and isn't offered the earlier ending" {
  tab = open_tab("/#book-low_tide")
  expect tab.texts(css("#warning, .recap")) == [
    "Spoiler warning: this book gives away the ending of The Salt Ledger, which you haven't heard.",
  ]
  expect tab.texts(css("#hear-first li")) == ["The Salt Ledger, hear next"]
}

test "someone who began with another book hears The Salt Ledger before the book that spoils it" {
  tab = open_tab("/#book-lamplighter")
  tab.click("Mark as heard")
  tab.click("Your history")
  listed = tab.texts(css("#entries a"))
  tab.press("n")
  for title in ["Nine Wet Footprints", "The Salt Ledger", "Low Tide at Noon"] {
    expect tab.texts(css("h1, #warning")) == ["Hear next: {title}"]
    tab.click("Mark as heard")
  }

  expect listed == ["The Lamplighter's Round"]
}

test "a newcomer who skips to the content comes to the way in, and hears it with the suggestion" {
  tab = open_tab("/")
  tab.press("tab")
  expect tab.is_focused("Skip to the content")
  tab.press("enter")
  for control in ["Mark as heard", "Explore this book", "Not for me", find_button] {
    tab.press("tab")
    expect tab.texts(css(":focus")) == [control]
  }

  tab.press("r")
  expect Speech.queued.starts_with("Voice on. | Hear next: | The Salt Ledger | ")
  expect Speech.queued.ends_with(
    "Explore this book | Not for me | {nothing_marked} | {find_button} | "
  )
  expect not tab.screen().contains("couldn't be read")
}

test "turning Read aloud on at Hear next reads that her history couldn't be read" {
  open_with_saved(with_unknown_book, "/").press("r")
  expect Speech.queued.ends_with("Explore this book | Not for me | {unreadable} | {find_button} | ")
}

test "whatever she follows, N reads the way in while nothing is marked" {
  tab = open_tab("/{Place.thread(each(all_threads)).address()}")
  tab.press("r")
  tab.click(css("main button"))
  tab.press("n")
  expect Speech.queued.ends_with(
    "Explore this book | Not for me | {nothing_marked} | {find_button} | "
  )
}

test "on every screen, skipping to the content passes only what she last heard and what she follows" {
  set_time_limit(120s)
  patron = each("new", "unreadable", "returning")
  tab = match patron {
    "new" => open_tab("/")
    "unreadable" => open_with_saved(with_unknown_book, "/")
    else => open_having_heard([:salt_ledger], "/")
  }

  place = each(all_places)
  tab.visit("/{place.address()}")
  passed = tab.texts(css("main"))[0].cut_text(tab.texts(css("h1"))[0]).0
  last_heard = if patron == "returning" { "You last heard The Salt Ledger. " } else { "" }
  list = tab.texts(css("label:has(select)")).join("")
  expect passed.trim() == if place == :next { "{last_heard}{list}" } else { "" }
}

test "with the keyboard alone, she can find the book that she has finished and go on from it" {
  tab = open_tab("/")
  for _ in 0..tab.count(css("header :is(a, button)")) { tab.press("tab") }
  for control in ["Following", "Mark as heard", "Explore this book", "Not for me", find_button] {
    tab.press("tab")
    expect tab.is_focused(control)
  }

  tab.press("enter")
  expect tab.is_focused(css("#finder"))
  tab.press("escape")
  expect tab.is_focused(find_button)

  tab.press("enter")
  tab.type(css("#finder"), "wolf")
  tab.press("enter")
  expect tab.is_focused(css("h1", text: "The Wolf Note"))
  expect tab.is_visible("You haven't heard this.")
  tab.press("tab")
  tab.press("enter")

  tab.press("n")
  expect tab.value("Following") == "Ida Lark"
  expect tab.texts(css("h1")) == ["Hear next: Eighty-Seven Keys"]
  expect not tab.is_visible(find_button)
  tab.press("h")
  expect tab.texts(css("#entries a")) == ["The Wolf Note"]
}

test "undoing her first mark brings back the first visit, even after a reload" {
  tab = open_tab("/#book-wolf_note")
  tab.click("Mark as heard")
  tab.click("Undo")
  tab.reload()
  tab.click("Your history")
  expect tab.texts(css("#entries li")) == ["Nothing yet. Choose a book that you've heard."]
  tab.press("n")
  expect tab.value("Following") == "Marian Teague"
  expect tab.texts(css("h1")) == ["Hear next: The Salt Ledger"]
  expect tab.is_visible(find_button)
}

test "the button goes once anything is marked, even one story in another tab" {
  (first, second) = (open_tab("/"), open_tab("/#book-left_luggage"))
  second.click("Heard The Wrong Hat")
  expect first.is_visible("You last heard The Wrong Hat.") and not first.is_visible(find_button)
  second.click("Heard The Wrong Hat")
  expect first.is_visible(find_button)
}

test "marking The Salt Ledger herself leads on to Low Tide at Noon, which then needs no warning" {
  tab = open_tab("/")
  tab.press("m")
  expect tab.texts(css("h1, #warning")) == ["Hear next: Low Tide at Noon"]
  expect tab.texts(css("#gaps .book-title")) == ["A Bell Under Water", "The Pilot's Widow"]
}

test "unmarking her first book also takes back the change of detective" {
  tab = open_tab("/#book-wolf_note")
  tab.click("Mark as heard")
  tab.click("Remove from history")
  expect tab.is_visible("The Wolf Note is off your history. Now following Marian Teague.")
}

test "a detective who was saved by an earlier version isn't taken to be chosen, but a narrator is" {
  (saved, after) =
    each((`{"detective":"obi"}`, "Ida Lark"), (`{"narrator":"varga"}`, "Peter Varga"))
  tab = open_with_saved(
    `{"history":{"entries":[{"book":"empty_berth"}]},"following":` + saved + "}",
    "/#book-wolf_note",
  )
  tab.press("m")
  tab.press("n")
  expect tab.value("Following") == after
  tab.press("h")
  expect tab.texts(css("#entries a")) == ["The Wolf Note", "The Empty Berth"]
}

test "a saved history keeps The Salt Ledger, since she may have marked it herself" {
  tab = open_with_saved(
    `{"history":{"entries":[{"book":"salt_ledger"},{"book":"low_tide"}]},"following":{"detective":"teague"}}`,
    "/",
  )
  expect tab.texts(css("h1")) == ["Hear next: The Lamplighter's Round"]
  tab.click("Your history")
  expect tab.texts(css("#entries a")) == ["Low Tide at Noon", "The Salt Ledger"]
}
