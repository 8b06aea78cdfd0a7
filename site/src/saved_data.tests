// Opening what a browser has saved, whether it's today's, an earlier version's or damaged.
import test_tabs { BrowserTab, css, open_tab }
import ./helpers {
  FakeSpeech, find_button, nothing_marked, open_with_saved, unreadable, usual_warning,
  with_unknown_book,
}
import ./state/voice { Speech }

with test_tabs, Speech = FakeSpeech {}

test "today's save opens with its history, its chosen detective and what's set aside" {
  tab = open_with_saved(
    `{"history":{"entries":[{"book":"wolf_note"},{"story":"wrong_hat"}]},"following":{"detective":"obi"},"is_detective_chosen":true,"aside":{"books":["empty_berth"]}}`,
    "/",
  )
  expect tab.is_visible("You last heard The Wrong Hat.")
  expect tab.texts(css("h1, #warning"))
    == ["Hear next: Signal at Danger", usual_warning("The Empty Berth")]
  tab.visit("/#book-lamplighter")
  for key in ["m", "n"] { tab.press(key) }
  expect tab.value("Following") == "Felix Obi"
  tab.press("h")
  expect tab.texts(css("#entries a"))
    == ["The Lamplighter's Round", "The Wrong Hat", "The Wolf Note"]
  expect tab.texts(css("#aside :is(h2, .book-title)")) == ["Set aside", "The Empty Berth"]

  // It's written back in the same form.
  expect tab.stored(:local, "listener")
    == `{"history":{"entries":[{"book":"wolf_note"},{"story":"wrong_hat"},{"book":"lamplighter"}]},"following":{"detective":"obi"},"is_detective_chosen":true,"aside":{"books":["empty_berth"]}}`
}

test "a detective who was saved by an earlier version isn't taken to be chosen, but a narrator is" {
  (saved, after) =
    each((`{"detective":"obi"}`, "Ida Lark"), (`{"narrator":"varga"}`, "Peter Varga"))
  tab = open_with_saved(
    `{"history":{"entries":[{"book":"empty_berth"}]},"following":` + saved + "}",
    "/#book-wolf_note",
  )
  tab.press("m")
  tab.press("n")
  expect tab.value("Following") == after
  tab.press("h")
  expect tab.texts(css("#entries a")) == ["The Wolf Note", "The Empty Berth"]
}

test "a saved history keeps The Salt Ledger, since she may have marked it herself" {
  tab = open_with_saved(
    `{"history":{"entries":[{"book":"salt_ledger"},{"book":"low_tide"}]},"following":{"detective":"teague"}}`,
    "/",
  )
  expect tab.texts(css("h1")) == ["Hear next: The Lamplighter's Round"]
  tab.click("Your history")
  expect tab.texts(css("#entries a")) == ["Low Tide at Noon", "The Salt Ledger"]
}

test "with no history, or one that can't be read, nothing counts as heard" {
  is_torn = each(false, true)
  tab = open_with_saved(if is_torn { "torn" } else { none }, "/")
  expect tab.texts(css("h1, #warning, #gaps")) == ["Hear next: The Salt Ledger"]
  expect tab.value("Following") == "Marian Teague"
  expect tab.texts(css(".intro"))[0].ends_with(
    "Explore this book Not for me {if is_torn { unreadable } else { nothing_marked }} {find_button}"
  )
  expect tab.is_visible(css("#map a", text: "Low Tide at Noon, spoiler warning"))
  tab.click("Your history")
  expect tab.has_text(css("main"), "You've heard 0 of 23 novels and stories.")
}

test "saved data that can't be read doesn't stop the page" {
  tab = open_with_saved("torn", "/", trail: `{"stops":[],"position":3}`)
  expect tab.texts(css("h1, #trail-position")) == ["Hear next: The Salt Ledger", "Stop 1 of 1."]
}

// Whether Your history and then Hear next say that her history couldn't be read.
fn notices_in(tab: BrowserTab) -> List<Bool> {
  ["h", "n"].map(key => {
    tab.press("alt+shift+{key}")
    tab.is_visible(unreadable)
  })
}

test "a history that can't be read is said to be so, until she marks a book" {
  tab = open_with_saved(with_unknown_book, "/")
  expect tab.texts(css("h1")) == ["Hear next: The Salt Ledger"]
  expect notices_in(tab) == [true, true] and not tab.is_visible(nothing_marked)
  tab.reload()
  expect notices_in(tab) == [true, true]
  tab.press("m")
  expect notices_in(tab) == [false, false]
  tab.reload()
  expect notices_in(tab) == [false, false]
  expect tab.stored(:local, "listener.unread") == with_unknown_book
}

test "there's a notice whatever is wrong with the saved history, and not if it's only empty" {
  (text, is_damaged) = each(
    ("", true),
    ("null", true),
    (`{"history":{"entries":[{"book":"salt_le`, true),
    (`{"history":{"entries":[{"story":"the_whale"}]},"following":{"detective":"obi"}}`, true),
    (`{"history":{"entries":[]},"following":{"detective":"holmes"}}`, true),
    (`{"history":{"entries":[]},"following":{"detective":"teague"}}`, false),
  )
  tab = open_with_saved(text, "/")
  expect notices_in(tab) == [is_damaged, is_damaged]
  expect tab.is_visible(nothing_marked) == not is_damaged
}

type FirstChange = mark | check_story | set_aside | pick_from_list | press_follow

test "only a mark or a choice ends the notice, in every tab, or in this one if it can't be saved" {
  (change, is_full) = (each(FirstChange.all), each(false, true))
  (other_tab, tab) = (open_with_saved(with_unknown_book, "/"), open_tab("/"))
  for key in ["u", "e", "b", "r", "a"] { tab.press(key) }
  expect notices_in(tab) == [true, true]
  tab.set_storage_full(is_full)
  match change {
    :mark => tab.click("Mark as heard")
    :check_story => {
      tab.click(css("#map a", showing: "Small Catches"))
      tab.click("Heard The Borrowed Oar")
    }
    :set_aside => tab.click("Not for me")
    :pick_from_list => tab.type("Following", "Ida Lark")
    :press_follow => {
      tab.click("Explore this book")
      tab.click("Marian Teague")
      tab.click("Follow Marian Teague")
    }
  }

  expect notices_in(tab) == [false, false]
  expect notices_in(other_tab) == [is_full, is_full]
  expect tab.stored(:local, if is_full { "listener" } else { "listener.unread" })
    == with_unknown_book
  tab.press("alt+shift+u")
  expect notices_in(tab) == [false, false]
}

test "turning Read aloud on at Hear next reads that her history couldn't be read" {
  open_with_saved(with_unknown_book, "/").press("r")
  expect Speech.queued.ends_with("Explore this book | Not for me | {unreadable} | {find_button} | ")
}
