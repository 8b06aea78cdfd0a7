// Turning a book down, and bringing it back.
import test_tabs { css, open_tab }
import ./catalog/books { Book }
import ./helpers {
  FakeSpeech, clear_the_history, hold_and_let_go, nothing_marked, open_following, open_having_heard,
  usual_warning,
}
import ./state/voice { Speech }

with test_tabs, Speech = FakeSpeech {}

test "a held X sets one book aside, which isn't heard, and the next is read with its warning" {
  tab = open_tab("/")
  tab.press("r")
  hold_and_let_go(tab, each("x", "alt+shift+x"))
  expect Speech.queued.starts_with(
    "The Salt Ledger is set aside. | Hear next: | Low Tide at Noon | {usual_warning("The Salt Ledger")}"
  )
  expect tab.is_focused(css("h1", text: "Hear next: Low Tide at Noon"))
  expect tab.texts(css("#map a:has(.tag-set_aside)")) == ["The Salt Ledger, set aside"]
  expect tab.texts(css("#gaps li")).has("The Salt Ledger, set aside You set it aside.")
  tab.press("e")
  expect tab.texts(css("#warning, .recap")) == [usual_warning("The Salt Ledger")]
  tab.press("h")
  expect tab.has_text(css("main"), "You've heard 0 of 23")
  tab.press("u")
  tab.press("n")
  expect tab.texts(css("h1")) == ["Hear next: The Salt Ledger"]
}

test "a double click sets only one book aside" {
  tab = open_tab("/")
  tab.double_click("Not for me")
  expect tab.texts(css("h1")) == ["Hear next: Low Tide at Noon"]
}

test "on a book's screen the button keeps the focus, and she follows whom she did" {
  (tab, other_tab) = (open_tab("/#book-wolf_note"), open_tab("/"))
  tab.press_in("Not for me", "enter")
  expect tab.is_visible("The Wolf Note is set aside.") and tab.is_focused("Bring it back")
  expect tab.is_visible("You haven't heard this.")
  expect other_tab.value("Following") == "Marian Teague"
  other_tab.press("g")
  expect other_tab.is_visible(css("[role=option]", text: "The Wolf Note, set aside"))
  tab.press("x")
  expect tab.is_visible("The Wolf Note is brought back.") and tab.is_focused("Not for me")
  expect other_tab.is_visible(css("[role=option]", text: "The Wolf Note"))
}

test "wherever she is on a book's screen, X leaves the focus there" {
  set_time_limit(120s)
  tab = open_tab("/#book-{each(Book.low_tide, Book.table_for_three).name}")
  tab.press_in("Skip to the content", "enter")
  for _ in 0..tab.count(css("main :is(a, :enabled)")) {
    tab.press("tab")
    for _ in 0..2 {
      tab.press("x")
      expect tab.count(css("main :focus:not(h1)")) == 1
    }
  }
}

test "an unrecorded book can be set aside for good, and its sequel then comes in its turn" {
  tab = open_having_heard([:salt_ledger], "/#book-bell_under_water")
  tab.press("x")
  tab.reload()
  tab.press("n")
  expect tab.texts(css("h1, #warning, #gaps li")) == [
    "Hear next: The Pilot's Widow",
    usual_warning("A Bell Under Water"),
    "A Bell Under Water, not recorded, set aside You set it aside.",
  ]
  tab.press("h")
  tab.press_in("Bring it back: A Bell Under Water", "enter")
  expect tab.is_focused(css("h1")) and tab.count(css("#aside")) == 0
  tab.press("n")
  expect tab.texts(css("h1")) == ["Hear next: Low Tide at Noon"]
}

test "marking a set-aside book brings it back, and one Undo sets it aside again" {
  tab = open_tab("/#book-low_tide")
  tab.press_in("Not for me", "enter")
  tab.press("m")
  expect tab.texts(css(".intro button")) == ["Remove from history"] and tab.is_focused(css("h1"))
  tab.press("u")
  expect tab.texts(css(".intro button")) == ["Mark as heard", "Bring it back"]
}

test "a book that she finishes in a collection is no longer set aside, even once that's unmarked" {
  tab = open_following(:series(:night_train), [:empty_berth, :signal_at_danger])
  tab.visit("/#book-snow_on_the_line")
  tab.press("x")
  tab.click("Left Luggage")
  tab.press("m")
  tab.click("Snow on the Line, heard")
  expect tab.texts(css(".intro button")) == ["Mark as heard"]
  tab.press("x")
  expect tab.is_visible("You've already heard Snow on the Line.")
  tab.click("Left Luggage, heard")
  tab.press("m")
  tab.press("a")
  expect tab.count(css(".tag-set_aside")) == 0
  tab.press("n")
  expect tab.texts(css("h1")) == ["Hear next: Left Luggage"]
}

test "turning down a detour leads to the book that it was for, with its warning" {
  tab = open_following(:detective(:lark), [
    :wolf_note, :eighty_seven_keys, :duet_for_strangers, :left_luggage, :midnight_connection,
  ])
  expect tab.texts(css("h1")) == ["Hear next: Small Catches"]
  expect tab.has_text(css(".intro"), "This is a detour.")
  tab.press("x")
  expect tab.texts(css("h1, #warning"))
    == ["Hear next: A Table for Three", usual_warning("The Herring Alibi")]
}

test "X says why it can do nothing where no book is shown" {
  tab = open_tab("/#books")
  tab.press("x")
  expect tab.is_visible("Open a book first.")
}

test "Your history lists what's set aside, and hands on the focus when one is brought back" {
  tab = open_following(:detective(:teague), [], unwanted: [:wolf_note, :low_tide, :salt_ledger])
  tab.press("h")
  tab.press("r")
  tab.focus(css("#aside a", showing: "The Wolf Note"))
  expect Speech.queued.ends_with(" | The Wolf Note, set aside | Link | ")
  tab.press("tab")
  tab.press("enter")
  expect tab.is_focused(css("h2", text: "Set aside"))
  expect tab.texts(css("#aside li")) == [
    "The Salt Ledger, set aside Bring it back",
    "Low Tide at Noon, spoiler warning, set aside Bring it back",
  ]
  tab.click("Undo the last change")
  expect tab.count(css("#aside li")) == 3
}

test "once she's caught up, her thread's set-aside books are listed, and outlast clearing" {
  tab = open_following(:series(:constable), [:lamplighter], unwanted: [:wolf_note])
  tab.press("x")
  expect tab.is_focused(css("h1", text: "You've caught up with The Constable Years"))
  expect tab.texts(css(".blurb, #aside h2, #aside li, #gaps h2, #gaps a")) == [
    "There's nothing more on record that you haven't set aside, but there are other cases to hear.",
    "Set aside",
    "Nine Wet Footprints, set aside",
    "What's still unrecorded",
    "A Whistle in the Fog, not recorded",
  ]
  clear_the_history(tab)
  expect tab.texts(css("#aside .book-title")) == ["The Wolf Note", "Nine Wet Footprints"]
}

test "a book that she set aside doesn't change what's said when another thread runs out" {
  tab = open_following(:series(:constable), [:lamplighter, :wet_footprints], unwanted: [:wolf_note])
  expect tab.texts(css(".blurb, #aside"))
    == ["There's nothing more on record, but there are other cases to hear."]
}

test "she isn't told that she has heard everything while a recording is set aside" {
  unwanted = each(Book.last_ferry, Book.left_luggage, Book.whistle_in_the_fog)
  heard = Book.all.filter(book => book.is_recorded() and book != unwanted)
  tab = open_following(:detective(:teague), heard, unwanted: [unwanted])
  expect tab.texts(css(".intro p, .intro button")) == [
    if unwanted.is_recorded() {
      "In fact, there's nothing more on record that you haven't set aside."
    } else {
      "In fact, you've heard every story that has been recorded."
    },
  ]
}

test "someone who turns down every suggestion has heard nothing, and still has the way in" {
  tab = open_tab("/")
  for _ in Book.all { tab.press("x") }
  expect tab.texts(css("h1")) == ["You've caught up with Marian Teague"]
  expect tab.is_visible(nothing_marked) and tab.is_visible("Find a book you've finished")
  expect tab.texts(css("#aside .book-title")).size == 10
}
