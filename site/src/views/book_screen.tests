import test_tabs { css, open_tab, role }
import ../helpers { open_having_heard }

with test_tabs

test "a book lists its sequels, crossovers, narrators and detectives" {
  tab = open_tab("/#book-salt_ledger")
  expect tab.title() == "The Salt Ledger – The Next Book to Hear"
  expect tab.texts(css("#sequels li")) == [
    "A Bell Under Water, not recorded",
    "The Pilot's Widow, spoiler warning",
    "Low Tide at Noon",
    "The Last Ferry Out, spoiler warning",
  ]
  expect tab.texts(css("#crossovers li")) == [
    "The Lamplighter's Round Marian Teague, in The Constable Years.",
    "Signal at Danger, spoiler warning Marian Teague, in The Night Train.",
    "Eighty-Seven Keys, spoiler warning Tom Baptiste, in The Tuner's Cases.",
  ]
  expect tab.texts(css("#narrators a")) == ["Ruth Adeyemi"]
  expect tab.texts(css("#detectives a")) == ["Marian Teague", "Tom Baptiste"]
}

test "an empty list says why it's empty" {
  tab = open_tab("/#book-whistle_in_the_fog")
  expect tab.texts(css("#sequels li, #narrators li"))
    == ["None. This is the last of its series.", "None, since there's no recording."]
}

test "a link puts the focus on the new book's title, with its warning next" {
  tab = open_having_heard([], "/#book-wolf_note")
  tab.press_in(role(:link, "Eighty-Seven Keys, spoiler warning"), "enter")
  expect tab.is_focused(css("h1", text: "Eighty-Seven Keys"))
  expect tab.has_text(css("h1 + #warning"), "the ending of The Wolf Note, which")
}

test "a book can be marked and unmarked, and the button keeps the focus" {
  tab = open_tab("/#book-wolf_note")
  tab.press_in("Mark as heard", "enter")
  expect tab.is_visible("The Wolf Note is marked as heard. Now following Ida Lark.")
  expect tab.texts(css("#sequels li"))[0] == "Eighty-Seven Keys"
  tab.press("enter")
  expect tab.is_visible("The Wolf Note is off your history. Now following Marian Teague.")
  expect tab.is_focused("Mark as heard")
}

test "an address that names nothing says so, and offers a way on" {
  tab = open_tab("/#book-moby_dick")
  tab.click("Go to your next book")
  expect tab.is_focused(css("h1", text: "Hear next: Low Tide at Noon"))
}
