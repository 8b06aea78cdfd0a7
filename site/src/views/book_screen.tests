import test_tabs { css, open_tab }
import ../catalog/people { Detective }
import ../helpers { open_following, open_having_heard }

with test_tabs

test "a book lists its sequels, crossovers, narrators and detectives" {
  tab = open_having_heard([:salt_ledger], "/#book-salt_ledger")
  expect tab.title() == "The Salt Ledger – The Next Book to Hear"
  expect tab.texts(css("#sequels li")) == [
    "A Bell Under Water, not recorded",
    "The Pilot's Widow, spoiler warning",
    "Low Tide at Noon, hear next",
    "The Last Ferry Out, spoiler warning",
  ]
  expect tab.texts(css("#crossovers li")) == [
    "The Lamplighter's Round Marian Teague, in The Constable Years.",
    "Signal at Danger, spoiler warning Marian Teague, in The Night Train.",
    "Eighty-Seven Keys, spoiler warning Tom Baptiste, in The Tuner's Cases.",
  ]
  expect tab.texts(css("#narrators a")) == ["Ruth Adeyemi"]
  expect tab.texts(css("#detectives a")) == ["Marian Teague", "Tom Baptiste"]
  expect tab.texts(css("#series a")) == ["The Harbor Mysteries"]
}

test "an empty list says why it's empty" {
  tab = open_having_heard([:salt_ledger], "/#book-whistle_in_the_fog")
  expect tab.texts(css("#sequels li, #narrators li"))
    == ["None. This is the last of its series.", "None, since there's no recording."]
}

test "a book whose detectives are in no other series says that it has no crossovers" {
  tab = open_tab("/#book-empty_berth")
  expect tab.texts(css("#crossovers li")) == ["None. No other series shares its detectives."]
}

test "a link puts the focus on the new book's title, with its warning next" {
  tab = open_having_heard([], "/#book-wolf_note")
  tab.press_in(css("#sequels a", text: "Eighty-Seven Keys, spoiler warning"), "enter")
  expect tab.is_focused(css("h1", text: "Eighty-Seven Keys"))
  expect tab.has_text(css("h1 + #warning"), "the ending of The Wolf Note, which")
}

test "a book can be marked and unmarked, and the button keeps the focus" {
  tab = open_having_heard([:salt_ledger], "/#book-wolf_note")
  tab.press_in("Mark as heard", "enter")
  expect tab.is_visible("The Wolf Note is marked as heard. Now following Ida Lark.")
  expect tab.texts(css("#sequels li"))[0] == "Eighty-Seven Keys, hear next"
  tab.press("enter")
  expect tab.is_visible("The Wolf Note is off your history. Now following Marian Teague.")
  expect tab.is_focused("Mark as heard")
}

test "if M takes away the link that she's on, the focus goes to the book's title" {
  tab = open_having_heard([], "/#book-salt_ledger")
  tab.press_in(css("#given-away a", showing: "Low Tide at Noon"), "m")
  expect tab.count(css("#given-away")) == 0
  expect tab.is_focused(css("h1"))
}

test "wherever she is on a book's screen, something that works still has the focus after M" {
  set_time_limit(120s)

  // Between them, these have every part of the screen that a mark can remove or disable.
  book = each(Book.salt_ledger, Book.table_for_three)
  tab = open_having_heard([book][..each(0, 1)], "/#book-{book.name}")
  tab.press_in("Skip to the content", "enter")
  for stop in 1..=tab.count(css("main :is(a, :enabled)")) {
    for _ in 0..stop { tab.press("tab") }
    tab.press("m")
    expect tab.count(css("main :focus:not(:disabled)")) == 1

    // This also goes back to the title.
    tab.press("u")
  }
}

test "going to an address that names nothing puts the focus on its heading, and retitles the tab" {
  tab = open_tab("/#book-empty_berth")
  tab.visit("/#book-moby_dick")
  expect tab.is_focused(css("h1", text: "That isn't in the catalog"))
  expect tab.title() == "Not found – The Next Book to Hear"
}

test "an address that names nothing says so, and offers a way on" {
  tab = open_having_heard([:salt_ledger], "/#book-moby_dick")
  tab.click("Go to your next book")
  expect tab.is_focused(css("h1", text: "Hear next: Low Tide at Noon"))
}

test "hearing one collection checks just the stories that another shares with it" {
  tab = open_having_heard([:salt_ledger], "/#book-small_catches")
  tab.click("Mark as heard")
  expect tab.texts(css("#editions li")) == [
    "A Table for Three, partly heard It has The Herring Alibi and Tea at the Customs House.",
    "The Winter Casebook, not recorded, partly heard It has The Borrowed Oar.",
  ]
  tab.click("A Table for Three, partly heard")
  expect tab.is_visible("You've heard 2 of its 4 stories.")
  expect tab.texts(css("#stories li:has(:checked)")) == [
    "Tea at the Customs House With Marian Teague. Heard in Small Catches.",
    "The Herring Alibi With Marian Teague. Heard in Small Catches.",
  ]
  expect tab.is_disabled("Heard The Herring Alibi") and tab.is_enabled("Heard The Fourth Chair")
}

test "marking one story lifts the warning about it, and clearing it brings that back" {
  tab = open_having_heard([:salt_ledger], "/#book-table_for_three")
  expect tab.texts(css("#hear-first li")) == ["Small Catches It has The Herring Alibi."]
  tab.press_in("Heard The Herring Alibi", "space")
  expect tab.is_visible("You've heard 1 of its 4 stories.") and tab.count(css("#warning")) == 0
  tab.press("space")
  expect tab.is_visible("You haven't heard this.") and tab.count(css("#warning")) == 1
}

test "checking off the story that a detour was for leads back to her own detective" {
  tab = open_having_heard(
    [:wolf_note, :eighty_seven_keys, :duet_for_strangers, :table_for_three],
    "/",
  )
  tab.type("Following", "Ida Lark")
  expect tab.texts(css("h1")) == ["Hear next: Left Luggage"]
  tab.click("Explore this book")
  tab.press_in("Heard Snow on the Line", "space")
  tab.press("n")
  expect tab.value("Following") == "Ida Lark"
  expect tab.texts(css("h1")) == ["Hear next: The Midnight Connection"]
}

test "checking or clearing any story of a collection never changes whom she follows" {
  set_time_limit(120s)
  detective = each(Detective.all)
  collection = each(Book.all.filter(book => book.is_collection()))
  tab = open_having_heard([], "/")
  tab.type("Following", detective.full_name)
  tab.visit("/#book-{collection.name}")
  other_tab = open_tab("/")
  for story in collection.stories() {
    for is_heard in [true, false] {
      tab.press_in("Heard {story.title}", "space")
      expect tab.is_checked("Heard {story.title}") == is_heard
      expect other_tab.value("Following") == detective.full_name
    }
  }
}

test "an unrecorded novella is heard by way of its collection" {
  tab = open_having_heard([:salt_ledger], "/#book-snow_on_the_line")
  expect tab.texts(css("#given-away li")) == ["The Midnight Connection, spoiler warning"]
  tab.click("Left Luggage")
  tab.click("Mark as heard")
  tab.back()
  expect tab.is_visible("You've heard this in Left Luggage.") and tab.count(css("#given-away")) == 0
}

test "an ending is told only on request, and only for a book that she has heard" {
  tab = open_having_heard([:low_tide], "/#book-last_ferry")
  expect tab.texts(css(".recap")) == ["Remind me how Low Tide at Noon ended"]
  tab.press_in(css(".recap button"), "enter")
  expect tab.has_text(css(".recap"), "The magistrate altered the almanac")
}

test "a book says who reads it or why nobody does, and its sleeve has a disc to match" {
  tab = open_having_heard([:salt_ledger], "/#book-wolf_note")
  expect tab.texts(css(".facts"))
    == ["Book 1 of 3 in The Tuner's Cases, by Mina Rostand, 1989. Read by June Sato, in 7 hours."]
  expect tab.count(css(".disc.missing")) == 0
  tab.visit("/#book-winter_casebook")
  expect tab.texts(css(".facts")) == [
    "A collection of 3 stories, 2001. Not recorded. The publisher hasn't released the audio rights.",
  ]
  expect tab.count(css(".disc.missing")) == 1
}

test "on a book's screen the button keeps the focus, and she follows whom she did" {
  (tab, other_tab) = (open_tab("/#book-wolf_note"), open_tab("/"))
  tab.press_in("Not for me", "enter")
  expect tab.is_visible("The Wolf Note is set aside.") and tab.is_focused("Bring it back")
  expect tab.is_visible("You haven't heard this.")
  expect other_tab.value("Following") == "Marian Teague"
  other_tab.press("g")
  expect other_tab.is_visible(css("[role=option]", text: "The Wolf Note, set aside"))
  tab.press("x")
  expect tab.is_visible("The Wolf Note is brought back.") and tab.is_focused("Not for me")
  expect other_tab.is_visible(css("[role=option]", text: "The Wolf Note"))
}

test "wherever she is on a book's screen, X leaves the focus there" {
  set_time_limit(120s)
  tab = open_tab("/#book-{each(Book.low_tide, Book.table_for_three).name}")
  tab.press_in("Skip to the content", "enter")
  for _ in 0..tab.count(css("main :is(a, :enabled)")) {
    tab.press("tab")
    for _ in 0..2 {
      tab.press("x")
      expect tab.count(css("main :focus:not(h1)")) == 1
    }
  }
}

test "marking a set-aside book brings it back, and one Undo sets it aside again" {
  tab = open_tab("/#book-low_tide")
  tab.press_in("Not for me", "enter")
  tab.press("m")
  expect tab.texts(css(".intro button")) == ["Remove from history"] and tab.is_focused(css("h1"))
  tab.press("u")
  expect tab.texts(css(".intro button")) == ["Mark as heard", "Bring it back"]
}

test "a book that she finishes in a collection is no longer set aside, even once that's unmarked" {
  tab = open_following(:series(:night_train), [:empty_berth, :signal_at_danger])
  tab.visit("/#book-snow_on_the_line")
  tab.press("x")
  tab.click("Left Luggage")
  tab.press("m")
  tab.click("Snow on the Line, heard")
  expect tab.texts(css(".intro button")) == ["Mark as heard"]
  tab.press("x")
  expect tab.is_visible("You've already heard Snow on the Line.")
  tab.click("Left Luggage, heard")
  tab.press("m")
  tab.press("a")
  expect tab.count(css(".tag-set_aside")) == 0
  tab.press("n")
  expect tab.texts(css("h1")) == ["Hear next: Left Luggage"]
}
