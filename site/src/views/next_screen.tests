import test_tabs { BrowserTab, css, open_tab }
import ../helpers {
  FakeSpeech, clear_the_history, find_button, nothing_marked, open_following, open_having_heard,
  skip_to, usual_warning,
}
import ../state/voice { Speech }

with test_tabs, Speech = FakeSpeech {}

test "the first screen suggests one book, and explains the gap before it" {
  tab = open_having_heard([:salt_ledger], "/")
  expect tab.texts(css("h1")) == ["Hear next: Low Tide at Noon"]
  expect tab.is_visible("Marian Teague is on the case. It skips ahead in The Harbor Mysteries.")
  expect tab.is_visible("You last heard The Salt Ledger.")
  expect tab.count(css("#gaps li")) == 2
}

test "the reason says what she follows, and how much of a collection is new to her" {
  tab = open_tab("/")
  tab.type("Following", "The Night Train")
  expect tab.is_visible("It's in the series that you follow. It begins The Night Train.")
  tab.type("Following", "Felix Obi")
  for title in ["The Empty Berth", "Signal at Danger"] {
    expect tab.texts(css("h1")) == ["Hear next: {title}"]
    tab.click("Mark as heard")
  }

  expect tab.is_visible("Felix Obi is on the case. All 3 of its stories are new to you.")
  tab.press("e")
  for title in ["The Wrong Hat", "Snow on the Line"] { tab.click("Heard {title}") }
  tab.press("n")
  expect tab.is_visible("Felix Obi is on the case. 1 of its 3 stories is new to you.")
}

test "a heard book is saved, and the focus goes to the next one" {
  tab = open_having_heard([:salt_ledger], "/")
  tab.press_in("Mark as heard", "enter")
  expect tab.is_focused(css("h1", text: "Hear next: The Lamplighter's Round"))
  expect tab.is_visible("You last heard Low Tide at Noon.")
  tab.reload()
  expect tab.texts(css("h1")) == ["Hear next: The Lamplighter's Round"]
}

test "a double click marks only one book" {
  tab = open_having_heard([:salt_ledger], "/")
  tab.double_click("Mark as heard")
  expect tab.texts(css("h1")) == ["Hear next: The Lamplighter's Round"]
}

test "a double click sets only one book aside" {
  tab = open_tab("/")
  tab.double_click("Not for me")
  expect tab.texts(css("h1")) == ["Hear next: Low Tide at Noon"]
}

test "choosing what to follow says the new suggestion aloud, with its warning" {
  tab = open_having_heard([:salt_ledger, :low_tide], "/")
  expect tab.is_visible("You last heard Low Tide at Noon.")
  tab.type("Following", "The Harbor Mysteries")
  expect tab.texts(css("h1")) == ["Hear next: The Pilot's Widow"]
  expect tab.has_text(
    css(".toast"),
    "Hear next: The Pilot's Widow. Spoiler warning: this book gives away",
  )
  expect tab.is_visible("The Pilot's Widow, spoiler warning, hear next")
}

test "two safe detours come in their series' order, and one with a warning still waits" {
  has_read_the_bell = each(true, false)
  finished: List<Book> = [:bell_under_water, :lamplighter, :wet_footprints, :small_catches]
  tab = open_having_heard(finished[if has_read_the_bell { 0 } else { 1 }..], "/")
  tab.type("Following", "Colm Brandt")
  var suggested = List<Text>()
  for _ in 0..4 {
    suggested.extend(
      tab.texts(css("h1, #warning")).map(line => Text(line.cut(':').1?.trim() else line))
    )
    tab.press("alt+shift+m")
  }

  warning = "this book gives away the ending of A Bell Under Water, which you haven't heard."
  if has_read_the_bell {
    expect suggested
      == ["The Salt Ledger", "The Pilot's Widow", "Low Tide at Noon", "The Last Ferry Out"]
  } else {
    expect suggested
      == ["The Salt Ledger", "Low Tide at Noon", "The Pilot's Widow", warning, "The Last Ferry Out"]
  }
}

test "turning down a detour leads to the book that it was for, with its warning" {
  tab = open_following(:detective(:lark), [
    :wolf_note, :eighty_seven_keys, :duet_for_strangers, :left_luggage, :midnight_connection,
  ])
  expect tab.texts(css("h1")) == ["Hear next: Small Catches"]
  expect tab.has_text(css(".intro"), "This is a detour.")
  tab.press("x")
  expect tab.texts(css("h1, #warning"))
    == ["Hear next: A Table for Three", usual_warning("The Herring Alibi")]
}

test "an unrecorded book can be set aside for good, and its sequel then comes in its turn" {
  tab = open_having_heard([:salt_ledger], "/#book-bell_under_water")
  tab.press("x")
  tab.reload()
  tab.press("n")
  expect tab.texts(css("h1, #warning, #gaps li")) == [
    "Hear next: The Pilot's Widow",
    usual_warning("A Bell Under Water"),
    "A Bell Under Water, not recorded, set aside You set it aside.",
  ]
  tab.press("h")
  tab.press_in("Bring it back: A Bell Under Water", "enter")
  expect tab.is_focused(css("h1")) and tab.count(css("#aside")) == 0
  tab.press("n")
  expect tab.texts(css("h1")) == ["Hear next: Low Tide at Noon"]
}

test "each gap has its reason, and a long list of them is cut short until she asks" {
  tab = open_having_heard([:salt_ledger, :low_tide], "/")
  expect tab.texts(css("#gaps li")) == [
    "A Bell Under Water, not recorded The master tapes were lost in a flood, so it's only in braille and print.",
    "The Pilot's Widow, spoiler warning It's held back, because it gives away A Bell Under Water.",
    "The Last Ferry Out, spoiler warning It's held back, because it gives away The Pilot's Widow.",
    "Show 1 more",
  ]
  tab.press_in("Show 1 more", "enter")
  expect tab.is_focused(css("#gaps a", text: "Signal at Danger, spoiler warning"))
  tab.press("enter")
  expect tab.is_focused(css("h1", text: "Signal at Danger"))
}

test "a spoiler that isn't part of what she follows isn't said to be held back" {
  tab = open_having_heard([:wolf_note, :eighty_seven_keys, :duet_for_strangers, :left_luggage], "/")
  tab.type("Following", "Ida Lark")
  expect tab.texts(css("h1, #gaps li")) == [
    "Hear next: The Midnight Connection",
    "The Empty Berth It comes earlier in the series, but Ida Lark isn't in it.",
    "Signal at Danger, spoiler warning It comes earlier in the series, but Ida Lark isn't in it.",
  ]
}

test "a gap that points her to another edition says that it has a warning" {
  tab = open_having_heard([:wolf_note, :eighty_seven_keys, :duet_for_strangers], "/")
  tab.type("Following", "Ida Lark")
  tab.click("Read aloud")
  tab.focus(css("#gaps a", showing: "The Winter Casebook"))
  expect Speech.queued.contains(
    "You can hear The Borrowed Oar in Small Catches. You can hear The Slow Metronome in A Table for Three, which has a spoiler warning."
  )
}

test "the only spoiler comes late and with its warning, and the end lists what's unrecorded" {
  tab = open_having_heard([:salt_ledger], "/")
  for _ in 0..10 {
    expect tab.count(css("#warning")) == 0
    tab.click("Mark as heard")
  }

  expect tab.texts(css("h1, h1 + p")) == [
    "Hear next: The Pilot's Widow",
    "Spoiler warning: this book gives away the ending of A Bell Under Water, which you haven't heard.",
  ]
  expect tab.attribute(css("h1"), "aria-describedby") == "warning"
  tab.click("Mark as heard")
  tab.click("Mark as heard")
  expect tab.is_focused(css("h1", text: "You've caught up with Marian Teague"))
  expect tab.count(css("#gaps li")) == 3
  expect tab.texts(css(".intro button")) == ["Follow Felix Obi", "Follow Ida Lark"]
  tab.click("Follow Felix Obi")
  expect tab.is_focused(css("h1", text: "Hear next: Left Luggage"))
  tab.click("Mark as heard")
  tab.click("Mark as heard")
  expect tab.is_visible("In fact, you've heard every story that has been recorded.")
}

test "once she's caught up, her thread's set-aside books are listed, and outlast clearing" {
  tab = open_following(:series(:constable), [:lamplighter], unwanted: [:wolf_note])
  tab.press("x")
  expect tab.is_focused(css("h1", text: "You've caught up with The Constable Years"))
  expect tab.texts(css(".blurb, #aside h2, #aside li, #gaps h2, #gaps a")) == [
    "There's nothing more on record that you haven't set aside, but there are other cases to hear.",
    "Set aside",
    "Nine Wet Footprints, set aside",
    "What's still unrecorded",
    "A Whistle in the Fog, not recorded",
  ]
  clear_the_history(tab)
  expect tab.texts(css("#aside .book-title")) == ["The Wolf Note", "Nine Wet Footprints"]
}

test "a book that she set aside doesn't change what's said when another thread runs out" {
  tab = open_following(:series(:constable), [:lamplighter, :wet_footprints], unwanted: [:wolf_note])
  expect tab.texts(css(".blurb, #aside"))
    == ["There's nothing more on record, but there are other cases to hear."]
}

test "she isn't told that she has heard everything while a recording is set aside" {
  unwanted = each(Book.last_ferry, Book.left_luggage, Book.whistle_in_the_fog)
  heard = Book.all.filter(book => book.is_recorded() and book != unwanted)
  tab = open_following(:detective(:teague), heard, unwanted: [unwanted])
  expect tab.texts(css(".intro p, .intro button")) == [
    if unwanted.is_recorded() {
      "In fact, there's nothing more on record that you haven't set aside."
    } else {
      "In fact, you've heard every story that has been recorded."
    },
  ]
}

test "someone who turns down every suggestion has heard nothing, and still has the way in" {
  tab = open_tab("/")
  for _ in Book.all { tab.press("x") }
  expect tab.texts(css("h1")) == ["You've caught up with Marian Teague"]
  expect tab.is_visible(nothing_marked) and tab.is_visible(find_button)
  expect tab.texts(css("#aside .book-title")).size == 10
}

// The heading, and any sentence about skipping.
fn advice(tab: BrowserTab) -> List<Text> {
  tab.texts(css("h1")) + tab.texts(css("main p")).filter(line => line.contains("skip to"))
}

fn check_story(tab: BrowserTab, title: Str) {
  tab.press("e")
  tab.click("Heard {title}")
  tab.press("n")
}

test "the story is given just after the reason, and read aloud, but isn't on the book's screen" {
  tab = open_following(:series(:night_train), [:empty_berth, :signal_at_danger])
  reason = "Snow on the Line has no recording of its own, but it's in this collection."
  sentence = "You can skip to story 2, Snow on the Line, and play on from there."
  expect advice(tab) == ["Hear next: Left Luggage", sentence]
  expect tab.texts(css(".blurb ~ p")) == [reason, sentence]
  tab.press("r")
  expect Speech.queued.contains("{reason} | {sentence} | Mark as heard")
  tab.press("tab")
  expect tab.is_focused("Mark as heard")
  tab.press("e")
  expect tab.texts(css("h1")) == ["Left Luggage"] and not tab.screen().contains("skip to story")
}

test "she isn't told to skip a story that she has given up, since another book gives it away" {
  tab = open_following(:detective(:obi), [:empty_berth, :signal_at_danger])
  expect advice(tab) == ["Hear next: Left Luggage"]
  check_story(tab, "The Wrong Hat")
  expect advice(tab) == ["Hear next: Left Luggage", skip_to(2, "Snow on the Line")]
  tab.visit("/#book-snow_on_the_line")
  for key in ["x", "n"] { tab.press(key) }
  expect advice(tab) == ["Hear next: Left Luggage"]
  tab.press("p")
  tab.click("Copy this list")
  expect (tab.copied() else "").lines()[0]
    == "1. Left Luggage. Read by Peter Varga, in 4 hours 45 minutes."
  tab.visit("/#book-snow_on_the_line")
  for key in ["m", "n"] { tab.press(key) }
  expect advice(tab) == ["Hear next: Left Luggage", skip_to(3, "A Ticket for the Dog")]
}

test "the same collection has another story for a narrator than for a detective" {
  tab = open_having_heard([:salt_ledger, :low_tide, :lamplighter, :wet_footprints], "/")
  check_story(tab, "The Herring Alibi")
  expect advice(tab) == ["Hear next: Small Catches", skip_to(3, "Tea at the Customs House")]
  tab.type("Following", "Colm Brandt")
  expect advice(tab) == ["Hear next: Small Catches", skip_to(2, "The Borrowed Oar")]
}

test "a detour for a first story says nothing, and Mark as heard still marks a whole collection" {
  tab = open_following(:narrator(:sato), [:wolf_note, :eighty_seven_keys, :duet_for_strangers])
  expect advice(tab) == ["Hear next: Small Catches"]
  expect tab.has_text(css("main"), "This is a detour.")
  tab.press("m")
  expect advice(tab) == ["Hear next: A Table for Three", skip_to(2, "The Slow Metronome")]
  for key in ["m", "h"] { tab.press(key) }
  expect tab.has_text(css("main"), "You've heard 8 of 23")
}

test "she's only told to skip The Herring Alibi once she has heard it" {
  tab = open_following(:detective(:baptiste), [:salt_ledger, :low_tide])
  expect advice(tab) == ["Hear next: Small Catches"] and tab.count(css("#warning")) == 0
  check_story(tab, "The Herring Alibi")
  expect advice(tab) == ["Hear next: Small Catches", skip_to(2, "The Borrowed Oar")]
}

test "she can skip a spoiler, whose warning stays, but not the unheard story that it gives away" {
  tab = open_following(
    :detective(:obi),
    [
      :empty_berth, :signal_at_danger, :midnight_connection, :left_luggage, :wolf_note,
      :eighty_seven_keys, :duet_for_strangers,
    ],
    unwanted: [:small_catches],
  )
  expect advice(tab) == ["Hear next: A Table for Three"]
  expect tab.texts(css("#warning")) == [usual_warning("The Herring Alibi")]
  tab.type("Following", "Ida Lark")
  expect advice(tab) == ["Hear next: A Table for Three", skip_to(2, "The Slow Metronome")]
  expect tab.texts(css("#warning")) == [usual_warning("The Herring Alibi")]
  tab.click("Explore this book")
  tab.click("Heard The Herring Alibi")
  tab.press("n")
  tab.type("Following", "Felix Obi")
  expect advice(tab) == ["Hear next: A Table for Three", skip_to(4, "The Fourth Chair")]
  expect tab.count(css("#warning")) == 0
}
