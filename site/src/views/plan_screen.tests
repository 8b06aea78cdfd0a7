import test_tabs { BrowserTab, css, open_tab }
import ../helpers { FakeSpeech, clear_the_history, open_following, skip_to, usual_warning }
import ../rules/thread { all_threads }
import ../state/copying { Copier }
import ../state/voice { Speech }

with test_tabs, Speech = FakeSpeech {}

fn titles(tab: BrowserTab) -> List<Text> { tab.texts(css("#planned .book-title")) }

fn summary(tab: BrowserTab) -> Text { tab.texts(css("h1 + p"))[0] }

fn warnings_in_row(tab: BrowserTab, number: Int) -> List<Text> {
  tab.texts(css("#planned li:nth-child({number}) .spoiler-warning"))
}

test "P shows five books and marks none, and B goes back" {
  tab = open_tab("/")
  tab.press(each("p", "alt+shift+p"))
  expect tab.is_focused(css("h1", text: "Your plan"))
  expect summary(tab) == "5 books, 33 hours 15 minutes."
  expect tab.texts(css("#planned li")) == [
    "1. The Salt Ledger, hear next Read by Ruth Adeyemi, in 8 hours 10 minutes. Not for me",
    "2. Low Tide at Noon, spoiler warning Read by Ruth Adeyemi, in 9 hours 20 minutes. Spoiler warning: hear this only after The Salt Ledger. Not for me",
    "3. The Lamplighter's Round Read by Colm Brandt, in 6 hours 15 minutes. Not for me",
    "4. Nine Wet Footprints, spoiler warning Read by Colm Brandt, in 6 hours 40 minutes. Spoiler warning: hear this only after The Lamplighter's Round. Not for me",
    "5. Small Catches Read by Colm Brandt, in 2 hours 50 minutes. Not for me",
  ]
  expect tab.texts(css("header [aria-current]")) == ["Your plan"]
  tab.reload()
  expect tab.texts(css("#trail a")) == ["Hear next", "Your plan"]
  tab.press("b")
  expect tab.is_focused(css("h1", text: "Hear next: The Salt Ledger"))
  tab.press("h")
  expect tab.has_text(css("main"), "You've heard 0 of 23")
}

test "a book that spoils a given-up story is planned in its turn" {
  tab = open_following(:detective(:teague), [:salt_ledger], unwanted: [:bell_under_water])
  tab.click("Your plan")
  expect summary(tab) == "5 books, 42 hours 21 minutes."
  expect titles(tab) == [
    "The Pilot's Widow",
    "Low Tide at Noon",
    "The Last Ferry Out",
    "The Lamplighter's Round",
    "Nine Wet Footprints",
  ]
  expect warnings_in_row(tab, 3)
    == ["Spoiler warning: hear this only after The Pilot's Widow and Low Tide at Noon."]
}

test "detours are called so, and setting a row aside plans again from the heading" {
  tab = open_following(:narrator(:adeyemi), [:salt_ledger, :low_tide])
  tab.press("p")
  expect titles(tab) == [
    "The Empty Berth",
    "Signal at Danger",
    "The Wolf Note",
    "Eighty-Seven Keys",
    "A Duet for Strangers",
  ]
  expect tab.texts(css("#planned li")).map(row => row.contains("This is a detour."))
    == [true, false, true, true, false]
  tab.press_in("Not for me: The Empty Berth", "enter")
  expect tab.is_focused(css("h1")) and tab.is_visible("The Empty Berth is set aside.")
  expect summary(tab) == "5 books, 41 hours 50 minutes."
  expect titles(tab) == [
    "Signal at Danger",
    "The Wolf Note",
    "Eighty-Seven Keys",
    "A Duet for Strangers",
    "The Pilot's Widow",
  ]
  expect warnings_in_row(tab, 1) == [usual_warning("The Empty Berth")]
  tab.press("u")
  expect titles(tab)[0] == "The Empty Berth"
}

test "a double click sets only one row aside" {
  tab = open_tab("/#plan")
  tab.double_click("Not for me: The Salt Ledger")
  expect titles(tab)[0] == "Low Tide at Noon"
}

test "a story loses its row with its collection, and then gets the usual warning" {
  tab = open_following(:series(:night_train), [:empty_berth, :signal_at_danger])
  tab.press("p")
  expect titles(tab) == ["Left Luggage", "The Wolf Note", "The Midnight Connection"]
  expect warnings_in_row(tab, 3)
    == ["Spoiler warning: hear this only after Left Luggage and The Wolf Note."]
  tab.click("Not for me: Left Luggage")
  expect summary(tab) == "2 books, 15 hours 50 minutes."
  expect warnings_in_row(tab, 2)
    == ["Spoiler warning: hear this only after The Wolf Note.", usual_warning("Snow on the Line")]
  tab.press("n")
  tab.press("m")
  expect tab.texts(css("#gaps li"))
    == ["Snow on the Line, not recorded It was thought too short to record by itself."]
}

test "a given-up story has no stand-in in the plan" {
  tab = open_following(:series(:night_train), [:empty_berth, :signal_at_danger], unwanted: [
    :snow_on_the_line,
  ])
  tab.press("p")
  expect titles(tab) == ["The Wolf Note", "The Midnight Connection"]
}

test "a plan may have one book" {
  tab = open_following(:detective(:lark), [
    :wolf_note, :eighty_seven_keys, :duet_for_strangers, :left_luggage, :midnight_connection,
  ])
  for key in ["x", "p"] { tab.press(key) }
  expect summary(tab) == "1 book, 3 hours 55 minutes."
}

test "an empty plan says so and has no button, until the history is cleared" {
  tab = open_following(:series(:constable), [:lamplighter])
  for key in ["x", "p"] { tab.press(key) }
  expect tab.texts(css("main")) == ["Your plan There's nothing left to plan."]
  clear_the_history(tab)
  tab.press("p")
  expect titles(tab) == ["The Lamplighter's Round"]
}

test "Read aloud reads the whole plan with the heading, and a row's warnings with its link" {
  tab = open_following(:series(:night_train), [:empty_berth, :signal_at_danger], unwanted: [
    :left_luggage,
  ])
  tab.press("r")
  tab.press("p")
  first = "1. | The Wolf Note, hear next | Read by June Sato, in 7 hours. This is a detour."
  second = "2. | The Midnight Connection, spoiler warning | Read by Peter Varga, in 8 hours 50 minutes. | Spoiler warning: hear this only after The Wolf Note. | {usual_warning("Snow on the Line")}"
  expect Speech.queued
    == "Your plan | 2 books, 15 hours 50 minutes. | {first} | Not for me | {second} | Not for me | Copy this list | "
  for words in ["{first} | Link", "Not for me: The Wolf Note | Button", "{second} | Link"] {
    tab.press("tab")
    expect Speech.queued == "{words} | "
  }
}

test "marking each suggestion in another tab gives the plan's books in order" {
  set_time_limit(120s)
  tab = open_following(each(all_threads), [], unwanted: [:bell_under_water, :left_luggage])
  other_tab = open_tab("/#plan")
  planned = titles(other_tab)
  for title in planned {
    expect tab.texts(css("h1")) == ["Hear next: {title}"] and titles(other_tab)[0] == title
    tab.press("m")
  }

  expect planned.size == 5 or tab.texts(css("h1"))[0].starts_with("You've caught up")
}

fn copied_lines(tab: BrowserTab) -> List<Text> {
  tab.press_in("Copy this list", "enter")
  expect tab.is_visible("Your plan is copied.") and tab.is_focused("Copy this list")
  (tab.copied() else panic("nothing was copied")).split('\n').list().map(line => Text(line))
}

test "the copy has one line to a book, with no tags or buttons" {
  tab = open_tab("/#plan")
  tab.press("r")
  expect copied_lines(tab) == [
    "1. The Salt Ledger. Read by Ruth Adeyemi, in 8 hours 10 minutes.",
    "2. Low Tide at Noon. Read by Ruth Adeyemi, in 9 hours 20 minutes. Spoiler warning: hear this only after The Salt Ledger.",
    "3. The Lamplighter's Round. Read by Colm Brandt, in 6 hours 15 minutes.",
    "4. Nine Wet Footprints. Read by Colm Brandt, in 6 hours 40 minutes. Spoiler warning: hear this only after The Lamplighter's Round.",
    "5. Small Catches. Read by Colm Brandt, in 2 hours 50 minutes.",
  ]
  expect Speech.queued == "Your plan is copied. | "
}

test "a copied line says that it's a detour before its warning" {
  tab = open_following(:narrator(:adeyemi), [:salt_ledger, :low_tide])
  tab.press("p")
  expect copied_lines(tab)[3]
    == "4. Eighty-Seven Keys. Read by June Sato, in 7 hours 30 minutes. This is a detour. Spoiler warning: hear this only after The Wolf Note."
}

test "the copy is of the plan as it now stands, and has both of a row's warnings" {
  tab = open_following(:series(:night_train), [:empty_berth, :signal_at_danger])
  tab.press("p")
  tab.click("Not for me: Left Luggage")
  expect copied_lines(tab) == [
    "1. The Wolf Note. Read by June Sato, in 7 hours. This is a detour.",
    "2. The Midnight Connection. Read by Peter Varga, in 8 hours 50 minutes. Spoiler warning: hear this only after The Wolf Note. {usual_warning("Snow on the Line")}",
  ]
}

fn rows_with_a_skip(tab: BrowserTab) -> List<Bool> {
  tab.texts(css("#planned li")).map(row => row.contains("skip to"))
}

test "a row's story to skip to comes after its detour, and is read with the row and copied" {
  tab = open_following(:detective(:lark), [])
  tab.press("p")
  expect summary(tab) == "5 books, 37 hours 45 minutes."
  expect rows_with_a_skip(tab) == [false, false, false, true, false]
  note =
    "Read by Peter Varga, in 4 hours 45 minutes. This is a detour. {skip_to(2, "Snow on the Line")}"
  expect copied_lines(tab)[3] == "4. Left Luggage. {note}"
  tab.press("r")
  expect Speech.queued.contains("4. | Left Luggage | {note} | Not for me")
  for _ in 0..7 { tab.press("tab") }
  expect Speech.queued == "4. | Left Luggage | {note} | Link | "
  tab.press("tab")
  expect tab.is_focused("Not for me: Left Luggage")
}

test "a row skips the stories of the rows before it, and its warning comes last" {
  tab = open_tab("/")
  for key in ["m", "p"] { tab.press(key) }
  expect titles(tab)[3] == "Small Catches"
  expect rows_with_a_skip(tab) == [false, false, false, false, true]
  expect copied_lines(tab)[4]
    == "5. A Table for Three. Read by June Sato and Peter Varga, in 3 hours 55 minutes. You can skip to story 4, The Fourth Chair, and play on from there. Spoiler warning: hear this only after Small Catches."
}

fn skip_in(words: Str) -> Text? {
  rest = try words.cut_text("You can skip to story ").1
  Text(rest.cut_text(" from there.").0)
}

test "each row and each copied line has the story that Hear next gives when its turn comes" {
  set_time_limit(120s)
  tab = open_following(each(all_threads), [
    :salt_ledger, :low_tide, :empty_berth, :signal_at_danger, :wolf_note, :eighty_seven_keys,
  ])
  tab.press("p")
  (rows, lines) = (tab.texts(css("#planned li")), copied_lines(tab))
  tab.press("n")
  for at, row in rows {
    expect skip_in(row) == skip_in(tab.screen()) and skip_in(lines[at]) == skip_in(row)
    tab.press("m")
  }
}

test "neither a row nor its copy has her skip an unheard story that any story gives away" {
  tab = open_following(:detective(:baptiste), [:salt_ledger, :low_tide])
  tab.press("p")
  expect not rows_with_a_skip(tab)[0]
  expect copied_lines(tab)[0] == "1. Small Catches. Read by Colm Brandt, in 2 hours 50 minutes."
}

data RefusingCopier {}

RefusingCopier is Copier {
  fn write(self, text: Str) -> Copier.write { :refused }
}

test "she's told when the browser refuses to copy" with Copier = RefusingCopier {} {
  tab = open_tab("/#plan")
  tab.press("r")
  tab.click("Copy this list")
  expect tab.is_visible("Your plan couldn't be copied.") and tab.copied() is none
  expect Speech.queued.ends_with("Your plan couldn't be copied. | ")
}
