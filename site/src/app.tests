import test_tabs { BrowserTab, css, open_tab }
import ./catalog/books { Book }
import ./helpers { open_having_heard }
import ./rules/place { all_places, read_address }

with test_tabs

test "the first screen suggests one book, and explains the gap before it" {
  tab = open_having_heard([:salt_ledger], "/")
  expect tab.texts(css("h1")) == ["Hear next: Low Tide at Noon"]
  expect tab.is_visible("Marian Teague is on the case. It skips ahead in The Harbor Mysteries.")
  expect tab.is_visible("You last heard The Salt Ledger.")
  expect tab.count(css("#gaps li")) == 2
}

test "a heard book is saved, and the focus goes to the next one" {
  tab = open_having_heard([:salt_ledger], "/")
  tab.press_in("Mark as heard", "enter")
  expect tab.is_focused(css("h1", text: "Hear next: The Lamplighter's Round"))
  expect tab.is_visible("You last heard Low Tide at Noon.")
  tab.reload()
  expect tab.texts(css("h1")) == ["Hear next: The Lamplighter's Round"]
}

test "a double click marks only one book" {
  tab = open_having_heard([:salt_ledger], "/")
  tab.double_click("Mark as heard")
  expect tab.texts(css("h1")) == ["Hear next: The Lamplighter's Round"]
}

test "there's one Undo, and it takes back the newest change" {
  tab = open_having_heard([:salt_ledger], "/")
  tab.click("Mark as heard")
  tab.click("Mark as heard")
  tab.click("Undo")
  expect tab.texts(css("h1")) == ["Hear next: The Lamplighter's Round"]
  expect tab.is_visible("Your last change is undone.")
}

test "two tabs share one history, and neither can undo the other's work" {
  (first, second) = (open_having_heard([:salt_ledger], "/"), open_tab("/"))
  first.click("Mark as heard")
  expect first.is_visible("Undo")
  second.click("Mark as heard")
  expect first.texts(css("h1")) == ["Hear next: Nine Wet Footprints"]
  expect not first.is_visible("Undo")
  first.press("u")
  expect first.is_visible("There's nothing to undo.")
}

test "the only spoiler comes late and with its warning, and the end lists what's unrecorded" {
  tab = open_having_heard([:salt_ledger], "/")
  for _ in 0..10 {
    expect tab.count(css("#warning")) == 0
    tab.click("Mark as heard")
  }

  expect tab.texts(css("h1, h1 + p")) == [
    "Hear next: The Pilot's Widow",
    "Spoiler warning: this book gives away the ending of A Bell Under Water, which you haven't heard.",
  ]
  expect tab.attribute(css("h1"), "aria-describedby") == "warning"
  tab.click("Mark as heard")
  tab.click("Mark as heard")
  expect tab.is_focused(css("h1", text: "You've caught up with Marian Teague"))
  expect tab.count(css("#gaps li")) == 3
  expect tab.texts(css(".intro button")) == ["Follow Felix Obi", "Follow Ida Lark"]
  tab.click("Follow Felix Obi")
  expect tab.is_focused(css("h1", text: "Hear next: Left Luggage"))
  tab.click("Mark as heard")
  tab.click("Mark as heard")
  expect tab.is_visible("In fact, you've heard every story that has been recorded.")
}

test "each gap has its reason, and a long list of them is cut short until she asks" {
  tab = open_having_heard([:salt_ledger, :low_tide], "/")
  expect tab.texts(css("#gaps li")) == [
    "A Bell Under Water, not recorded The master tapes were lost in a flood, so it's only in braille and print.",
    "The Pilot's Widow, spoiler warning It's held back, because it gives away A Bell Under Water.",
    "The Last Ferry Out, spoiler warning It's held back, because it gives away The Pilot's Widow.",
    "Show 1 more",
  ]
  tab.press_in("Show 1 more", "enter")
  expect tab.is_focused(css("#gaps a", text: "Signal at Danger, spoiler warning"))
  tab.press("enter")
  expect tab.is_focused(css("h1", text: "Signal at Danger"))
}

test "a spoiler that isn't part of what she follows isn't said to be held back" {
  tab = open_having_heard([:wolf_note, :eighty_seven_keys, :duet_for_strangers, :left_luggage], "/")
  tab.type("Following", "Ida Lark")
  expect tab.texts(css("h1, #gaps li")) == [
    "Hear next: The Midnight Connection",
    "The Empty Berth It comes earlier in the series, but Ida Lark isn't in it.",
    "Signal at Danger, spoiler warning It comes earlier in the series, but Ida Lark isn't in it.",
  ]
}

test "two safe detours come in their series' order, and one with a warning still waits" {
  has_read_the_bell = each(true, false)
  finished: List<Book> = [:bell_under_water, :lamplighter, :wet_footprints, :small_catches]
  tab = open_having_heard(finished[if has_read_the_bell { 0 } else { 1 }..], "/")
  tab.type("Following", "Colm Brandt")
  var suggested = List<Text>()
  for _ in 0..4 {
    suggested.extend(
      tab.texts(css("h1, #warning")).map(line => Text(line.cut(':').1?.trim() else line))
    )
    tab.press("alt+shift+m")
  }

  warning = "this book gives away the ending of A Bell Under Water, which you haven't heard."
  if has_read_the_bell {
    expect suggested
      == ["The Salt Ledger", "The Pilot's Widow", "Low Tide at Noon", "The Last Ferry Out"]
  } else {
    expect suggested
      == ["The Salt Ledger", "Low Tide at Noon", "The Pilot's Widow", warning, "The Last Ferry Out"]
  }
}

test "choosing what to follow says the new suggestion aloud, with its warning" {
  tab = open_having_heard([:salt_ledger, :low_tide], "/")
  expect tab.is_visible("You last heard Low Tide at Noon.")
  tab.type("Following", "The Harbor Mysteries")
  expect tab.texts(css("h1")) == ["Hear next: The Pilot's Widow"]
  expect tab.has_text(
    css(".toast"),
    "Hear next: The Pilot's Widow. Spoiler warning: this book gives away",
  )
  expect tab.is_visible("The Pilot's Widow, spoiler warning, hear next")
}

// A newcomer and someone with a history each have controls that the other doesn't.
fn open_as_each_patron(address: Str) -> BrowserTab {
  is_new = each(true, false)
  if is_new { open_tab(address) } else { open_having_heard([:salt_ledger], address) }
}

test "on every screen, Tab reaches every link and control, and each link has somewhere to go" {
  set_time_limit(120s)
  tab = open_as_each_patron("/{each(all_places).address()}")
  controls = tab.count(css("a, :is(button, input, select):enabled"))
  tab.press("tab")
  expect tab.is_focused("Skip to the content")
  var links: List<Text> = ["Skip to the content"]
  for _ in 1..controls {
    tab.press("tab")
    address = tab.attribute(css(":focus"), "href") else continue
    expect address.starts_with("#") and read_address(address[1..]) is not none
    links.extend(tab.texts(css(":focus")))
  }

  expect links == tab.texts(css("a"))
}

// The browser would scroll to such an element, and take the focus off the heading.
test "no element has its screen's address for an id" {
  place = each(all_places)
  expect open_tab("/{place.address()}").count(css("[id='{place.slug()}']")) == 0
}

test "the skip link goes to the heading, and leaves the trail alone" {
  tab = open_having_heard([:salt_ledger], "/#books")
  tab.press("tab")
  tab.press("enter")
  expect tab.is_focused(css("h1", text: "All books")) and tab.address() == "/#books.1"
}

test "every kind of screen fits a small phone" {
  set_time_limit(120s)
  tab = open_as_each_patron("/")
  tab.resize(320, 640)
  for slug in [
    "next", "plan", "books", "history", "book-low_tide", "book-table_for_three", "series-harbor",
  ] {
    tab.visit("/#{slug}")
    expect not tab.overflows_horizontally(css("html"))
  }
}

test "random steps don't break the page" {
  set_time_limit(120s)
  open_as_each_patron("/").run_random_steps(80)
}
