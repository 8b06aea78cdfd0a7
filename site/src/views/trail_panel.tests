import test_tabs { BrowserTab, css, open_tab }
import ../helpers { open_having_heard }

with test_tabs

fn wander(tab: BrowserTab) {
  tab.press_in("Explore this book", "enter")
  tab.press_in(css("#sequels a"), "enter")
  tab.press_in("The Lamplighter's Round", "enter")
  tab.press_in("Colm Brandt", "enter")
}

fn is_at(tab: BrowserTab, heading: Str, stop: Str) -> Bool {
  tab.is_focused(css("h1", text: heading)) and tab.texts(css("#trail-position")) == [stop]
}

test "the trail says how each stop was reached, and outlasts a reload" {
  tab = open_having_heard([:salt_ledger], "/")
  wander(tab)
  tab.reload()
  expect tab.texts(css("#trail li")) == [
    "Hear next",
    "Low Tide at Noon",
    "The Last Ferry Out a sequel",
    "The Lamplighter's Round also with Marian Teague",
    "Colm Brandt its narrator",
  ]
}

test "she can retrace the trail by its buttons or its links, and lose none of it" {
  tab = open_having_heard([:salt_ledger], "/")
  wander(tab)
  expect tab.is_disabled("Forward")
  tab.press_in("Back", "enter")
  expect is_at(tab, "The Lamplighter's Round", "Stop 4 of 5.")
  tab.press_in(css("#trail a", text: "Hear next"), "enter")
  expect tab.is_disabled("Back")
  tab.press_in("Forward", "enter")
  expect is_at(tab, "Low Tide at Noon", "Stop 2 of 5.")
}

test "the browser's Back and Forward find the right visit to a place that's there twice" {
  tab = open_having_heard([:salt_ledger], "/")
  wander(tab)
  tab.click(css("#map a", text: "The Lamplighter's Round"))
  tab.back()
  tab.forward()
  expect is_at(tab, "The Lamplighter's Round", "Stop 6 of 6.")
  tab.back()
  tab.back()
  expect is_at(tab, "The Lamplighter's Round", "Stop 4 of 6.")
}

test "from an address that names nothing, B returns to the present stop and loses none" {
  tab = open_tab("/")
  for key in ["e", "a", "b"] { tab.press(key) }
  tab.visit("/#book-moby_dick")
  tab.press("b")
  expect is_at(tab, "The Salt Ledger", "Stop 2 of 3.")
  tab.press("f")
  expect is_at(tab, "All books", "Stop 3 of 3.")
}

test "in a new tab at such an address, Back goes to Hear next" {
  tab = open_tab("/#book-moby_dick")
  tab.click("Back")
  expect is_at(tab, "Hear next: The Salt Ledger", "Stop 1 of 1.")
}

test "from any stop, Back returns to the screen that she left, wherever she went from it" {
  set_time_limit(120s)
  tab = open_tab("/")
  for key in ["e", "a"] { tab.press(key) }
  for _ in 0..each(0..3) { tab.press("b") }
  (left, stops) = (tab.texts(css("h1")), tab.texts(css("#trail a")))
  address = tab.address()
  is_lost = each(true, false)
  for slug in if is_lost { ["book-moby_dick", "nowhere.1"][..each(1, 2)] } else { ["history"] } {
    tab.visit("/#{slug}")
  }

  if each(false, true) { tab.reload() }
  if each(false, true) { tab.click("Back") } else { tab.press("b") }
  expect tab.texts(css("h1:focus")) == left and tab.address() == address
  if is_lost { expect tab.texts(css("#trail a")) == stops }
}

test "a link to where she already is adds no stop" {
  tab = open_having_heard([:salt_ledger], "/#books")
  tab.press_in(css("header a", text: "All books"), "enter")
  expect is_at(tab, "All books", "Stop 2 of 2.")
}

test "the trail still works when nothing can be saved" {
  tab = open_having_heard([:salt_ledger], "/")
  tab.set_storage_full(true)
  wander(tab)
  tab.click("Back")
  expect is_at(tab, "The Lamplighter's Round", "Stop 4 of 5.")
}

test "a long trail lists five stops on each side of the present one" {
  tab = open_having_heard([:salt_ledger], "/")
  for _ in 0..7 {
    tab.press("a")
    tab.press("h")
  }

  for _ in 0..7 { tab.press("b") }
  expect is_at(tab, "All books", "Stop 8 of 15.")
  expect tab.attribute(css("#trail li:first-child a"), "href") == "#history.2"
  expect tab.attribute(css("#trail [aria-current]"), "href") == "#books.7"
  expect tab.attribute(css("#trail li:last-child a"), "href") == "#history.12"
}

test "each tab has its own trail" {
  first = open_tab("/")
  first.press("a")
  second = open_tab("/#history")
  expect first.texts(css("#trail a")) == ["Hear next", "All books"]
  expect second.texts(css("#trail a")) == ["Hear next", "Your history"]
}

test "the trail says how a book and its detective, series or narrator lead to each other" {
  tab = open_tab("/")
  tab.press("e")
  for name in [
    "Tom Baptiste", "Eighty-Seven Keys", "The Tuner's Cases", "The Wolf Note", "June Sato",
    "A Table for Three",
  ] {
    tab.press_in(css("main a", showing: name), "enter")
  }

  expect is_at(tab, "A Table for Three", "Stop 8 of 8.")
  expect tab.texts(css("#trail li")) == [
    "Tom Baptiste its detective",
    "Eighty-Seven Keys a case for that detective",
    "The Tuner's Cases its series",
    "The Wolf Note in that series",
    "June Sato its narrator",
    "A Table for Three in that voice",
  ]
}
