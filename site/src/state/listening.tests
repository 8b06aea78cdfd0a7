import json
import test_tabs { BrowserTab, css, open_tab }
import ../helpers { clear_the_history, go_to_book, open_having_heard }
import ../rules/samples { follower_of }

with test_tabs

// Another tab saves, and this one acts before it has been told.
fn save_unnoticed(tab: BrowserTab, finished: [Book]) {
  other = follower_of(:detective(:teague), finished)
  tab.store(:local, "listener", json.encode(other), is_heard: false)
}

fn saved_titles(tab: BrowserTab) -> List<Text> {
  tab.reload()
  tab.press("h")
  tab.texts(css("#entries .entry a"))
}

test "two tabs that mark at the same time keep both marks" {
  tab = open_having_heard([], "/#book-salt_ledger")
  save_unnoticed(tab, [:lamplighter])
  tab.press("m")
  expect saved_titles(tab) == ["The Salt Ledger", "The Lamplighter's Round"]
}

test "Undo doesn't bring back a book that another tab has just unmarked" {
  tab = open_having_heard([:salt_ledger], "/#book-lamplighter")
  tab.press("m")
  save_unnoticed(tab, [:lamplighter])
  tab.press("u")
  expect saved_titles(tab) == ["The Lamplighter's Round"]
}

test "a second Undo doesn't bring back what another tab unmarked before this tab's latest change" {
  tab = open_having_heard([:salt_ledger], "/#book-lamplighter")
  tab.press("m")
  save_unnoticed(tab, [:lamplighter])
  for key in ["m", "u", "u"] { tab.press(key) }
  expect saved_titles(tab) == ["The Lamplighter's Round"]
}

test "Undo takes back just one mark, even when nothing can be saved" {
  tab = open_having_heard([:salt_ledger], "/")
  tab.set_storage_full(true)
  for key in ["m", "m", "u", "h"] { tab.press(key) }
  expect tab.texts(css("#entries .entry a")) == ["Low Tide at Noon", "The Salt Ledger"]
}

fn followed_in(tab: BrowserTab) -> Text {
  tab.press("n")
  tab.value("Following")
}

fn toggle_mark(tab: BrowserTab, book: Book) {
  go_to_book(tab, book)
  tab.press("m")
}

test "a detective whom she chose outlasts marking, unmarking, reloading and clearing" {
  tab = open_tab("/")
  tab.type("Following", "Ida Lark")
  tab.click("Explore this book")
  tab.press("m")
  expect tab.is_visible("The Wolf Note is marked as heard.")
  tab.press("m")
  expect tab.is_visible("The Wolf Note is off your history.")
  tab.reload()
  toggle_mark(tab, :empty_berth)
  expect tab.is_visible("The Empty Berth is marked as heard.")
  expect followed_in(tab) == "Ida Lark" and tab.texts(css("h1")) == ["Hear next: The Wolf Note"]
  clear_the_history(tab)
  toggle_mark(tab, :salt_ledger)
  expect followed_in(tab) == "Ida Lark"
}

test "pressing Follow for the detective she already follows is a choice, until it's undone" {
  tab = open_tab("/")
  toggle_mark(tab, :wolf_note)
  expect followed_in(tab) == "Ida Lark"
  toggle_mark(tab, :wolf_note)
  expect followed_in(tab) == "Marian Teague"
  tab.visit("/#detective-teague")
  tab.click("Follow Marian Teague")
  toggle_mark(tab, :wolf_note)
  expect followed_in(tab) == "Marian Teague"
  for _ in 0..2 { tab.press("u") }
  toggle_mark(tab, :wolf_note)
  expect followed_in(tab) == "Ida Lark"
}

test "setting a book aside keeps another tab's mark, and does nothing if that finished the book" {
  finished = each(Book.lamplighter, Book.salt_ledger)
  tab = open_having_heard([], "/#book-salt_ledger")
  save_unnoticed(tab, [finished])
  tab.press("x")
  expect saved_titles(tab) == [finished.title()]
  toggle_mark(tab, finished)
  tab.press("a")
  expect tab.is_visible("The Salt Ledger, set aside") == (finished != :salt_ledger)
}

test "there's one Undo, and it takes back the newest change" {
  tab = open_having_heard([:salt_ledger], "/")
  tab.click("Mark as heard")
  tab.click("Mark as heard")
  tab.click("Undo")
  expect tab.texts(css("h1")) == ["Hear next: The Lamplighter's Round"]
  expect tab.is_visible("Your last change is undone.")
}

test "two tabs share one history, and neither can undo the other's work" {
  (first, second) = (open_having_heard([:salt_ledger], "/"), open_tab("/"))
  first.click("Mark as heard")
  expect first.is_visible("Undo")
  second.click("Mark as heard")
  expect first.texts(css("h1")) == ["Hear next: Nine Wet Footprints"]
  expect not first.is_visible("Undo")
  first.press("u")
  expect first.is_visible("There's nothing to undo.")
}
