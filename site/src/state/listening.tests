import json
import test_tabs { BrowserTab, css }
import ../helpers { open_having_heard }

with test_tabs

// Another tab saves, and this one acts before it has been told.
fn save_unnoticed(tab: BrowserTab, finished: [Book]) {
  other = Listener { history: History.of(finished), following: :detective(:teague) }
  tab.store(:local, "listener", json.encode(other), is_heard: false)
}

fn saved_titles(tab: BrowserTab) -> List<Text> {
  tab.reload()
  tab.press("h")
  tab.texts(css("#entries .entry a"))
}

test "two tabs that mark at the same time keep both marks" {
  tab = open_having_heard([], "/#book-salt_ledger")
  save_unnoticed(tab, [:lamplighter])
  tab.press("m")
  expect saved_titles(tab) == ["The Salt Ledger", "The Lamplighter's Round"]
}

test "Undo doesn't bring back a book that another tab has just unmarked" {
  tab = open_having_heard([:salt_ledger], "/#book-lamplighter")
  tab.press("m")
  save_unnoticed(tab, [:lamplighter])
  tab.press("u")
  expect saved_titles(tab) == ["The Lamplighter's Round"]
}

test "nor does a second Undo, after a change of this tab's own" {
  tab = open_having_heard([:salt_ledger], "/#book-lamplighter")
  tab.press("m")
  save_unnoticed(tab, [:lamplighter])
  for key in ["m", "u", "u"] { tab.press(key) }
  expect saved_titles(tab) == ["The Lamplighter's Round"]
}

test "Undo takes back just one mark, even when nothing can be saved" {
  tab = open_having_heard([:salt_ledger], "/")
  tab.set_storage_full(true)
  for key in ["m", "m", "u", "h"] { tab.press(key) }
  expect tab.texts(css("#entries .entry a")) == ["Low Tide at Noon", "The Salt Ledger"]
}
