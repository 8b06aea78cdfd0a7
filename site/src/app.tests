// What holds for the page as a whole, whichever screen it shows.
import test_tabs { css, open_tab }
import ./helpers { open_as_each_patron, open_having_heard, open_with_saved, with_unknown_book }
import ./rules/place { all_places }

with test_tabs

// The browser would scroll to such an element, and take the focus off the heading.
test "no element has its screen's address for an id" {
  place = each(all_places)
  expect open_tab("/{place.address()}").count(css("[id='{place.slug()}']")) == 0
}

test "the skip link goes to the heading, and leaves the trail alone" {
  tab = open_having_heard([:salt_ledger], "/#books")
  tab.press("tab")
  tab.press("enter")
  expect tab.is_focused(css("h1", text: "All books")) and tab.address() == "/#books.1"
}

test "on every screen, skipping to the content passes only what she last heard and what she follows" {
  set_time_limit(120s)
  patron = each("new", "unreadable", "returning")
  tab = match patron {
    "new" => open_tab("/")
    "unreadable" => open_with_saved(with_unknown_book, "/")
    else => open_having_heard([:salt_ledger], "/")
  }

  place = each(all_places)
  tab.visit("/{place.address()}")
  passed = tab.texts(css("main"))[0].cut_text(tab.texts(css("h1"))[0]).0
  last_heard = if patron == "returning" { "You last heard The Salt Ledger. " } else { "" }
  list = tab.texts(css("label:has(select)")).join("")
  expect passed.trim() == if place == :next { "{last_heard}{list}" } else { "" }
}

test "random steps don't break the page" {
  set_time_limit(120s)
  open_as_each_patron("/").run_random_steps(80)
}
