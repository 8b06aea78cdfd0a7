import test_tabs { css, role }
import ../helpers { open_having_heard }

with test_tabs

test "a story's name leads to its collection" {
  tab = open_having_heard([:salt_ledger], "/")
  tab.press_in("Find", "enter")
  expect tab.is_focused(css("#finder"))
  tab.type(css("#finder"), "metronome")
  expect tab.texts(css("[role=option]"))
    == ["The Slow Metronome, a story in A Table for Three, spoiler warning"]
  tab.press("enter")
  expect tab.is_focused(css("h1", text: "A Table for Three")) and tab.count(role(:dialog)) == 0
}

test "a name that matches nothing says so, and Escape returns her to where she was" {
  tab = open_having_heard([:salt_ledger], "/")
  tab.press_in("Find", "enter")
  tab.type(css("#finder"), "moby")
  tab.press("enter")
  expect tab.is_visible("Nothing in the catalog has that name.")
  tab.press("escape")
  expect tab.is_focused("Find")
}
