import test_tabs { css, open_tab }
import ../helpers { FakeSpeech, hold_and_let_go, open_having_heard, usual_warning }
import ./voice { Speech }

with test_tabs, Speech = FakeSpeech {}

test "each letter goes where the list of keys says" {
  tab = open_having_heard([:salt_ledger], "/")
  modifiers = each("", "alt+shift+")
  for (letter, focused) in [
    ("e", css("h1", text: "Low Tide at Noon")),
    ("s", css("h2", text: "Sequels")),
    ("c", css("h2", text: "Crossovers")),
    ("v", css("h2", text: "Narrators")),
    ("a", css("h1", text: "All books")),
    ("b", css("h1", text: "Low Tide at Noon")),
    ("f", css("h1", text: "All books")),
    ("h", css("h1", text: "Your history")),
    ("p", css("h1", text: "Your plan")),
    ("t", css("h2", text: "Your trail")),
    ("n", css("h1", text: "Hear next: Low Tide at Noon")),
    ("g", css("#finder")),
  ] {
    tab.press("{modifiers}{letter}")
    expect tab.is_focused(focused)
  }
}

test "after choosing what to follow, Alt and Shift with a letter still works" {
  tab = open_having_heard([], "/")
  tab.type("Following", "Ida Lark")
  tab.press_in("Following", "alt+shift+e")
  expect tab.is_focused(css("h1", text: "The Wolf Note"))
}

test "a held M marks one book, and U takes it back" {
  tab = open_having_heard([:salt_ledger], "/")
  hold_and_let_go(tab, "m", repeats: 1)
  expect tab.texts(css("h1")) == ["Hear next: The Lamplighter's Round"]
  tab.press("u")
  expect tab.is_focused(css("h1", text: "Hear next: Low Tide at Noon"))
}

test "a key that can do nothing says why" {
  (letter, reply) = each(
    ("b", "This is the start of your trail."),
    ("f", "This is the end of your trail."),
    ("u", "There's nothing to undo."),
    ("s", "Open a book first."),
  )
  tab = open_having_heard([:salt_ledger], "/")
  tab.press(letter)
  expect tab.is_visible(reply)
}

test "single letters can be turned off for good" {
  tab = open_having_heard([:salt_ledger], "/")
  tab.press("k")
  tab.click("Letters work by themselves")
  tab.reload()
  tab.press("m")
  expect tab.texts(css("h1")) == ["Hear next: Low Tide at Noon"]
  tab.press("alt+shift+m")
  expect tab.texts(css("h1")) == ["Hear next: The Lamplighter's Round"]
}

test "once she has caught up, E, M and X each say why they can do nothing, and change nothing" {
  tab = open_tab("/#book-lamplighter")
  tab.press("m")
  tab.visit("/#book-wet_footprints")
  for key in ["m", "n", "r"] { tab.press(key) }
  tab.type("Following", "The Constable Years")
  expect tab.is_visible("Now following The Constable Years. You've caught up.")
  tab.focus(css("h1"))
  for (key, reply) in [
    ("e", "There's no suggestion just now."),
    ("m", "Open a book first."),
    ("x", "Open a book first."),
  ] {
    tab.press(key)
    expect tab.is_visible(reply) and Speech.queued == "{reply} | "
    expect tab.is_focused(css("h1", text: "You've caught up with The Constable Years"))
  }

  tab.press("h")
  expect tab.has_text(css("main"), "You've heard 2 of 23") and tab.count(css("#aside")) == 0
}

test "a held X sets one book aside, which isn't heard, and the next is read with its warning" {
  tab = open_tab("/")
  tab.press("r")
  hold_and_let_go(tab, each("x", "alt+shift+x"))
  expect Speech.queued.starts_with(
    "The Salt Ledger is set aside. | Hear next: | Low Tide at Noon | {usual_warning("The Salt Ledger")}"
  )
  expect tab.is_focused(css("h1", text: "Hear next: Low Tide at Noon"))
  expect tab.texts(css("#map a:has(.tag-set_aside)")) == ["The Salt Ledger, set aside"]
  expect tab.texts(css("#gaps li")).has("The Salt Ledger, set aside You set it aside.")
  tab.press("e")
  expect tab.texts(css("#warning, .recap")) == [usual_warning("The Salt Ledger")]
  tab.press("h")
  expect tab.has_text(css("main"), "You've heard 0 of 23")
  tab.press("u")
  tab.press("n")
  expect tab.texts(css("h1")) == ["Hear next: The Salt Ledger"]
}

test "X says why it can do nothing where no book is shown" {
  tab = open_tab("/#books")
  tab.press("x")
  expect tab.is_visible("Open a book first.")
}
