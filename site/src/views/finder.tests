import test_tabs { BrowserTab, css, open_tab, role }
import ../helpers { FakeSpeech, find_button, hold, hold_and_let_go, keys_of, open_having_heard }
import ../state/voice { Speech }

with test_tabs, Speech = FakeSpeech {}

test "a story's name leads to its collection" {
  tab = open_having_heard([:salt_ledger], "/")
  tab.press_in("Find", "enter")
  expect tab.is_focused(css("#finder"))
  tab.type(css("#finder"), "metronome")
  expect tab.texts(css("[role=option]"))
    == ["The Slow Metronome, a story in A Table for Three, spoiler warning"]
  tab.press("enter")
  expect tab.is_focused(css("h1", text: "A Table for Three")) and tab.count(role(:dialog)) == 0
}

test "a name that matches nothing says so, and Escape returns her to where she was" {
  tab = open_having_heard([:salt_ledger], "/")
  tab.press_in("Find", "enter")
  tab.type(css("#finder"), "moby")
  tab.press("enter")
  expect tab.is_visible("Nothing in the catalog has that name.")
  tab.press("escape")
  expect tab.is_focused("Find")
}

test "the arrows reach every name, and Enter goes to it" {
  set_time_limit(120s)

  // There are 19 books, 12 threads and 8 short stories.
  at = each(0..39)
  tab = open_having_heard([], "/")
  tab.press("g")
  names = tab.texts(css("[role=option]"))
  expect names.size == 39
  for _ in 0..at { tab.press("down") }
  tab.press("enter")
  name = names[at].cut(',').0
  expect tab.is_focused(css("h1"))
  if names[at].contains(", a story in ") {
    expect tab.texts(css("#stories label")).has(name)
  } else {
    expect tab.texts(css("h1"))[0].ends_with(name)
  }
}

test "a held Enter on the newcomer's button opens Find, and picks nothing" {
  tab = open_tab("/")
  tab.focus(find_button)
  hold(tab, "enter")
  expect tab.is_focused(css("#finder")) and tab.value(css("#finder")) == ""
  expect tab.title().starts_with("Hear next")
  tab.key_up("enter")
  for key in ["w", "o", "l", "f", "enter"] { tab.press(key) }
  expect tab.is_focused(css("h1", text: "The Wolf Note"))
}

// What's in the field, and the highlighted name.
fn finder_state(tab: BrowserTab) -> (Text, List<Text>) {
  expect tab.is_focused(css("#finder")) and tab.title().starts_with("Hear next")
  (tab.value(css("#finder")), tab.texts(css("[role=option][aria-selected=true]")))
}

test "whichever key opens Find does nothing more until she lets go, and then any key repeats" {
  set_time_limit(120s)
  (control, chord) = each(
    ("Find", "enter"),
    (find_button, "enter"),
    ("Mark as heard", "g"),
    ("Mark as heard", "alt+shift+g"),
    ("Following", "alt+shift+g"),
  )
  tab = open_tab("/")
  tab.focus(control)
  keys = keys_of(chord)
  opener = keys[keys.size - 1]
  hold(tab, chord, repeats: 0)

  // She may let go of Alt and Shift first, or brush another key meanwhile.
  is_brushed = each(false, true)
  for key in keys {
    if is_brushed { tab.press("ctrl") }
    for _ in 0..3 { tab.key_repeat(opener) }
    expect finder_state(tab) == ("", ["The Salt Ledger"])
    tab.key_up(key)
  }

  hold_and_let_go(tab, "down", repeats: 1)
  expect finder_state(tab) == ("", ["The Empty Berth"])
  hold(tab, "g", repeats: 1)
  expect finder_state(tab).0 == "gg"
}

test "a held Space opens Find as she lets go, and types nothing" {
  tab = open_tab("/")
  tab.focus(each("Find", find_button))
  hold_and_let_go(tab, "space")
  expect finder_state(tab) == ("", ["The Salt Ledger"])
}

test "a held Enter that closes Find doesn't open it again" {
  tab = open_tab("/")
  tab.press_in("Find", "enter")
  tab.focus("Close")
  hold(tab, "enter")
  expect tab.is_focused("Find") and tab.count(role(:dialog)) == 0
}

test "the finder's highlighted name is read" {
  tab = open_having_heard([:salt_ledger], "/")
  tab.press("r")
  tab.press("g")
  tab.press("down")
  expect Speech.queued == "A Bell Under Water, not recorded | "
}

test "Find says its highlighted name once, however often it has been opened" {
  tab = open_tab("/")
  for key in ["r", "g", "escape", "g", "escape", "g", "down"] { tab.press(key) }
  expect Speech.queued == "A Bell Under Water, not recorded, spoiler warning | "
}

test "the finder says aloud that nothing matches" {
  tab = open_having_heard([], "/")
  tab.press("r")
  tab.press("g")
  tab.type(css("#finder"), "moby")
  expect Speech.queued == "Nothing in the catalog has that name. | "
}
