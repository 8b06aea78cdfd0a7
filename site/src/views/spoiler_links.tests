import test_tabs { css, open_tab }
import ../helpers { FakeSpeech, open_having_heard }
import ../rules/endings { endings_in }
import ../rules/place { all_places }
import ../state/voice { Speech }

with test_tabs, Speech = FakeSpeech {}

test "no screen shows or speaks an ending unasked, whether she has heard nothing or everything" {
  set_time_limit(120s)
  finished = Book.all[..each(0, Book.all.size)]
  tab = open_having_heard(finished, "/{each(all_places).address()}")
  tab.press("r")

  // An empty plan has no link of its own, so two more presses go on to the trail's.
  stops = tab.count(css("main :is(a, :enabled:not(option, optgroup))")) + 2
  for _ in 0..stops { tab.press("tab") }
  spoken = Speech.take_begun()
  expect spoken.contains("Link") and endings_in(spoken).is_empty()
  expect endings_in(tab.screen() + tab.title()).is_empty()
}

test "the finder shows no ending, and can't be asked about one" {
  tab = open_tab("/")
  tab.press("g")
  expect tab.is_visible(css("[role=option]")) and endings_in(tab.screen()).is_empty()
  tab.paste(css("#finder"), "harbormaster")
  expect tab.is_visible("Nothing in the catalog has that name.")
}

test "an open reminder goes when its story is unmarked, and the next one doesn't open in its place" {
  tab = open_having_heard([:low_tide], "/#book-pilots_widow")
  tab.press("m")
  tab.click(css("#sequels a", showing: "The Last Ferry Out"))
  tab.press("r")
  tab.click("Remind me how The Pilot's Widow ended")
  expect endings_in(tab.screen()) == [:pilots_widow]
  expect endings_in(Speech.take_begun()) == [:pilots_widow]

  is_in_another_tab = each(false, true)
  if is_in_another_tab { open_tab("/#book-pilots_widow").press("m") } else { tab.press("u") }
  expect tab.texts(css(".recap")) == ["Remind me how Low Tide at Noon ended"]
  expect endings_in(tab.screen() + Speech.take_begun()).is_empty()
}

test "a reminder that's left open is closed on the next book that has it" {
  tab = open_having_heard([:salt_ledger], "/#book-bell_under_water")
  tab.click("Remind me how The Salt Ledger ended")
  expect endings_in(tab.screen()) == [:salt_ledger]
  tab.click(css("#sequels a", showing: "Low Tide at Noon"))
  expect tab.texts(css(".recap")) == ["Remind me how The Salt Ledger ended"]
}
