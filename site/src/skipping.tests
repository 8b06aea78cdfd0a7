// Telling her which story of a collection to skip to.
import test_tabs { BrowserTab, css }
import ./helpers { FakeSpeech, open_following, open_having_heard, skip_to, usual_warning }
import ./state/voice { Speech }

with test_tabs, Speech = FakeSpeech {}

// The heading, and any sentence about skipping.
fn advice(tab: BrowserTab) -> List<Text> {
  tab.texts(css("h1")) + tab.texts(css("main p")).filter(line => line.contains("skip to"))
}

fn check_story(tab: BrowserTab, title: Str) {
  tab.press("e")
  tab.click("Heard {title}")
  tab.press("n")
}

test "the story is given just after the reason, and read aloud, but isn't on the book's screen" {
  tab = open_following(:series(:night_train), [:empty_berth, :signal_at_danger])
  reason = "Snow on the Line has no recording of its own, but it's in this collection."
  sentence = "You can skip to story 2, Snow on the Line, and play on from there."
  expect advice(tab) == ["Hear next: Left Luggage", sentence]
  expect tab.texts(css(".blurb ~ p")) == [reason, sentence]
  tab.press("r")
  expect Speech.queued.contains("{reason} | {sentence} | Mark as heard")
  tab.press("tab")
  expect tab.is_focused("Mark as heard")
  tab.press("e")
  expect tab.texts(css("h1")) == ["Left Luggage"] and not tab.screen().contains("skip to story")
}

test "she isn't told to skip a story that she has given up, since another book gives it away" {
  tab = open_following(:detective(:obi), [:empty_berth, :signal_at_danger])
  expect advice(tab) == ["Hear next: Left Luggage"]
  check_story(tab, "The Wrong Hat")
  expect advice(tab) == ["Hear next: Left Luggage", skip_to(2, "Snow on the Line")]
  tab.visit("/#book-snow_on_the_line")
  for key in ["x", "n"] { tab.press(key) }
  expect advice(tab) == ["Hear next: Left Luggage"]
  tab.press("p")
  tab.click("Copy this list")
  expect (tab.copied() else "").lines()[0]
    == "1. Left Luggage. Read by Peter Varga, in 4 hours 45 minutes."
  tab.visit("/#book-snow_on_the_line")
  for key in ["m", "n"] { tab.press(key) }
  expect advice(tab) == ["Hear next: Left Luggage", skip_to(3, "A Ticket for the Dog")]
}

test "the same collection has another story for a narrator than for a detective" {
  tab = open_having_heard([:salt_ledger, :low_tide, :lamplighter, :wet_footprints], "/")
  check_story(tab, "The Herring Alibi")
  expect advice(tab) == ["Hear next: Small Catches", skip_to(3, "Tea at the Customs House")]
  tab.type("Following", "Colm Brandt")
  expect advice(tab) == ["Hear next: Small Catches", skip_to(2, "The Borrowed Oar")]
}

test "a detour for a first story says nothing, and Mark as heard still marks a whole collection" {
  tab = open_following(:narrator(:sato), [:wolf_note, :eighty_seven_keys, :duet_for_strangers])
  expect advice(tab) == ["Hear next: Small Catches"]
  expect tab.has_text(css("main"), "This is a detour.")
  tab.press("m")
  expect advice(tab) == ["Hear next: A Table for Three", skip_to(2, "The Slow Metronome")]
  for key in ["m", "h"] { tab.press(key) }
  expect tab.has_text(css("main"), "You've heard 8 of 23")
}

test "she's only told to skip The Herring Alibi once the story that gives it away can't spoil it" {
  tab = open_following(:detective(:baptiste), [:salt_ledger, :low_tide])
  expect advice(tab) == ["Hear next: Small Catches"] and tab.count(css("#warning")) == 0
  check_story(tab, "The Herring Alibi")
  expect advice(tab) == ["Hear next: Small Catches", skip_to(2, "The Borrowed Oar")]
}

test "she can skip a spoiler, whose warning stays, but not the unheard story that it gives away" {
  tab = open_following(
    :detective(:obi),
    [
      :empty_berth, :signal_at_danger, :midnight_connection, :left_luggage, :wolf_note,
      :eighty_seven_keys, :duet_for_strangers,
    ],
    unwanted: [:small_catches],
  )
  expect advice(tab) == ["Hear next: A Table for Three"]
  expect tab.texts(css("#warning")) == [usual_warning("The Herring Alibi")]
  tab.type("Following", "Ida Lark")
  expect advice(tab) == ["Hear next: A Table for Three", skip_to(2, "The Slow Metronome")]
  expect tab.texts(css("#warning")) == [usual_warning("The Herring Alibi")]
  tab.click("Explore this book")
  tab.click("Heard The Herring Alibi")
  tab.press("n")
  tab.type("Following", "Felix Obi")
  expect advice(tab) == ["Hear next: A Table for Three", skip_to(4, "The Fourth Chair")]
  expect tab.count(css("#warning")) == 0
}
