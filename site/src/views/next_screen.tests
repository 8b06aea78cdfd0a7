import test_tabs { css, open_tab }

with test_tabs

test "the reason says what she follows, and how much of a collection is new to her" {
  tab = open_tab("/")
  tab.type("Following", "The Night Train")
  expect tab.is_visible("It's in the series that you follow. It begins The Night Train.")
  tab.type("Following", "Felix Obi")
  for title in ["The Empty Berth", "Signal at Danger"] {
    expect tab.texts(css("h1")) == ["Hear next: {title}"]
    tab.click("Mark as heard")
  }

  expect tab.is_visible("Felix Obi is on the case. All 3 of its stories are new to you.")
  tab.press("e")
  for title in ["The Wrong Hat", "Snow on the Line"] { tab.click("Heard {title}") }
  tab.press("n")
  expect tab.is_visible("Felix Obi is on the case. 1 of its 3 stories is new to you.")
}
