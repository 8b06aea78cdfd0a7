// What someone meets in a browser that has no history of hers.
import test_tabs { css, open_tab }

with test_tabs

test "someone who began with another book hears The Salt Ledger before the book that spoils it" {
  tab = open_tab("/#book-lamplighter")
  tab.click("Mark as heard")
  tab.click("Your history")
  listed = tab.texts(css("#entries a"))
  tab.press("n")
  for title in ["Nine Wet Footprints", "The Salt Ledger", "Low Tide at Noon"] {
    expect tab.texts(css("h1, #warning")) == ["Hear next: {title}"]
    tab.click("Mark as heard")
  }

  expect listed == ["The Lamplighter's Round"]
}
