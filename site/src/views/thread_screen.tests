import test_tabs { css, open_tab }
import ../helpers { open_having_heard }
import ../rules/thread { all_threads, books_of }

with test_tabs

test "a detective's books are listed by series, with how each stands" {
  tab = open_having_heard([:left_luggage], "/#detective-obi")
  expect tab.is_visible("You've heard 2 of 6 books. 1 has no recording.")
  expect tab.texts(css("#map h3, #map li")) == [
    "The Night Train",
    "Book 1 The Empty Berth",
    "Book 2 Signal at Danger, spoiler warning",
    "Book 3 Snow on the Line, heard",
    "Book 4 The Midnight Connection, spoiler warning",
    "Collections",
    "Left Luggage, heard",
    "A Table for Three, spoiler warning",
  ]
}

test "following a narrator leads to the next book in that voice" {
  tab = open_having_heard([:salt_ledger], "/#book-wolf_note")
  tab.click("June Sato")
  tab.click("Follow June Sato")
  expect tab.is_focused(css("h1", text: "Hear next: The Wolf Note"))
  expect tab.value("Following") == "June Sato"
  expect tab.texts(css("#map li a")) == [
    "The Wolf Note, hear next",
    "Eighty-Seven Keys, spoiler warning",
    "A Duet for Strangers, spoiler warning",
    "A Table for Three, spoiler warning",
  ]
}

test "the shelves have every book" {
  tab = open_having_heard([:salt_ledger], "/")
  tab.click("All books")
  expect tab.count(css("#map li")) == 19
  expect tab.has_text(css("main"), "You've heard 1 of 19 books. 4 have no recording.")
}

test "a thread's screen lists just its own books, and so does Hear next once she follows it" {
  thread = each(all_threads)
  titles = books_of(thread).map(book => book.title()).sorted()
  tab = open_tab("/{Place.thread(thread).address()}")
  expect tab.texts(css("#map .book-title")).sorted() == titles
  tab.click("Follow {thread.title()}")
  expect tab.is_visible("All of {thread.title()}")
  expect tab.texts(css("#map .book-title")).sorted() == titles
}
