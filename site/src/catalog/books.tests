import ./stories { endings_told_in }

test "every story is in a book, and has a detective" {
  story = each(Story.all)
  expect not books_holding(story).is_empty() and not story.detectives.is_empty()
}

test "the books are listed in the order of their publication" {
  years = Book.all.map(book => book.year)
  expect years == years.sorted()
}

test "no two books can be confused by their titles" {
  expect Set.of(Book.all.map(book => book.title())).size == Book.all.size
}

test "a story only gives away earlier ones, so spoilers never go in a circle" {
  story = each(Story.all)
  expect endings_told_in(story).all(told => Int(told) < Int(story))
}

expect books_holding(:snow_on_the_line) == [:snow_on_the_line, :left_luggage]
expect recordings_of(:snow_on_the_line) == [:left_luggage]
expect recordings_of(:frozen_buoy).is_empty()
expect Book.table_for_three.detectives() == [:teague, :lark, :obi]
