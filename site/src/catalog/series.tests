test "a novel is in one series, and a collection in none" {
  book = each(Book.all)
  homes = Series.all.count(series => volumes(series).has(book))
  expect homes == if book.is_collection() { 0 } else { 1 }
}

test "a book's earlier volumes and sequels make up the rest of its series" {
  series = each(Series.all)
  for book in volumes(series) {
    expect earlier_volumes(book) + [book] + sequels(book) == volumes(series)
  }
}

test "a crossover is the first book of another series with one of the same detectives" {
  expect crossovers(:salt_ledger) == [
    Crossover { series: :constable, book: :lamplighter, shared: [:teague] },
    Crossover { series: :night_train, book: :signal_at_danger, shared: [:teague] },
    Crossover { series: :tuner, book: :eighty_seven_keys, shared: [:baptiste] },
  ]
  expect crossovers(:empty_berth).is_empty()
}
