fn heard(history: History) -> List<Story> { Story.all.filter(story => history.has_heard(story)) }

test "hearing a collection counts as hearing its stories, and no others" {
  expect heard(History.of([:small_catches])) == [:herring_alibi, :borrowed_oar, :customs_house]
}

test "a novella that was heard in a collection is finished as a book too" {
  expect History.of([:left_luggage]).has_finished(:snow_on_the_line)
  expect not History.of([:snow_on_the_line]).has_finished(:left_luggage)
}

test "a collection can be finished a story at a time, and in other books" {
  var history = History.of([:table_for_three])
  expect history.heard_count(:small_catches) == 2 and not history.has_finished(:small_catches)
  history.add(:story(:borrowed_oar))
  expect history.has_finished(:small_catches)
}

test "taking back a collection keeps the stories that were also heard elsewhere" {
  var history = History.of([:small_catches, :table_for_three])
  history.remove(:book(:table_for_three))
  expect heard(history) == [:herring_alibi, :borrowed_oar, :customs_house]
}

test "marking something twice is the same as marking it once" (books: List<Book>, entry: Entry) {
  var history = History.of(books)
  history.add(entry)
  once = copy history
  history.add(entry)
  expect history == once
}

test "the entry for one story counts as that story alone" {
  story = each(Story.all)
  expect Entry.for_story(story).stories() == [story]
}
