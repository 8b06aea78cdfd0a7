// What a listener should know about a book before she follows a link to it.
import ../catalog/books { Book }
import ../catalog/stories { Story }
import ./aside { Aside }
import ./history { History }
import ./spoilers { spoils, warning_for }

pub table Tag | label: Str {
  heard       | "heard"
  unrecorded  | "not recorded"
  spoiler     | "spoiler warning"
  begun       | "partly heard"
  set_aside   | "set aside"
}

pub fn tags_for(book: Book, history: History, aside: Aside) -> List<Tag> {
  // A link is a suggestion of a kind, so it has a warning too.
  claim result.has(:spoiler)
    == (not history.has_finished(book) and any story: Story { spoils(book, story, history) })

  claim result.has(:unrecorded) == (not history.has_finished(book) and book.audio is :missing(_))
  claim result.has(:set_aside) == (not history.has_finished(book) and aside.has(book))
  claim result.has(:heard) == history.has_finished(book)

  if history.has_finished(book) { return [:heard] }
  var tags = List<Tag>()
  if not book.is_recorded() { tags.push(:unrecorded) }
  if warning_for(book, history) is not none { tags.push(:spoiler) }
  if history.heard_count(book) > 0 { tags.push(:begun) }
  if aside.has(book) { tags.push(:set_aside) }
  tags
}

expect tags_for(:salt_ledger, History(), Aside()).is_empty()
expect tags_for(:bell_under_water, History(), Aside()) == [:unrecorded, :spoiler]
expect tags_for(:snow_on_the_line, History.of([:left_luggage]), Aside()) == [:heard]
expect tags_for(:table_for_three, History.of([:small_catches]), Aside()) == [:begun]
expect tags_for(:low_tide, History(), Aside.of([:low_tide])) == [:spoiler, :set_aside]
