// What a listener should know about a book before she follows a link to it.
import ../catalog/books { Book }
import ../catalog/stories { Story }
import ./history { History }
import ./spoilers { spoils, warning_for }

pub table Tag | label: Str {
  heard       | "heard"
  unrecorded  | "not recorded"
  spoiler     | "spoiler warning"
  begun       | "partly heard"
}

pub fn tags_for(book: Book, history: History) -> List<Tag> {
  // A link is a suggestion of a kind, so it has a warning too.
  claim result.has(:spoiler)
    == (not history.has_finished(book) and any story: Story { spoils(book, story, history) })

  claim result.has(:unrecorded) == (not history.has_finished(book) and book.audio is :missing(_))
  claim result.has(:heard) == history.has_finished(book)

  if history.has_finished(book) { return [:heard] }
  var tags = List<Tag>()
  if not book.is_recorded() { tags.push(:unrecorded) }
  if warning_for(book, history) is not none { tags.push(:spoiler) }
  if history.heard_count(book) > 0 { tags.push(:begun) }
  tags
}

expect tags_for(:salt_ledger, History()).is_empty()
expect tags_for(:bell_under_water, History()) == [:unrecorded, :spoiler]
expect tags_for(:snow_on_the_line, History.of([:left_luggage])) == [:heard]
expect tags_for(:table_for_three, History.of([:small_catches])) == [:begun]
