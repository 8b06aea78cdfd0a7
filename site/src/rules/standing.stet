// What a listener should know about a book before she follows a link to it.
import ../catalog/books { Book }
import ../catalog/stories { Story }
import ./listener { Listener }
import ./spoilers { spoils, warning_for }

pub table Tag | label: Str {
  heard       | "heard"
  unrecorded  | "not recorded"
  spoiler     | "spoiler warning"
  begun       | "partly heard"
  set_aside   | "set aside"
}

pub fn tags_for(book: Book, listener: Listener) -> List<Tag> {
  // A link is a suggestion of a kind, so it has a warning too.
  claim result.has(:spoiler)
    == (not listener.history.has_finished(book)
      and any story: Story { spoils(book, story, listener.history) })

  claim result.has(:unrecorded)
    == (not listener.history.has_finished(book) and book.audio is :missing(_))
  claim result.has(:set_aside)
    == (not listener.history.has_finished(book) and listener.aside.has(book))
  claim result.has(:heard) == listener.history.has_finished(book)

  if listener.history.has_finished(book) { return [:heard] }
  var tags = List<Tag>()
  if not book.is_recorded() { tags.push(:unrecorded) }
  if warning_for(book, listener.history) is not none { tags.push(:spoiler) }
  if listener.history.heard_count(book) > 0 { tags.push(:begun) }
  if listener.aside.has(book) { tags.push(:set_aside) }
  tags
}
