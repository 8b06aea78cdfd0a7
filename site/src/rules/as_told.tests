import ./spoilers { warning_for }
import ./thread { Thread, all_threads }

// Plays each suggestion as she's told to and marks it, until she has caught up. After each, every
// book's warning has to name what it would spoil of the stories that she hasn't really heard.
fn catch_up(thread: Thread, edit listener: Listener, edit played: List<Story>) {
  listener.choose(thread)
  while suggest(listener) is some(next) {
    played += next.leg.book.stories()[(next.skip?.number else 1) - 1..]
    listener.finish(next.leg.book)
    for book in Book.all {
      warning = warning_for(book, listener.history) else ""
      for at, track in book.stories() {
        for story in endings_told_in(track) {
          expect played.has(story)
            or book.stories()[..at].has(story)
            or warning.contains(story.title)
        }
      }
    }
  }
}

test "whatever she follows or sets aside, doing as she's told never costs her a warning" {
  set_time_limit(120s)
  var listener = Listener(), played = List<Story>()
  listener.set_aside(each(Book.all))
  catch_up(each(all_threads), edit listener, edit played)
}

test "doing as she's told costs no warning after she checks stories, or changes what she follows" (
  checked: List<Story>,
  unwanted: List<Book>,
  threads: (Thread, Thread),
) {
  var listener = Listener(), played = copy checked
  for story in checked { listener.mark_story(story, true) }
  for book in unwanted { listener.set_aside(book) }
  for thread in [threads.0, threads.1] { catch_up(thread, edit listener, edit played) }
}
