// Says how one stop on the trail is connected to the stop before it.
import ../catalog/books { Book, shared_stories }
import ../catalog/series { earlier_volumes, sequels, shared_detectives }
import ../rules/place { Place }
import ./facts { names_of }

pub fn connection(from: Place, to: Place) -> Text? {
  match (from, to) {
    (:book(first), :book(second)) => between_books(first, second)
    (:book(book), :thread(thread)) if thread.includes(book) => "its {thread.kind().lower_ascii()}"
    (:thread(thread), :book(book)) if thread.includes(book) => match thread {
      :detective(_) => "a case for that detective"
      :narrator(_) => "in that voice"
      :series(_) => "in that series"
    }
    else => none
  }
}

fn between_books(from: Book, to: Book) -> Text? {
  if sequels(from).has(to) { return "a sequel" }
  if earlier_volumes(from).has(to) { return "an earlier volume" }
  if not shared_stories(from, to).is_empty() { return "shares a story" }
  shared = shared_detectives(from, to)
  if shared.is_empty() { none } else { "also with {names_of(shared)}" }
}

expect connection(:book(:low_tide), :book(:salt_ledger)) == "an earlier volume"
expect connection(:book(:snow_on_the_line), :book(:left_luggage)) == "shares a story"
expect connection(:book(:low_tide), :book(:wolf_note)) is none
expect connection(:book(:low_tide), :thread(:narrator(:sato))) is none
