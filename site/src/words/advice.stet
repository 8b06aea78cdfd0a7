// The sentences that explain a suggestion and its gaps. They're built from titles and names alone.
import ../catalog/books { Book }
import ../catalog/series { earlier_volumes, series_of }
import ../catalog/stories { Story }
import ../rules/gaps { Gap }
import ../rules/history { History }
import ../rules/listener { Listener }
import ../rules/outlook { Extent }
import ../rules/skip { Skip }
import ../rules/spoilers { spoils, warning_for }
import ../rules/suggestion { Suggestion }
import ../rules/thread { Thread }
import ../rules/waiting { awaited_by }
import ./facts { titles_of }
import ./phrases { said_in_turn }

pub fn headline(next: Suggestion) -> Text {
  claim if next.warning is some(warning) { result.ends_with(warning) }

  opening = "Hear next: {next.leg.book.title()}."
  if next.warning is some(warning) { "{opening} {warning}" } else { opening }
}

pub fn reason_for(next: Suggestion, listener: Listener) -> Text {
  match next.leg.purpose {
    :on_thread =>
      "{promise_of(listener.following)} {step_in_series(next.leg.book, listener.history)}"
    :stands_in_for(missing) =>
      "{missing.title()} has no recording of its own, but it's in this collection."
    :clears_the_way_for(later) =>
      "This is a detour. Hear it before {later.title()}, which would spoil it."
  }
}

fn promise_of(thread: Thread) -> Text {
  match thread {
    :detective(detective) => "{detective.full_name} is on the case."
    :narrator(narrator) => "It's in the voice of {narrator.full_name}."
    :series(_) => "It's in the series that you follow."
  }
}

fn step_in_series(book: Book, history: History) -> Text {
  series = series_of(book) else return new_stories_in(book, history)
  previous = earlier_volumes(book).last() else return "It begins {series.title}."
  if history.has_finished(previous) { return "It's the sequel to {previous.title()}." }
  "It skips ahead in {series.title}."
}

fn new_stories_in(collection: Book, history: History) -> Text {
  total = collection.stories().size
  fresh = total - history.heard_count(collection)
  if fresh == total { return "All {total} of its stories are new to you." }
  "{fresh} of its {total} stories {if fresh == 1 { "is" } else { "are" }} new to you."
}

pub fn skip_advice(skip: Skip) -> Text {
  "You can skip to story {skip.number}, {skip.story.title}, and play on from there."
}

pub table caught_up_advice(extent: Extent) -> Str {
  :thread                => "There's nothing more on record, but there are other cases to hear."
  :thread_but_for_aside  => "There's nothing more on record that you haven't set aside, but there are other cases to hear."
  :catalog               => "In fact, you've heard every story that has been recorded."
  :catalog_but_for_aside => "In fact, there's nothing more on record that you haven't set aside."
}

pub fn explain(gap: Gap, listener: Listener) -> Text {
  // Like a warning, this has no room for plot.
  claim if gap.reason == :would_spoil {
    result
      == "It's held back, because it gives away "
        + said_in_turn(awaited_by(gap.book, listener).map(story => Text(story.title)))
        + "."
  }

  claim if gap.reason is :unrecorded(absence) { result.starts_with(absence.explanation) }

  match gap.reason {
    :unrecorded(absence) => "{absence.explanation}{other_editions(gap.book, listener)}"
    :would_spoil =>
      "It's held back, because it gives away {titles_of(awaited_by(gap.book, listener))}."
    :off_thread => "It comes earlier in the series, but {why_off(listener.following)}."
    :set_aside => "You set it aside."
  }
}

fn why_off(thread: Thread) -> Text {
  match thread {
    :detective(detective) => "{detective.full_name} isn't in it"
    :narrator(narrator) => "{narrator.full_name} doesn't read it"
    :series(series) => "it isn't part of {series.title}"
  }
}

fn other_editions(missing: Book, listener: Listener) -> Text {
  var sentences = ""
  for story in missing.stories() {
    if listener.history.has_heard(story) { continue }
    edition = listener.aside.recordings_left(story).first() else continue
    what = if missing.is_collection() { story.title } else { "it" }
    sentences.add(pointer_to(edition, what, listener.history))
  }

  sentences
}

fn pointer_to(edition: Book, what: Str, history: History) -> Text {
  // Telling her where she can hear something is a suggestion too.
  claim if any story: Story { spoils(edition, story, history) } {
    result.ends_with(", which has a spoiler warning.")
  }

  opening = " You can hear {what} in {edition.title()}"
  if warning_for(edition, history) is none { return "{opening}." }
  "{opening}, which has a spoiler warning."
}
