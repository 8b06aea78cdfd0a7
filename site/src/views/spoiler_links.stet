// The order in which a book is safe to hear, and reminders of what it takes for granted.
import ../catalog/books { Book, best_edition }
import ../rules/endings { Recap, recaps_for }
import ../rules/spoilers { spoiled_by, spoilers_of }
import ../state/listening
import ../state/voice
import ./links { BookRow, Listing }

pub view HearFirst(book: Book) {
  spoiled = spoiled_by(book, listening.history)

  if spoiled.is_empty() { return }

  <Listing id="hear-first" heading="What to hear first">
    for story in spoiled {
      edition = best_edition(story)
      <BookRow
        book={edition}
        note={if edition.is_collection() { "It has {story.title}." } else { "" }}
      />
    }
  </Listing>
}

pub view GivenAwayBy(book: Book) {
  later = spoilers_of(book, listening.history)

  if later.is_empty() { return }

  <Listing id="given-away" heading="Books that would spoil this one">
    for other in later { <BookRow book={other}/> }
  </Listing>
}

pub view Recaps(book: Book) {
  for recap in recaps_for(book, listening.history) { <Reminder recap={recap}/> }
}

// This starts closed, in case she has marked a book by mistake.
view Reminder(recap: Recap) {
  var is_open = false

  fn toggle() {
    @is_open = not @is_open
    if @is_open { voice.say(recap.ending) }
  }

  <div class="recap">
    <button class="link" aria-expanded={@is_open} on.click={toggle()}>
      "Remind me how {recap.story.title} ended"
    </button>
    <p aria-live="polite">
      if @is_open { {recap.ending} }
    </p>
  </div>
}
