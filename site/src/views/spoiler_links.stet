// The order in which a book is safe to hear, and reminders of what it takes for granted.
import ../catalog/books { Book, best_edition }
import ../rules/endings { recaps_for }
import ../rules/spoilers { spoiled_by, spoilers_of }
import ../state/listening
import ./links { BookRow, Listing }

pub view HearFirst(book: Book) {
  spoiled = spoiled_by(book, listening.heard)

  if spoiled.is_empty() { return }

  <Listing id="hear-first" heading="To be safe, hear first">
    for story in spoiled {
      edition = best_edition(story)
      <BookRow
        book={edition}
        note={if edition.is_collection() { "It has {story.title}." } else { "" }}
      />
    }
  </Listing>
}

pub view GivenAwayBy(book: Book) {
  later = spoilers_of(book, listening.heard)

  if later.is_empty() { return }

  <Listing id="given-away" heading="Books that would spoil this one">
    for other in later { <BookRow book={other}/> }
  </Listing>
}

// These start closed, in case she has marked a book by mistake.
pub view Recaps(book: Book) {
  for recap in recaps_for(book, listening.heard) {
    <details class="recap">
      <summary>"Remind me how {recap.story.title} ended"</summary>
      <p>{recap.ending}</p>
    </details>
  }
}
