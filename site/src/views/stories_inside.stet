// A collection's stories, which can be marked as heard one at a time.
import ../catalog/books { Book, shared_stories }
import ../catalog/stories { Story }
import ../rules/history { Entry }
import ../state/listening
import ../words/facts { titles_of }
import ../words/progress { story_note }
import ./links { BookRow, Listing }

pub view StoriesInside(collection: Book) {
  <Listing id="stories" heading="Stories inside">
    for story in collection.stories() { <StoryRow story={story}/> }
  </Listing>
}

view StoryRow(story: Story) {
  entry = Entry.for_story(story)

  // Clearing the box couldn't make a story unheard while a collection that has it is still marked.
  is_in_marked_book = listening.history.sources([story]).any(source => source != entry)

  <li>
    <label>
      <input
        type="checkbox"
        checked={listening.history.has_heard(story)}
        disabled={is_in_marked_book}
        aria-label="Heard {story.title}"
        on.change={listening.mark_story(story, checked)}
      />
      {story.title}
    </label>
    <div class="note">{story_note(story, listening.history)}</div>
  </li>
}

pub view OtherEditions(book: Book) {
  others = Book.all.filter(other => other != book and not shared_stories(book, other).is_empty())

  if others.is_empty() { return }

  <Listing id="editions" heading="Also found in">
    for other in others {
      <BookRow book={other} note="It has {titles_of(shared_stories(book, other))}."/>
    }
  </Listing>
}
