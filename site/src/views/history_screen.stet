// Everything that she has marked, with ways to correct it.
import ../catalog/books { Book }
import ../catalog/stories { Story }
import ../rules/history { Entry }
import ../rules/place { Place }
import ../state/dialogs
import ../state/focus
import ../state/listening
import ../words/progress { entry_note, unreadable_notice }
import ./heading { Heading }
import ./links { BookLink, Listing }

pub view HistoryScreen() {
  entries = listening.history.entries
  count = Story.all.count(story => listening.history.has_heard(story))

  <div class="intro">
    <Heading title="Your history"/>
    if listening.is_unreadable { <p>{unreadable_notice}</p> }
    <p>
      "You've heard {count} of {Story.all.size} novels and stories. This is kept only in your browser."
    </p>
    <div class="row">
      <button disabled={not listening.can_undo} on.click={listening.undo_last_change()}>
        "Undo the last change"
      </button>
      <button disabled={entries.is_empty()} on.click={await clear()}>"Clear the history"</button>
    </div>
  </div>
  <Listing id="entries" heading="Newest first">
    for at, entry in entries.reversed() key at { <EntryRow key={entry.title()} entry={entry}/> }
    if entries.is_empty() {
      <li>
        "Nothing yet. " <a href={Place.shelves.address()}>"Choose a book that you've heard"</a>"."
      </li>
    }
  </Listing>
  <SetAside/>
}

view SetAside() {
  live unwanted = listening.aside.among(Book.all)

  fn bring_back(book: Book) {
    listening.bring_back(book)
    if @unwanted.is_empty() { focus.go_to_heading() } else { focus.go_to_section("aside") }
  }

  if @unwanted.is_empty() { return }
  <Listing id="aside" heading="Set aside">
    for book in @unwanted {
      <li class="entry">
        <div><BookLink book={book}/></div>
        <button aria-label="Bring it back: {book.title()}" on.click={bring_back(book)}>
          "Bring it back"
        </button>
      </li>
    }
  </Listing>
}

fn clear() {
  if await dialogs.confirm("Clear your whole history?", "Clear it") {
    listening.clear_history()
    focus.go_to_heading()
  }
}

view EntryRow(entry: Entry) {
  fn remove() {
    listening.take_back(entry)
    focus.go_to_section("entries")
  }

  <li class="entry">
    <div>
      <a href={Place.book(entry.listed_under()).address()}>{entry.title()}</a>
      <div class="muted">{entry_note(entry)}</div>
    </div>
    <button aria-label="Remove {entry.title()}" on.click={remove()}>"Remove"</button>
  </li>
}
