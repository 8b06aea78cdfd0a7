// One book, and short lists of where it leads.
import icons { Icon }
import ../catalog/books { Book }
import ../catalog/series { crossovers, sequels, series_of }
import ../rules/spoilers { warning_for }
import ../state/commands
import ../state/listening
import ../words/facts { crossover_note }
import ../words/progress { book_progress }
import ./book_summary { BookSummary }
import ./links { BookRow, Listing, ThreadLink }
import ./spoiler_links { GivenAwayBy, HearFirst, Recaps }
import ./stories_inside { OtherEditions, StoriesInside }

pub view BookScreen(book: Book) {
  is_marked = listening.history.entries.has(:book(book))

  <BookSummary book={book} warning={warning_for(book, listening.history)}>
    <div class="row">
      <button class.primary={not is_marked} on.click={commands.mark_shown_book()}>
        <Icon name={if is_marked { icons.x } else { icons.check }}/>
        if is_marked { "Remove from history" } else { "Mark as heard" }
      </button>
      if not listening.history.has_finished(book) {
        <button on.click={commands.set_shown_book_aside()}>
          if listening.aside.has(book) { "Bring it back" } else { "Not for me" }
        </button>
      }
      <p>{book_progress(book, listening.history)}</p>
    </div>
    <Recaps book={book}/>
  </BookSummary>
  <div class="listings">
    <HearFirst book={book}/>
    if book.is_collection() { <StoriesInside collection={book}/> } else { <Sequels book={book}/> }
    <Crossovers book={book}/>
    <Narrators book={book}/>
    <Listing id="detectives" heading="Detectives">
      for detective in book.detectives() { <li><ThreadLink to={:detective(detective)}/></li> }
    </Listing>
    if series_of(book) is some(series) {
      <Listing id="series" heading="Series">
        <li><ThreadLink to={:series(series)}/><div class="muted">{series.about}</div></li>
      </Listing>
    }
    <OtherEditions book={book}/>
    <GivenAwayBy book={book}/>
  </div>
}

view Sequels(book: Book) {
  <Listing id="sequels" heading="Sequels">
    for sequel in sequels(book) { <BookRow book={sequel}/> }
    if sequels(book).is_empty() {
      <li class="muted">"None. This is the last of its series."</li>
    }
  </Listing>
}

view Crossovers(book: Book) {
  found = crossovers(book)

  <Listing id="crossovers" heading="Crossovers">
    for crossover in found {
      <BookRow book={crossover.book} note={crossover_note(crossover)}/>
    }
    if found.is_empty() {
      <li class="muted">"None. No other series shares its detectives."</li>
    }
  </Listing>
}

view Narrators(book: Book) {
  <Listing id="narrators" heading="Narrators">
    for narrator in book.narrators() {
      <li><ThreadLink to={:narrator(narrator)}/><div class="muted">{narrator.about}</div></li>
    }
    if not book.is_recorded() { <li class="muted">"None, since there's no recording."</li> }
  </Listing>
}
