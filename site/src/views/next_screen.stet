// The first screen: one suggestion, why it was chosen, and what it passes over.
import icons { Icon }
import ../catalog/books { Book }
import ../catalog/people { Detective }
import ../rules/gaps { Gap, gaps_at_end, gaps_before }
import ../rules/outlook { outlook_for }
import ../rules/place { Place }
import ../rules/suggestion { Suggestion }
import ../rules/thread { all_threads }
import ../state/commands
import ../state/dialogs
import ../state/focus
import ../state/listening
import ../words/advice { caught_up_advice, explain, reason_for, skip_advice }
import ../words/progress { unreadable_notice }
import ./book_summary { BookSummary }
import ./heading { Heading }
import ./links { BookRow, Listing }
import ./series_map { SeriesMap }

// A longer list is hard to keep in mind by ear, so the rest of it waits behind a button.
const short_list_size = 3

pub view NextScreen() {
  (listener, following) = (listening.listener, listening.following)

  <StartingPoint/>
  if listening.next is some(next) {
    <Suggested next={next}/>
    <Gaps
      key={next.leg.book}
      heading="What this skips, and why"
      passed={gaps_before(next.leg.book, listener)}
    />
  } else {
    <CaughtUp/>
    <SetAside unwanted={listener.aside.among(following.books())}/>
    <Gaps heading="What's still unrecorded" passed={gaps_at_end(listener)}/>
  }
  <SeriesMap heading="All of {following.title()}" shown={following.books()}/>
}

view StartingPoint() {
  fn follow(title: Str) {
    if all_threads.first_where(it => it.title() == title) is some(chosen) {
      listening.follow(chosen)
    }
  }

  <div class="starting-point">
    if listening.history.entries.last() is some(last) {
      <p>
        "You last heard "
        <a href={Place.book(last.listed_under()).address()}>{last.title()}</a>"."
      </p>
    }
    <label>
      "Following"
      <select value={listening.following.title()} on.change={follow(value)}>
        for kind in Set.of(all_threads.map(it => it.kind())) {
          <optgroup label={kind}>
            for option in all_threads if option.kind() == kind key option.title() {
              <option value={option.title()}>{option.title()}</option>
            }
          </optgroup>
        }
      </select>
    </label>
  </div>
}

view Suggested(next: Suggestion) {
  // The key makes a new heading for each book and each warning, so that a screen reader says it
  // when it's focused.
  <BookSummary
    key={(next.leg.book, next.warning)}
    book={next.leg.book}
    warning={next.warning}
    lead_in="Hear next"
  >
    <p>{reason_for(next, listening.listener)}</p>
    if next.skip is some(skip) { <p>{skip_advice(skip)}</p> }
    <div class="row">
      <button class="primary" on.click={commands.mark_shown_book()}>
        <Icon name={icons.check}/>"Mark as heard"
      </button>
      <a class="button" href={Place.book(next.leg.book).address()}>"Explore this book"</a>
      <button on.click={commands.set_shown_book_aside()}>"Not for me"</button>
    </div>
    if listening.history.entries.is_empty() { <WayIn/> }
  </BookSummary>
}

// This comes after the heading, since that's where N and the skip link put her.
view WayIn() {
  <div class="way-in">
    <p>
      if listening.is_unreadable {
        {unreadable_notice}
      } else {
        "You haven't marked anything as heard."
      }
    </p>
    <button on.click={dialogs.open(:finder)}>
      <Icon name={icons.search}/>"Find a book you've finished"
    </button>
  </div>
}

view CaughtUp() {
  outlook = outlook_for(listening.listener)

  fn follow(detective: Detective) {
    listening.follow(:detective(detective))
    focus.go_to_heading()
  }

  <div class="intro">
    <Heading title="You've caught up with {listening.following.title()}"/>
    <p class="blurb">{caught_up_advice(outlook.extent)}</p>
    <div class="row">
      for detective in outlook.other_detectives {
        <button class="primary" on.click={follow(detective)}>"Follow {detective.full_name}"</button>
      }
    </div>
    if listening.history.entries.is_empty() { <WayIn/> }
  </div>
}

view SetAside(unwanted: [Book]) {
  if unwanted.is_empty() { return }
  <Listing id="aside" heading="Set aside">
    for book in unwanted { <BookRow book={book}/> }
  </Listing>
}

view Gaps(heading: Str, passed: [Gap]) {
  var limit = short_list_size

  fn show_the_rest() {
    @limit = Int.max_value()
    await next_draw()
    focus.go_to_link("gaps", short_list_size)
  }

  if passed.is_empty() { return }
  <Listing id="gaps" heading={heading}>
    for at, gap in passed if at < @limit {
      <BookRow book={gap.book} note={explain(gap, listening.listener)}/>
    }
    if passed.size > @limit {
      <li><button on.click={await show_the_rest()}>"Show {passed.size - @limit} more"</button></li>
    }
  </Listing>
}
