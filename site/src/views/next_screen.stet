// The first screen: one suggestion, why it was chosen, and what it passes over.
import icons { Icon }
import ../rules/gaps { Gap, gaps_at_end, gaps_before }
import ../rules/place { Place }
import ../rules/suggestion { Suggestion }
import ../state/listening
import ../words/advice { explain, reason_for }
import ./book_summary { BookSummary }
import ./links { BookRow, Listing }

pub view NextScreen() {
  if listening.next is some(next) {
    <Suggested next={next}/>
    <Gaps
      heading="What this skips, and why"
      passed={gaps_before(next.book, listening.following, listening.heard)}
    />
  } else {
    <h1 id="heading" tabindex="-1">
      "You've heard every recording of {listening.following.title()}"
    </h1>
    <Gaps
      heading="What's still unrecorded"
      passed={gaps_at_end(listening.following, listening.heard)}
    />
  }
}

view Suggested(next: Suggestion) {
  fn finish() {
    listening.finish(:book(next.book))
    Window.focus("heading")
  }

  // The key makes a new heading for each book, so that a screen reader says it when it's focused.
  <BookSummary key={next.book} book={next.book} warning={next.warning} lead_in="Hear next">
    <p class="reason">{reason_for(next, listening.following, listening.heard)}</p>
    <div class="row">
      <button class="primary" on.click={finish()}>
        <Icon name={icons.check}/>"Mark as heard"
      </button>
      <a class="button" href={Place.book(next.book).address()}>"Explore this book"</a>
    </div>
  </BookSummary>
}

view Gaps(heading: Str, passed: [Gap]) {
  if passed.is_empty() { return }
  <Listing id="gaps" heading={heading}>
    for gap in passed {
      <BookRow book={gap.book} note={explain(gap, listening.following, listening.heard)}/>
    }
  </Listing>
}
