// The next few books, to order together.
import icons { Icon }
import ../rules/plan { Row }
import ../state/copying
import ../state/focus
import ../state/listening
import ../words/plan_words { plan_summary, row_note }
import ./book_summary { SpoilerWarning }
import ./heading { Heading }
import ./links { BookLink }

// The list is part of the intro, so that Read aloud reads all of it with the heading.
pub view PlanScreen() {
  rows = listening.plan

  <div class="intro">
    <Heading title="Your plan"/>
    <p class="blurb">{plan_summary(rows)}</p>
    if not rows.is_empty() {
      <ol id="planned" role="list" aria-labelledby={focus.heading_id}>
        for at, row in rows key row.book { <PlanRow number={at + 1} row={row}/> }
      </ol>
      <div class="row">
        <button class="primary" on.click={await copying.copy_plan()}>
          <Icon name={icons.clipboard_list}/>"Copy this list"
        </button>
      </div>
    }
  </div>
}

view PlanRow(number: Int, row: Row) {
  fn set_aside() {
    listening.set_aside(row.book)
    focus.go_to_heading()
  }

  <li class="entry">
    <div>
      // The number is text, since Read aloud can't see a list's own markers.
      <div class="title"><span class="position">"{number}. "</span><BookLink book={row.book}/></div>
      <p class="muted">{row_note(row)}</p>
      for warning in row.warnings { <SpoilerWarning text={warning}/> }
    </div>
    <button aria-label="Not for me: {row.book.title()}" on.click={set_aside()}>"Not for me"</button>
  </li>
}
