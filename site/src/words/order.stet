// The sentences of a plan.
import ../rules/plan { Row }
import ./facts { audio_details }
import ./phrases { spoken_length }

pub fn plan_summary(rows: [Row]) -> Text {
  if rows.is_empty() { return "There's nothing left to plan." }
  "{rows.size.with_noun("book", "books")}, {spoken_length(rows.sum(row => row.book.minutes()))}."
}

pub fn row_note(row: Row) -> Text {
  "{audio_details(row.book)}{if row.is_detour { " This is a detour." } else { "" }}"
}
