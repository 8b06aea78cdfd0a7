// The sentences of a plan.
import ../rules/plan { Row }
import ./advice { skip_advice }
import ./facts { audio_details }
import ./phrases { spoken_length }

pub fn plan_summary(rows: [Row]) -> Text {
  if rows.is_empty() { return "There's nothing left to plan." }
  "{rows.size.with_noun("book", "books")}, {spoken_length(rows.sum(row => row.book.minutes()))}."
}

pub fn row_note(row: Row) -> Text {
  claim if row.skip is some(skip) { result.ends_with(skip_advice(skip)) }

  var note = audio_details(row.book)
  if row.is_detour { note.add(" This is a detour.") }
  if row.skip is some(skip) { note.add(" {skip_advice(skip)}") }
  note
}

// One line to a book, for her to paste into an order.
pub fn plain_text(rows: [Row]) -> Text {
  // Whoever reads the copy has no page to warn them.
  claim every row in rows {
    every warning in row.warnings { result.contains(warning) }
  }

  // Each book is followed by the note that the page has for it, with its story to skip to.
  claim every row in rows { result.contains("{row.book.title()}. {row_note(row)}") }

  List.filled_by(rows.size, at => line_for(at + 1, rows[at])).join("\n")
}

fn line_for(number: Int, row: Row) -> Text {
  claim every warning in row.warnings { result.contains(warning) }
  claim result.contains("{row.book.title()}. {row_note(row)}")

  var line = "{number}. {row.book.title()}. {row_note(row)}"
  for warning in row.warnings { line.add(" {warning}") }
  line
}
