import ../helpers { usual_warning }
import ./history { Entry }
import ./samples { follower_of, having_marked }
import ./thread { Thread, all_threads }

fn plan(thread: Thread, finished: [Book], unwanted: [Book] = []) -> List<Row> {
  plan_for(follower_of(thread, finished, unwanted: unwanted))
}

fn only_after(titles: Str) -> Text { "Spoiler warning: hear this only after {titles}." }

test "a row waits for the earlier rows that it would spoil" {
  rows = plan(:detective(:teague), [:salt_ledger], unwanted: [:bell_under_water])
  expect rows.map(row => row.book)
    == [:pilots_widow, :low_tide, :last_ferry, :lamplighter, :wet_footprints]
  expect rows.map(row => row.warnings.join(" ")) == [
    usual_warning("A Bell Under Water"),
    "",
    only_after("The Pilot's Widow and Low Tide at Noon"),
    "",
    only_after("The Lamplighter's Round"),
  ]
}

test "the rows are named in the plan's order, and the usual warning has only the other stories" {
  heard: List<Book> = [:empty_berth, :signal_at_danger]
  expect plan(:series(:night_train), heard).last()?.warnings
    == [only_after("Left Luggage and The Wolf Note")]
  expect plan(:series(:night_train), heard, unwanted: [:left_luggage]).last()?.warnings
    == [only_after("The Wolf Note"), usual_warning("Snow on the Line")]
}

test "a story that she has given up is still waited for, if an earlier row holds it" {
  rows = plan(:detective(:obi), [:empty_berth, :signal_at_danger, :wolf_note], unwanted: [
    :snow_on_the_line,
  ])
  expect rows[1].book == :midnight_connection and rows[1].warnings == [only_after("Left Luggage")]
}

test "only the first row with a story is named, and a row's own stories don't count as earlier" {
  expect warnings_after([:snow_on_the_line, :left_luggage], :midnight_connection, History.of([
    :wolf_note,
  ])) == [only_after("Snow on the Line")]
  expect warnings_after([], :table_for_three, History()) == [usual_warning("The Herring Alibi")]
}

test "a stand-in isn't called a detour, and the plan ends when she'd catch up" {
  rows = plan(:series(:night_train), [:empty_berth, :signal_at_danger])
  expect rows.map(row => (row.book, row.is_detour))
    == [(:left_luggage, false), (:wolf_note, true), (:midnight_connection, false)]
  expect plan(:series(:constable), [:lamplighter, :wet_footprints]).is_empty()
}

test "if she heeds the warnings, any order of arrival spoils only what they named" (
  marked: List<Entry>,
  unwanted: List<Book>,
) {
  listener = having_marked(each(all_threads), marked, unwanted)
  rows = plan_for(listener)
  expect Set.of(rows.map(row => row.book)).size == rows.size
  for at, row in rows {
    var history = copy listener.history
    warnings = row.warnings.join(" ")
    (waiting, usual) = warnings.cut_text("gives away")
    for earlier in rows[..at] {
      if waiting.contains(earlier.book.title()) { history.add(:book(earlier.book)) }
    }

    expect spoiled_by(row.book, history)
      == Story.all.filter(story => (usual else "").contains(story.title))
  }
}
