test "a sequel has a warning until the book that it spoils has been heard" {
  expect warning_for(:pilots_widow, History.of([:salt_ledger]))
    == "Spoiler warning: this book gives away the ending of A Bell Under Water, which you haven't heard."
  expect warning_for(:pilots_widow, History.of([:bell_under_water])) is none
}

test "a story that was heard in a collection can no longer be spoiled" {
  expect spoiled_by(:midnight_connection, History()) == [:wolf_note, :snow_on_the_line]
  expect spoiled_by(:midnight_connection, History.of([:left_luggage])) == [:wolf_note]
}

test "a collection spoils one of its own stories only if it reads them in the wrong order" {
  expect spoiled_by(:small_catches, History()).is_empty()
  expect spoiled_by(:table_for_three, History()) == [:herring_alibi]
}

test "a warning names both of the stories that it's about" {
  expect warning_for(:last_ferry, History())
    == "Spoiler warning: this book gives away the ending of The Pilot's Widow and Low Tide at Noon, which you haven't heard."
}
