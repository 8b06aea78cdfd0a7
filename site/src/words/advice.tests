import ../rules/samples { follower_of }
import ../rules/suggestion { suggest }

fn reason(thread: Thread, finished: [Book]) -> Text? {
  listener = follower_of(thread, finished)
  reason_for(try suggest(listener), listener)
}

expect reason(:detective(:lark), []) == "Ida Lark is on the case. It begins The Tuner's Cases."

expect reason(:narrator(:sato), [:wolf_note])
  == "It's in the voice of June Sato. It's the sequel to The Wolf Note."

expect reason(:detective(:obi), [:empty_berth, :signal_at_danger, :snow_on_the_line])
  == "Felix Obi is on the case. 2 of its 3 stories are new to you."

expect reason(:series(:night_train), [:empty_berth, :signal_at_danger])
  == "Snow on the Line has no recording of its own, but it's in this collection."

expect reason(:series(:night_train), [:empty_berth, :signal_at_danger, :left_luggage])
  == "This is a detour. Hear it before The Midnight Connection, which would spoil it."

test "an unrecorded collection points to the recordings of its unheard stories" {
  gap = Gap { book: :winter_casebook, reason: :unrecorded(:no_rights) }
  expect explain(gap, follower_of(:detective(:teague), [:small_catches]))
    == "The publisher hasn't released the audio rights. You can hear The Slow Metronome in A Table for Three."
}

test "a volume that's passed over for its narrator says so" {
  gap = Gap { book: :pilots_widow, reason: :off_thread }
  expect explain(gap, follower_of(:narrator(:brandt), []))
    == "It comes earlier in the series, but Colm Brandt doesn't read it."
}

test "she isn't pointed to an edition that she set aside" {
  gap = Gap { book: :winter_casebook, reason: :unrecorded(:no_rights) }
  expect explain(gap, follower_of(:detective(:teague), [], unwanted: [:table_for_three]))
    == "The publisher hasn't released the audio rights. You can hear The Borrowed Oar in Small Catches."
}

test "a book isn't said to be held back for a story that she has given up" {
  gap = Gap { book: :last_ferry, reason: :would_spoil }
  expect explain(gap, follower_of(:detective(:teague), [], unwanted: [:low_tide]))
    == "It's held back, because it gives away The Pilot's Widow."
}
