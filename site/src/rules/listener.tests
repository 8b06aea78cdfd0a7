import json
import ./samples { follower_of }

fn after_the_salt_ledger() -> Listener { follower_of(:detective(:teague), [:salt_ledger]) }

test "finishing another detective's book follows them, until it's taken back" {
  var listener = after_the_salt_ledger()
  listener.finish(:wolf_note)
  expect listener.following == :detective(:lark)
  listener.take_back(:book(:wolf_note))
  expect listener == after_the_salt_ledger()
}

test "taking the suggestions never changes whom she follows, even on a detour" (thread: Thread) {
  var listener = follower_of(thread, [])
  while suggest(listener) is some(next) {
    listener.finish(next.leg.book)
    expect listener.following == thread
  }
}

test "a narrator that she chose stays chosen" {
  var listener = follower_of(:narrator(:brandt), [])
  listener.finish(:wolf_note)
  expect listener.following == :narrator(:brandt)
}

test "taking back one of a detective's several books goes on following them" {
  var listener = follower_of(:detective(:teague), [:salt_ledger, :low_tide, :wolf_note])
  listener.take_back(:book(:low_tide))
  expect listener.following == :detective(:teague)
}

test "checking off an anthology's stories doesn't hop from one detective to another" {
  var listener = after_the_salt_ledger()
  listener.mark_story(:metronome, true)
  expect listener.following == :detective(:teague)
}

test "only an unfinished book can be set aside, recorded or not, and only once" {
  var listener = after_the_salt_ledger()
  for book in [Book.salt_ledger, Book.bell_under_water, Book.wolf_note, Book.wolf_note] {
    listener.set_aside(book)
  }

  expect listener
    == Listener { ..after_the_salt_ledger(), aside: Aside.of([:bell_under_water, :wolf_note]) }
  listener.bring_back(:wolf_note)
  expect listener.aside == Aside.of([:bell_under_water])
}

test "finishing a book in another edition brings it back, and unmarking that leaves it so" {
  var listener = Listener()
  listener.set_aside(:snow_on_the_line)
  listener.finish(:left_luggage)
  listener.take_back(:book(:left_luggage))
  expect listener == Listener()
}

test "a collection comes back with the last of its stories, and no sooner" {
  var listener = Listener()
  listener.set_aside(:small_catches)
  listener.finish(:table_for_three)
  expect listener.aside.has(:small_catches)
  listener.mark_story(:borrowed_oar, true)
  expect not listener.aside.has(:small_catches)
}

test "an earlier version's save opens with nothing set aside" {
  saved = `{"history":{"entries":[{"book":"salt_ledger"}]},"following":{"detective":"teague"}}`
  expect json.decode<Listener>(saved) == after_the_salt_ledger()
}

test "clearing the history keeps her choice, and what she has set aside" {
  var listener = Listener()
  listener.choose(:detective(:lark))
  listener.set_aside(:low_tide)
  before_marking = copy listener
  listener.finish(:wolf_note)
  listener.clear_history()
  expect listener == before_marking
}
