fn after_the_salt_ledger() -> Listener {
  Listener { history: History.of([:salt_ledger]), following: :detective(:teague) }
}

test "finishing another detective's book follows them, until it's taken back" {
  var listener = after_the_salt_ledger()
  listener.finish(:wolf_note)
  expect listener.following == :detective(:lark)
  listener.take_back(:book(:wolf_note))
  expect listener == after_the_salt_ledger()
}

test "taking the suggestions never changes whom she follows, even on a detour" (thread: Thread) {
  var listener = Listener { history: History(), following: thread }
  while suggest(thread, listener.history) is some(next) {
    listener.finish(next.book)
    expect listener.following == thread
  }
}

test "a narrator that she chose stays chosen" {
  var listener = Listener { history: History(), following: :narrator(:brandt) }
  listener.finish(:wolf_note)
  expect listener.following == :narrator(:brandt)
}

test "taking back one of a detective's several books goes on following them" {
  history = History.of([:salt_ledger, :low_tide, :wolf_note])
  var listener = Listener { history, following: :detective(:teague) }
  listener.take_back(:book(:low_tide))
  expect listener.following == :detective(:teague)
}

test "checking off an anthology's stories doesn't hop from one detective to another" {
  var listener = after_the_salt_ledger()
  listener.mark_story(:metronome, true)
  expect listener.following == :detective(:teague)
}
