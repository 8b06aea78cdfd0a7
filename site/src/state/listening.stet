// The listener's saved history, and every change that the page can make to it.
import storage
import extra/undo
import widgets/toasts
import ../rules/history { Entry }
import ../rules/listener { Listener }
import ../rules/suggestion { suggest }
import ../rules/thread { Thread }

// Undo forgets its steps when another tab saves, since it would otherwise erase that tab's work.
live saved = storage.slot("listener", Listener.example(), on.outside_change: forget_steps())
var steps = undo.History<Listener>.new()

pub live heard = @saved.value.history
pub live following = @saved.value.following
pub live next = suggest(@following, @heard)
pub live can_undo = @steps.can_undo()

pub fn finish(entry: Entry) {
  change("{entry.title()} is marked as heard.", listener => listener.finish(entry))
}

pub fn take_back(entry: Entry) {
  change("{entry.title()} is off your history.", listener => listener.take_back(entry))
}

pub fn toggle(entry: Entry) {
  if @heard.entries.has(entry) { take_back(entry) } else { finish(entry) }
}

pub fn follow(chosen: Thread) { change("", listener => listener.following = chosen) }

pub fn undo_last_change() {
  var restored = copy @saved.value
  if not @steps.undo(edit restored) { return announce("There's nothing to undo.") }
  @saved.set(restored)
  announce("Your last change is undone.")
}

fn change(news: Str, make_change: pure fn(edit Listener)) {
  (before, after) = @saved.change(listener => {
    unchanged = copy listener
    make_change(edit listener)
    (unchanged, copy listener)
  })

  if after == before { return }
  turn = if after.following == before.following {
    ""
  } else {
    "Now following {after.following.title()}."
  }

  @steps.record(before)
  @saved.set(after)
  announce("{news} {turn}".trim(), offers_undo: true)
}

fn forget_steps() {
  @steps.clear()
  announce.stop()
}

// Each notice replaces the last, so that an Undo button always belongs to the newest change.
pub action announce(news: Text, offers_undo: Bool = false) {
  restart if running

  if not offers_undo { return toasts.show(news) }
  if await toasts.show_with_button(news, "Undo") { undo_last_change() }
}
