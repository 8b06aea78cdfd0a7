// The listener's saved history, and every change that the page can make to it.
import storage
import extra/undo
import widgets/toasts
import ../catalog/books { Book }
import ../catalog/stories { Story }
import ../rules/history { Entry }
import ../rules/listener { Listener }
import ../rules/plan { plan_for }
import ../rules/suggestion { suggest }
import ../rules/thread { Thread }
import ../words/advice { headline }
import ./focus
import ./voice

// Undo forgets its steps when another tab saves, since it would otherwise erase that tab's work.
live saved = storage.slot("listener", Listener(), on.outside_change: forget_steps())
var steps = undo.History<Listener>.new()

pub live listener = @saved.value
pub live history = @saved.value.history
pub live following = @saved.value.following
pub live aside = @saved.value.aside
pub live next = suggest(@saved.value)
pub live plan = plan_for(@saved.value)
pub live can_undo = @steps.can_undo()

// Her next change ends this, even if it can't be saved and the old text is still there.
pub live is_unreadable = @saved.is_unreadable and @saved.found is none

pub fn finish(book: Book) {
  before = change(listener => listener.finish(book)) else return
  announce_mark(book.title(), true, before)
}

pub fn take_back(entry: Entry) {
  before = change(listener => listener.take_back(entry)) else return
  announce_mark(entry.title(), false, before)
}

pub fn toggle(book: Book) {
  if @history.entries.has(:book(book)) { take_back(:book(book)) } else { finish(book) }
}

pub fn mark_story(story: Story, is_heard: Bool) {
  before = change(listener => listener.mark_story(story, is_heard)) else return
  announce_mark(story.title, is_heard, before)
}

pub fn set_aside(book: Book) {
  if change(listener => listener.set_aside(book)) is none { return }
  announce("{book.title()} is set aside.", offers_undo: true)
}

pub fn bring_back(book: Book) {
  if change(listener => listener.bring_back(book)) is none { return }
  announce("{book.title()} is brought back.", offers_undo: true)
}

pub fn toggle_aside(book: Book) {
  if @history.has_finished(book) { return announce("You've already heard {book.title()}.") }
  if @aside.has(book) { bring_back(book) } else { set_aside(book) }
}

pub fn clear_history() {
  if change(listener => listener.clear_history()) is none { return }
  announce("Your history is cleared.", offers_undo: true)
}

pub fn follow(chosen: Thread) {
  if change(listener => listener.choose(chosen)) is none { return }
  outlook = @next.map(headline) else "You've caught up."
  announce("Now following {chosen.title()}. {outlook}", offers_undo: true)
}

pub fn undo_last_change() {
  // A tab can miss another's save, and would then put back what she has unmarked there.
  @saved.read_again()
  var restored = copy @saved.value
  if not @steps.undo(edit restored) { return announce("There's nothing to undo.") }
  @saved.set(restored)
  say_if_unsaved()
  announce("Your last change is undone.")

  // Whatever had the focus may have gone with the change, and a warning may have come.
  focus.go_to_heading()
}

// Saves a change as one step for Undo. Returns how things were, or none if they're no different.
fn change(make_change: pure fn(edit Listener)) -> Listener? {
  before = @saved.change(listener => {
    unchanged = copy listener
    make_change(edit listener)
    unchanged
  })

  if @saved.value == before { return none }
  @steps.record(before)
  say_if_unsaved()
  before
}

// The slot shows a notice, but only a screen reader would read that out.
fn say_if_unsaved() {
  if @saved.has_failed { voice.say("Your changes couldn't be saved on this device.") }
}

fn announce_mark(title: Str, is_heard: Bool, before: Listener) {
  standing = if is_heard { "marked as heard" } else { "off your history" }
  turn = if @following == before.following { "" } else { " Now following {@following.title()}." }
  announce("{title} is {standing}.{turn}", offers_undo: true)
}

fn forget_steps() {
  @steps.clear()
  announce.stop()
}

// Each notice takes away any earlier Undo button, which would no longer undo what it says.
pub action announce(news: Text, offers_undo: Bool = false) {
  restart if running

  voice.say(news)
  if not offers_undo { return toasts.show(news) }
  if await toasts.show_with_button(news, "Undo") { undo_last_change() }
}
