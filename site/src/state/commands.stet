// The keyboard's shortcuts. Each is only a quicker way to something that Tab and Enter can reach.
import storage
import widgets/shortcuts
import ../catalog/books { Book }
import ./dialogs
import ./focus
import ./listening
import ./navigation
import ./voice

pub table Command | letter: Str | label: Str {
  next            | "n"         | "Next book to hear"
  explore         | "e"         | "Explore that book"
  plan            | "p"         | "Plan your next books"
  mark            | "m"         | "Mark or unmark"
  set_aside       | "x"         | "Set aside or bring back"
  undo            | "u"         | "Undo a change"
  sequels         | "s"         | "Sequels or stories"
  crossovers      | "c"         | "Crossovers"
  narrators       | "v"         | "Voices who read it"
  back            | "b"         | "Back along the trail"
  forward         | "f"         | "Forward again"
  trail           | "t"         | "Trail of stops"
  shelves         | "a"         | "All the books"
  history         | "h"         | "History"
  find            | "g"         | "Go to a name"
  read_aloud      | "r"         | "Read aloud, on or off"
  keys            | "k"         | "List all the keys"
}

live letters_setting = storage.slot("single-letters", true)

// The Following list counts as a field, and keeps single letters for picking a name.
var listener = shortcuts.Listener(alt_in_fields: true)

pub live uses_single_letters = @letters_setting.value

// A screen reader keeps single letters for itself while it reads, so these always work too.
live chords = bindings("alt+shift+")
pub live listed = if @uses_single_letters { bindings("") } else { @chords }

fn bindings(modifiers: Str) -> List<shortcuts.Command<Command>> {
  Command.all.map(id => shortcuts.Command { id, label: id.label, keys: "{modifiers}{id.letter}" })
}

pub fn use_single_letters(is_on: Bool) {
  @letters_setting.set(is_on)
  voice.say(if is_on { "Single letters on." } else { "Single letters off." })
}

pub fn press(key: KeyEvent) {
  command = @listener.press(key, @listed + @chords) else return

  // A key that's held a little too long mustn't mark a whole shelf of books.
  if not key.repeat { run(command) }
}

fn run(command: Command) {
  match command {
    :next => navigation.go_to(:next)
    :explore => explore_suggestion()
    :plan => navigation.go_to(:plan)
    :mark => mark_shown_book()
    :set_aside => set_shown_book_aside()
    :undo => listening.undo_last_change()
    :sequels => go_to_list(book => if book.is_collection() { "stories" } else { "sequels" })
    :crossovers => go_to_list(_ => "crossovers")
    :narrators => go_to_list(_ => "narrators")
    :back => navigation.go_back()
    :forward => navigation.go_forward()
    :trail => focus.go_to_section("trail")
    :shelves => navigation.go_to(:shelves)
    :history => navigation.go_to(:history)
    :find => dialogs.open(:finder)
    :read_aloud => toggle_voice()
    :keys => dialogs.open(:keys)
  }
}

pub fn toggle_voice() {
  voice.toggle()
  if voice.is_on { focus.go_to_heading() }
}

fn explore_suggestion() {
  book = listening.next?.leg.book else return listening.announce("There's no suggestion just now.")
  navigation.go_to(:book(book))
}

pub fn mark_shown_book() {
  match (navigation.here, listening.next) {
    (some(:book(book)), _) => {
      listening.toggle(book)
      focus.go_to_heading_if_lost()
    }
    (some(:next), some(next)) => {
      listening.finish(next.leg.book)
      focus.go_to_heading()
    }
    else => listening.announce("Open a book first.")
  }
}

pub fn set_shown_book_aside() {
  match (navigation.here, listening.next) {
    (some(:book(book)), _) => listening.toggle_aside(book)
    (some(:next), some(next)) => {
      listening.set_aside(next.leg.book)
      focus.go_to_heading()
    }
    else => listening.announce("Open a book first.")
  }
}

fn go_to_list(id_for: fn(Book) -> Text) {
  some(:book(book)) = navigation.here else return listening.announce("Open a book first.")
  focus.go_to_section(id_for(book))
}
