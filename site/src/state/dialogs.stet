// Which dialog is open, if any, and where the focus goes when it closes.
import browser
import widgets/dialog
import ./focus

pub type Dialog = finder | keys | question

pub var current: Dialog? = none

pub fn open(wanted: Dialog) { @current = wanted }

pub fn close() { @current = none }

// Asks before a step that would lose something.
pub fn confirm(question: Str, accept: Str) -> Bool {
  open(:question)
  is_accepted = await dialog.confirm(question, accept: accept, is_destructive: true)
  close()
  is_accepted
}

// The browser returns the focus to where it was. But Undo, Back or another tab can change the
// screen behind a dialog, and nothing there can be focused or read until it has closed.
task hand_the_focus_back {
  loop {
    await until @current is not none
    before = heading_and_its_words()
    await until @current is none

    // The heading may have the focus already, and `move_to` would have it read a second time.
    if heading_and_its_words() != before { Window.focus("heading") }
    await next_draw()
    if focus.is_lost() { focus.move_to("heading") } else { focus.show_focused_heading() }
  }
}

// Each screen and each suggestion has a heading of its own. The words include any warning.
fn heading_and_its_words() -> (Element?, Text?) {
  (document.query_selector("#heading"), document.query_selector("main .intro")?.text_content)
}
