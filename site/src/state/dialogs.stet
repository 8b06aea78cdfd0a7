// Which dialog is open, if any.
import widgets/dialog

pub type Dialog = finder | keys | question

pub var current: Dialog? = none

pub fn open(wanted: Dialog) { @current = wanted }

pub fn close() { @current = none }

// Asks before a step that would lose something.
pub fn confirm(question: Str, accept: Str) -> Bool {
  open(:question)
  is_accepted = await dialog.confirm(question, accept: accept, is_destructive: true)
  close()
  is_accepted
}
