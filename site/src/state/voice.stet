// The page's own voice, for someone who has no screen reader. It says whatever gets the focus, and
// a fresh key press or a click cuts it short.
import browser
import ../rules/search { no_match }

pub port Speech {
  say(text: Str)
  hush()
}

pub data BrowserSpeech {}

pub BrowserSpeech is Speech {
  fn say(self, text: Str) {
    // Some browsers give up partway through a long utterance.
    for line in text.lines() {
      if not line.is_blank() {
        window.speech_synthesis.speak(SpeechSynthesisUtterance(line))
      }
    }
  }

  fn hush(self) { window.speech_synthesis.cancel() }
}

// It starts off on each visit, so that it never talks over a screen reader unasked.
pub var is_on = false

// Whether the key that's down has begun to repeat, and hasn't done anything by its latest repeat.
var is_repeating_idly = false

pub fn toggle() {
  @is_on = not @is_on
  Speech.hush()
  Speech.say(if @is_on { "Voice on." } else { "Voice off." })
}

pub fn say(text: Str) {
  if @is_on { Speech.say(text) }
}

pub fn follow_the_focus() {
  document.on_focusin(event => if @is_on { say_if_still_focused(event.target) })
  document.on_keyup(_ => if @is_on { say_highlighted_option() }, capture: true)
  listen_for_interruptions()
}

// Many patrons press slowly, so a key's repeat only interrupts if it moves the focus or changes a
// field. Enter needs no more than that, since Stet has a held Enter press a control only once.
fn listen_for_interruptions() {
  document.on_pointerdown(_ => interrupt(), capture: true)
  document.on_keydown(
    key => if key.repeat { @is_repeating_idly = true } else { interrupt() },
    capture: true,
  )
  document.on_keyup(_ => @is_repeating_idly = false, capture: true)
  document.on_focusout(_ => if @is_repeating_idly { interrupt() }, capture: true)
  document.on_input(_ => if @is_repeating_idly { interrupt() }, capture: true)
}

fn interrupt() {
  @is_repeating_idly = false
  if @is_on { Speech.hush() }
}

// A dialog that closes returns the focus to its button, even if that's only on the way to a
// heading.
fn say_if_still_focused(target: EventTarget?) {
  focused = document.active_element?.as<HTMLElement>() else return
  if target?.as<HTMLElement>() == focused { say(words_for(focused)) }
}

// In the finder, the focus stays in the field while the arrows move through the names.
fn say_highlighted_option() {
  if document.active_element?.id != "finder" { return }
  if document.query_selector("[role=option]") is none { return say(no_match) }
  if text_of(document.query_selector("[role=option][aria-selected=true]")) is some(name) {
    say(name)
  }
}

// A heading is read with what it heads, so that a book's title is never said without its warning.
fn words_for(element: HTMLElement) -> Text {
  name = element.get_attribute("aria-label") else element.inner_text
  match element.local_name {
    "h1" | "h2" => text_of(element.closest(".intro, section, nav")) else name
    "a" => "{text_of(element.closest(".entry > div, li")) else name}\nLink"
    "input" | "select" => field_words(element)
    "button" => "{question_around(element) else ""}\n{name}\nButton"
    else => ""
  }
}

fn question_around(button: HTMLElement) -> Text? {
  text_of(button.closest("dialog.confirm")?.query_selector("h2"))
}

fn field_words(field: HTMLElement) -> Text {
  if field.as<HTMLSelectElement>() is some(select) { return "Following {select.value}\nList" }
  input = field.as<HTMLInputElement>() else return ""
  name = field.get_attribute("aria-label") else text_of(field.closest("label")) else "Name to find"
  if field.get_attribute("type") != "checkbox" { return "{name}\nText field" }
  "{name}\n{if input.checked { "Checked" } else { "Not checked" }}"
}

fn text_of(element: Element?) -> Text? { element?.as<HTMLElement>()?.inner_text }
