// The page's own voice, for someone who has no screen reader. It says whatever gets the focus.
import browser
import ./control_words { words_for }

pub port Speech {
  say(text: Str)
  hush()
}

pub data BrowserSpeech {}

pub BrowserSpeech is Speech {
  fn say(self, text: Str) {
    // Some browsers give up partway through a long utterance.
    for line in text.lines() {
      if not line.is_blank() {
        window.speech_synthesis.speak(SpeechSynthesisUtterance(line))
      }
    }
  }

  fn hush(self) { window.speech_synthesis.cancel() }
}

// It starts off on each visit, so that it never talks over a screen reader unasked.
pub var is_on = false

pub fn toggle() {
  @is_on = not @is_on
  Speech.hush()
  Speech.say(if @is_on { "Voice on." } else { "Voice off." })
}

pub fn say(text: Str) {
  if @is_on { Speech.say(text) }
}

pub fn hush() {
  if @is_on { Speech.hush() }
}

pub fn follow_the_focus() {
  document.on_focusin(event => if @is_on { say_if_still_focused(event.target) })
}

// A dialog that closes returns the focus to its button, even if that's only on the way to a
// heading.
fn say_if_still_focused(target: EventTarget?) {
  focused = document.active_element?.as<HTMLElement>() else return
  if target?.as<HTMLElement>() == focused { say(words_for(focused)) }
}
