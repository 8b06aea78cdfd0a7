// When the voice is cut short, which is at a click or a fresh key press.
import browser
import ./voice

// Whether the key that's down has begun to repeat, and hasn't done anything by its latest repeat.
var is_repeating_idly = false

// Many patrons press slowly, so a key's repeat only interrupts if it moves the focus or changes a
// field. Enter needs no more than that, since Stet has a held Enter press a control only once.
pub fn listen() {
  document.on_pointerdown(_ => interrupt(), capture: true)
  document.on_keydown(
    key => if key.repeat { @is_repeating_idly = true } else { interrupt() },
    capture: true,
  )
  document.on_keyup(_ => @is_repeating_idly = false, capture: true)
  document.on_focusout(_ => if @is_repeating_idly { interrupt() }, capture: true)
  document.on_input(_ => if @is_repeating_idly { interrupt() }, capture: true)
}

fn interrupt() {
  @is_repeating_idly = false
  voice.hush()
}
