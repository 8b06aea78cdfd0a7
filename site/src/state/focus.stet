// Moves the focus, which is what makes a screen reader or the page's own voice read something.
import browser

// Nothing is read if it has the focus already, so it has to give that up first.
pub fn move_to(id: Str) {
  if document.active_element?.as<HTMLElement>() is some(focused) and focused.id == id {
    focused.blur()
  }

  Window.focus(id)
}

// If the next drawing removes or disables what has the focus, this hands it on to the heading.
pub action keep() {
  overlap if running

  focused = document.active_element else return
  await next_draw()
  if not focused.is_connected or focused.matches(":disabled") { move_to("heading") }
}
