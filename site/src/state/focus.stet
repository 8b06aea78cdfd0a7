// Moves the focus, which is what makes a screen reader or the page's own voice read something.
import browser

// Nothing is read if it has the focus already, so it has to give that up first.
pub fn move_to(id: Str) {
  if document.active_element?.as<HTMLElement>() is some(focused) and focused.id == id {
    focused.blur()
  }

  Window.focus(id)
  bring_into_view(id)
}

// A screen is shown from as near its top as leaves its heading and any warning in view. The
// headings' scroll margins, in style.css, leave room for a notice.
fn bring_into_view(id: Str) {
  if id == "heading" {
    Window.scroll_to("top")
    Window.scroll_into_view("warning")
  }

  Window.scroll_into_view(id)
}

pub fn show_focused_heading() {
  if document.active_element is some(focused) and focused.matches("h1, h2") {
    bring_into_view(focused.id)
  }
}

pub fn is_lost() -> Bool { document.active_element?.closest("#top") is none }

// A notice hands the focus back without scrolling. That's left alone if she used a mouse. This
// can't be the notice's own handler, which may no longer scroll once the notice has been dismissed.
task follow_the_focus_from_notices {
  loop {
    was_in_notice = document.active_element?.closest(".toast") is not none
    await Window.wait_for(["focusin"])
    if was_in_notice and document.query_selector(":focus-visible") is not none {
      show_focused_heading()
    }
  }
}

// If the next drawing removes or disables what has the focus, this hands it on to the heading.
pub action keep() {
  overlap if running

  focused = document.active_element else return
  await next_draw()
  if not focused.is_connected or focused.matches(":disabled") { move_to("heading") }
}
