// The only file that moves the focus or scrolls the page. Moving the focus is what makes a screen
// reader, or the page's own voice, read something.
//
// The page scrolls only to show what has the focus. It does so whenever it moves the focus, and
// when a dialog closes, a notice hands the focus back, or the browser goes Back or Forward.
import browser
import ./dialogs

// Each screen has one heading with this id, which views/heading.stet draws.
pub const heading_id = "heading"

pub fn go_to_heading() { move_to(heading_id) }

// A section's heading has its id, with "-heading" after it.
pub fn go_to_section(id: Str) { move_to("{id}-heading") }

pub fn go_to_link(section_id: Str, index: Int) { Window.focus_match("#{section_id} a", index) }

// If the next drawing removes or disables what has the focus, this hands it on to the heading.
pub action go_to_heading_if_lost() {
  overlap if running

  focused = document.active_element else return
  await next_draw()
  if not focused.is_connected or focused.matches(":disabled") { go_to_heading() }
}

// Nothing is read if it has the focus already, so it has to give that up first.
fn move_to(id: Str) {
  if document.active_element?.as<HTMLElement>() is some(focused) and focused.id == id {
    focused.blur()
  }

  Window.focus(id)
  bring_into_view(id)
}

// A screen is shown from as near its top as leaves its heading and any warning in view. The
// headings' scroll margins, in style.css, leave room for a notice.
fn bring_into_view(id: Str) {
  if id == heading_id {
    Window.scroll_to("top")
    Window.scroll_into_view("warning")
  }

  Window.scroll_into_view(id)
}

fn show_focused_heading() {
  if document.active_element is some(focused) and focused.matches("h1, h2") {
    bring_into_view(focused.id)
  }
}

// The browser returns the focus to where it was. But Undo, Back or another tab can change the
// screen behind a dialog, and nothing there can be focused or read until it has closed.
task follow_the_focus_from_dialogs {
  loop {
    await until dialogs.current is not none
    before = heading_and_its_words()
    await until dialogs.current is none

    // The heading may have the focus already, and `go_to_heading` would have it read a second time.
    if heading_and_its_words() != before { Window.focus(heading_id) }
    await next_draw()
    is_lost = document.active_element?.closest("#top") is none
    if is_lost { go_to_heading() } else { show_focused_heading() }
  }
}

// Each screen and each suggestion has a heading of its own. The words include any warning.
fn heading_and_its_words() -> (Element?, Text?) {
  (document.query_selector("#{heading_id}"), document.query_selector("main .intro")?.text_content)
}

// A notice hands the focus back without scrolling. That's left alone if she used a mouse. This
// can't be the notice's own handler, which may no longer scroll once the notice has been dismissed.
task follow_the_focus_from_notices {
  loop {
    was_in_notice = document.active_element?.closest(".toast") is not none
    await Window.wait_for(["focusin"])
    if was_in_notice and document.query_selector(":focus-visible") is not none {
      show_focused_heading()
    }
  }
}

// After the browser's Back or Forward, the router scrolls to wherever she had been, and tries again
// at each drawing if the page is now too short. So the page is made long enough until the next
// frame, and then goes back to the heading, before any of that is painted.
pub var is_page_stretched = false

pub action undo_the_routers_scroll() {
  restart if running

  @is_page_stretched = true
  _ = await Window.next_frame()
  @is_page_stretched = false
  show_focused_heading()
}
