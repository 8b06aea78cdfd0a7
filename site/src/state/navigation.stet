// The address says where the listener is, and the trail follows it. So links, shortcuts and the
// browser's own Back and Forward all take the same path.
import router
import storage
import ../rules/place { Place, read_address }
import ../rules/trail { Trail }
import ./focus
import ./listening

live saved = storage.slot("trail", Trail(), area: :session)
var is_first_screen = true

pub live walked = @saved.value

// This is none if the address names nothing in the catalog.
pub live here: Place? = read_address(router.fragment())?.place

// Such an address is no stop on the trail, so the way back from it is to the present stop.
pub live stop_behind = if @here is none { @walked.position } else { @walked.position - 1 }

task follow_address {
  restart on router.fragment()

  if router.arrival == :back_forward { undo_the_routers_scroll() }
  if read_address(router.fragment()) is some(address) {
    @saved.change(it => it.arrive(address.place, address.stop))

    // Replacing the address starts this task again.
    if address.stop != @walked.position {
      return router.replace(address.place.address_at(@walked.position))
    }
  }

  // A screen reader starts at the top of a page that has just loaded, and needs no help.
  if not @is_first_screen { go_to_heading() }
  @is_first_screen = false
}

// After the browser's Back or Forward, the router scrolls to wherever she had been, and tries again
// at each drawing if the page is now too short. So the page is made long enough until the next
// frame, and then goes back to the heading, before any of that is painted.
pub var is_stretched = false

action undo_the_routers_scroll() {
  restart if running

  @is_stretched = true
  _ = await Window.next_frame()
  @is_stretched = false
  focus.show_focused_heading()
}

pub fn go_to(destination: Place) {
  if @here == destination { go_to_heading() } else { router.push(destination.address()) }
}

pub fn go_back() { retrace_to(@stop_behind) }

pub fn go_forward() { retrace_to(@walked.position + 1) }

fn retrace_to(stop: Int) {
  match @walked.stops.get(stop) {
    some(destination) => router.push(destination.address_at(stop))
    none =>
      listening.announce("This is the {if stop < 0 { "start" } else { "end" }} of your trail.")
  }
}

pub fn go_to_heading() { focus.move_to("heading") }
