// The address says where the listener is, and the trail follows it. So links, shortcuts and the
// browser's own Back and Forward all take the same path.
import router
import storage
import ../rules/place { Place, read_address }
import ../rules/trail { Trail }
import ./focus
import ./listening

live saved = storage.slot("trail", Trail(), area: :session)
var is_first_screen = true

pub live walked = @saved.value

// This is none if the address names nothing in the catalog.
pub live here: Place? = read_address(router.fragment())?.place

// Such an address is no stop on the trail, so the way back from it is to the present stop.
pub live stop_behind = if @here is none { @walked.position } else { @walked.position - 1 }

task follow_address {
  restart on router.fragment()

  if router.arrival == :back_forward { focus.undo_the_routers_scroll() }
  if read_address(router.fragment()) is some(address) {
    @saved.change(it => it.arrive(address.place, address.stop))

    // Replacing the address starts this task again.
    if address.stop != @walked.position {
      return router.replace(address.place.address_at(@walked.position))
    }
  }

  // A screen reader starts at the top of a page that has just loaded, and needs no help.
  if not @is_first_screen { focus.go_to_heading() }
  @is_first_screen = false
}

pub fn go_to(destination: Place) {
  if @here == destination { focus.go_to_heading() } else { router.push(destination.address()) }
}

pub fn go_back() { retrace_to(@stop_behind) }

pub fn go_forward() { retrace_to(@walked.position + 1) }

fn retrace_to(stop: Int) {
  match @walked.stops.get(stop) {
    some(destination) => router.push(destination.address_at(stop))
    none =>
      listening.announce("This is the {if stop < 0 { "start" } else { "end" }} of your trail.")
  }
}
