// The way that she came, in which each stop is a link back to it.
import icons { Icon }
import ../state/focus
import ../state/navigation
import ../words/connections { connection }

// How many stops are listed on each side of the present one.
const reach = 5

pub view TrailPanel() {
  (stops, position) = (navigation.walked.stops, navigation.walked.position)
  first = max(0, position - reach)

  <nav aria-labelledby="trail-heading">
    <h2 id="trail-heading" tabindex="-1">"Your trail"</h2>
    <p id="trail-position" class="muted">"Stop {position + 1} of {stops.size}."</p>
    <div class="row">
      <button disabled={navigation.stop_behind < 0} on.click={navigation.go_back()}>
        <Icon name={icons.arrow_up}/>"Back"
      </button>
      <button disabled={position == stops.size - 1} on.click={navigation.go_forward()}>
        <Icon name={icons.arrow_down}/>"Forward"
      </button>
    </div>
    <ol id="trail" role="list">
      for at in first..min(stops.size, position + reach + 1) {
        <li class.ahead={at > position} class.here={at == position}>
          // The present stop's link doesn't change the address, so it moves the focus itself.
          <a
            href={stops[at].address_at(at)}
            aria-current={if at == position { "step" }}
            on.click={if at == position { focus.go_to_heading() }}
          >
            {stops[at].title()}
          </a>
          if at > 0 and connection(stops[at - 1], stops[at]) is some(how) {
            <div class="muted">{how}</div>
          }
        </li>
      }
    </ol>
    if stops.size == 1 {
      <p class="muted">
        "Each link that you follow adds a stop, so you can always find your way back."
      </p>
    }
  </nav>
}
