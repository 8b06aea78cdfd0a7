// The places that a listener has been, in order, and where among them she is now.
import json { Json }
import ./place { Place }

pub type Trail { pub readonly stops: List<Place>, pub readonly position: Int }
  claim 0 <= @position < @stops.size

pub Trail is Json

pub fn Trail.new() -> Trail { Trail { stops: [:next], position: 0 } }

pub fn Trail.here(self) -> Place { @stops[@position] }

// An address that names one of the trail's stops retraces it, and any other goes on from here.
pub fn Trail.arrive(edit self, place: Place, stop: Int?) {
  claim @here() == place

  // The way by which she came is never lost.
  claim every at in 0..=old @position { @stops.get(at) == (old @stops).get(at) }

  // Retracing leaves every stop in place, so she can go forward again.
  claim if stop is some(at) and (old @stops).get(at) == place {
    @position == at and @stops == old @stops
  }

  // After a link to somewhere else, one step back is where she was.
  claim if stop is none and place != (old self).here() { @position == old @position + 1 }

  // A link to where she already is doesn't cost her the way forward.
  claim if place == (old self).here() { @stops == old @stops }

  if stop is some(at) and @stops.get(at) == place {
    @position = at
  } else if place != @here() {
    @stops.truncate(@position + 1)
    @stops.push(place)
    @position += 1
  }
}

test "going on from an earlier stop replaces the ones after it" {
  var trail = Trail()
  trail.arrive(:shelves, none)
  trail.arrive(:book(:low_tide), none)
  trail.arrive(:shelves, 1)
  trail.arrive(:history, none)
  expect trail.stops == [:next, :shelves, :history]
}

test "a link to where she is adds no stop, and someone else's stop number is ignored" {
  var trail = Trail()
  trail.arrive(:next, none)
  trail.arrive(:history, each(-1, 0, 7))
  expect trail.stops == [:next, :history] and trail.position == 1
}
