// Finds the place that a walker can recognize a turnaround by.
import ./stretch { Direction, Stretch }
import ./track { Place }
import ./units { Distance, Meters }

// The turnaround is `past` meters beyond this place.
pub data Landmark { name: Text, past: Distance }

// The last pass that's reached in walking a stretch. In a tie, it's that of the first place.
pub fn last_landmark(places: [Place], walked: Stretch, direction: Direction) -> Landmark? {
  claim is_last_landmark(result, places, walked, direction)

  var last: Landmark? = none
  for place in places {
    past = distance_past(place.passes, walked, direction) else continue
    if last is some(other) and other.past <= past { continue }
    last = Landmark { name: place.name, past }
  }

  last
}

// How far a walk goes on after the last of these passes that it reaches.
fn distance_past(passes: [Distance], walked: Stretch, direction: Direction) -> Distance? {
  claim is_least_past(result, passes, walked, direction)

  var least: Distance? = none
  for pass in passes {
    if not (walked.from <= pass <= walked.to) { continue }
    past = if direction is :forward { walked.to - pass } else { pass - walked.from }
    least = min(past, least else past)
  }

  least
}

// How far a walk goes on after a pass. That's negative if it stops short.
pub spec fn left_after(pass: Meters, walked: Stretch, direction: Direction) -> Meters {
  if direction is :forward { walked.to - pass } else { pass - walked.from }
}

// The walk goes on for at least this far after each of the passes that it reaches. With none, it
// reaches none.
spec fn all_leave(
  least: Meters?,
  passes: [Distance],
  walked: Stretch,
  direction: Direction,
) -> Bool {
  every pass in passes {
    if walked.from <= pass <= walked.to {
      least is some(meters) and meters <= left_after(pass, walked, direction)
    }
  }
}

spec fn is_least_past(
  found: Distance?,
  passes: [Distance],
  walked: Stretch,
  direction: Direction,
) -> Bool {
  past = found else return all_leave(none, passes, walked, direction)
  all_leave(past, passes, walked, direction) and any pass in passes {
    walked.from <= pass <= walked.to and left_after(pass, walked, direction) == past
  }
}

pub spec fn is_last_landmark(
  found: Landmark?,
  places: [Place],
  walked: Stretch,
  direction: Direction,
) -> Bool {
  landmark = found
    else return every place in places { all_leave(none, place.passes, walked, direction) }

  (every place in places { all_leave(landmark.past, place.passes, walked, direction) })
    and any at in 0..places.size {
      places[at].name == landmark.name
        and is_least_past(landmark.past, places[at].passes, walked, direction)
        and every i in 0..at {
          all_leave(landmark.past + 0.001, places[i].passes, walked, direction)
        }
    }
}
