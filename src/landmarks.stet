// Finds the place that a walker can recognize a turnaround by.
import ./stretch { Direction, Stretch }
import ./track { Place }
import ./units { Distance }

// The turnaround is `past` meters beyond this place.
pub data Landmark { name: Text, past: Distance }

// The last pass that's reached in walking a stretch. In a tie, it's that of the first place.
pub fn last_landmark(places: [Place], walked: Stretch, direction: Direction) -> Landmark? {
  claim is_last_landmark(result, places, walked, direction)

  var last: Landmark? = none
  for place in places {
    for pass in place.passes {
      if not (walked.from <= pass <= walked.to) { continue }
      past = if direction is :forward { walked.to - pass } else { pass - walked.from }
      if last is some(other) and other.past <= past { continue }
      last = Landmark { name: place.name, past }
    }
  }

  last
}

pub spec fn is_last_landmark(
  found: Landmark?,
  places: [Place],
  walked: Stretch,
  direction: Direction,
) -> Bool {
  landmark = found else return every place in places, pass in place.passes {
    not (walked.from <= pass <= walked.to)
  }

  at = if direction is :forward { walked.to - landmark.past } else { walked.from + landmark.past }
  walked.from <= at <= walked.to
    and (places.first_where(place => place.passes.any(pass => pass == at)) is some(first)
      and first.name == landmark.name)
    and every place in places, pass in place.passes {
      if direction is :forward {
        not (at < pass <= walked.to)
      } else {
        not (walked.from <= pass < at)
      }
    }
}
