// Rounds the distances that the text report prints. A result isn't a Distance, since the longest
// route can round up past that type's limit.
import ./stretch { Direction, Stretch }
import ./turnaround { Turnaround }
import ./units { Distance, Meters }

// Distances are printed as multiples of this.
pub type Precision = Meters where 0.001 <= it <= 1000

// Every distance is a whole number of millimeters, so this changes none.
pub const exact: Precision = 0.001

// A half goes up.
pub fn nearest(distance: Distance, precision: Precision) -> Meters {
  precision * (distance.units * 2 + precision.units).floor_div(precision.units * 2)
}

// Lengths that were each rounded by themselves wouldn't add up to the route's, so this is the gap
// between the section's rounded ends.
pub fn rounded_length(section: Stretch, precision: Precision) -> Meters {
  nearest(section.to, precision) - nearest(section.from, precision)
}

// Ends that would meet are rounded outward, so that a short dangerous stretch doesn't vanish.
pub fn rounded_ends(stretch: Stretch, precision: Precision) -> (Meters, Meters) {
  (from, to) = (nearest(stretch.from, precision), nearest(stretch.to, precision))
  if from < to { (from, to) } else { (down(stretch.from, precision), up(stretch.to, precision)) }
}

// The three ways that a walker is told where to turn back.
pub data RoundedTurnaround { distance: Meters, mark: Meters, past_landmark: Meters? }

// A step beyond a turnaround is over the walker's limits, so each figure is rounded toward their
// trailhead, and not to the nearest.
pub fn rounded_turnaround(
  turnaround: Turnaround,
  direction: Direction,
  precision: Precision,
) -> RoundedTurnaround {
  RoundedTurnaround {
    distance: down(turnaround.distance, precision),
    mark: match direction {
      :forward => down(turnaround.position, precision)
      :backward => up(turnaround.position, precision)
    },
    past_landmark: turnaround.landmark.map(landmark => down(landmark.past, precision)),
  }
}

fn down(distance: Distance, precision: Precision) -> Meters {
  precision * distance.units.floor_div(precision.units)
}

fn up(distance: Distance, precision: Precision) -> Meters {
  precision * distance.units.ceil_div(precision.units)
}
