// Rounds the distances that the text report prints. A result isn't a Distance, since the longest
// route can round up past that type's limit.
part proofs/rounding

import ./assessment { SectionGrades, assess }
import ./course { Course, longer_trip_is_never_easier }
import ./stretch { Direction, Stretch, is_tiled }
import ./turnaround {
  Limits, Turnaround, farthest_turnaround, first_part, is_within, nothing_farther_is_allowed,
}
import ./units { Distance, Meters }

// Distances are printed as multiples of this.
pub type Precision = Meters where 0.001 <= it <= 1000

// Every distance is a whole number of millimeters, so this changes none.
pub const exact: Precision = 0.001

// A half goes up.
pub fn nearest(distance: Distance, precision: Precision) -> Meters {
  claim is_rounded(result, distance, precision)
  claim -precision < (result - distance) * 2 <= precision

  precision * (distance.units * 2 + precision.units).floor_div(precision.units * 2)
}

// Lengths that were each rounded by themselves wouldn't add up to the route's, so this is the gap
// between the section's rounded ends.
pub fn rounded_length(section: Stretch, precision: Precision) -> Meters {
  claim is_rounded(result, section.to - section.from, precision) and result >= 0

  nearest(section.to, precision) - nearest(section.from, precision)
}

// Ends that would meet are rounded outward, so that a short dangerous stretch doesn't vanish.
pub fn rounded_ends(stretch: Stretch, precision: Precision) -> (Meters, Meters) {
  claim is_rounded(result.0, stretch.from, precision)
    and is_rounded(result.1, stretch.to, precision)
  claim if stretch.from < stretch.to { max(result.0, stretch.from) < min(result.1, stretch.to) }

  (from, to) = (nearest(stretch.from, precision), nearest(stretch.to, precision))
  if from < to { (from, to) } else { (down(stretch.from, precision), up(stretch.to, precision)) }
}

// The three ways that a walker is told where to turn back.
pub data RoundedTurnaround { distance: Meters, mark: Meters, past_landmark: Meters? }

// A step beyond a turnaround is over the walker's limits, so each figure is rounded toward their
// trailhead, and not to the nearest.
pub fn rounded_turnaround(
  turnaround: Turnaround,
  direction: Direction,
  precision: Precision,
) -> RoundedTurnaround {
  claim is_rounded(result.distance, turnaround.distance, precision)
  claim 0 <= result.distance <= turnaround.distance
  claim is_rounded(result.mark, turnaround.position, precision)
  claim if direction is :forward {
    0 <= result.mark <= turnaround.position
  } else {
    result.mark >= turnaround.position
  }

  claim if turnaround.landmark is some(landmark) {
    result.past_landmark is some(past)
      and is_rounded(past, landmark.past, precision)
      and 0 <= past <= landmark.past
  } else {
    result.past_landmark is none
  }

  RoundedTurnaround {
    distance: down(turnaround.distance, precision),
    mark: match direction {
      :forward => down(turnaround.position, precision)
      :backward => up(turnaround.position, precision)
    },
    past_landmark: turnaround.landmark.map(landmark => down(landmark.past, precision)),
  }
}

fn down(distance: Distance, precision: Precision) -> Meters {
  claim is_rounded(result, distance, precision) and 0 <= result <= distance

  precision * distance.units.floor_div(precision.units)
}

fn up(distance: Distance, precision: Precision) -> Meters {
  claim is_rounded(result, distance, precision) and result >= distance

  precision * distance.units.ceil_div(precision.units)
}

// What's printed is a multiple of the precision, and is off by less than that.
spec fn is_rounded(printed: Meters, distance: Meters, precision: Precision) -> Bool {
  printed.units % precision.units == 0 and -precision < printed - distance < precision
}
