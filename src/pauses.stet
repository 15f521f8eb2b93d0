// A receiver that stands still gives several readings for one distance. The first and the last of
// such a pause become one point. That's their mean, unless a hill, steep ground or a drop ends at
// one of them, which a mean would lower.
import ./drops { Drop }
import ./filter { FilterRules, without_rounding }
import ./incline { steepness }
import ./points { Point, Shape, within }
import ./steep { level, steep_rises }
import ./stretch { Direction }
import ./units { Distance, Height }

// Where the first pause is whose readings are too far apart to be of one spot.
pub fn first_vertical(readings: [Point], noise: Height) -> Distance? {
  for i in 1..readings.size {
    (first, last) = (readings[i - 1], readings[i])
    if first.distance == last.distance and (last.elevation - first.elevation).abs() > noise {
      return first.distance
    }
  }

  none
}

// A route's readings, before and after their pauses are merged.
pub type Survey {
  pub readonly readings: List<Point>,
  pub readonly shape: Shape,
  sure_ends: Set<Point>,  // The readings at which a hill or surely steep ground ends.
}

pub fn Survey.new(take readings: List<Point>, rules: FilterRules) -> Survey {
  claim result.readings == old readings
  claim if result.readings.last() is some(end) {
    result.shape.size > 0 and result.shape[result.shape.size - 1].distance == end.distance
  }

  // The search for these takes time, and only a pause needs them.
  sure_ends = if has_pause(readings) { sure_ends_of(readings, rules) } else { Set<Point>() }

  // What's merged may be off its own slope only by rounding.
  shape = without_rounding(without_pauses(readings, sure_ends, Set()))
  Survey { readings, shape, sure_ends }
}

// Merges the pauses again, now that the drops are known. `rough` is the profile so far.
pub fn Survey.merged_for(self, drops: [Drop], rough: [Point], rules: FilterRules) -> List<Point> {
  claim if @readings.size > 0 {
    result.size > 0 and result[result.size - 1].distance == @readings[@readings.size - 1].distance
  }

  without_pauses(@readings, @sure_ends, free_ends(drops, rough, rules))
}

fn without_pauses(points: [Point], sure_ends: Set<Point>, drop_ends: Set<Point>) -> List<Point> {
  claim if points.size > 0 {
    result.size > 0 and result[result.size - 1].distance == points[points.size - 1].distance
  }

  points.chunks_by(point => point.distance).map(readings => {
    (first, last) = (readings[0], readings[readings.size - 1])
    if first == last { return first }

    // A drop has its footing whichever reading is kept, so it gives way to the others.
    ends = if sure_ends.has(first) or sure_ends.has(last) { sure_ends } else { drop_ends }
    if ends.has(first) != ends.has(last) {
      if ends.has(first) { first } else { last }
    } else {
      Point { ..first, elevation: (first.elevation + last.elevation).div(2, :half_even) }
    }
  })
}

fn has_pause(readings: [Point]) -> Bool {
  for i in 1..readings.size {
    if readings[i - 1].distance == readings[i].distance { return true }
  }

  false
}

fn sure_ends_of(readings: [Point], rules: FilterRules) -> Set<Point> {
  var ends = Set<Point>()
  for gradient in [level] + rules.gradients {
    for uphill in Direction.all {
      for (first, last) in steep_rises(gradient, uphill, readings, rules.noise) {
        ends.extend([readings[first], readings[last]])
      }
    }
  }

  ends
}

// The readings at the drops' ends that may stand for their pauses. Making a drop taller makes the
// line beside it lower, and that mustn't take one of the `rough` lines below one of the gradients.
fn free_ends(drops: [Drop], rough: [Point], rules: FilterRules) -> Set<Point> {
  FilterRules { noise, gradients, .. } = rules
  var ends = Set<Point>()
  for drop in drops {
    (from, to) = within(rough, drop.stretch())
    lowers_line_before = from > 0
      and rough[from].distance == drop.first.distance
      and steepness(rough[from - 1], drop.first, noise, gradients)
        < steepness(rough[from - 1], rough[from], noise, gradients)
    lowers_line_after = to < rough.size
      and rough[to - 1].distance == drop.last.distance
      and steepness(drop.last, rough[to], noise, gradients)
        < steepness(rough[to - 1], rough[to], noise, gradients)

    if not lowers_line_before { ends.add(drop.first) }
    if not lowers_line_after { ends.add(drop.last) }
  }

  ends
}
