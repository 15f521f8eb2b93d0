// Chooses which measured points to keep. No point is ever moved, so unlike a moving average, this
// leaves a cliff as tall and as steep as it was measured.
import ./points { Point, scaled_offset }
import ./stretch { Stretch }
import ./units { Height, Meters, Percent }

// What the filter has to know of the rubric.
pub data FilterRules {
  noise: Height,             // A bump or a dip up to this tall may be an error of measurement.
  gradients: List<Percent>,  // Where each grade of footing begins, going up and going down.
  climbing: Percent,         // Gentler ground isn't climbing.
}

// Drops the points that are off their slope only because they were rounded to the millimeter.
// Otherwise they could break a tie in `without_noise`, and sway a grade. Readings that share a
// distance are all kept.
pub fn without_rounding(points: [Point]) -> List<Point> {
  require points.size >= 2
  claim result.size > 0 and result[result.size - 1] == points[points.size - 1]

  var bends = List<Int>()
  for i in 1..points.size - 1 {
    (before, point, after) = (points[i - 1], points[i], points[i + 1])
    is_pause = point.distance == before.distance or point.distance == after.distance
    if is_pause or scaled_offset(before, after, point).abs() > scaled_tolerance(before, after, 0) {
      bends.push(i)
    }
  }

  simplified(points, bends, 0, _ => [])
}

// Simplifying alone could blend a low cliff into the flats around it, or draw a line through hills
// that are twice as tall as the noise. So the ends of each `protected` stretch are always kept.
pub fn without_noise(points: [Point], noise: Height, protected: [Stretch]) -> List<Point> {
  require points.size >= 2
  claim result.size > 0 and result[result.size - 1] == points[points.size - 1]

  var ends = Set<Meters>()
  for stretch in protected { ends.extend([stretch.from, stretch.to]) }

  var pinned = List<Int>()
  for i in 1..points.size - 1 {
    if ends.has(points[i].distance) { pinned.push(i) }
  }

  simplified(points, pinned, noise, _ => [])
}

// Keeps the points at the distances of `kept`, and splits the lines between them further. A line
// that's near enough to all of its points is still split at those that `hidden_by` picks.
pub fn refined(
  points: [Point],
  kept: [Point],
  noise: Height,
  hidden_by: fn([Point]) -> List<Int>,
) -> List<Point> {
  require points.size >= 2
  claim result.size > 0 and result[result.size - 1] == points[points.size - 1]

  var pinned = List<Int>()
  for i in 1..points.size - 1 {
    if points[i].distance == kept[pinned.size + 1].distance { pinned.push(i) }
  }

  simplified(points, pinned, noise, hidden_by)
}

// The Douglas-Peucker method, with offsets measured vertically: join two kept points with a line,
// and split it at the farthest point until every point is within `noise` of its line. `pinned` has
// the positions of inner points to keep in any case, in order.
fn simplified(
  points: [Point],
  pinned: [Int],
  noise: Height,
  hidden_by: fn([Point]) -> List<Int>,
) -> List<Point> {
  require points.size >= 2
  claim result.size > 0 and result[result.size - 1] == points[points.size - 1]

  var kept: List<Point> = [points[0]], first = 0
  var pending = [points.size - 1] + pinned.reversed()  // Where the lines to come end, nearest last.
  while pending.last() is some(last) {
    invariant kept.size > 0 and kept[kept.size - 1] == points[first]
    invariant (pending.first() else first) == points.size - 1

    var splits = farthest_beyond(points[first..=last], noise)
    if splits.is_empty() and last - first > 1 { splits = hidden_by(points[first..=last]) }
    if splits.is_empty() {
      kept.push(points[last])
      first = last
      _ = pending.pop()
    } else {
      for split in reverse splits { pending.push(first + split) }
    }
  }

  kept
}

// The positions of the points that are farthest from the line between the ends, if that's more than
// `noise`. Choosing just one of a tie would make the answer depend on the route's direction.
fn farthest_beyond(points: [Point], noise: Height) -> List<Int> {
  first = points[0]
  last = points[points.size - 1]
  var farthest = List<Int>(), largest = scaled_tolerance(first, last, noise) + 1
  for i in 1..points.size - 1 {
    offset = scaled_offset(first, last, points[i]).abs()
    if offset > largest {
      largest = offset
      farthest.clear()
    }

    if offset == largest { farthest.push(i) }
  }

  farthest
}

// The largest `scaled_offset` that's ignored. Even with no noise, rounding can put a point off its
// line by a millimeter of elevation and a millimeter of distance.
fn scaled_tolerance(first: Point, last: Point, noise: Height) -> Int {
  run = (last.distance - first.distance).units
  max(noise.units * run, run + (last.elevation - first.elevation).abs().units)
}
