// Chooses which measured points to keep. No point is ever moved, so unlike a moving average, this
// leaves a cliff as tall and as steep as it was measured.
import ./points { Point, scaled_offset }
import ./steep { Steep }
import ./units { Height, Percent }

// What the filter has to know of the rubric.
pub data FilterRules {
  noise: Height,             // A bump or a dip up to this tall may be an error of measurement.
  gradients: List<Percent>,  // Where each grade of footing begins, going up and going down.
  climbing: Percent,         // Gentler ground isn't climbing.
}

// Drops the points that are off their slope only because they were rounded to the millimeter.
// Otherwise they could break a tie in `without_noise`, and sway a grade. Readings that share a
// distance are all kept.
pub fn without_rounding(points: [Point]) -> List<Point> {
  require points.size >= 2
  claim result.size > 0 and result[result.size - 1] == points[points.size - 1]

  var bends = List<Int>()
  for i in 1..points.size - 1 {
    (before, point, after) = (points[i - 1], points[i], points[i + 1])
    is_pause = point.distance == before.distance or point.distance == after.distance
    if is_pause or scaled_offset(before, after, point).abs() > scaled_tolerance(before, after, 0) {
      bends.push(i)
    }
  }

  simplified(points, bends, 0, _ => [])
}

// The route's ends, and the points at which some steep ground ends. Simplifying without these could
// blend a low cliff into the flats around it, or draw a line through hills that are twice as tall
// as the noise.
pub fn anchors_of(points: [Point], steep: [Steep]) -> List<Point> {
  var ends = Set.of([points[0].distance, points[points.size - 1].distance])
  for ground in steep { ends.extend([ground.stretch.from, ground.stretch.to]) }
  points.filter(point => ends.has(point.distance))
}

// Keeps the points at the distances of `anchors`, which run from end to end, and splits the lines
// between them until each is within `noise` of its points. Such a line is still split at the points
// that `hidden_by` picks.
pub fn without_noise(
  points: [Point],
  anchors: [Point],
  noise: Height,
  hidden_by: fn([Point]) -> List<Int>,
) -> List<Point> {
  require points.size >= 2
  claim result.size > 0 and result[result.size - 1] == points[points.size - 1]

  var pinned = List<Int>()
  for i in 1..points.size - 1 {
    if points[i].distance == anchors[pinned.size + 1].distance { pinned.push(i) }
  }

  simplified(points, pinned, noise, hidden_by)
}

// The Douglas-Peucker method, with offsets measured vertically: join two kept points with a line,
// and split it at the farthest point until every point is within `noise` of its line. `pinned` has
// the positions of inner points to keep in any case, in order.
fn simplified(
  points: [Point],
  pinned: [Int],
  noise: Height,
  hidden_by: fn([Point]) -> List<Int>,
) -> List<Point> {
  require points.size >= 2
  claim result.size > 0 and result[result.size - 1] == points[points.size - 1]

  var kept: List<Point> = [points[0]], first = 0
  var pending = [points.size - 1] + pinned.reversed()  // Where the lines to come end, nearest last.
  while pending.last() is some(last) {
    invariant kept.size > 0 and kept[kept.size - 1] == points[first]
    invariant (pending.first() else first) == points.size - 1

    var splits = farthest_beyond(points[first..=last], noise)
    if splits.is_empty() and last - first > 1 { splits = hidden_by(points[first..=last]) }
    if splits.is_empty() {
      kept.push(points[last])
      first = last
      _ = pending.pop()
    } else {
      for split in reverse splits { pending.push(first + split) }
    }
  }

  kept
}

// The positions of the points that are farthest from the line between the ends, if that's more than
// `noise`. Choosing just one of a tie would make the answer depend on the route's direction.
fn farthest_beyond(points: [Point], noise: Height) -> List<Int> {
  first = points[0]
  last = points[points.size - 1]
  var farthest = List<Int>(), largest = scaled_tolerance(first, last, noise) + 1
  for i in 1..points.size - 1 {
    offset = scaled_offset(first, last, points[i]).abs()
    if offset > largest {
      largest = offset
      farthest.clear()
    }

    if offset == largest { farthest.push(i) }
  }

  farthest
}

// The largest `scaled_offset` that's ignored. Even with no noise, rounding can put a point off its
// line by a millimeter of elevation and a millimeter of distance.
fn scaled_tolerance(first: Point, last: Point, noise: Height) -> Int {
  run = (last.distance - first.distance).units
  max(noise.units * run, run + (last.elevation - first.elevation).abs().units)
}
