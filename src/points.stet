// Elevation points, and the corners that give them their shape.
part proofs/points

import ./stretch { Stretch }
import ./units { Distance, Elevation, Height }

// `distance` is measured along the trail, from its start.
pub data Point { distance: Distance, elevation: Elevation }

// Points that are each farther along than the one before.
pub type Shape = List<Point> where every i in 1..it.size { it[i - 1].distance < it[i].distance }

pub fn stretch_between(first: Point, last: Point) -> Stretch {
  Stretch { from: first.distance, to: last.distance }
}

// How far `point` is above the line through `first` and `last`, times the distance between those
// two. Both factors are in millimeters, and leaving out the division keeps the answer exact.
pub fn scaled_offset(first: Point, last: Point, point: Point) -> Int {
  run = (last.distance - first.distance).units
  rise = (last.elevation - first.elevation).units
  (point.elevation - first.elevation).units * run - (point.distance - first.distance).units * rise
}

// Whether errors within half of `noise`, on one steady slope, could give these readings. They span
// some distance, and two of them may share one.
pub fn fit_one_slope(readings: [Point], noise: Height) -> Bool {
  // No slope that fits is gentler than that from `low` to `high` with the noise taken off. So that
  // one is tried, and the readings that are farthest below and above it give the next.
  var low = readings[0], high = readings[readings.size - 1]
  while low.distance < high.distance {
    run = (high.distance - low.distance).units
    rise = (high.elevation - low.elevation - noise).units
    offsets = readings.map(point => point.elevation.units * run - point.distance.units * rise)
    lowest = offsets.find_min_by(offset => offset) else panic("there are readings")
    highest = offsets.find_max_by(offset => offset) else panic("there are readings")
    if offsets[highest] - offsets[lowest] <= noise.units * run { return true }

    low = readings[lowest]
    high = readings[highest]
  }

  false  // These two would need a gentler slope.
}

// The points that are on a stretch, or at its ends, are those from the first position up to the
// second.
pub fn within(points: [Point], stretch: Stretch) -> (Int, Int) {
  (
    points.partition_point(point => point.distance < stretch.from),
    points.partition_point(point => point.distance <= stretch.to),
  )
}

// Keeps the two ends, and each point where the slope changes.
pub fn corners(points: [Point]) -> List<Point> {
  claim result == corners_of(points)

  var kept = List<Point>()
  for point in points {
    if kept.size >= 2 and scaled_offset(kept[kept.size - 2], point, kept[kept.size - 1]) == 0 {
      _ = kept.pop()
    }

    kept.push(point)
  }

  kept
}

pub spec fn is_in_line(a: Point, b: Point, c: Point) -> Bool {
  (b.elevation - a.elevation).units * (c.distance - a.distance).units
    == (c.elevation - a.elevation).units * (b.distance - a.distance).units
}

// `added` lies on the straight slope from `from` to `to`.
pub spec fn is_on_slope(from: Point, added: Point, to: Point) -> Bool {
  from.distance < added.distance < to.distance and is_in_line(from, added, to)
}

pub spec fn corners_of(points: [Point]) -> [Point] {
  claim if points.size > 0 {
    result.size > 0 and result[result.size - 1] == points[points.size - 1]
  }

  last = points.last() else return []
  with_corner(corners_of(points[..points.size - 1]), last)
}

spec fn with_corner(kept: [Point], next: Point) -> [Point] {
  if kept.size >= 2 and is_in_line(kept[kept.size - 2], kept[kept.size - 1], next) {
    kept[..kept.size - 1] + [next]
  } else {
    kept + [next]
  }
}
