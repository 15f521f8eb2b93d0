// A route's elevation profile, with small errors filtered out.
import ./points { Point, corners, is_on_slope, same_corners, scaled_offset }
import ./units { Distance, Height, meters_text }

// The ground runs straight from each corner to the next.
pub type Profile { pub readonly corners: List<Point> }
  claim @corners.size >= 2 and @corners[0].distance == 0
  claim every i in 1..@corners.size { @corners[i - 1].distance < @corners[i].distance }

pub type ProfileError = no_length | not_from_zero | out_of_order(Distance) | vertical(Distance)

ProfileError is Shown {
  fn text(self) -> Text {
    match self {
      :no_length => "a route needs points at two different distances"
      :not_from_zero => "the first point has to be at distance 0"
      :out_of_order(at) => "the point at {meters_text(at)} comes after a farther one"
      :vertical(at) => "the points at {meters_text(at)} differ in elevation by more than the noise"
    }
  }
}

// Filters measured points. A bump or a dip of up to `noise` is taken as an error of measurement.
pub fn Profile.new(points: [Point], noise: Height) -> Profile fails ProfileError {
  for i in 1..points.size {
    if points[i].distance < points[i - 1].distance { fail :out_of_order(points[i].distance) }
  }

  Profile.from_corners(corners(points), noise)
}

// Adding a point along an unchanged slope gives the very same profile. Grading sees nothing of the
// points but their profile, so it gives the same grades too.
pub proof fn added_point_changes_nothing(
  points: [Point],
  at: Int,
  added: Point,
  denser: [Point],
  noise: Height,
) {
  require 0 < at < points.size, is_on_slope(points[at - 1], added, points[at])
  require denser == points[..at] + [added] + points[at..]
  claim if Profile.new(points, noise) returns profile { Profile.new(denser, noise) == profile }

  same_corners(points, at, added)
}

// The filter sees only corners, so more points along a slope can't sway it.
fn Profile.from_corners(measured: [Point], noise: Height) -> Profile fails ProfileError {
  if measured.size < 2 { fail :no_length }
  if measured[0].distance != 0 { fail :not_from_zero }
  if measured[measured.size - 1].distance == 0 { fail :no_length }

  kept = corners(without_noise(measured, noise))
  for i in 1..kept.size {
    if kept[i].distance <= kept[i - 1].distance { fail :vertical(kept[i].distance) }
  }

  Profile { corners: kept }
}

pub fn Profile.length(self) -> Distance { @corners[@corners.size - 1].distance }

// The Douglas-Peucker method, with offsets measured vertically: join the ends with a line, and
// split it at the farthest point until every point is within `noise` of its line. Unlike a moving
// average, this leaves a cliff as tall and as steep as it was measured.
fn without_noise(points: [Point], noise: Height) -> List<Point> {
  var kept: List<Point> = [points[0]], first = 0
  var pending: List<Int> = [points.size - 1]  // Where the remaining lines end, the nearest last.
  while pending.last() is some(last) {
    splits = farthest_beyond(points[first..=last], noise)
    if splits.is_empty() {
      kept.push(points[last])
      first = last
      _ = pending.pop()
    } else {
      for split in reverse splits { pending.push(first + split) }
    }
  }

  kept
}

// The positions of the points that are farthest from the line between the ends, if that's more than
// `noise`. Choosing just one of a tie would make the answer depend on the route's direction.
fn farthest_beyond(points: [Point], noise: Height) -> List<Int> {
  first = points[0]
  last = points[points.size - 1]
  var farthest = List<Int>(), largest = noise.units * (last.distance - first.distance).units + 1
  for i in 1..points.size - 1 {
    offset = scaled_offset(first, last, points[i]).abs()
    if offset > largest {
      largest = offset
      farthest.clear()
    }

    if offset == largest { farthest.push(i) }
  }

  farthest
}
