// Four searches find the ground that the filter mustn't flatten, and each gives a list of `Steep`.
// They differ in what shows that the ground is real, and not errors in the readings:
// - `surely_steep_ground`, here: it's still steep with the noise taken off its height. This alone
//   is proved to miss nothing, and the others are for ground that's too low for it.
// - `unbroken_steps`, in steps.stet: it's steep throughout, and stands out from the average slope
//   on each side, however rough that is.
// - `broken_steps`, in steps.stet: it stands out in the same way, but has ledges in it.
// - `graded_drops`, in drops.stet: it has straight ground on each side, whatever lies beyond. Only
//   this one sees both readings of a pause.
import ./incline { scale, surplus }
import ./points { Point, Shape, farther_along, stretch_between }
import ./stretch { Direction, Stretch }
import ./units { Height, Percent }

// Ground that reaches `gradient` as a whole, including any ledge or bench in it.
pub data Steep { stretch: Stretch, gradient: Percent, uphill: Direction }

// Ground that's surely steeper than this is the side of a hill that's taller than the noise.
pub const level: Percent = 0

pub fn surely_steep_ground(points: Shape, noise: Height, gradients: [Percent]) -> List<Steep> {
  claim every gradient in gradients, uphill: Direction {
    misses_nothing(result, points, noise, gradient, uphill)
  }

  claim every steep in result { ends_at_points(steep.stretch, points) }

  var found = List<Steep>()
  for gradient in gradients {
    found.append(steeper_than(gradient, :forward, points, noise))
    found.append(steeper_than(gradient, :backward, points, noise))
  }

  found
}

fn steeper_than(gradient: Percent, uphill: Direction, points: Shape, noise: Height) -> List<Steep> {
  claim misses_nothing(result, points, noise, gradient, uphill)
  claim every steep in result { ends_at_points(steep.stretch, points) }

  proof farther_along(points)

  steep_rises(gradient, uphill, points, noise).map(((first, last)) => Steep {
    stretch: stretch_between(points[first], points[last]),
    gradient,
    uphill,
  })
}

// The positions of the first and last points of each rise that's surely steeper than `gradient`.
pub fn steep_rises(
  gradient: Percent,
  uphill: Direction,
  points: [Point],
  noise: Height,
) -> List<(Int, Int)> {
  rises(tilted(points, gradient, uphill), noise.units * scale)
}

// Like `steep_rises`, but it's enough to be exactly at the gradient once the noise is taken off.
pub fn rises_reaching(
  gradient: Percent,
  uphill: Direction,
  points: [Point],
  noise: Height,
) -> List<Stretch> {
  rises(tilted(points, gradient, uphill), max(noise.units * scale - 1, 0))
    .map(((first, last)) => stretch_between(points[first], points[last]))
    .filter(rise => rise.length() > 0)
}

// Tilted by the gradient, the profile rises only where it's steeper than that.
fn tilted(points: [Point], gradient: Percent, uphill: Direction) -> List<i128> {
  points.map(point => surplus(uphill.gain(point.elevation), point.distance, gradient))
}

// Where each rise of more than `margin` begins and ends. A dip of up to `margin` doesn't end one. A
// tie goes to the shorter rise at both ends, so the answer doesn't depend on the route's direction.
fn rises(heights: [i128], margin: Int) -> List<(Int, Int)> {
  require margin >= 0
  claim every (first, last) in result { 0 <= first < last < heights.size }
  claim every end in 0..heights.size, start in 0..end {
    if heights[end] - heights[start] > margin {
      any (first, last) in result { first < end and start < last }
    }
  }

  var found = List<(Int, Int)>(), bottom = 0, top: Int? = none
  for i, height in heights {
    invariant every (first, last) in found { 0 <= first < last < i }
    invariant if top is some(highest) { 0 <= bottom < highest < i } else { 0 <= bottom <= i }

    spec settled = top else if found.size > 0 { found[found.size - 1].1 } else { 0 }

    // Each rise so far shares ground with one that's been found, or with the one that's under way.
    invariant every end in 0..i, start in 0..end {
      if heights[end] - heights[start] > margin {
        (any (first, last) in found { first < end and start < last })
          or (top is some(highest) and bottom < end and start < highest)
      }
    }

    // No new rise is hidden in the ground since the last top.
    invariant if top is some(highest) {
      every k in highest..i { 0 <= heights[highest] - heights[k] <= margin }
    } else {
      every k in settled..i { heights[bottom] <= heights[k] }
    }

    if top is some(highest) {
      if height > heights[highest] {
        top = i
      } else if heights[highest] - height > margin {
        found.push((bottom, highest))
        bottom = i
        top = none
      }
    } else if height <= heights[bottom] {
      bottom = i
    } else if height - heights[bottom] > margin {
      top = i
    }
  }

  if top is some(highest) { found.push((bottom, highest)) }
  found
}

expect rises([0, 0, 5, 2, 9, 9, 5, 9], 3) == [(1, 4), (6, 7)]
expect rises([0, 3, 0, 3], 3) == []

// With the noise taken off the height between them, `first` and `last` are still on ground that's
// steeper than `gradient`. Heights and lengths are in millimeters, and 100% is 100,000 units.
pub spec fn is_surely_steep(
  first: Point,
  last: Point,
  noise: Height,
  gradient: Percent,
  uphill: Direction,
) -> Bool {
  rise = last.elevation.units - first.elevation.units
  height = if uphill is :forward { rise } else { -rise }
  run = last.distance.units - first.distance.units
  run > 0 and (height - noise.units) * 100_000 > gradient.units * run
}

// Between any two points that are surely steep, some of the ground has been found.
pub spec fn misses_nothing(
  found: [Steep],
  points: [Point],
  noise: Height,
  gradient: Percent,
  uphill: Direction,
) -> Bool {
  every first in points, last in points {
    if is_surely_steep(first, last, noise, gradient, uphill) {
      any steep in found {
        steep.gradient == gradient
          and steep.uphill == uphill
          and max(steep.stretch.from, first.distance) < min(steep.stretch.to, last.distance)
      }
    }
  }
}

pub spec fn ends_at_points(stretch: Stretch, points: [Point]) -> Bool {
  (any point in points { point.distance == stretch.from })
    and any point in points { point.distance == stretch.to }
}
