// Finds steep steps that are too low to be surely steep, but stand out from the ground beside them.
import ./drops { Drop, is_clear_of_noise }
import ./incline { is_steep, is_steep_without_noise, reaches, uphill_between }
import ./points { Point, Shape, within }
import ./steep { Steep, ends_at_points, level, steep_rises }
import ./stretch { Direction, Stretch }
import ./taut { steeper_parts }
import ./units { Height, Meters, Percent }

// The slope on each side of a step is taken over this many times the step's length. Farther ground
// would pass off the errors on any short hillside as steps, and nearer ground says too little.
const reach = 5

// A step is an unbroken rise or fall of more than `noise`, which reaches one of `gradients`.
pub fn steps(points: Shape, noise: Height, gradients: [Percent]) -> List<Stretch> {
  var found = List<Stretch>()
  for gradient in gradients {
    var first = 0
    for last in 1..points.size {
      (from, to) = (points[last - 1], points[last])
      uphill = uphill_between(from, to)
      if reaches(from, to, gradient, uphill) {
        if points.get(last + 1) is some(next) and reaches(to, next, gradient, uphill) { continue }
        if stands_out(points, first, last, noise) {
          found.push(Stretch { from: points[first].distance, to: to.distance })
        }
      }

      first = last
    }
  }

  found
}

// Finds the drops and rises that are like steps, except that ledges or gentler ground break them.
// Trying each pair of points would be quadratic, and would pick out the worst errors on any short
// hillside. So the ones that are tried are those that a taut string finds.
pub fn broken_steps(points: Shape, noise: Height, gradients: [Percent]) -> List<Steep> {
  claim every step in result { ends_at_points(step.stretch, points) }

  var found = List<Steep>()
  for uphill in Direction.all {
    parts = steep_rises(level, uphill, points, noise).flat_map(((start, end)) => {
      steeper_parts(points[start..=end], uphill, noise).map(((a, b)) => (start + a, start + b))
    })

    for gradient in gradients {
      for (first, last) in steps_among(parts, points, noise, gradient, uphill) {
        // One that's unbroken is left to `steps`.
        if steep_starts(points[first..=last], gradient, uphill).size == last - first { continue }
        stretch = Stretch { from: points[first].distance, to: points[last].distance }
        found.push(Steep { stretch, gradient, uphill })
      }
    }
  }

  found
}

// The first and last points of each step that `parts` have at this gradient. Where one step has
// others within it, it takes their place.
fn steps_among(
  parts: [(Int, Int)],
  points: [Point],
  noise: Height,
  gradient: Percent,
  uphill: Direction,
) -> List<(Int, Int)> {
  starts = steep_starts(points, gradient, uphill)
  var found = List<(Int, Int)>(), surely_steep_to = 0
  for (start, end) in parts {
    // Surely steep ground has its footing already, and the benches around it may be long.
    if is_steep_without_noise(points[start], points[end], noise, gradient) { surely_steep_to = end }
    if start < surely_steep_to { continue }

    steep = starts[starts.partition_point(i => i < start)..starts.partition_point(i => i < end)]
    if steep.is_empty() { continue }

    // Gentler ground at a part's ends is left out, unless there's no step without it. At an end of
    // the route it's always left out, since there's no side to show that it belongs to the step.
    (first, last) = (steep[0], steep[steep.size - 1] + 1)
    has_step = found.last() is some((_, inner_end)) and inner_end > start
    has_sides = start > 0 and end < points.size - 1
    if is_step(points, first, last, noise, gradient) {
      while found.last() is some((_, inner_end)) and inner_end > start { _ = found.pop() }
      found.push((first, last))
    } else if has_sides and not has_step and is_step(points, start, end, noise, gradient) {
      found.push((start, end))
    }
  }

  found
}

// Gives each drop the footing of the gradients that it reaches. Its ends are among `points`, and
// `shape` is what was searched for surely steep ground.
pub fn steps_of(
  drops: [Drop],
  points: [Point],
  shape: Shape,
  noise: Height,
  gradients: [Percent],
) -> List<Steep> {
  steepest_first = gradients.sorted().reversed()
  var found = List<Steep>()
  for drop in drops {
    whole = drop.stretch()
    (start, end) = within(points, whole)
    (from, to) = within(shape, whole)
    for gradient in steepest_first {
      if not is_steep(drop.first, drop.last, noise, gradient, drop.uphill) { continue }

      // Surely steep ground has its footing already, and the benches around it may be long.
      if not steep_rises(gradient, drop.uphill, shape[from..to], noise).is_empty() { break }

      stretch = steep_part(points, start, end, noise, gradient, drop.uphill) else whole
      found.push(Steep { stretch, gradient, uphill: drop.uphill })
      if stretch == whole { break }  // A gentler gradient could add nothing.
    }
  }

  found
}

// The drop in `points[start..end]` without the gentler ground at its ends, if it's still a step
// then.
fn steep_part(
  points: [Point],
  start: Int,
  end: Int,
  noise: Height,
  gradient: Percent,
  uphill: Direction,
) -> Stretch? {
  steep = steep_starts(points[start..end], gradient, uphill)
  (first, last) = (start + (try steep.first()), start + (try steep.last()) + 1)
  (from, to) = (points[first], points[last])
  is_still_step = is_steep(from, to, noise, gradient, uphill)
    and (is_clear_of_noise(from, to, noise) or stands_out(points, first, last, noise))
  if is_still_step { Stretch { from: from.distance, to: to.distance } } else { none }
}

// The position of each point from which it's steep to the next.
fn steep_starts(points: [Point], gradient: Percent, uphill: Direction) -> List<Int> {
  var starts = List<Int>()
  for i in 0..points.size - 1 {
    if reaches(points[i], points[i + 1], gradient, uphill) { starts.push(i) }
  }

  starts
}

fn is_step(points: [Point], first: Int, last: Int, noise: Height, gradient: Percent) -> Bool {
  (from, to) = (points[first], points[last])
  reaches(from, to, gradient, uphill_between(from, to)) and stands_out(points, first, last, noise)
}

// Even with the noise taken off its height, and added to that of each side, the step is steeper
// than both sides. Errors on a steady slope can never look like that.
fn stands_out(points: [Point], first: Int, last: Int, noise: Height) -> Bool {
  (start, end) = (points[first], points[last])
  uphill = uphill_between(start, end)
  (run, height) = (end.distance - start.distance, uphill.gain(end.elevation - start.elevation))
  if height <= noise { return false }

  behind = points.partition_point(point => point.distance <= start.distance - run * reach) - 1
  ahead = points.partition_point(point => point.distance < end.distance + run * reach)
  sides = [(points[max(behind, 0)], start), (end, points[min(ahead, points.size - 1)])]
  sides.all(((from, to)) => {
    side_run = (to.distance - from.distance).units
    side_rise = uphill.gain(to.elevation - from.elevation).units

    // At an end of the route, there's no side to compare it with.
    side_run == 0 or (height - noise).units * side_run > (side_rise + noise.units) * run.units
  })
}
