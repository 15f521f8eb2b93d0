// Finds steep steps that are too low to be surely steep, but stand out from the ground beside them.
// steep.stet says how these two searches divide the work with the others.
import ./filter { FilterRules }
import ./incline { is_steep_without_noise, reaches, uphill_between }
import ./points { Point, Shape, stretch_between }
import ./steep { Steep, ends_at_points, level, steep_rises }
import ./stretch { Direction }
import ./taut { steeper_parts }
import ./units { Height, Percent }

// The slope on each side of a step is taken over this many times the step's length. Farther ground
// would pass off the errors on any short hillside as steps, and nearer ground says too little.
const side_lengths = 5

// A step is an unbroken rise or fall of more than `noise`, which reaches one of the gradients.
pub fn unbroken_steps(points: Shape, rules: FilterRules) -> List<Steep> {
  var found = List<Steep>()
  for gradient in rules.gradients {
    var first = 0
    for last in 1..points.size {
      (from, to) = (points[last - 1], points[last])
      uphill = uphill_between(from, to)
      if reaches(from, to, gradient, uphill) {
        if points.get(last + 1) is some(next) and reaches(to, next, gradient, uphill) { continue }
        if stands_out(points, first, last, rules.noise) {
          found.push(Steep { stretch: stretch_between(points[first], to), gradient, uphill })
        }
      }

      first = last
    }
  }

  found
}

// Finds the steps that ledges or gentler ground break.
// Trying each pair of points would be quadratic, and would pick out the worst errors on any short
// hillside. So the ones that are tried are those that a taut string finds.
pub fn broken_steps(points: Shape, rules: FilterRules) -> List<Steep> {
  claim every step in result { ends_at_points(step.stretch, points) }

  var found = List<Steep>()
  for uphill in Direction.all {
    parts = steep_rises(level, uphill, points, rules.noise).flat_map(((start, end)) => {
      steeper_parts(points[start..=end], uphill, rules.noise)
        .map(((a, b)) => (start + a, start + b))
    })

    for gradient in rules.gradients {
      for (first, last) in steps_among(parts, points, rules.noise, gradient, uphill) {
        // One that's unbroken is left to `unbroken_steps`.
        if steep_starts(points[first..=last], gradient, uphill).size == last - first { continue }
        found.push(Steep {
          stretch: stretch_between(points[first], points[last]),
          gradient,
          uphill,
        })
      }
    }
  }

  found
}

// The first and last points of each step that `parts` have at this gradient. Where one step has
// others within it, it takes their place.
fn steps_among(
  parts: [(Int, Int)],
  points: [Point],
  noise: Height,
  gradient: Percent,
  uphill: Direction,
) -> List<(Int, Int)> {
  starts = steep_starts(points, gradient, uphill)
  var found = List<(Int, Int)>(), surely_steep_to = 0
  for (start, end) in parts {
    // Surely steep ground has its footing already, and the benches around it may be long.
    if is_steep_without_noise(points[start], points[end], noise, gradient) { surely_steep_to = end }
    if start < surely_steep_to { continue }

    steep = starts[starts.partition_point(i => i < start)..starts.partition_point(i => i < end)]
    if steep.is_empty() { continue }

    // Gentler ground at a part's ends is left out, unless there's no step without it. At an end of
    // the route it's always left out, since there's no side to show that it belongs to the step.
    (first, last) = (steep[0], steep[steep.size - 1] + 1)
    has_step = found.last() is some((_, inner_end)) and inner_end > start
    has_sides = start > 0 and end < points.size - 1
    if is_step(points, first, last, noise, gradient) {
      while found.last() is some((_, inner_end)) and inner_end > start { _ = found.pop() }
      found.push((first, last))
    } else if has_sides and not has_step and is_step(points, start, end, noise, gradient) {
      found.push((start, end))
    }
  }

  found
}

// The position of each point from which it's steep to the next.
pub fn steep_starts(points: [Point], gradient: Percent, uphill: Direction) -> List<Int> {
  var starts = List<Int>()
  for i in 0..points.size - 1 {
    if reaches(points[i], points[i + 1], gradient, uphill) { starts.push(i) }
  }

  starts
}

fn is_step(points: [Point], first: Int, last: Int, noise: Height, gradient: Percent) -> Bool {
  (from, to) = (points[first], points[last])
  reaches(from, to, gradient, uphill_between(from, to)) and stands_out(points, first, last, noise)
}

// Even with the noise taken off its height, and added to that of each side, the step is steeper
// than both sides. Errors on a steady slope can never look like that.
pub fn stands_out(points: [Point], first: Int, last: Int, noise: Height) -> Bool {
  (start, end) = (points[first], points[last])
  uphill = uphill_between(start, end)
  (run, height) = (end.distance - start.distance, uphill.gain(end.elevation - start.elevation))
  if height <= noise { return false }

  behind =
    points.partition_point(point => point.distance <= start.distance - run * side_lengths) - 1
  ahead = points.partition_point(point => point.distance < end.distance + run * side_lengths)
  sides = [(points[max(behind, 0)], start), (end, points[min(ahead, points.size - 1)])]
  sides.all(((from, to)) => {
    side_run = (to.distance - from.distance).units
    side_rise = uphill.gain(to.elevation - from.elevation).units

    // At an end of the route, there's no side to compare it with.
    side_run == 0 or (height - noise).units * side_run > (side_rise + noise.units) * run.units
  })
}
