// Finds steep steps that are too low to be surely steep, but stand out from the ground beside them.
import ./points { Point, Shape }
import ./stretch { Stretch }
import ./units { Height, Meters, Percent }

// The slope on each side of a step is taken over this many times the step's length. Farther ground
// would pass off the errors on any short hillside as steps, and nearer ground says too little.
const reach = 5

// A step is an unbroken rise or fall of more than `noise`, which reaches one of `gradients`.
pub fn steps(points: Shape, noise: Height, gradients: [Percent]) -> List<Stretch> {
  var found = List<Stretch>()
  for gradient in gradients {
    var first = 0
    for last in 1..points.size {
      sign = steep_sign(points[last - 1], points[last], gradient)
      if points.get(last + 1) is some(next) and steep_sign(points[last], next, gradient) == sign {
        continue
      }

      if sign != 0 and stands_out(points, first, last, noise) {
        found.push(Stretch { from: points[first].distance, to: points[last].distance })
      }

      first = last
    }
  }

  found
}

// 1 if the ground rises by at least `gradient`, -1 if it falls by that much, and otherwise 0.
fn steep_sign(from: Point, to: Point, gradient: Percent) -> Int {
  rise = (to.elevation - from.elevation).units
  least = i128(gradient.units) * (to.distance - from.distance).units
  if i128(rise.abs() * 100 * Percent(1).units) >= least { rise.sign() } else { 0 }
}

// Even with the noise taken off its height, and added to that of each side, the step is steeper
// than both sides. Errors on a steady slope can never look like that.
fn stands_out(points: [Point], first: Int, last: Int, noise: Height) -> Bool {
  (start, end) = (points[first], points[last])
  (run, rise) = (end.distance - start.distance, end.elevation - start.elevation)
  if rise.abs() <= noise { return false }

  behind = points.partition_point(point => point.distance <= start.distance - run * reach) - 1
  ahead = points.partition_point(point => point.distance < end.distance + run * reach)
  sides = [(points[max(behind, 0)], start), (end, points[min(ahead, points.size - 1)])]
  sides.all(((from, to)) => {
    side_run = (to.distance - from.distance).units
    side_rise = (to.elevation - from.elevation).units * rise.units.sign()

    // At an end of the route, there's no side to compare it with.
    side_run == 0 or (rise.abs() - noise).units * side_run > (side_rise + noise.units) * run.units
  })
}
