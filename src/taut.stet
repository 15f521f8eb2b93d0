// Tells a hillside's own shape from errors in its readings. Picture a band around the readings
// that's as tall as the noise, and a string that's pulled taut inside it. Errors leave the string
// straight, so it bends only where the ground must.
import ./points { Point }
import ./stretch { Direction }
import ./units { Height }

// A place on the band's floor or ceiling, at reading `at`. Lengths are in millimeters.
data Knot { at: Int, distance: Int, height: Int }

// The first and last readings of each part where the string is steeper throughout than it is on
// either side. A part comes after those that are before it or within it. The hillside rises
// toward `uphill`.
pub fn steeper_parts(hillside: [Point], uphill: Direction, noise: Height) -> List<(Int, Int)> {
  var knots = taut_string(hillside, uphill, noise)
  top = knots[knots.size - 1]
  knots.push(Knot { ..top, height: top.height - 1 })  // A sheer fall ends every part.

  // The knot that each unfinished part begins at, and the one that its gentlest piece begins at.
  var parts = List<(Int, Int)>(), open = List<(Int, Int)>()
  for next in 0..knots.size - 1 {
    var first = next
    while open.last() is some((start, gentlest)) {
      change = steepening(knots[gentlest], knots[gentlest + 1], knots[next], knots[next + 1])
      if change > 0 { break }
      if change < 0 { parts.push((knots[start].at, knots[next].at)) }
      first = start
      _ = open.pop()
    }

    open.push((first, next))
  }

  parts
}

// Where the string bends, from the ceiling at the first reading to the floor at the last. This is
// the funnel method: `floor` and `ceiling` have the bends on the way to each edge's latest place.
fn taut_string(hillside: [Point], uphill: Direction, noise: Height) -> List<Knot> {
  var knots = List<Knot>(), floor = Deque<Knot>(), ceiling = Deque<Knot>()
  for at, point in hillside {
    low = Knot { at, distance: point.distance.units, height: uphill.gain(point.elevation).units }
    high = Knot { ..low, height: low.height + noise.units }
    if at == 0 {
      knots.push(high)
    } else {
      pull_to(high, 1, edit ceiling, edit floor, edit knots)
      pull_to(low, -1, edit floor, edit ceiling, edit knots)
    }
  }

  knots + floor.into_list()
}

// Pulls the string on to `next`, along the ceiling if `side` is 1 and the floor if it's -1. Where
// that wraps it around the far edge, the bend is settled, and is added to `knots`.
fn pull_to(
  next: Knot,
  side: Int,
  edit near: Deque<Knot>,
  edit far: Deque<Knot>,
  edit knots: List<Knot>,
) {
  while near.last() is some(bend) {
    before = near.get(near.size - 2) else knots[knots.size - 1]
    if side * steepening(before, bend, bend, next) > 0 { break }
    near.pop_back()
  }

  while near.is_empty() and far.first() is some(bend) {
    if side * steepening(knots[knots.size - 1], bend, bend, next) >= 0 { break }
    knots.push(bend)
    far.pop_front()
  }

  near.push_back(next)
}

// This is above 0 if it's steeper from `c` to `d` than from `a` to `b`, and 0 if it's as steep.
fn steepening(a: Knot, b: Knot, c: Knot, d: Knot) -> Int {
  (d.height - c.height) * (b.distance - a.distance)
    - (b.height - a.height) * (d.distance - c.distance)
}
