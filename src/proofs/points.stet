part of points

// A point that's added along a slope is never a corner, and hides none.
pub proof fn same_corners(points: [Point], at: Int, added: Point) {
  require 0 < at < points.size, is_on_slope(points[at - 1], added, points[at])
  claim corners_of(points[..at] + [added] + points[at..]) == corners_of(points)

  if at == points.size - 1 {
    kept = corners_of(points[..at])
    if kept.size >= 2 {
      same_line(kept[kept.size - 2], points[at - 1], added, points[at])
    }
  } else {
    shorter = points[..points.size - 1]
    same_corners(shorter, at, added)
  }
}

proof fn same_line(earlier: Point, from: Point, added: Point, to: Point) {
  require is_on_slope(from, added, to)
  claim is_in_line(earlier, from, added) == is_in_line(earlier, from, to)
  claim if is_in_line(earlier, from, added) { is_in_line(earlier, added, to) }
}

pub proof fn farther_along(points: [Point]) {
  require every i in 1..points.size { points[i - 1].distance < points[i].distance }
  claim every j in 0..points.size, i in 0..j { points[i].distance < points[j].distance }

  if points.size > 1 { farther_along(points[..points.size - 1]) }
}
