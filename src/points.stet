// Elevation points, and the corners that give them their shape.
import ./units { Distance, Elevation }

// `distance` is measured along the trail, from its start.
pub data Point { distance: Distance, elevation: Elevation }

// How far `point` is above the line through `first` and `last`, times the distance between those
// two. Both factors are in millimeters, and leaving out the division keeps the answer exact.
pub fn scaled_offset(first: Point, last: Point, point: Point) -> Int {
  run = (last.distance - first.distance).units
  rise = (last.elevation - first.elevation).units
  (point.elevation - first.elevation).units * run - (point.distance - first.distance).units * rise
}

// Keeps the two ends, and each point where the slope changes.
pub fn corners(points: [Point]) -> List<Point> {
  var kept = List<Point>()
  for point in points {
    if kept.size >= 2 and scaled_offset(kept[kept.size - 2], point, kept[kept.size - 1]) == 0 {
      _ = kept.pop()
    }

    kept.push(point)
  }

  kept
}
