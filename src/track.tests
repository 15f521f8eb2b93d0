import ./samples { fixes_at }

fn distances(spots: [(F64, F64)]) -> List<Distance> {
  Track(fixes_at(spots)).points.map(point => point.distance)
}

test "a point's distance is the running total of the great circles" {
  expect distances([]) == []
  expect distances([(46.0, 8.0), (46.02, 8.0), (46.02, 8.0), (46.022, 8.003)])
    == [0, 2223.899, 2223.899, 2545.012]
}

test "the date line and the poles are crossed the short way" {
  expect distances([(0.0, 179.995), (0.0, -179.995)]) == [0, 1111.949]
  expect distances([(0.0, 180.0), (0.0, -180.0)]) == [0, 0]
  expect distances([(89.995, 10.0), (89.995, -170.0)]) == [0, 1111.949]
}

test "roundings don't add up, even over steps of under a millimeter" {
  spots = List.filled_by(10_001, i => (46.0 + F64(i) * 0.000_000_004, 8.0))
  expect distances(spots).last() == 4.448
}

test "a track can go halfway around the Earth in one step, but no farther than a route can" {
  expect distances([(0.0, 0.0), (0.0, 180.0)]) == [0, 20_015_086.796]
  expect distances([(90.0, 0.0), (-90.0, 0.0), (90.0, 0.0), (-90.0, 0.0)]) fails TrackTooLong {
    point: 4,
  }
}

type Lat = Int where -90_000 <= it <= 90_000  // In thousandths of a degree.
type Lon = Int where -180_000 <= it <= 180_000

// The textbook's formula, which shares nothing with the vectors.
fn haversine(from: (F64, F64), to: (F64, F64)) -> F64 {
  north = ((to.0 - from.0).to_radians() / 2.0).sin()
  east = ((to.1 - from.1).to_radians() / 2.0).sin()
  square = north * north + from.0.to_radians().cos() * to.0.to_radians().cos() * east * east
  2.0 * 6_371_000.0 * min(square, 1.0).sqrt().asin()
}

test "any step is as long as the haversine formula says" (a: (Lat, Lon), b: (Lat, Lon)) {
  from = (F64(a.0) / 1000.0, F64(a.1) / 1000.0)
  to = (F64(b.0) / 1000.0, F64(b.1) / 1000.0)
  expected = haversine(from, to)

  // That formula loses its digits near the far side of the Earth.
  tolerance = if expected < 20_000_000.0 { 0.000_51 } else { 0.5 }
  expect (F64(distances([from, to])[1].units) / 1000.0 - expected).abs() < tolerance
}
