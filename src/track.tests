import ./samples { fixes_at, mirrored }
import ./units { Meters }

fn distances(spots: [(F64, F64)]) -> List<Distance> {
  Track(fixes_at(spots)).points.map(point => point.distance)
}

test "a point's distance is the running total of the great circles" {
  expect distances([]) == []
  expect distances([(46.0, 8.0), (46.02, 8.0), (46.02, 8.0), (46.022, 8.003)])
    == [0, 2223.899, 2223.899, 2545.012]
}

test "the date line and the poles are crossed the short way" {
  expect distances([(0.0, 179.995), (0.0, -179.995)]) == [0, 1111.949]
  expect distances([(0.0, 180.0), (0.0, -180.0)]) == [0, 0]
  expect distances([(89.995, 10.0), (89.995, -170.0)]) == [0, 1111.949]
}

test "roundings don't add up, even over steps of under a millimeter" {
  spots = List.filled_by(10_001, i => (46.0 + F64(i) * 0.000_000_004, 8.0))
  expect distances(spots).last() == 4.448
}

test "a track can go halfway around the Earth in one step, but no farther than a route can" {
  expect distances([(0.0, 0.0), (0.0, 180.0)]) == [0, 20_015_086.796]
  expect distances([(90.0, 0.0), (-90.0, 0.0), (90.0, 0.0), (-90.0, 0.0)]) fails TrackTooLong {
    point: 4,
  }
}

type Lat = Int where -90_000 <= it <= 90_000  // In thousandths of a degree.
type Lon = Int where -180_000 <= it <= 180_000

// The textbook's formula, which shares nothing with the vectors.
fn haversine(from: (F64, F64), to: (F64, F64)) -> F64 {
  north = ((to.0 - from.0).to_radians() / 2.0).sin()
  east = ((to.1 - from.1).to_radians() / 2.0).sin()
  square = north * north + from.0.to_radians().cos() * to.0.to_radians().cos() * east * east
  2.0 * 6_371_000.0 * min(square, 1.0).sqrt().asin()
}

test "any step is as long as the haversine formula says" (a: (Lat, Lon), b: (Lat, Lon)) {
  from = (F64(a.0) / 1000.0, F64(a.1) / 1000.0)
  to = (F64(b.0) / 1000.0, F64(b.1) / 1000.0)
  expected = haversine(from, to)

  // That formula loses its digits near the far side of the Earth.
  tolerance = if expected < 20_000_000.0 { 0.000_51 } else { 0.5 }
  expect (F64(distances([from, to])[1].units) / 1000.0 - expected).abs() < tolerance
}

test "coordinates are on the great circle, and are rounded to five places" {
  expect Track(fixes_at([(45.0, 0.0), (45.0, 90.0)])).degrees_at(3_335_847.799) == (54.73561, 45)
  expect Track(fixes_at([(0.0, 0.0), (0.0, 180.0)])).degrees_at(10_007_543.398) == (0, 90)

  (lat, lon) = Track(fixes_at([(-0.000_004, -0.000_006), (1.0, 1.0)])).degrees_at(0)
  expect "{lat}, {lon}" == "0.00000, -0.00001"
}

test "a point's distance leads back to the point" (spots: [(Lat, Lon); 3]) {
  degrees = spots.map(((lat, lon)) => (F64(lat) / 1000.0, F64(lon) / 1000.0))
  track = Track(fixes_at(degrees))
  if track.hops.is_empty() { return }  // Such a track is refused.

  for i, (lat, lon) in spots {
    found = track.degrees_at(track.points[i].distance)
    expect found.0 == Degrees.units(lat * 100)

    // Near a pole, a millimeter can be many degrees of longitude.
    if lat.abs() < 89_000 { expect (found.1.units - lon * 100) % 36_000_000 == 0 }
  }
}

type Offset = Int where -40 <= it <= 40

// One short step of a drawn track, in hundred-thousandths of a degree and in meters.
data Stride { north: Offset, east: Offset, rise: Rise, is_pause: Bool }
type Rise = Int where -3 <= it <= 3
type Strides = List<Stride> where 1 <= it.size <= 12

test "a track is measured as the mirror image of its reverse" (
  steps: Strides,
  start: (Offset, Offset),
) {
  var out = fixes_at([(F64(start.0), F64(start.1))])
  for step in steps {
    last = out[out.size - 1]
    scale = if step.is_pause { 0.0 } else { 0.000_01 }
    coordinates = Coordinates {
      lat: last.coordinates.lat + F64(step.north) * scale,
      lon: last.coordinates.lon + F64(step.east) * scale,
    }

    out.push(Fix { coordinates, elevation: last.elevation + Meters(step.rise) })
  }

  // It may close a loop, or come back the same way, at the same heights or at others.
  back = out.reversed()
  fixes =
    out + each([], [out[0]], back, copy back[1..], back.map(fix => Fix { ..fix, elevation: 0 }))
  (usual, other) = (Track(fixes), Track(fixes.reversed()))
  expect other.points == mirrored(usual.points)

  // A point moves by at most a millimeter from its own running total, once that is rounded.
  var total = 0.0
  for i in 1..fixes.size {
    (from, to) = (fixes[i - 1].coordinates, fixes[i].coordinates)
    total += haversine((from.lat, from.lon), (to.lat, to.lon))
    expect (F64(usual.points[i].distance.units) - total * 1000.0).abs() < 1.501
  }
}

test "a reversed track's passes are mirrored, and one at a point has that point's distance" (
  a: Offset,
  b: Offset,
  c: Offset,
) {
  fixes = fixes_at([(46.0, 8.0), (46.001 + F64(a) * 1e-6, 8.0), (46.002 + F64(b) * 1e-6, 8.0)])
  beside = Coordinates { lat: 46.0015 + F64(c) * 1e-6, lon: 8.0001 }
  waypoints = (fixes.map(fix => fix.coordinates) + [beside]).map(coordinates => Waypoint {
    name: "P",
    coordinates,
  })

  (usual, other) = (Track(fixes, waypoints), Track(fixes.reversed(), waypoints))
  for i, place in usual.places {
    expect other.places[i].passes == [usual.points[2].distance - place.passes[0]]
    if i < 3 { expect place.passes == [usual.points[i].distance] }
  }
}
