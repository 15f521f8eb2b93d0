import ./samples { fixes_at }
import ./sphere { Coordinates }
import ./track { Track, Waypoint }

const meters_per_degree = 111_194.926_644_558_73

// A spot that's so many meters east and north of where the equator meets the date line.
fn spot_at(east: F64, north: F64) -> (F64, F64) {
  lon = east / meters_per_degree
  (north / meters_per_degree, if lon > 0.0 { lon - 180.0 } else { lon + 180.0 })
}

fn passes_at(spots: [(F64, F64)], place: (F64, F64)) -> List<Distance> {
  waypoint = Waypoint { name: "P", coordinates: Coordinates { lat: place.0, lon: place.1 } }
  Track(fixes_at(spots), [waypoint]).places[0].passes
}

// The passes of a place, by a track whose points are so many meters east and north of it.
fn passes(path: [(F64, F64)]) -> List<Distance> {
  passes_at(path.map(((east, north)) => spot_at(east, north)), spot_at(0.0, 0.0))
}

test "a pass is within 25 m, even if no point is" {
  expect passes([(-300.0, -24.999), (700.0, -24.999)]) == [300]
  expect passes([(25.0, -300.0), (25.0, 700.0)]) == [300]
  expect passes([(25.001, -300.0), (25.001, 700.0)]) == []
}

test "a place beyond an end or a corner is passed at that end or corner" {
  expect passes([(0.0, 20.0), (0.0, 120.0)]) == [0]
  expect passes([(0.0, 120.0), (0.0, 20.0)]) == [100]
  expect passes([(0.0, 120.0), (0.0, 25.001)]) == []
  expect passes([(5.0, 105.0), (5.0, 5.0), (5.0, 5.0), (105.0, 5.0)]) == [100]
}

test "a pass ends only when the track leaves the 25 m" {
  expect passes([(0.0, -100.0), (0.0, 24.999), (0.0, -100.0)]) == [100]
  expect passes([(0.0, -100.0), (0.0, 25.001), (0.0, -100.0)]) == [100, 150.002]
  expect passes([(0.0, 0.0), (0.0, 100.0), (0.0, 0.0)]) == [0, 200]
}

test "a pass lies at its nearest spot, however many it comes close at" {
  expect passes([(10.0, -100.0), (10.0, 10.0), (9.999, 10.0), (9.999, -100.0)]) == [120.001]
  expect passes([(10.0, -100.0), (10.0, 10.0), (10.001, 10.0), (10.001, -100.0)]) == [100]
}

test "of two spots that are as near, a pass lies at the first" {
  turn = 46.001 + F64(each(1..100)) * 0.000_001
  expect passes_at([(46.0, 8.0), (turn, 8.0), (45.9993, 8.0)], (46.001, 8.0001)) == [111.195]
}

test "a point that's just short of the nearest spot doesn't tie with it" {
  short = F64(each(1..=5)) / 1000.0
  expect passes([(24.0, -100.0), (24.0, -short), (24.0, -short), (24.0, 100.0)]) == [100]
}

test "a long step passes what's on its great circle" {
  expect passes_at([(45.0, 0.0), (45.0, 180.0)], (90.0, 0.0)) == [5_003_771.699]
  expect passes_at([(45.0, 0.0), (45.0, 90.0)], (45.0, 45.0)) == []
  expect passes_at([(0.0, 0.0), (0.0, 170.0)], (0.0001, 160.0)) == [17_791_188.263]
  expect passes_at([(0.0, 0.0), (0.0, 170.0)], (0.0, each(-20.0, -179.0))) == []
}

type Offset = Int where -40 <= it <= 40
type Path = List<(Offset, Offset)> where 2 <= it.size <= 8

// Walks a flat map in short strides, and returns the least gap in each stretch that's within
// `radius`, with the meters at which that stretch begins and ends.
fn strided(path: [(F64, F64)], radius: F64) -> List<(F64, F64, F64)> {
  var found = List<(F64, F64, F64)>(), was_near = false
  for (meters, gap) in strides(path) {
    if gap <= radius and was_near {
      (least, from, _) = found[found.size - 1]
      found[found.size - 1] = (min(least, gap), from, meters)
    } else if gap <= radius {
      found.push((gap, meters, meters))
    }

    was_near = gap <= radius
  }

  found
}

// How far along the path each stride ends, and how far from the place. None is over 6 cm.
fn strides(path: [(F64, F64)]) -> List<(F64, F64)> {
  var all = List<(F64, F64)>(), start = 0.0
  for i in 1..path.size {
    (east, north) = (path[i].0 - path[i - 1].0, path[i].1 - path[i - 1].1)
    for stride in 0..=2000 {
      share = F64(stride) / 2000.0
      gap = (path[i - 1].0 + east * share).hypot(path[i - 1].1 + north * share)
      all.push((start + east.hypot(north) * share, gap))
    }

    start += east.hypot(north)
  }

  all
}

test "a track's passes are those that a walk in short strides finds" (offsets: Path) {
  path = offsets.map(((east, north)) => (F64(east), F64(north)))
  if path.all(spot => spot == path[0]) { return }  // Such a track is refused.

  // Strides can't judge a track that only grazes the circle.
  (found, expected) = (passes(path), strided(path, 25.001))
  if expected.any(((least, _, _)) => least > 24.999) { return }

  expect found.size == expected.size
  walk = strides(path)
  for i, (least, from, to) in expected {
    meters = F64(found[i].units) / 1000.0
    expect from - 0.06 <= meters <= to + 0.06
    expect walk.any(((along, gap)) => (along - meters).abs() <= 0.06 and gap <= least + 0.001)
  }
}
