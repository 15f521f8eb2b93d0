import random
import ./samples { Steps, mirrored, points_along, points_at, subdivided, with_pauses }
import ./units { Elevation, Meters, Percent }

type Noise = Int where 0 <= it <= 6

// Filters points as the command would, under a rubric whose climbs begin at 8%.
fn filtered(points: [Point], noise: Height, gradients: [Percent] = [20, 50, 100]) -> Profile {
  Profile(points, FilterRules { noise, gradients, climbing: 8 })
}

// No ground is this steep, so only its height can keep it.
const sheer: List<Percent> = [Percent.units(Int.max_value())]

fn shape_size(pairs: [(Distance, Elevation)], noise: Height) -> Int {
  shape_of(points_at(pairs), FilterRules { noise, gradients: sheer, climbing: 8 }).size
}

test "bumps up to the noise are dropped, and larger ones are kept" {
  bump = points_at([(0, 100), (50, 103), (100, 100)])
  expect filtered(bump, 3, sheer).corners == points_at([(0, 100), (100, 100)])
  expect filtered(bump, 2.999, sheer).corners == bump
}

test "a jittery flat has no climbing in it" {
  var rng = random.new(1), points = List<Point>()
  for i in 0..=2000 {
    points.push(Point { distance: Meters(i * 5), elevation: Meters.units(rng.below(3001)) })
  }

  expect filtered(points, 3).corners.size == 2
}

test "a cliff between long flats keeps its height and its steepness" {
  cliff = points_at([(0, 107), (20_000, 107), (20_002, 100), (40_000, 100)])
  expect filtered(subdivided(cliff, 100), 3, sheer).corners == cliff
}

test "a cliff that's barely taller than the noise isn't blended into the flats" {
  cliff = points_at([(0, 104), (1000, 104), (1001, 100), (2000, 100)])
  expect filtered(cliff, 3).corners == cliff
  expect filtered(mirrored(cliff), 3).corners == mirrored(cliff)
}

type Jitter = Int where -1500 <= it <= 1500

// A pause for each pair, with two more readings that are off by so many millimeters.
fn two_readings(jitters: [(Jitter, Jitter)]) -> List<List<Meters>> {
  jitters.map(((first, second)) => [Meters.units(first), Meters.units(second)])
}

test "jitter while standing still is never taken for a cliff" (
  steps: Steps,
  jitters: List<(Jitter, Jitter)>,
) {
  points = with_pauses(points_along(steps), two_readings(jitters))
  expect filtered(points, 3).length() == points[points.size - 1].distance
}

test "rounded points on the slope before a pause don't make it steeper" {
  points = points_at([(0, 500), (24.737, 503.744), (44.357, 513.231), (44.357, 511.86)])
  expect filtered(subdivided(points, 50), 3) == filtered(points, 3)
}

test "a pause of a few millimeters is merged, however close its neighbors are" {
  points = points_at([(0, 500), (0, 500.007), (2, 488)])
  denser = subdivided(points, each(1, 3))
  expect filtered(denser, 3, sheer).corners == points_at([(0, 500.007), (2, 488)])

  // Now it's no hill.
  expect filtered(denser, 13, sheer).corners == points_at([(0, 500.004), (2, 488)])
}

// These pauses are in whole meters, like the steps. Where the ground itself bends by a millimeter,
// no filter could tell that from rounding.
test "more points along the slopes change nothing on a route with pauses" (
  steps: Steps,
  jitters: List<(Jitter, Jitter)>,
) {
  whole: List<(Jitter, Jitter)> = jitters.map(((a, b)) => (a.sign() * 1000, b.sign() * 1000))
  points = with_pauses(points_along(steps), two_readings(whole))
  expect filtered(subdivided(points, each(3, 7)), 3) == filtered(points, 3)
}

test "a route with pauses is filtered alike from the other end" (
  steps: Steps,
  jitters: List<(Jitter, Jitter)>,
) {
  points = with_pauses(points_along(steps), two_readings(jitters))
  expect filtered(mirrored(points), 3).corners == mirrored(filtered(points, 3).corners)
}

test "a receiver that stands still may repeat a distance" {
  paused = points_at([(0, 0), (0, 1), (100, 20), (100, 20), (100, 21), (100, 19), (200, 0)])
  expect filtered(paused, 3).corners == points_at([(0, 0), (100, 20), (200, 0)])
}

test "a pause partway up a hill becomes its mean" {
  paused = points_at([(0, 0), (1000, 10), (1000, 12), (2000, 100)])
  expect filtered(paused, 3).corners == points_at([(0, 0), (1000, 11), (2000, 100)])
}

test "a pause at the foot of a cliff isn't refused" {
  paused = points_at([(0, 500), (0, 499.999), (1, 504)])
  expect filtered(paused, 3).corners == points_at([(0, 499.999), (1, 504)])
}

test "points that don't make a route are refused" {
  expect filtered([], 3) fails :no_length
  expect filtered(points_at([(0, 0)]), 3) fails :no_length
  expect filtered(points_at([(0, 0), (0, 9)]), 3) fails :no_length
  expect filtered(points_at([(5, 0), (9, 0)]), 3) fails :not_from_zero
  expect filtered(points_at([(0, 0), (9, 0), (8, 0), (20, 0)]), 3) fails :out_of_order(8)
  expect filtered(points_at([(0, 0), (9, 0), (9, 30), (20, 30)]), 3) fails :vertical(9)
  expect filtered(points_at([(0, 30), (9, 30), (9, 0), (20, 0)]), 3) fails :vertical(9)
  expect filtered(points_at([(0, 0), (9, 0), (9, 0.001), (20, 0)]), 0) fails :vertical(9)
  expect filtered(points_at([(0, 0), (9, 0), (9, 2), (9, 4), (20, 0)]), 3) fails :vertical(9)
}

test "the ranges' ends don't overflow" {
  extremes = points_at([(0, -1000), (0.001, 10_000), (49_999_999, -1000), (50_000_000, 10_000)])
  expect filtered(extremes, 0, [0.001, Percent.units(Int.max_value())]).corners == extremes
  expect filtered(extremes, 11_000, sheer).corners.size == 2
}

test "every measured point is within the noise of the profile" (steps: Steps, noise: Noise) {
  points = points_along(steps)
  kept = filtered(points, Meters(noise)).corners
  expect kept.all(corner => points.has(corner))
  for point in points[1..] {
    next =
      kept.find_where(corner => corner.distance >= point.distance) else panic("the end is kept")
    (from, to) = (kept[next - 1], kept[next])
    share = F64(point.distance - from.distance) / F64(to.distance - from.distance)
    filtered = F64(from.elevation) + share * F64(to.elevation - from.elevation)
    expect (filtered - F64(point.elevation)).abs() <= F64(noise) + 1e-9
  }
}

test "more points along the slopes change nothing" (steps: Steps, noise: Noise) {
  points = points_along(steps)
  expect filtered(subdivided(points, each(2, 3, 5, 7, 8)), Meters(noise))
    == filtered(points, Meters(noise))
}

test "rounded points on a slope that's exactly at a threshold change nothing" {
  points = points_at([(0, 500), (2, 500.4), (4, 502)])
  expect filtered(subdivided(points, 3), 1) == filtered(points, 1)
}

test "rounding explains a millimeter of elevation and a millimeter of distance, and no more" {
  expect shape_size([(0, 0), (10, 0.001), (20, 0)], 0) == 2
  expect shape_size([(0, 0), (10, 0.002), (20, 0)], 0) == 3
  expect shape_size([(0, 0), (10, 10.002), (20, 20)], 0) == 2
  expect shape_size([(0, 0), (10, 10.003), (20, 20)], 0) == 3
}

test "two added points that round to one distance are dropped like any others" {
  expect shape_size([(0, 0), (10, 1), (10, 1.001), (20, 2.001)], 3) == 2
}

test "a curve isn't lost because each point is nearly in line with its neighbors" {
  var bowl = List<Point>()
  for i in 0..=1000 {
    bowl.push(Point { distance: Meters(i), elevation: Meters.units((i - 500) * (i - 500) / 4) })
  }

  expect filtered(bowl, 3, sheer).corners.any(corner => corner.elevation < 0.01)
}

test "the filter has no direction" (steps: Steps, noise: Noise) {
  points = points_along(steps)
  expect filtered(mirrored(points), Meters(noise)).corners
    == mirrored(filtered(points, Meters(noise)).corners)
}
