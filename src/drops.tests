// Holds the filter to NOTES.md's rule for a drop that has straight ground on each side.
import random
import ./points { Point }
import ./samples { add_slope, course_over, mirrored, points_at, subdivided }
import ./stretch { Direction, Stretch }
import ./units { Meters }

// In this file, lengths are in millimeters unless they're Meters.
fn between(edit rng: random.Rng, least: Int, most: Int) -> Int {
  least + rng.below(most - least + 1)
}

// Paths, low steps and ledges in any order, with pauses on half of the trails. Most of it goes
// down.
fn drawn_trail(edit rng: random.Rng, noise: Int) -> List<Point> {
  var points = points_at([(0, 5000)])
  has_pauses = rng.below(2) == 0
  for _ in 0..between(edit rng, 2, 10) {
    longest = [2, 6, 25, 300][rng.below(4)]
    run = between(edit rng, 1, longest * 3) * noise / 3
    fall = match rng.below(4) {
      0 => 0
      1 => run * between(edit rng, -5, 19) / 100
      else => noise * between(edit rng, 2, 17) / 10
    }

    add_slope(edit points, Meters.units(run), Meters.units(-fall))
    if has_pauses and rng.below(3) == 0 {
      add_slope(edit points, 0, Meters.units(noise * between(edit rng, -10, 10) / 10))
    }
  }

  points
}

fn fall(from: Point, to: Point) -> Int { (from.elevation - to.elevation).units }

fn run(from: Point, to: Point) -> Int { (to.distance - from.distance).units }

// Each two readings give a least and a most that the slope could be, and none of those clash.
fn could_be_errors(readings: [Point], noise: Int) -> Bool {
  pairs = readings.flat_map(a => readings.filter(b => b.distance > a.distance).map(b => (a, b)))
  pairs.all(
    ((a, b)) => pairs.all(
      ((c, d)) => (fall(a, b) - noise) * run(c, d) <= (fall(c, d) + noise) * run(a, b)
    )
  )
}

// The height of the drop from one stop to another, if the rule says that it's kept. A stop is the
// readings at one distance.
fn promised_height(stops: [[Point]], top: Int, foot: Int, noise: Int) -> Int? {
  length = run(stops[top][0], stops[foot][0])
  height = try stops[top].flat_map(a => stops[foot].map(b => fall(a, b))).max()
  if height * 5 <= noise * 6 { return none }

  for side in [top - 1, foot] {
    if side < 0 or side == stops.size - 1 { continue }
    (from, to) = (stops[side][stops[side].size - 1], stops[side + 1][0])
    if run(from, to) < 2 * length and side != 0 and side != stops.size - 2 { return none }
    if (height * 5 - noise * 6) * run(from, to) <= fall(from, to) * 5 * length { return none }
  }

  own = stops[top..=foot].flat_map(stop => copy stop)
  has_hill = own.any(a => own.any(b => a.distance < b.distance and fall(b, a) > noise))
  ground = stops[max(top - 1, 0)..min(foot + 2, stops.size)].flat_map(stop => copy stop)
  if has_hill or could_be_errors(ground, noise) { none } else { height }
}

// Tries every two stops, and returns how many drops it had to find.
fn expect_drops_to_be_kept(points: [Point], noise: Int) -> Int {
  course = course_over(points, Meters.units(noise))
  stops = points.chunks_by(point => point.distance)
  var count = 0
  for foot in 0..stops.size {
    for top in 0..foot {
      height = promised_height(stops, top, foot, noise) else continue
      drop = Stretch { from: stops[top][0].distance, to: stops[foot][0].distance }
      percent = height * 100 / drop.length().units
      expect course.one_way(drop, :forward).grades.footing
        > [20, 35, 50, 70].count(it => percent >= it)
      expect course.one_way(drop, :backward).grades.footing
        > [30, 45, 65, 90].count(it => percent >= it)
      if percent >= 20 { count += 1 }
    }
  }

  count
}

test "a drop with straight ground on each side keeps its footing, whatever is beyond that" {
  var rng = random.new(1), count = 0
  for _ in 0..10_000 {
    noise = [1200, 3000, 12_000][rng.below(3)]
    count += expect_drops_to_be_kept(drawn_trail(edit rng, noise), noise)
  }

  expect count > 5000
}

test "a trail with drops is graded alike from the other end, where they are rises" {
  var rng = random.new(2)
  for _ in 0..10_000 {
    points = drawn_trail(edit rng, 3000)
    (usual, other) = (course_over(points, 3), course_over(mirrored(points), 3))
    expect other.legs.reversed()
        .map(leg => (leg.stretch.length(), -leg.rise, leg.backward, leg.forward))
      == usual.legs.map(leg => (leg.stretch.length(), leg.rise, leg.forward, leg.backward))
  }
}

type Steady = Int where -16 <= it <= 16

test "errors make no step on a steady slope, with pauses and long gaps between its readings" (
  percent: Steady,
  seed: u8,
) {
  var rng = random.new(seed), points = List<Point>(), meters = 0
  for _ in 0..200 {
    error = [-1500, 1500, between(edit rng, -1500, 1500)][rng.below(3)]
    points.push(Point {
      distance: Meters(meters),
      elevation: 4000 + Meters.units(meters * percent * 10 + error),
    })

    meters += [0, 1, 3, 8, 16, 25, 100][rng.below(7)]
  }

  course = course_over(points, 3)
  expect course.round_trip(course.whole()).grades.footing == 1
}

test "one slope is found to fit just where each two readings allow it" {
  var rng = random.new(3), fits = 0
  for _ in 0..5000 {
    points = drawn_trail(edit rng, 3000)
    expect fit_one_slope(points, 3) == could_be_errors(points, 3000)
    if fit_one_slope(points, 3) { fits += 1 }
  }

  expect 500 < fits < 4500
}

fn footing_between(ground: [(Distance, Elevation)], walked: Stretch, direction: Direction) -> Int {
  course_over(points_at(ground), 3).one_way(walked, direction).grades.footing
}

test "a drop doesn't take the footing from steep ground that's in it or beside it" {
  // The first 7 m are steeper than the whole rise, which has pauses in it.
  within: List<(Distance, Elevation)> = [
    (0, 0),
    (3, 2.4),
    (5, 2.7),
    (7, 3.9),
    (13, 4.2),
    (13, 3.6),
    (17, 4.3),
    (17, 6.1),
    (21, 6.2),
    (68, 7.6),
    (68, 5.8),
  ]

  expect footing_between(within, Stretch { from: 0, to: 7 }, :backward) == 4

  // From the pause's higher reading, the last slope would be no taller than the noise.
  beside: List<(Distance, Elevation)> = [
    (0, 38),
    (423, 0),
    (436, 0),
    (436, 1.7),
    (437, 3.7),
    (437, 5.1),
    (441, 5),
    (441, 5.3),
    (453, 8.3),
  ]

  expect footing_between(beside, Stretch { from: 441, to: 453 }, :backward) == 2
}

// Reads each slope every `spacing`, and is off by up to `wobble` between the bends.
fn uneven(ground: [Point], spacing: Int, wobble: Int, edit rng: random.Rng) -> List<Point> {
  var points: List<Point> = [ground[0]]
  for i in 1..ground.size {
    along = subdivided(ground[i - 1..=i], run(ground[i - 1], ground[i]).ceil_div(spacing))
    for point in along[1..along.size - 1] {
      points.push(Point {
        ..point,
        elevation: point.elevation + Meters.units(between(edit rng, -wobble, wobble)),
      })
    }

    points.push(ground[i])
  }

  points
}

test "ground that's a little uneven counts as straight" {
  var rng = random.new(4)
  for _ in 0..2000 {
    (length, height) = (between(edit rng, 3000, 10_000), between(edit rng, 4000, 5000))
    var ground = points_at([(0, 501), (500, 500)])
    add_slope(edit ground, Meters.units(length), Meters.units(-height))
    add_slope(edit ground, Meters.units(length * between(edit rng, 3, 5)), 0)
    if rng.below(2) == 0 {
      add_slope(edit ground, 200, Meters.units(-between(edit rng, 16_000, 36_000)))
    }

    course = course_over(uneven(ground, between(edit rng, 2000, 10_000), 75, edit rng), 3)
    drop = Stretch { from: 500, to: ground[2].distance }
    expect course.one_way(drop, :forward).grades.footing
      > [20, 35, 50, 70].count(it => height * 100 >= it * length)
  }
}
