// Holds the filter to both of its jobs on low steep steps: keeping real ones, and inventing none.
import random
import ./assessment { assess }
import ./points { Point }
import ./samples { add_slope, course_over, mirrored, points_at, subdivided }
import ./stretch { Direction, Stretch }
import ./units { Distance, Elevation, Height, Meters }

type Noise = Int where 1 <= it <= 10
type Run = Int where 1 <= it <= 40
type Spare = Int where 0 <= it <= 20

// Up to a kilometer of path that's far from steep.
data Easy { hundreds: Hundreds, percent: Gentle }
type Hundreds = Int where 3 <= it <= 10
type Gentle = Int where -5 <= it <= 5

fn footing_over(points: [Point], noise: Height, direction: Direction) -> Int {
  course = course_over(points, noise)
  course.one_way(course.whole(), direction).grades.footing
}

// Adds a path that's measured every 10 m, and is uneven by up to `wobble` millimeters.
fn add_easy(edit points: List<Point>, easy: Easy, wobble: Int, edit rng: random.Rng) {
  start = points[points.size - 1]
  for i in 1..=easy.hundreds * 10 {
    points.push(Point {
      distance: start.distance + Meters(i * 10),
      elevation: start.elevation + Meters.units(i * easy.percent * 100 + rng.below(wobble + 1)),
    })
  }
}

fn between_easy(ground: [Point], before: Easy, after: Easy, wobble: Int, seed: u8) -> List<Point> {
  var rng = random.new(seed), points = points_at([(0, 500)])
  add_easy(edit points, before, wobble, edit rng)
  edge = points[points.size - 1]
  for point in ground[1..] {
    points.push(Point {
      distance: edge.distance + point.distance,
      elevation: edge.elevation + (point.elevation - ground[0].elevation),
    })
  }

  add_easy(edit points, after, wobble, edit rng)
  points
}

test "easy miles never hide a step that's clearly taller than the noise" (
  noise: Noise,
  run: Run,
  spare: Spare,
  before: Easy,
  after: Easy,
  seed: u8,
) {
  // It has a fifth more than the noise, and more than a 5% slope and its unevenness could add.
  height = Meters.units(noise * 1200 + run * 50 + 20 + spare * 100)
  rise = if each(true, false) { height } else { -height }
  alone = points_at([(0, 500), (Meters(run), 500 + rise)])
  points = between_easy(alone, before, after, each(0, 50), seed)
  for direction in Direction.all {
    expect footing_over(points, Meters(noise), direction)
      >= footing_over(alone, Meters(noise), direction)
  }
}

// One step of a drop, which is no taller than the noise, and the ledge that follows it.
data Stair { run: StairRun, percent_of_noise: StairHeight, ledge: Ledge, tilt: Gentle }
type StairRun = Int where 1 <= it <= 8
type StairHeight = Int where 65 <= it <= 100
type Ledge = Int where 1 <= it <= 12
type Stairs = List<Stair> where 2 <= it.size <= 5

// The stairs by themselves, without the last ledge. They rise toward `uphill`.
fn flight_of(stairs: [Stair], noise: Int, uphill: Direction) -> List<Point> {
  var points = points_at([(0, 500)])
  for stair in stairs {
    height = Meters.units(noise * stair.percent_of_noise * 10)
    add_slope(edit points, Meters(stair.run), uphill.gain(height))
    add_slope(edit points, Meters(stair.ledge), Meters.units(stair.ledge * stair.tilt * 10))
  }

  _ = points.pop()
  points
}

test "easy miles never hide a drop or a rise that ledges break" (
  noise: Noise,
  stairs: Stairs,
  before: Easy,
  after: Easy,
  seed: u8,
) {
  alone = flight_of(stairs, noise, each(Direction.all))
  end = alone[alone.size - 1]

  // To stand out, it has to be as tall as an unbroken step of its length.
  if (end.elevation - 500).abs().units < noise * 1200 + end.distance.units / 20 + 20 { return }

  points = between_easy(alone, before, after, each(0, 50), seed)
  for direction in Direction.all {
    expect footing_over(points, Meters(noise), direction)
      >= footing_over(alone, Meters(noise), direction)
  }
}

type Steady = Int where -15 <= it <= 15

test "errors in the readings never make a step out of a steady slope" (
  noise: Noise,
  spacing: Run,
  percent: Steady,
  seed: u8,
) {
  ground = points_at([(0, 2000), (Meters(spacing * 300), Meters(2000 + spacing * 3 * percent))])
  var rng = random.new(seed), points = subdivided(ground, 300)
  for edit point in points {
    point.elevation += Meters.units(rng.below(noise * 1000 + 1) - noise * 500)
  }

  expect footing_over(points, Meters(noise), each(Direction.all)) == 1
}

type Spacing = Int where 1 <= it <= 10
type Signs = List<Sign> where 1 <= it.size <= 12
type Sign = Int where -1 <= it <= 1

test "the largest errors make no step on a steady slope, in any pattern that repeats" (
  spacing: Spacing,
  percent: Steady,
  signs: Signs,
) {
  ground = points_at([(0, 2000), (Meters(spacing * 300), Meters(2000 + spacing * 3 * percent))])
  var points = subdivided(ground, 300)
  for i in 0..points.size {
    points[i].elevation += Meters.units(signs[i % signs.size] * 1500)
  }

  expect footing_over(points, 3, each(Direction.all)) == 1
}

// 5 km of slopes of up to 16% that change every 50 to 400 m, with readings that are off by up to
// 1.5 m.
fn bending_trail(edit rng: random.Rng) -> List<Point> {
  var ground = points_at([(0, 1000)])
  while ground.size <= 1000 {
    rise = Meters.units(rng.below(1601) - 800)
    for _ in 0..10 + rng.below(71) { add_slope(edit ground, 5, rise) }
  }

  ground[..=1000].map(point => Point {
    ..point,
    elevation: point.elevation + Meters.units(rng.below(3001) - 1500),
  })
}

test "with the noise that README.md advises, errors on bending ground seldom make a step" {
  var rng = random.new(1), too_hard = 0
  for _ in 0..500 {
    course = course_over(bending_trail(edit rng), 6)
    if course.round_trip(course.whole()).grades.footing > 1 { too_hard += 1 }
  }

  expect too_hard <= 15  // README.md says 1.3%.
}

// Each awkward descent's ends and grade, where some ground lies between paths that slope by 0.1%.
fn descents_between_paths(ground: [(Distance, Elevation)]) -> List<(Meters, Meters, Int)> {
  (first, last) = (ground[0], ground[ground.size - 1])
  points = points_at([(0, first.1 + 1)]) + points_at(ground) + points_at([(2000, last.1 - 1)])
  assess(course_over(points, 3)).forward.awkward_descents
    .map(slope => (slope.stretch.from, slope.stretch.to, slope.grade))
}

test "a ledge may be much longer than the steps, so long as the whole drop is steep" {
  expect descents_between_paths([(1000, 5), (1001, 2.5), (1024, 2.5), (1025, 0)])
    == [(1000, 1025, 2)]
  expect descents_between_paths([(1000, 5), (1001, 2.5), (1024.001, 2.5), (1025.001, 0)]) == []
}

test "a low cliff and the gentler slope at its foot are a drop together" {
  expect descents_between_paths([(1000, 4.2), (1001, 1.3), (1008, 0)]) == [(1000, 1008, 4)]
}

test "the slope that leads to a drop isn't part of it" {
  expect descents_between_paths([(990, 6), (1000, 5), (1004, 2.5), (1006, 2.5), (1010, 0)])
    == [(1000, 1010, 4)]

  from_the_start = course_over(points_at([(0, 8.6), (5, 8.4), (17, 0), (47, 11.3)]), 3)
  expect from_the_start.one_way(Stretch { from: 0, to: 5 }, :forward).grades.footing == 1
}

test "a long bench between two cliffs isn't a ledge" {
  expect descents_between_paths([(1000, 40), (1010, 20), (1160, 20), (1170, 0)])
    == [(1000, 1010, 5), (1160, 1170, 5)]
}

// README.md gives this as the rule's limit.
test "a further step is averaged with a drop only if the readings can't tell them apart" {
  drop: List<(Distance, Elevation)> = [(1000, 7.5), (1004, 5), (1006, 5), (1010, 2.5)]
  expect descents_between_paths(drop + [(1019, 2.5), (1023, 0)]) == [(1000, 1023, 4)]
  expect descents_between_paths(drop + [(1014, 2.5), (1018, 0)]) == [(1000, 1018, 3)]
}

test "a drop with ledges is graded alike from the route's other end" (
  noise: Noise,
  stairs: Stairs,
  before: Easy,
  after: Easy,
  seed: u8,
) {
  points = between_easy(flight_of(stairs, noise, :forward), before, after, each(0, 50, 1000), seed)
  usual = course_over(points, Meters(noise))
  other = course_over(mirrored(points), Meters(noise))
  expect other.legs.reversed().map(leg => (leg.stretch.length(), leg.backward, leg.forward))
    == usual.legs.map(leg => (leg.stretch.length(), leg.forward, leg.backward))
}
