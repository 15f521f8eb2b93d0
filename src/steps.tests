// Holds the filter to both of its jobs on low steep steps: keeping real ones, and inventing none.
import random
import ./points { Point }
import ./samples { course_over, points_at, subdivided }
import ./stretch { Direction }
import ./units { Height, Meters }

type Noise = Int where 1 <= it <= 10
type Run = Int where 1 <= it <= 40
type Spare = Int where 0 <= it <= 20

// Up to a kilometer of path that's far from steep.
data Easy { hundreds: Hundreds, percent: Gentle }
type Hundreds = Int where 3 <= it <= 10
type Gentle = Int where -5 <= it <= 5

fn footing_over(points: [Point], noise: Height, direction: Direction) -> Int {
  course = course_over(points, noise)
  course.one_way(course.whole(), direction).grades.footing
}

// Adds a path that's measured every 10 m, and is uneven by up to `wobble` millimeters.
fn add_easy(edit points: List<Point>, easy: Easy, wobble: Int, edit rng: random.Rng) {
  start = points[points.size - 1]
  for i in 1..=easy.hundreds * 10 {
    points.push(Point {
      distance: start.distance + Meters(i * 10),
      elevation: start.elevation + Meters.units(i * easy.percent * 100 + rng.below(wobble + 1)),
    })
  }
}

fn between_easy(ground: [Point], before: Easy, after: Easy, wobble: Int, seed: u8) -> List<Point> {
  var rng = random.new(seed), points = points_at([(0, 500)])
  add_easy(edit points, before, wobble, edit rng)
  edge = points[points.size - 1]
  for point in ground[1..] {
    points.push(Point {
      distance: edge.distance + point.distance,
      elevation: edge.elevation + (point.elevation - ground[0].elevation),
    })
  }

  add_easy(edit points, after, wobble, edit rng)
  points
}

test "easy miles never hide a step that's clearly taller than the noise" (
  noise: Noise,
  run: Run,
  spare: Spare,
  before: Easy,
  after: Easy,
  seed: u8,
) {
  // It has a fifth more than the noise, and more than a 5% slope and its unevenness could add.
  height = Meters.units(noise * 1200 + run * 50 + 20 + spare * 100)
  rise = if each(true, false) { height } else { -height }
  alone = points_at([(0, 500), (Meters(run), 500 + rise)])
  points = between_easy(alone, before, after, each(0, 50), seed)
  for direction in Direction.all {
    expect footing_over(points, Meters(noise), direction)
      >= footing_over(alone, Meters(noise), direction)
  }
}

// One step of a drop, which is no taller than the noise, and the ledge that follows it.
data Stair { run: StairRun, percent_of_noise: StairHeight, ledge: Ledge, tilt: Gentle }
type StairRun = Int where 1 <= it <= 8
type StairHeight = Int where 65 <= it <= 100
type Ledge = Int where 1 <= it <= 12
type Stairs = List<Stair> where 2 <= it.size <= 5

// The stairs by themselves, without the last ledge. They go up if `sign` is 1, and down if it's -1.
fn flight_of(stairs: [Stair], noise: Int, sign: Int) -> List<Point> {
  var points = points_at([(0, 500)])
  for stair in stairs {
    add_slope(edit points, stair.run, sign * noise * stair.percent_of_noise * 10)
    add_slope(edit points, stair.ledge, stair.ledge * stair.tilt * 10)
  }

  _ = points.pop()
  points
}

fn add_slope(edit points: List<Point>, run: Int, millimeters: Int) {
  start = points[points.size - 1]
  points.push(Point {
    distance: start.distance + Meters(run),
    elevation: start.elevation + Meters.units(millimeters),
  })
}

test "easy miles never hide a drop or a rise that ledges break" (
  noise: Noise,
  stairs: Stairs,
  before: Easy,
  after: Easy,
  seed: u8,
) {
  alone = flight_of(stairs, noise, each(1, -1))
  end = alone[alone.size - 1]

  // To stand out, it has to be as tall as an unbroken step of its length.
  if (end.elevation - 500).abs().units < noise * 1200 + end.distance.units / 20 + 20 { return }

  points = between_easy(alone, before, after, each(0, 50), seed)
  for direction in Direction.all {
    expect footing_over(points, Meters(noise), direction)
      >= footing_over(alone, Meters(noise), direction)
  }
}

type Steady = Int where -15 <= it <= 15

test "errors in the readings never make a step out of a steady slope" (
  noise: Noise,
  spacing: Run,
  percent: Steady,
  seed: u8,
) {
  ground = points_at([(0, 2000), (Meters(spacing * 300), Meters(2000 + spacing * 3 * percent))])
  var rng = random.new(seed), points = subdivided(ground, 300)
  for edit point in points {
    point.elevation += Meters.units(rng.below(noise * 1000 + 1) - noise * 500)
  }

  expect footing_over(points, Meters(noise), each(Direction.all)) == 1
}
