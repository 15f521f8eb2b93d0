// Holds the filter to both of its jobs on low steep steps: keeping real ones, and inventing none.
import random
import ./points { Point }
import ./samples { course_over, points_at, subdivided }
import ./stretch { Direction }
import ./units { Height, Meters }

type Noise = Int where 1 <= it <= 10
type Run = Int where 1 <= it <= 40
type Spare = Int where 0 <= it <= 20

// Up to a kilometer of path that's far from steep.
data Easy { hundreds: Hundreds, percent: Gentle }
type Hundreds = Int where 3 <= it <= 10
type Gentle = Int where -5 <= it <= 5

fn footing_over(points: [Point], noise: Height, direction: Direction) -> Int {
  course = course_over(points, noise)
  course.one_way(course.whole(), direction).grades.footing
}

// Adds a path that's measured every 10 m, and is uneven by up to `wobble` millimeters.
fn add_easy(edit points: List<Point>, easy: Easy, wobble: Int, edit rng: random.Rng) {
  start = points[points.size - 1]
  for i in 1..=easy.hundreds * 10 {
    points.push(Point {
      distance: start.distance + Meters(i * 10),
      elevation: start.elevation + Meters.units(i * easy.percent * 100 + rng.below(wobble + 1)),
    })
  }
}

test "easy miles never hide a step that's clearly taller than the noise" (
  noise: Noise,
  run: Run,
  spare: Spare,
  before: Easy,
  after: Easy,
  seed: u8,
) {
  // It has a fifth more than the noise, and more than a 5% slope and its unevenness could add.
  height = Meters.units(noise * 1200 + run * 50 + 20 + spare * 100)
  rise = if each(true, false) { height } else { -height }
  wobble = each(0, 50)

  var rng = random.new(seed), points = points_at([(0, 500)])
  add_easy(edit points, before, wobble, edit rng)
  edge = points[points.size - 1]
  points.push(Point { distance: edge.distance + Meters(run), elevation: edge.elevation + rise })
  add_easy(edit points, after, wobble, edit rng)

  alone = points_at([(0, 500), (Meters(run), 500 + rise)])
  for direction in Direction.all {
    expect footing_over(points, Meters(noise), direction)
      >= footing_over(alone, Meters(noise), direction)
  }
}

type Steady = Int where -15 <= it <= 15

test "errors in the readings never make a step out of a steady slope" (
  noise: Noise,
  spacing: Run,
  percent: Steady,
  seed: u8,
) {
  ground = points_at([(0, 2000), (Meters(spacing * 300), Meters(2000 + spacing * 3 * percent))])
  var rng = random.new(seed), points = subdivided(ground, 300)
  for edit point in points {
    point.elevation += Meters.units(rng.below(noise * 1000 + 1) - noise * 500)
  }

  expect footing_over(points, Meters(noise), each(Direction.all)) == 1
}
