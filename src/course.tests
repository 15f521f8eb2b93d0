import sim
import tasks
import ./ground { Hazard }
import ./samples { example_rubric, trail_of }
import ./seasons { Condition }

// The grade going forward, and then going backward.
fn both_ways(trail: Trail, hazard: Hazard) -> (Int, Int) {
  course = Course(trail, example_rubric())
  (course.forward.hardest(hazard, course.whole()), course.backward.hardest(hazard, course.whole()))
}

test "a millimeter of ledge decides the exposure of a hundred kilometers" {
  trail = trail_of([(0, 0), (100_000, 0)], [(50_000, "path"), (0.001, "ledge"), (49_999.999, "")])
  expect both_ways(trail, :exposure) == (4, 4)
  expect both_ways(trail, :footing) == (2, 2)
}

test "a steep slope is harder on the way down" {
  trail = trail_of([(0, 0), (100, 50)], [(100, "")])
  expect both_ways(trail, :footing) == (3, 4)
  expect both_ways(trail, :exposure) == (1, 1)
}

test "a tag's descending grades apply only on an awkward descent" {
  steep = trail_of([(0, 0), (100, 20)], [(100, "scramble")])
  expect both_ways(steep, :footing) == (3, 4)
  expect both_ways(steep, :exposure) == (2, 3)
  expect both_ways(trail_of([(0, 0), (100, 19)], [(100, "scramble")]), :footing) == (3, 3)

  beside = trail_of([(0, 0), (100, 20), (200, 20)], [(100, ""), (100, "scramble")])
  expect both_ways(beside, :footing) == (3, 3)
}

test "the hardest of several tags counts" {
  trail = trail_of([(0, 0), (100, 0)], [(100, "ledge scree steep-side")])
  expect both_ways(trail, :footing) == (3, 3)
  expect both_ways(trail, :exposure) == (4, 4)
}

fn walk(trail: Trail, direction: Direction) -> Walk {
  course = Course(trail, example_rubric())
  course.one_way(course.whole(), direction)
}

test "effort counts distance, height and ground" {
  trail = trail_of([(0, 0), (2000, 100)], [(1000, "path"), (1000, "scree scramble")])
  expect walk(trail, :forward).flat_meters == 1400 + 2100
  expect walk(trail, :backward).flat_meters == 1100 + 1650
  expect (walk(trail, :forward).ascent, walk(trail, :backward).ascent) == (100, 0)
}

test "effort is rounded up" {
  expect walk(trail_of([(0, 0), (0.001, 0)], [(0.001, "scree")]), :forward).flat_meters == 0.002

  var rubric = example_rubric()
  rubric.effort.per_meter_up = 0.1
  rubric.effort.per_meter_down = 0.1
  course = Course(trail_of([(0, 0), (1, 0.001)], [(1, "")]), rubric)
  expect course.one_way(course.whole(), each(Direction.all)).flat_meters == 1.001
}

test "effort is graded by the total, from its threshold on" {
  expect walk(trail_of([(0, 0), (7999.999, 0)], [(7999.999, "")]), :forward).grades.effort == 1
  expect walk(trail_of([(0, 0), (8000, 0)], [(8000, "")]), :forward).grades.effort == 2
}

test "one sustained climb makes a short walk hard work, but only going up" {
  trail = trail_of([(0, 0), (2500, 400)], [(2500, "")])
  expect walk(trail, :forward).grades.effort == 3
  expect walk(trail, :backward).grades.effort == 1
}

test "a round trip adds up the effort, and takes the harder direction's footing" {
  course = Course(trail_of([(0, 0), (4000, 0), (4100, 25)], [(4100, "")]), example_rubric())
  expect course.round_trip(course.whole()) == Walk {
    grades: Grades { effort: 2, footing: 2, exposure: 1 },
    distance: 8200,
    ascent: 25,
    flat_meters: 8450,
    largest_climb: 25,
  }
}

test "ground beyond the end of the route isn't graded" {
  sim.allow_panics(2)
  course = Course(trail_of([(0, 0), (100, 0)], [(100, "ledge")]), example_rubric())
  beyond = Stretch { from: each(0, 100), to: each(100.001, 20_000) }
  expect tasks.isolated(() => course.one_way(beyond, :forward)) fails tasks.StopReport { .. }
  expect tasks.isolated(() => course.round_trip(beyond)) fails tasks.StopReport { .. }
}

// Two flat kilometers, of which the second is a ledge.
fn in_winter(conditions: List<Condition>) -> Course {
  var trail = trail_of([(0, 0), (2000, 0)], [(1000, "path"), (1000, "ledge")])
  trail.seasons["winter"] = conditions
  Course(trail, example_rubric(), "winter")
}

fn winter_walk(conditions: List<Condition>) -> Walk {
  course = in_winter(conditions)
  course.one_way(course.whole(), :forward)
}

test "a condition raises the grades of just the ground that it covers" {
  expect winter_walk([]).grades == Grades { effort: 1, footing: 2, exposure: 4 }
  expect winter_walk([Condition { kind: "ice", to: :distance(1000) }]).grades
    == Grades { effort: 1, footing: 3, exposure: 4 }
  expect winter_walk([Condition { kind: "ice", to: :distance(1000.001) }]).grades
    == Grades { effort: 1, footing: 4, exposure: 5 }
  expect winter_walk([
    Condition { kind: "snow", from: :distance(500), to: :distance(600) },
  ]).flat_meters == 2040
}

test "where conditions overlap, the worst one counts" {
  slushy =
    winter_walk([Condition { kind: "snow" }, Condition { kind: "mud" }, Condition { kind: "snow" }])
  expect slushy.grades.footing == 3
  expect slushy.flat_meters == 2800
}

test "a season or a condition that's unknown or misplaced is refused" {
  trail = trail_of([(0, 0), (100, 0)], [(100, "")])
  expect Course(trail, example_rubric(), "wintre") fails :unknown_season("wintre")
  expect in_winter([Condition { kind: "sno" }]) fails :unknown_condition("sno")
  expect in_winter([Condition { kind: "ice", to: :distance(2000.001) }]) fails :misplaced(
    "ice",
    2000,
  )
  expect in_winter([
    Condition { kind: "ice", from: :distance(9), to: :distance(9) },
  ]) fails :misplaced("ice", 2000)
  expect in_winter([Condition { kind: "ice", from: :distance(3000) }]) fails :misplaced("ice", 2000)
}

data Cover { kind: CoverKind, from: Hundreds, length: Hundreds }
type Hundreds = Int where 0 <= it <= 9

table CoverKind | extra_effort: Int {
  wind          | 0
  mud           | 10
  snow          | 40
}

test "each meter has the effort of its worst condition, in whatever order they're listed" (
  covers: List<Cover>,
) {
  conditions = covers.map(cover => Condition {
    kind: cover.kind.name,
    from: :distance(Meters(cover.from * 100)),
    to: :distance(Meters((cover.from + cover.length + 1) * 100)),
  })

  var expected = 0
  for hundred in 0..20 {
    covering = covers.filter(cover => cover.from <= hundred <= cover.from + cover.length)
    expected += 100 + (covering.map(cover => cover.kind.extra_effort).max() else 0)
  }

  expect winter_walk(conditions).flat_meters == Meters(expected)
}

test "a trail's own noise replaces the rubric's, whether it's less or more" {
  low_step = trail_of([(0, 500), (2000, 500), (2004, 497.5), (3000, 497.5)], [(3000, "")])
  expect both_ways(low_step, :footing) == (1, 1)
  expect both_ways(Trail { ..low_step, noise: each(0, 1) }, :footing) == (4, 3)

  pause = trail_of([(0, 500), (100, 500), (100, 510), (200, 510)], [(200, "")])
  expect Course(pause, example_rubric()) fails :vertical(100)
  expect both_ways(Trail { ..pause, noise: 12 }, :footing) == (1, 1)
}
