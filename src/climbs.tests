import random
import ./points { Point }
import ./samples { add_slope, course_over, example_rubric, legs_through, mirrored, points_at }
import ./units { Distance, Elevation }

fn climbs_on(pairs: [(Distance, Elevation)], direction: Direction) -> List<Slope> {
  rules = example_rubric().climbs
  sustained_climbs(hillsides(legs_through(points_at(pairs)), direction, rules), rules)
}

test "a short break doesn't end a climb, and a rest does" {
  broken = climbs_on([(0, 0), (1000, 200), (1199, 200), (2000, 400)], :forward)
  expect broken
    == [Slope { stretch: Stretch { from: 0, to: 2000 }, height: 400, gradient: 20, grade: 3 }]

  rested = climbs_on([(0, 0), (1000, 200), (1200, 200), (2000, 400)], :forward)
  expect rested.map(slope => (slope.height, slope.grade)) == [(200, 2), (200, 2)]
}

test "gentle ground, small hills and descents aren't sustained climbs" {
  expect climbs_on([(0, 0), (10_000, 799)], :forward) == []
  expect climbs_on([(0, 0), (500, 149)], :forward) == []
  expect climbs_on([(0, 0), (1000, 200)], :backward) == []
  expect climbs_on([(0, 200), (1000, 0)], :backward).size == 1
}

test "ground that's exactly at the rubric's gradient is a climb" {
  expect climbs_on([(0, 0), (10_000, 800)], :forward).map(slope => slope.grade) == [4]
}

test "a bend doesn't end a climb, even if the shortest rest does" {
  legs = legs_through(points_at([(0, 0), (1000, 100), (1500, 300)]))
  expect hillsides(legs, :forward, ClimbRules { ..example_rubric().climbs, rest: 0 }).size == 1
}

// The ends and the height of each sustained climb, going forward.
fn spans_on(pairs: [(Distance, Elevation)]) -> List<(Meters, Meters, Meters)> {
  climbs_on(pairs, :forward).map(climb => (climb.stretch.from, climb.stretch.to, climb.height))
}

test "a break loses only what's between its two ends, and gains nothing" {
  expect spans_on([(0, 0), (1000, 200), (1050, 180), (1190, 190), (2000, 400)]) == [(0, 2000, 400)]
  expect spans_on([(0, 0), (1000, 200), (1020, 195), (1190, 205), (2000, 400)]) == [(0, 2000, 395)]
}

test "of two climbs that overlap and tie, the shorter is listed" {
  expect spans_on([(0, 0), (100, 50), (200, 0), (1000, 200), (1100, 150), (1200, 200)])
    == [(200, 1000, 200)]
  expect spans_on([(0, 0), (1000, 200), (1100, 0), (2000, 200)])
    == [(0, 1000, 200), (1100, 2000, 200)]
}

// Adds up to three slopes that are gentler than a climb.
fn add_gentle(edit points: List<Point>, noise: Int, edit rng: random.Rng) {
  for _ in 0..rng.below(4) {
    run = 1 + rng.below(noise * [3, 15, 100][rng.below(3)])
    add_slope(edit points, Meters(run), Meters.units(run * rng.below(80)))
  }
}

test "a steady climb that reaches the gradient without the noise counts, whatever is beside it" {
  var rng = random.new(1)
  for _ in 0..10_000 {
    noise = 1 + rng.below(12)
    run = noise * 15 + rng.below(5000)
    height =
      run * 80 + noise * 1000 + [0, rng.below(noise * 1000 / 2), rng.below(run * 20)][rng.below(3)]

    // Steep ground may lie beyond it. Each end may have a second reading that makes it look lower.
    (is_steep_beyond, pause) =
      (rng.below(3) == 0, [0, 2 * rng.below(noise * 500 + 1)][rng.below(2)])
    var points = points_at([(0, 500)])
    if is_steep_beyond { add_slope(edit points, 100, 30) }
    add_gentle(edit points, noise, edit rng)
    add_slope(edit points, 0, Meters.units(-pause))
    foot = points[points.size - 1].distance
    add_slope(edit points, Meters(run), Meters.units(height))
    add_slope(edit points, 0, Meters.units(-pause))
    add_gentle(edit points, noise, edit rng)
    if is_steep_beyond { add_slope(edit points, 100, 30) }

    (course, other) =
      (course_over(points, Meters(noise)), course_over(mirrored(points), Meters(noise)))
    largest = course.one_way(course.whole(), :forward).largest_climb
    expect largest.units >= height - 2 * pause
    expect other.one_way(other.whole(), :backward).largest_climb == largest

    // Every meter of it is climbing ground.
    meter = foot + Meters(rng.below(run))
    expect course.one_way(Stretch { from: meter, to: meter + 1 }, :forward).largest_climb > 0
  }
}

test "a climb counts, but isn't made a step, if errors on one slope could give its readings" {
  // These are within 1.5 m of a slope of 8%.
  steady = course_over(points_at([(0, 0), (100, 5), (105, 8.4), (205, 13.4)]), 3)
  walk = steady.round_trip(steady.whole())
  expect (walk.largest_climb, walk.grades.footing) == (13.4, 1)

  // With gentler ground beside it they aren't, so the pitch is real.
  expect legs_through(points_at([(0, 0), (100, 4), (105, 7.4), (205, 11.4)])).size == 3
}

test "two low pitches of errors don't make a step by being in line" {
  errors = course_over(
    points_at([
      (0, 30),
      (183, 13.86),
      (183, 15.36),
      (185, 15.2),
      (186, 16.62),
      (187, 13.54),
      (187, 16.54),
      (188, 13.46),
      (190, 13.3),
      (241, 12.22),
    ]),
    3,
  )
  expect errors.round_trip(errors.whole()).grades.footing == 1
}

test "a pause whose readings are as far apart as the noise is no climb" {
  expect climbs_on([(0, 0), (3000, 100), (3000, 103), (6000, 203)], :forward) == []
}
