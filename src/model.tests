// Tries the whole library on generated trails, against a plain model that walks a meter at a time.
import ./assessment { assess }
import ./course { Course, Trail }
import ./grades { Grade, Grades }
import ./points { Point }
import ./rubric { Rubric }
import ./samples { example_rubric, mirrored, subdivided }
import ./seasons { Condition }
import ./sections { Section }
import ./stretch { Direction, Stretch }
import ./turnaround { Limits, farthest_turnaround }
import ./units { Meters }

// The model's own copy of the example rubric's tags and conditions.
table Surface | footing: Int | exposure: Int | footing_down: Int | exposure_down: Int | extra: Int {
  path        | 1            | 1             | 1                 | 1                  | 0
  scree       | 3            | 1             | 4                 | 1                  | 30
  scramble    | 3            | 2             | 4                 | 3                  | 50
  ledge       | 2            | 4             | 2                 | 4                  | 0
}

table Weather | footing: Int | exposure: Int | extra: Int {
  snow        | 1            | 0             | 40
  ice         | 2            | 1             | 0
}

// Gradients are whole tens of percent, so that each meter's rise and effort are exact.
data Span { length: SpanLength, tens: Tens, surface: Surface?, weather: Weather? }
type SpanLength = Int where 1 <= it <= 15
type Tens = Int where -10 <= it <= 10
type Spans = List<Span> where 1 <= it.size <= 8

// The example rubric, scaled down to trails of a few meters.
fn small_rubric(noise: Int) -> Rubric {
  var rubric = example_rubric()
  rubric.noise = Meters(noise)
  rubric.effort.grades = [50, 100, 200, 400]
  rubric.climbs.rest = 5
  rubric.climbs.grades = [3, 6, 12, 24]
  rubric
}

// Neighbors with one surface share a section, so that sections, slopes and conditions cross.
fn trail_over(spans: [Span]) -> Trail {
  var points: List<Point> = [Point { distance: 0, elevation: 500 }], conditions = List<Condition>()
  for span in spans {
    from = points[points.size - 1]
    to = from.distance + Meters(span.length)
    points.push(Point {
      distance: to,
      elevation: from.elevation + Meters.units(span.length * span.tens * 100),
    })

    if span.weather is some(weather) {
      conditions.push(Condition {
        kind: weather.name,
        from: :distance(from.distance),
        to: :distance(to),
      })
    }
  }

  sections = spans.chunks_by(span => span.surface).map(run => Section {
    name: "S",
    length: Meters(run.sum(span => span.length)),
    tags: if run[0].surface is some(surface) { [surface.name] } else { [] },
  })

  Trail { name: "T", points, sections, seasons: Map.of_pairs([("now", conditions)]) }
}

fn course_of(trail: Trail, noise: Int) -> Course { Course(trail, small_rubric(noise), "now") }

fn turned(spans: [Span]) -> List<Span> {
  spans.reversed().map(span => Span { ..span, tens: -span.tens })
}

fn meter_by_meter(spans: [Span]) -> List<Span> {
  spans.flat_map(span => List.filled(span.length, Span { ..span, length: 1 }))
}

fn level(value: Int, thresholds: [Int]) -> Int {
  1 + thresholds.count(threshold => value >= threshold)
}

data ModelClimb { from: Int, to: Int, height: Int }  // The height is in millimeters.

// Tries every climb between two places. Of those that tie, it takes the shortest.
fn tallest_climb(meters: [Span], from: Int, to: Int) -> ModelClimb? {
  var climbs = List<ModelClimb>()
  for first in from..to {
    if meters[first].tens * 10 < 8 { continue }

    var height = 0, break_length = 0, break_rise = 0
    for last in first..to {
      if meters[last].tens * 10 >= 8 {
        height += min(break_rise, 0) + meters[last].tens * 100
        climbs.push(ModelClimb { from: first, to: last + 1, height })
        break_length = 0
        break_rise = 0
      } else {
        break_length += 1
        break_rise += meters[last].tens * 100
        if break_length >= 5 { break }
      }
    }
  }

  climbs.max_by(climb => (climb.height, climb.from - climb.to))
}

fn listed_climbs(meters: [Span], from: Int, to: Int) -> List<ModelClimb> {
  climb = tallest_climb(meters, from, to) else return []
  if climb.height < 3000 { return [] }
  listed_climbs(meters, from, climb.from) + [climb] + listed_climbs(meters, climb.to, to)
}

// Grades walks that are made one after the other. A climb doesn't carry on from one to the next.
fn model_grades(walks: [List<Span>]) -> Grades {
  var footing = 1, exposure = 1, flat_millimeters = 0, largest_climb = 0
  for meters in walks {
    largest_climb = max(largest_climb, tallest_climb(meters, 0, meters.size)?.height else 0)
    for meter in meters {
      surface = meter.surface else Surface.path
      percent = meter.tens * 10
      is_awkward = percent <= -20
      slope = max(level(percent, [30, 45, 65, 90]), level(-percent, [20, 35, 50, 70]))
      underfoot = max(slope, if is_awkward { surface.footing_down } else { surface.footing })
      drop = if is_awkward { surface.exposure_down } else { surface.exposure }
      footing = max(footing, min(5, underfoot + (meter.weather?.footing else 0)))
      exposure = max(exposure, min(5, drop + (meter.weather?.exposure else 0)))

      plain = 1000 + max(percent * 80, -percent * 20)
      flat_millimeters += plain * (100 + surface.extra + (meter.weather?.extra else 0)) / 100
    }
  }

  effort = max(
    level(flat_millimeters, [50_000, 100_000, 200_000, 400_000]),
    level(largest_climb, [3000, 6000, 12_000, 24_000]),
  )

  Grades { effort, footing, exposure }
}

fn expect_model_grades(spans: [Span], noise: Int) {
  assessment = assess(course_of(trail_over(spans), noise))
  there = meter_by_meter(spans)
  expect assessment.forward.walk.grades == model_grades([there])
  expect assessment.backward.walk.grades == model_grades([turned(there)])
  expect assessment.round_trip.grades == model_grades([there, turned(there)])
}

fn expect_model_turnaround(spans: [Span], noise: Int, most: Grades, direction: Direction) {
  meters = meter_by_meter(if direction is :forward { copy spans } else { turned(spans) })
  var farthest = 0
  for count in 0..=meters.size {
    trip = model_grades([copy meters[..count], turned(meters[..count])])
    if trip.effort <= most.effort
        and trip.footing <= most.footing
        and trip.exposure <= most.exposure {
      farthest = count
    }
  }

  course = course_of(trail_over(spans), noise)
  found = farthest_turnaround(course, Limits { grades: most }, direction)
  expect found.distance.to_int(:floor) == farthest
}

test "the grades match the model's" (spans: Spans) { expect_model_grades(spans, 0) }

test "the turnaround matches the model's" (spans: Spans, most: Grades, direction: Direction) {
  expect_model_turnaround(spans, 0, most, direction)
}

// Short slopes with few gradients, so that breaks are many and climbs often tie.
data Bump { length: BumpLength, halves: Halves }
type BumpLength = Int where 1 <= it <= 3
type Halves = Int where -2 <= it <= 2
type Bumps = List<Bump> where 1 <= it.size <= 30

fn bumpy(bumps: [Bump]) -> List<Span> {
  bumps.map(bump => Span {
    length: bump.length,
    tens: bump.halves * 5,
    surface: none,
    weather: none,
  })
}

test "the sustained climbs match the model's" (bumps: Bumps) {
  meters = meter_by_meter(bumpy(bumps))
  expected = listed_climbs(meters, 0, meters.size).map(
    climb => (
      Stretch { from: Meters(climb.from), to: Meters(climb.to) },
      Meters.units(climb.height),
    )
  )

  forward = assess(course_of(trail_over(bumpy(bumps)), 0)).forward.sustained_climbs
  expect forward.map(climb => (climb.stretch, climb.height)) == expected

  length = Meters(meters.size)
  backward = assess(course_of(trail_over(turned(bumpy(bumps))), 0)).backward.sustained_climbs
  expect backward.reversed().map(
    climb => (
      Stretch { from: length - climb.stretch.to, to: length - climb.stretch.from },
      climb.height,
    )
  ) == expected
}

test "any part of a route has the model's largest climb" (bumps: Bumps, a: u8, b: u8) {
  meters = meter_by_meter(bumpy(bumps))
  [from, to] = [Int(a), Int(b)].map(n => n % (meters.size + 1)).sorted() else panic("two ends")
  course = course_of(trail_over(bumpy(bumps)), 0)
  walked = Stretch { from: Meters(from), to: Meters(to) }
  expect course.one_way(walked, :forward).largest_climb.units
    == (tallest_climb(meters, from, to)?.height else 0)
  expect course.one_way(walked, :backward).largest_climb.units
    == (tallest_climb(turned(meters[from..to]), 0, to - from)?.height else 0)
}

type Noise = Int where 0 <= it <= 3

// Makes the spans go up and down in turn, each by more than the noise, so nothing is to be
// filtered.
fn hilly(spans: [Span], noise: Int) -> List<Span> {
  first_sign = if spans[0].tens < 0 { -1 } else { 1 }
  List.filled_by(spans.size, i => {
    tens = max(spans[i].tens.abs(), noise * 10 / 15 + 1)
    length = max(spans[i].length, noise * 10 / tens + 1)
    Span { ..spans[i], length, tens: tens * if i % 2 == 0 { first_sign } else { -first_sign } }
  })
}

test "on hills that are taller than the noise, the answers match the model's" (
  spans: Spans,
  noise: Noise,
  most: Grades,
  direction: Direction,
) {
  expect_model_grades(hilly(spans, noise), noise)
  expect_model_turnaround(hilly(spans, noise), noise, most, direction)
}

test "more points along the slopes change nothing in the answer" (spans: Spans, noise: Noise) {
  trail = trail_over(spans)
  denser = Trail { ..trail, points: subdivided(trail.points, each(2, 3, 7, 10)) }
  expect assess(course_of(denser, noise)) == assess(course_of(trail, noise))
}

test "a trail has the same grades when it's measured from the other end" (
  spans: Spans,
  noise: Noise,
) {
  trail = trail_over(spans)
  usual = assess(course_of(trail, noise))
  other =
    assess(course_of(Trail { ..trail_over(turned(spans)), points: mirrored(trail.points) }, noise))
  expect (other.forward.walk, other.backward.walk) == (usual.backward.walk, usual.forward.walk)
}

test "easy miles on either side leave a trail's footing and exposure as they were" (spans: Spans) {
  easy = List.filled(200, Span { length: 15, tens: 0, surface: none, weather: none })
  alone = assess(course_of(trail_over(spans), 0)).forward.walk.grades
  padded = assess(course_of(trail_over(easy + spans + easy), 0)).forward.walk.grades
  expect (padded.footing, padded.exposure) == (alone.footing, alone.exposure)
}

test "every grade above easy has a stretch that decides it" (spans: Spans, noise: Noise) {
  assessment = assess(course_of(trail_over(spans), noise))
  for verdict in [assessment.forward, assessment.backward] {
    expect verdict.deciding.effort.is_empty() == (verdict.walk.grades.effort == 1)
    expect verdict.deciding.footing.is_empty() == (verdict.walk.grades.footing == 1)
    expect verdict.deciding.exposure.is_empty() == (verdict.walk.grades.exposure == 1)
    expect verdict.sections.sum(section => section.length) == Meters(spans.sum(span => span.length))
  }
}

test "the climbs that decide effort are the sustained climbs of that grade" (
  spans: Spans,
  noise: Noise,
) {
  assessment = assess(course_of(trail_over(spans), noise))
  for verdict in [assessment.forward, assessment.backward] {
    deciding = verdict.deciding.effort.filter(finding => finding.causes == [:sustained_climb])
    hardest = verdict.sustained_climbs.filter(climb => climb.grade >= verdict.walk.grades.effort)
    expect deciding.map(finding => finding.stretch) == hardest.map(climb => climb.stretch)
  }
}
