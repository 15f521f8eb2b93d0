import ./course { Trail }
import ./points { Point }
import ./samples { Steps, course_over, example_rubric, points_along, trail_of }
import ./seasons { Condition }

fn assessed(trail: Trail, season: Str? = none) -> Assessment {
  assess(Course(trail, example_rubric(), season))
}

fn finding(from: Distance, to: Distance, section: Text?, causes: List<Cause>) -> Finding {
  Finding { stretch: Stretch { from, to }, section, causes }
}

test "nothing decides an easy walk" {
  easy = assessed(trail_of([(0, 0), (1000, 10)], [(1000, "path")]))
  expect easy.forward.deciding == Deciding { effort: [], footing: [], exposure: [] }
}

test "different stretches decide each direction" {
  hill = assessed(trail_of([(0, 0), (1000, 400), (1100, 400)], [(1000, ""), (100, "scree")]))
  expect hill.forward.deciding.effort == [finding(0, 1000, none, [:sustained_climb])]
  expect hill.forward.deciding.footing == [finding(1000, 1100, "S2", [:tag("scree")])]
  expect hill.backward.deciding.effort == []
  expect hill.backward.deciding.footing
    == [finding(0, 1000, "S1", [:awkward_descent]), finding(1000, 1100, "S2", [:tag("scree")])]
}

test "a long walk's effort is decided by all of it" {
  long = assessed(trail_of([(0, 0), (1000, 200), (20_000, 200)], [(20_000, "")]))
  expect long.forward.deciding.effort == [finding(0, 20_000, none, [:total_effort])]
  expect long.forward.sustained_climbs.map(climb => climb.grade) == [2]
}

test "a finding runs on over corners, and names the condition that worsened it" {
  var trail = trail_of([(0, 0), (100, 10), (200, 0)], [(200, "path ledge")])
  trail.seasons["spring"] = [
    Condition { kind: "wind", from: :distance(50), to: :distance(150) },
    Condition { kind: "mud" },
  ]
  expect assessed(trail, "spring").forward.deciding.exposure
    == [finding(50, 150, "S1", [:tag("ledge"), :condition("wind")])]
}

test "a finding names just the causes that earn its grade" {
  steep = assessed(trail_of([(0, 0), (100, 50)], [(100, "roots")]))
  expect steep.forward.deciding.footing == [finding(0, 100, "S1", [:steep_climb])]

  var icy = trail_of([(0, 0), (100, 0)], [(100, "path")])
  icy.seasons["winter"] = [Condition { kind: "ice" }]
  expect assessed(icy, "winter").forward.deciding.footing
    == [finding(0, 100, "S1", [:condition("ice")])]
}

test "a finding ends where its causes change" {
  var trail = trail_of([(0, 0), (100, 0)], [(100, "")])
  trail.seasons["thaw"] = [
    Condition { kind: "mud", to: :distance(40) },
    Condition { kind: "snow", from: :distance(40) },
  ]
  expect assessed(trail, "thaw").forward.deciding.footing
    == [finding(0, 40, "S1", [:condition("mud")]), finding(40, 100, "S1", [:condition("snow")])]
}

test "each section has its own grades" {
  walk =
    assessed(trail_of([(0, 0), (100, 0)], [(33.333, "roots"), (33.333, ""), (33.334, "ledge")]))
  expect walk.backward.sections.map(section => (section.length, section.footing, section.exposure))
    == [(33.333, 2, 1), (33.333, 1, 1), (33.334, 2, 4)]
}

fn elevation_at(points: [Point], distance: Distance) -> Meters {
  (points.first_where(point => point.distance == distance)
    else panic("no point is there")).elevation
}

test "no climb is taller than its top is above its foot" (steps: Steps) {
  points = points_along(steps).map(point => Point { ..point, elevation: point.elevation * 10 })
  assessment = assess(course_over(points, each(0, 3, 30)))
  for (verdict, sign) in [(assessment.forward, 1), (assessment.backward, -1)] {
    for climb in verdict.sustained_climbs {
      rise = elevation_at(points, climb.stretch.to) - elevation_at(points, climb.stretch.from)
      expect climb.height <= rise * sign
    }

    expect points.any(
      first => points.any(
        last => first.distance <= last.distance
          and verdict.walk.largest_climb <= (last.elevation - first.elevation) * sign
      )
    )
  }
}
