import ./assessment { assess }
import ./course { Trail }
import ./grades { Grade }
import ./ruler { Fix }
import ./samples {
  Jitter, Steps, course_over, example_rubric, points_along, second_readings, subdivided, trail_of,
  with_pauses,
}
import ./seasons { Condition }
import ./sections { Section }
import ./sphere { Coordinates }
import ./track { Track, Waypoint }

fn up_to(effort: Grade, footing: Grade, exposure: Grade) -> Limits {
  Limits { grades: Grades { effort, footing, exposure } }
}

fn turn(trail: Trail, limits: Limits, direction: Direction = :forward) -> (Distance, List<Limit>) {
  found = farthest_turnaround(Course(trail, example_rubric()), limits, direction)
  (found.position, found.stopped_by)
}

test "a walker who can do it all turns at the far end" {
  flat = trail_of([(0, 0), (1000, 0)], [(1000, "path")])
  expect turn(flat, up_to(1, 1, 1)) == (1000, [])
  expect turn(flat, up_to(1, 1, 1), :backward) == (0, [])
}

test "a walker stops before a ledge, from either side, though it's easy beyond" {
  trail = trail_of([(0, 0), (1000, 0)], [(600, ""), (0.001, "ledge"), (399.999, "")])
  expect turn(trail, up_to(5, 5, 3)) == (600, [:exposure])
  expect turn(trail, up_to(5, 1, 3), :backward) == (600.001, [:footing, :exposure])
}

test "a walker is told what stops them first, and not what lies beyond it" {
  trail = trail_of([(0, 0), (1000, 0)], [(100, ""), (100, "scree"), (800, "ledge")])
  expect turn(trail, up_to(5, 2, 1)) == (100, [:footing])
}

test "a walker doesn't set out if the first step is too hard" {
  expect turn(trail_of([(0, 0), (100, 0)], [(100, "scree")]), up_to(5, 2, 5)) == (0, [:footing])
}

test "a walker doesn't go up what they can't come down" {
  trail = trail_of([(0, 0), (500, 0), (600, 25)], [(600, "")])
  course = Course(trail, example_rubric())
  expect course.one_way(course.whole(), :forward).grades.footing == 1
  expect turn(trail, up_to(5, 1, 5)) == (500, [:footing])
}

test "a walker doesn't go down farther than they can climb back" {
  canyon = trail_of([(0, 900), (6000, 0)], [(6000, "")])
  (position, stopped_by) = turn(canyon, up_to(1, 5, 5))
  expect 999.99 < position < 1000 and stopped_by == [:effort]  // 150 m of climbing is grade 2.
}

test "effort, distance and ascent count the walk back" {
  flat = trail_of([(0, 0), (10_000, 0)], [(10_000, "")])
  expect turn(flat, up_to(1, 1, 1)) == (3999.999, [:effort])
  expect turn(flat, Limits { ..up_to(5, 5, 5), distance: 3000 }) == (1500, [:distance])

  hill = trail_of([(0, 0), (1000, 50), (2000, 0)], [(2000, "")])
  expect turn(hill, Limits { ..up_to(5, 5, 5), ascent: 60 }) == (1200, [:ascent])
}

// The proof of this starts after pauses are merged and rounded points dropped, and this test starts
// before.
test "nobody is sent across a drop that's beyond them, however it was measured" (
  steps: Steps,
  jitters: List<Jitter>,
  footing: Grade,
  direction: Direction,
) {
  points = with_pauses(points_along(steps), second_readings(jitters))
  course = course_over(subdivided(points, each(1, 7)), 3)
  walked = first_part(
    course,
    direction,
    farthest_turnaround(course, up_to(5, footing, 5), direction).distance,
  )
  passed = points.filter(point => walked.from <= point.distance <= walked.to)
  for i, first in passed {
    for last in passed[i + 1..] {
      sure_drop = (first.elevation - last.elevation).abs() - 3
      run = last.distance - first.distance
      expect 1 + [20, 35, 50, 70].count(percent => sure_drop * 100 > run * percent) <= footing
    }
  }
}

test "a walker isn't sent over a low cliff because the path beside it isn't quite level" {
  trail = trail_of([(0, 4.9), (1000, 3.9), (1005, 0), (2005, -1)], [(2005, "path")])
  expect turn(trail, up_to(5, 4, 5)) == (1000, [:footing])
}

test "a walker isn't sent over a cliff because the receiver paused on it" {
  trail = trail_of([(0, 10), (100, 10), (100, 7), (101, 7), (101, 4), (200, 4)], [(200, "path")])
  expect turn(trail, up_to(5, 4, 5)) == (100, [:footing])
}

// Goes south along a meridian, from a latitude of 1.
fn coordinates_after(distance: Distance) -> Coordinates {
  Coordinates { lat: 1.0 - F64(distance.units) / 111_194_926.644_558_73, lon: -70.0 }
}

// The same trail as a track, with a waypoint at each point that's named for its distance.
fn as_track(written: Trail) -> Trail {
  fixes = written.points.map(point => Fix {
    coordinates: coordinates_after(point.distance),
    elevation: point.elevation,
  })

  waypoints = written.points.map(point => Waypoint {
    name: "{point.distance}",
    coordinates: coordinates_after(point.distance),
  })

  var trail = Trail { ..written, points: [], track: Track(fixes, waypoints) }
  for i, edit section in trail.sections {
    section = Section { ..section, length: none, to: :place(waypoints[i + 1].name) }
  }

  trail.seasons["thaw"] = [
    Condition { kind: "mud", from: :place(waypoints[waypoints.size / 2 - 1].name) },
  ]
  trail
}

test "a track has the grades and the turnaround of the same trail written out" (
  steps: Steps,
  has_scree: [Bool; 12],
  footing: Grade,
  direction: Direction,
) {
  var written = Trail { name: "Test", points: points_along(steps), sections: [], noise: 1 }
  for i, step in steps {
    tag = if has_scree[i] { "scree" } else { "path" }
    written.sections.push(Section { name: "S{i}", length: Meters(step.run), tags: [tag] })
  }

  middle = written.points[written.points.size / 2 - 1].distance
  written.seasons["thaw"] = [Condition { kind: "mud", from: :distance(middle) }]

  plain = Course(written, example_rubric(), "thaw")
  tracked = Course(as_track(written), example_rubric(), "thaw")
  expect assess(tracked) == assess(plain)

  limits = Limits { ..up_to(5, footing, 5), distance: 201 }
  found = farthest_turnaround(tracked, limits, direction)
  expect Turnaround { ..found, lat: none, lon: none, landmark: none }
    == farthest_turnaround(plain, limits, direction)

  passed = written.points.map(point => point.distance).filter(distance => if direction is :forward {
    distance <= found.position
  } else {
    distance >= found.position
  })

  last = passed[if direction is :forward { passed.size - 1 } else { 0 }]
  expect found.landmark == Landmark { name: "{last}", past: (found.position - last).abs() }
  expect found.lat == Degrees.from_float(coordinates_after(found.position).lat, :half_even)
  expect found.lon == -70
}
