const rubric_json: [u8] = embed "examples/rubric.json"
const trail_json: [u8] = embed "examples/raven-ridge.json"

test "a caller can read the files, grade a season and turn back from either end" {
  (trail, rules) = (read_trail(trail_json), Rubric.from_json(rubric_json))
  expect assess(Course(trail, rules, "winter")).forward.walk.grades
    == Grades { effort: 3, footing: 5, exposure: 5 }

  limits = Limits { grades: Grades { effort: 3, footing: 3, exposure: 2 } }
  expect farthest_turnaround(Course(trail, rules), limits).position == 4000
  expect farthest_turnaround(Course(trail, rules), limits, :backward).position == 4830
}

const spur_gpx: [u8] = embed "examples/raven-spur.gpx"

test "a caller can give a trail a track, but not points as well" {
  rules = Rubric.from_json(rubric_json)
  trail = Trail {
    name: "Spur",
    track: read_track(spur_gpx),
    sections: [Section { name: "All", tags: [] }],
  }

  expect Course(trail, rules).length == 3592.734
  expect Course(
    Trail { ..trail, points: read_trail(trail_json).points },
    rules,
  ) fails :points_and_track
}

const spur_json: [u8] = embed "examples/raven-spur.json"

test "a caller is told where a turnaround is on a track" {
  course = Course(read_trail(spur_json, read_track(spur_gpx)), Rubric.from_json(rubric_json))
  found =
    farthest_turnaround(course, Limits { grades: Grades { effort: 3, footing: 3, exposure: 2 } })
  expect found.lat == 46.02 and found.lon == 8
  expect found.landmark == Landmark { name: "Fan foot", past: 0 }
}
