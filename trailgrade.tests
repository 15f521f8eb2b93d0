const rubric_json: [u8] = embed "examples/rubric.json"
const trail_json: [u8] = embed "examples/raven-ridge.json"

test "a caller can read the files, grade a season and turn back from either end" {
  (trail, rules) = (read_trail(trail_json), Rubric.from_json(rubric_json))
  expect assess(Course(trail, rules, "winter")).forward.walk.grades
    == Grades { effort: 3, footing: 5, exposure: 5 }

  limits = Limits { grades: Grades { effort: 3, footing: 3, exposure: 2 } }
  expect farthest_turnaround(Course(trail, rules), limits).position == 4000
  expect farthest_turnaround(Course(trail, rules), limits, :backward).position == 4830
}

const spur_gpx: [u8] = embed "examples/raven-spur.gpx"

test "a caller can give a trail a track, but not points as well" {
  rules = Rubric.from_json(rubric_json)
  trail = Trail {
    name: "Spur",
    track: read_track(spur_gpx),
    sections: [Section { name: "All", tags: [] }],
  }

  expect Course(trail, rules).length == 3592.734
  expect Course(
    Trail { ..trail, points: read_trail(trail_json).points },
    rules,
  ) fails :points_and_track
}
