// Calls the library without the command.
import trailgrade {
  Course, Grades, Limits, Point, Rubric, Section, Trail, assess, farthest_turnaround,
}

const rubric_json: [u8] = embed "rubric.json"

fn main() {
  trail = Trail {
    name: "Beacon Hill",
    points: [
      Point { distance: 0, elevation: 100 },
      Point { distance: 900, elevation: 120 },
      Point { distance: 1200, elevation: 195 },
    ],
    sections: [
      Section { name: "Lane", length: 900, tags: ["path"] },
      Section { name: "Slope", length: 300, tags: ["scree"] },
    ],
  }

  course = Course(trail, Rubric.from_json(rubric_json))
  assessment = assess(course)
  Console.print("footing going up: {assessment.forward.walk.grades.footing}")      // 3
  Console.print("footing coming down: {assessment.backward.walk.grades.footing}")  // 4

  limits = Limits { grades: Grades { effort: 2, footing: 3, exposure: 1 } }
  Console.print("turn back after {farthest_turnaround(course, limits).distance} m")  // 900.000
}
