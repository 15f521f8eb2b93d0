import ./assessment { assess }
import ./course { Course, Trail }
import ./grades { Grades }
import ./rounding { exact }
import ./samples { Steps, example_rubric, points_along }
import ./sections { Section }
import ./turnaround { Limits, farthest_turnaround }

type Cut = Int where 1 <= it <= 30_000  // A section's length, in millimeters.
type RoundTo = Int where 1 <= it <= 1000

// Cuts a generated route into sections, for as long as they fit. Each has the next tag in turn.
fn cut_up(steps: Steps, cuts: [Cut]) -> Course {
  tags: List<Text> = ["path", "roots", "ledge", "scree"]
  points = points_along(steps)
  var sections = List<Section>(), left: Meters = points[points.size - 1].distance
  for i, cut in cuts {
    length = Meters.units(cut)
    if length >= left { break }
    sections.push(Section { name: "S{i + 1}", length, tags: [tags[i % tags.size]] })
    left -= length
  }

  sections.push(Section { name: "Last", tags: [] })
  Course(Trail { name: "Test", points, sections }, example_rubric()) catch e { panic("{e}") }
}

// Splits what's printed into its distances along the route, and all of its other words. Ascent,
// effort and heights are in meters too, but are followed by "of", "on" or "at".
fn split_up(text: Str) -> (List<Meters>, List<Text>) {
  words = text.words().map(word => Text(word))
  var distances = List<Meters>(), others = List<Text>()
  for i, word in words {
    is_in_meters = words.get(i + 1) is some("m" | "m," | "m:")
    is_height = words.get(i + 1) is some("m") and words.get(i + 2) is some("of" | "on" | "at")
    if is_in_meters and not is_height {
      distances.push(Meters.read(word) else panic("{word} isn't a number"))
    } else {
      others.push(word)
    }
  }

  (distances, others)
}

// Returns the rounded text's distances, once it has been compared with the exact text.
fn compared(rounded_text: Str, exact_text: Str, round: RoundTo) -> List<Meters> {
  (rounded, rounded_words) = split_up(rounded_text)
  (distances, words) = split_up(exact_text)
  expect rounded_words == words and rounded.size == distances.size
  for i, distance in distances {
    expect rounded[i].units % (round * 1000) == 0
    expect (rounded[i] - distance).abs() < Meters(round)
  }

  rounded
}

test "rounding changes only a report's distances, and its sections still add up" (
  steps: Steps,
  cuts: List<Cut>,
  round: RoundTo,
) {
  route = cut_up(steps, cuts)
  printed = compared(
    title("Test", route.length, none, Meters(round))
      + assessment_text(assess(route), Meters(round)),
    title("Test", route.length, none, exact) + assessment_text(assess(route), exact),
    round,
  )

  table_start = printed.size - route.sections.size * 2
  for ends in printed[1..table_start].chunks(2) { expect ends[0] < ends[1] }

  var walked: Meters = 0
  for row in printed[table_start..].chunks(2) {
    expect row[0] == walked
    walked += row[1]
  }

  expect walked == printed[0]
}

test "rounding changes only the advice's distances, and never sends a walker farther" (
  steps: Steps,
  cuts: List<Cut>,
  grades: Grades,
  direction: Direction,
  round: RoundTo,
) {
  found = farthest_turnaround(cut_up(steps, cuts), Limits { grades }, direction)
  printed = compared(
    turnaround_text(found, direction, Meters(round)),
    turnaround_text(found, direction, exact),
    round,
  )

  if printed is [distance, mark] {
    expect distance <= found.distance
    expect if direction is :forward { mark <= found.position } else { mark >= found.position }
  }
}
