// Writes results for people to read.
import printf
import unicode
import ./assessment { Assessment, Finding, Verdict }
import ./course { Walk }
import ./grades { Grade, grade_name }
import ./ground { Cause }
import ./rounding { Precision, nearest, rounded_ends, rounded_length, rounded_turnaround }
import ./slopes { Slope }
import ./stretch { Direction, Stretch }
import ./turnaround { Turnaround }
import ./units { Distance, Meters, meters_text }

pub fn title(name: Str, length: Distance, season: Str?, precision: Precision) -> Text {
  rounded = meters_text(nearest(length, precision))
  printf.replace_control_chars("{name}: {rounded}, in {season else "fair conditions"}") + "\n"
}

pub fn assessment_text(assessment: Assessment, precision: Precision) -> Text {
  [
    "Forward: " + verdict_text(assessment.forward, precision),
    "Backward: " + verdict_text(assessment.backward, precision),
    "There and back: " + walk_text(assessment.round_trip),
    "Sections, forward / backward\n" + sections_text(assessment, precision),
  ].join("\n")
}

pub fn turnaround_text(turnaround: Turnaround, direction: Direction, precision: Precision) -> Text {
  limits = turnaround.stopped_by.map(limit => limit.name).join(" and ")
  if turnaround.distance == 0 {
    return "Don't set out: the first step is over your limit for {limits}.\n"
  }

  advice = if turnaround.stopped_by.is_empty() {
    "You can walk all {meters_text(nearest(turnaround.distance, precision))} and come back.\n"
  } else {
    rounded = rounded_turnaround(turnaround, direction, precision)
    (out, mark) = (meters_text(rounded.distance), meters_text(rounded.mark))
    "Turn back after {out}, at the route's {mark} mark.\n"
      + whereabouts_text(turnaround, rounded.past_landmark)
      + "Going on is over your limit for {limits}.\n"
  }

  advice + "\nThere and back: " + walk_text(turnaround.round_trip)
}

fn whereabouts_text(turnaround: Turnaround, past_landmark: Meters?) -> Text {
  (some(lat), some(lon)) = (turnaround.lat, turnaround.lon) else return ""
  (some(landmark), some(past)) =
    (turnaround.landmark, past_landmark) else return "That's at {lat}, {lon}.\n"
  near: Text = if past == 0 { "at" } else { "{meters_text(past)} past" }
  "That's {near} {printf.replace_control_chars(landmark.name)}, at {lat}, {lon}.\n"
}

fn verdict_text(verdict: Verdict, precision: Precision) -> Text {
  grades = verdict.walk.grades
  totals_text(verdict.walk)
    + grade_text("effort", grades.effort)
    + findings_text(verdict.deciding.effort, precision)
    + grade_text("footing", grades.footing)
    + findings_text(verdict.deciding.footing, precision)
    + grade_text("exposure", grades.exposure)
    + findings_text(verdict.deciding.exposure, precision)
    + slopes_text("sustained climbs", verdict.sustained_climbs, precision)
    + slopes_text("awkward descents", verdict.awkward_descents, precision)
}

fn walk_text(walk: Walk) -> Text {
  totals_text(walk)
    + grade_text("effort", walk.grades.effort)
    + grade_text("footing", walk.grades.footing)
    + grade_text("exposure", walk.grades.exposure)
}

fn totals_text(walk: Walk) -> Text {
  "{whole_meters(walk.ascent)} of ascent, as tiring as {whole_meters(walk.flat_meters)} on the flat\n"
}

fn grade_text(aspect: Str, grade: Grade) -> Text { "  {aspect} {grade}, {grade_name(grade)}\n" }

fn findings_text(findings: [Finding], precision: Precision) -> Text {
  var text = ""
  for finding in findings {
    place = if finding.section is some(name) { " ({name})" } else { "" }
    causes = finding.causes.map(cause => cause_text(cause)).join(", ")
    text += "    "
      + printf.replace_control_chars("{stretch_text(finding.stretch, precision)}{place}: {causes}")
      + "\n"
  }

  text
}

fn cause_text(cause: Cause) -> Text {
  match cause {
    :tag(name) | :condition(name) => name
    :steep_climb => "steep climb"
    :awkward_descent => "awkward descent"
    :sustained_climb => "sustained climb"
    :total_effort => "total effort"
  }
}

fn slopes_text(heading: Str, slopes: [Slope], precision: Precision) -> Text {
  if slopes.is_empty() { return "" }

  var text = "  {heading}\n"
  for slope in slopes {
    size = "{whole_meters(slope.height)} at {slope.gradient.to_int(:floor)}%"
    text += "    {stretch_text(slope.stretch, precision)}: {size}, grade {slope.grade}\n"
  }

  text
}

fn sections_text(assessment: Assessment, precision: Precision) -> Text {
  var rows: List<List<Text>> = [["  name", "from", "length", "footing", "exposure"]]
  for i, forward in assessment.forward.sections {
    backward = assessment.backward.sections[i]
    rows.push([
      "  {forward.name}",
      meters_text(nearest(forward.stretch.from, precision)),
      meters_text(rounded_length(forward.stretch, precision)),
      "{forward.footing} / {backward.footing}",
      "{forward.exposure} / {backward.exposure}",
    ])
  }

  unicode.format_table(rows, [:left, :right, :right, :right, :right])
}

fn stretch_text(stretch: Stretch, precision: Precision) -> Text {
  (from, to) = rounded_ends(stretch, precision)
  "{meters_text(from)} to {meters_text(to)}"
}

// Rounding down keeps a number on the same side of a threshold as its grade.
fn whole_meters(length: Meters) -> Text { "{length.to_int(:floor)} m" }
