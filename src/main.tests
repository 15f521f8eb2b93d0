// These tests run the real main on a simulated machine.
import server/scenarios { CommandResult, run_command, write_file }

const rubric_json: Str = embed "../examples/rubric.json"
const trail_json: Str = embed "../examples/raven-ridge.json"
const trail_report: Str = embed "../examples/raven-ridge.txt"

pub fn with_tool(scene: fn()) {
  scenarios.run(
    main,
    autostart: false,
    files: [("rubric", rubric_json), ("trail", trail_json)],
    scene,
  )
}

pub fn refusal(message: Str) -> CommandResult {
  CommandResult { exit_code: 1, stderr: "trailgrade: {message}\n" }
}

// Grades the example, with one change to its text.
pub fn grade_edited(from: Str, to: Str) -> CommandResult {
  write_file("edited", trail_json.replace(from, to))
  run_command("grade rubric edited --season spring")
}

test "the example is graded" with scenarios {
  with_tool(() => {
    expect run_command("grade rubric trail") == CommandResult { stdout: trail_report }
  })
}

test "a season's grades are printed as JSON" with scenarios {
  with_tool(() => {
    printed = json.parse(run_command("grade rubric trail --season winter --json").stdout)
    expect printed.at("forward").at("walk").at("grades").json()
      == `{"effort":3,"footing":5,"exposure":5}`
    expect printed.at("backward").at("deciding").at("exposure").item(0).at("causes").json()
      == `[{"tag":"ledge"},{"condition":"ice"}]`
  })
}

pub fn turnaround(options: Str) -> CommandResult {
  run_command("turnaround rubric trail {options}")
}

test "a turnaround is suggested" with scenarios {
  with_tool(() => {
    expect turnaround("--effort 3 --footing 3 --exposure 2").stdout == """
      Raven Ridge: 5400 m, in fair conditions

      Turn back after 4000 m, at the route's 4000 m mark.
      Going on is over your limit for footing.

      There and back: 375 m of ascent, as tiring as 11750 m on the flat
        effort 2, moderate
        footing 2, moderate
        exposure 1, easy

      """

    expect turnaround("--effort 3 --footing 3 --exposure 2 --from-end").stdout
      .contains("Turn back after 570 m, at the route's 4830 m mark.")
    expect turnaround("--effort 3 --footing 4 --exposure 4").stdout
      .contains("You can walk all 5400 m")
    expect turnaround("--effort 3 --footing 1 --exposure 1 --season winter").stdout
      .contains("Don't set out")
    expect turnaround("--effort 3 --footing 3 --exposure 2 --distance 2500.5 --json").stdout
      .starts_with(`{"distance":1250.250,"position":1250.250,`)
    expect turnaround("--effort 3 --footing 3 --exposure 2 --ascent 35").stdout
      .contains("after 1800 m")
  })
}

test "each of a walker's limits stops them by itself" with scenarios {
  with_tool(() => {
    expect turnaround("--effort 2 --footing 5 --exposure 5").stdout
      .contains("mark.\nGoing on is over your limit for effort.")
    expect turnaround("--effort 5 --footing 1 --exposure 5").stdout
      .contains("1800 m mark.\nGoing on is over your limit for footing.")
    expect turnaround("--effort 5 --footing 5 --exposure 3").stdout
      .contains("4600 m mark.\nGoing on is over your limit for exposure.")
    expect turnaround("--effort 5 --footing 5 --exposure 5 --from-end").stdout
      .contains("You can walk all 5400 m")
  })
}

test "a report keeps each grade and each direction apart" with scenarios {
  with_tool(() => {
    write_file(
      "gully",
      """
        \{"name": "Gully", "points": [[0, 0], [8000, 0], [8100, 70]], "sections": [
          \{"name": "Road", "length": 8000, "tags": []},
          \{"name": "Rocks", "length": 100, "tags": ["scramble"]}]}
        """,
    )
    expect run_command("grade rubric gully").stdout == """
      Gully: 8100 m, in fair conditions

      Forward: 70 m of ascent, as tiring as 8990 m on the flat
        effort 2, moderate
          0 m to 8100 m: total effort
        footing 4, hard
          8000 m to 8100 m (Rocks): steep climb
        exposure 2, moderate
          8000 m to 8100 m (Rocks): scramble

      Backward: 0 m of ascent, as tiring as 8360 m on the flat
        effort 2, moderate
          0 m to 8100 m: total effort
        footing 5, severe
          8000 m to 8100 m (Rocks): awkward descent
        exposure 3, demanding
          8000 m to 8100 m (Rocks): scramble
        awkward descents
          8000 m to 8100 m: 70 m at 70%, grade 5

      There and back: 70 m of ascent, as tiring as 17350 m on the flat
        effort 3, demanding
        footing 5, severe
        exposure 3, demanding

      Sections, forward / backward
        name     from  length  footing  exposure
        Road      0 m  8000 m    1 / 1     1 / 1
        Rocks  8000 m   100 m    4 / 5     2 / 3

      """
  })
}

test "a walker has to state all three grades, in range" with scenarios {
  with_tool(() => {
    expect turnaround("--effort 3 --footing 3").exit_code == 2
    expect turnaround("--effort 3 --footing 3 --exposure 6").exit_code == 2
    expect turnaround("--effort 3 --footing 3 --exposure 2 --distance=-1").exit_code == 2
  })
}

test "mistakes in the input are explained" with scenarios {
  with_tool(() => {
    expect grade_edited("760", "759.5")
      == refusal("in the trail: the sections add up to 5399.5 m, but the last point is at 5400 m")
    expect grade_edited(`"ledge"`, `"legde"`)
      == refusal(`in the trail: section "Raven's Step" has the tag "legde", which the rubric lacks`)
    expect grade_edited("[600,", "[200,")
      == refusal("in the trail: the point at 200 m comes after a farther one")
    expect grade_edited("spring", "sprung")
      == refusal(`in the trail: the trail has no season "spring"`)
    expect grade_edited(`"from"`, `"form"`).exit_code == 1
    expect grade_edited(`, "tags": ["ledge"]`, "").exit_code == 1
    expect run_command("grade trail rubric").stderr.starts_with("trailgrade: in the rubric: ")
    expect run_command("grade rubric missing")
      == CommandResult { exit_code: 2, stderr: "trailgrade: \"missing\": no such file or folder\n" }
  })
}

test "a name can't send control codes to the terminal" with scenarios {
  with_tool(() => {
    printed = grade_edited("Raven", `\u001b[2J`)
    expect printed.exit_code == 0 and not printed.stdout.bytes.has(27)
  })
}

// Writes the file "path", a trail that's one section of plain path. It may have its own noise.
pub fn write_path(name: Str, points: Str, noise: Int? = none) {
  own_noise = if noise is some(meters) { ", \"noise\": {meters}" } else { "" }
  write_file("path", "\{\"name\": \"{name}\", \"points\": [{points}], {one_path}{own_noise}}")
}

pub const one_path = `"sections": [{"name": "All", "tags": ["path"]}]`

test "a surveyed trail gives its own noise, and says where its sections end" with scenarios {
  with_tool(() => {
    write_file(
      "surveyed",
      """
        \{"name": "Surveyed walk", "noise": 1,
          "points": [[0, 500], [2000, 500], [2004, 497.5], [3000, 497.5]], "sections": [
          \{"name": "Meadow", "to": 1500, "tags": ["path"]},
          \{"name": "Bank", "length": 600, "tags": ["roots"]},
          \{"name": "Shore", "tags": ["path"]}]}
        """,
    )
    expect run_command("grade rubric surveyed").stdout == """
      Surveyed walk: 3000 m, in fair conditions

      Forward: 0 m of ascent, as tiring as 3005 m on the flat
        effort 1, easy
        footing 4, hard
          2000 m to 2004 m (Bank): awkward descent
        exposure 1, easy
        awkward descents
          2000 m to 2004 m: 2 m at 62%, grade 4

      Backward: 2 m of ascent, as tiring as 3020 m on the flat
        effort 1, easy
        footing 3, demanding
          2000 m to 2004 m (Bank): steep climb
        exposure 1, easy

      There and back: 2 m of ascent, as tiring as 6025 m on the flat
        effort 1, easy
        footing 4, hard
        exposure 1, easy

      Sections, forward / backward
        name      from  length  footing  exposure
        Meadow     0 m  1500 m    1 / 1     1 / 1
        Bank    1500 m   600 m    4 / 3     1 / 1
        Shore   2100 m   900 m    1 / 1     1 / 1

      """
  })
}

test "mistakes in where a section ends are explained" with scenarios {
  with_tool(() => {
    expect grade_edited(`"length": 40`, `"length": 40, "to": 4640`)
      == refusal(`in the trail: section "Raven's Step" can't have both a length and a to`)
    expect grade_edited(`"length": 40, `, "") == refusal(
      `in the trail: section "Raven's Step" needs a length or a to, since it isn't the last`
    )
    expect grade_edited(`"length": 40`, `"to": 40`) == refusal(
      `in the trail: section "Raven's Step" has to end after it begins, but runs from 4600 m to 40 m`
    )
    expect grade_edited("760", "null").exit_code == 1
  })
}

pub const spur_json: Str = embed "../examples/raven-spur.json"
pub const spur_gpx: Str = embed "../examples/raven-spur.gpx"

// Runs a command on the example that has a track, or on that track with another trail's text.
pub fn on_spur(command: Str, trail: Str = spur_json) -> CommandResult {
  write_file("spur", trail)
  write_file("walk.gpx", spur_gpx)
  run_command("{command} rubric spur --track walk.gpx")
}

test "a season's overlapping conditions count toward a turnaround" with scenarios {
  with_tool(() => {
    write_file(
      "thaw",
      """
        \{"name": "Thaw Hill", "points": [[0, 300], [1000, 350], [2000, 300], [3000, 400]],
          "sections": [
            \{"name": "Field", "to": 1500, "tags": ["path"]}, \{"name": "Wood", "tags": ["roots"]}],
          "seasons": \{"spring": [
            \{"kind": "mud", "to": 1800}, \{"kind": "snow", "from": 800, "to": 1200}]}}
        """,
    )
    in_spring = "turnaround rubric thaw --season spring"
    expect run_command("{in_spring} --effort 2 --footing 3 --exposure 1 --ascent 80").stdout == """
      Thaw Hill: 3000 m, in spring

      Turn back after 1600 m, at the route's 1600 m mark.
      Going on is over your limit for ascent.

      There and back: 80 m of ascent, as tiring as 4700 m on the flat
        effort 1, easy
        footing 3, demanding
        exposure 1, easy

      """

    expect run_command("{in_spring} --effort 5 --footing 1 --exposure 5").stdout == """
      Thaw Hill: 3000 m, in spring

      Don't set out: the first step is over your limit for footing.

      """
  })
}

test "a ladder that has no length is refused" with scenarios {
  with_tool(() => {
    write_path("Ladder", "[0, 500], [400, 500], [400, 503.001], [900, 503]")
    expect run_command("grade rubric path")
      == refusal("in the trail: the points at 400 m differ in elevation by more than the noise")
  })
}
