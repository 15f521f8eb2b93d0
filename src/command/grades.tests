// The reports that `grade` prints for a trail's points, sections and seasons.
import json
import server/scenarios { CommandResult, run_command, write_file }
import ../main { grade_edited, with_tool }

const trail_report: Str = embed "../../examples/raven-ridge.txt"

test "the example is graded" with scenarios {
  with_tool(() => {
    expect run_command("grade rubric trail") == CommandResult { stdout: trail_report }
  })
}

test "a season's grades are printed as JSON" with scenarios {
  with_tool(() => {
    printed = json.parse(run_command("grade rubric trail --season winter --json").stdout)
    expect printed.at("forward").at("walk").at("grades").json()
      == `{"effort":3,"footing":5,"exposure":5}`
    expect printed.at("backward").at("deciding").at("exposure").item(0).at("causes").json()
      == `[{"tag":"ledge"},{"condition":"ice"}]`
  })
}

test "a report keeps each grade and each direction apart" with scenarios {
  with_tool(() => {
    write_file(
      "gully",
      """
        \{"name": "Gully", "points": [[0, 0], [8000, 0], [8100, 70]], "sections": [
          \{"name": "Road", "length": 8000, "tags": []},
          \{"name": "Rocks", "length": 100, "tags": ["scramble"]}]}
        """,
    )
    expect run_command("grade rubric gully").stdout == """
      Gully: 8100 m, in fair conditions

      Forward: 70 m of ascent, as tiring as 8990 m on the flat
        effort 2, moderate
          0 m to 8100 m: total effort
        footing 4, hard
          8000 m to 8100 m (Rocks): steep climb
        exposure 2, moderate
          8000 m to 8100 m (Rocks): scramble

      Backward: 0 m of ascent, as tiring as 8360 m on the flat
        effort 2, moderate
          0 m to 8100 m: total effort
        footing 5, severe
          8000 m to 8100 m (Rocks): awkward descent
        exposure 3, demanding
          8000 m to 8100 m (Rocks): scramble
        awkward descents
          8000 m to 8100 m: 70 m at 70%, grade 5

      There and back: 70 m of ascent, as tiring as 17350 m on the flat
        effort 3, demanding
        footing 5, severe
        exposure 3, demanding

      Sections, forward / backward
        name     from  length  footing  exposure
        Road      0 m  8000 m    1 / 1     1 / 1
        Rocks  8000 m   100 m    4 / 5     2 / 3

      """
  })
}

test "a surveyed trail gives its own noise, and says where its sections end" with scenarios {
  with_tool(() => {
    write_file(
      "surveyed",
      """
        \{"name": "Surveyed walk", "noise": 1,
          "points": [[0, 500], [2000, 500], [2004, 497.5], [3000, 497.5]], "sections": [
          \{"name": "Meadow", "to": 1500, "tags": ["path"]},
          \{"name": "Bank", "length": 600, "tags": ["roots"]},
          \{"name": "Shore", "tags": ["path"]}]}
        """,
    )
    expect run_command("grade rubric surveyed").stdout == """
      Surveyed walk: 3000 m, in fair conditions

      Forward: 0 m of ascent, as tiring as 3005 m on the flat
        effort 1, easy
        footing 4, hard
          2000 m to 2004 m (Bank): awkward descent
        exposure 1, easy
        awkward descents
          2000 m to 2004 m: 2 m at 62%, grade 4

      Backward: 2 m of ascent, as tiring as 3020 m on the flat
        effort 1, easy
        footing 3, demanding
          2000 m to 2004 m (Bank): steep climb
        exposure 1, easy

      There and back: 2 m of ascent, as tiring as 6025 m on the flat
        effort 1, easy
        footing 4, hard
        exposure 1, easy

      Sections, forward / backward
        name      from  length  footing  exposure
        Meadow     0 m  1500 m    1 / 1     1 / 1
        Bank    1500 m   600 m    4 / 3     1 / 1
        Shore   2100 m   900 m    1 / 1     1 / 1

      """
  })
}

test "a name can't send control codes to the terminal" with scenarios {
  with_tool(() => {
    printed = grade_edited("Raven", `\u001b[2J`)
    expect printed.exit_code == 0 and not printed.stdout.bytes.has(27)
  })
}
