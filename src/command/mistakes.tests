// How the command refuses a rubric or a trail that has a mistake in it.
import server/scenarios { CommandResult, run_command }
import ../main { grade_edited, refusal, with_tool, write_path }

test "mistakes in the input are explained" with scenarios {
  with_tool(() => {
    expect grade_edited("760", "759.5")
      == refusal("in the trail: the sections add up to 5399.5 m, but the last point is at 5400 m")
    expect grade_edited(`"ledge"`, `"legde"`)
      == refusal(`in the trail: section "Raven's Step" has the tag "legde", which the rubric lacks`)
    expect grade_edited("[600,", "[200,")
      == refusal("in the trail: the point at 200 m comes after a farther one")
    expect grade_edited("spring", "sprung")
      == refusal(`in the trail: the trail has no season "spring"`)
    expect grade_edited(`"from"`, `"form"`).exit_code == 1
    expect grade_edited(`, "tags": ["ledge"]`, "").exit_code == 1
    expect run_command("grade trail rubric").stderr.starts_with("trailgrade: in the rubric: ")
    expect run_command("grade rubric missing")
      == CommandResult { exit_code: 2, stderr: "trailgrade: \"missing\": no such file or folder\n" }
  })
}

test "mistakes in where a section ends are explained" with scenarios {
  with_tool(() => {
    expect grade_edited(`"length": 40`, `"length": 40, "to": 4640`)
      == refusal(`in the trail: section "Raven's Step" can't have both a length and a to`)
    expect grade_edited(`"length": 40, `, "") == refusal(
      `in the trail: section "Raven's Step" needs a length or a to, since it isn't the last`
    )
    expect grade_edited(`"length": 40`, `"to": 40`) == refusal(
      `in the trail: section "Raven's Step" has to end after it begins, but runs from 4600 m to 40 m`
    )
    expect grade_edited("760", "null").exit_code == 1
  })
}

test "a ladder that has no length is refused" with scenarios {
  with_tool(() => {
    write_path("Ladder", "[0, 500], [400, 500], [400, 503.001], [900, 503]")
    expect run_command("grade rubric path")
      == refusal("in the trail: the points at 400 m differ in elevation by more than the noise")
  })
}
