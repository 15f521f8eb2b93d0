// The advice that `turnaround` gives for a walker's limits.
import server/scenarios { run_command, write_file }
import ../main { turnaround, with_tool }

test "a turnaround is suggested" with scenarios {
  with_tool(() => {
    expect turnaround("--effort 3 --footing 3 --exposure 2").stdout == """
      Raven Ridge: 5400 m, in fair conditions

      Turn back after 4000 m, at the route's 4000 m mark.
      Going on is over your limit for footing.

      There and back: 375 m of ascent, as tiring as 11750 m on the flat
        effort 2, moderate
        footing 2, moderate
        exposure 1, easy

      """

    expect turnaround("--effort 3 --footing 3 --exposure 2 --from-end").stdout
      .contains("Turn back after 570 m, at the route's 4830 m mark.")
    expect turnaround("--effort 3 --footing 4 --exposure 4").stdout
      .contains("You can walk all 5400 m")
    expect turnaround("--effort 3 --footing 1 --exposure 1 --season winter").stdout
      .contains("Don't set out")
    expect turnaround("--effort 3 --footing 3 --exposure 2 --distance 2500.5 --json").stdout
      .starts_with(`{"distance":1250.250,"position":1250.250,`)
    expect turnaround("--effort 3 --footing 3 --exposure 2 --ascent 35").stdout
      .contains("after 1800 m")
  })
}

test "each of a walker's limits stops them by itself" with scenarios {
  with_tool(() => {
    expect turnaround("--effort 2 --footing 5 --exposure 5").stdout
      .contains("mark.\nGoing on is over your limit for effort.")
    expect turnaround("--effort 5 --footing 1 --exposure 5").stdout
      .contains("1800 m mark.\nGoing on is over your limit for footing.")
    expect turnaround("--effort 5 --footing 5 --exposure 3").stdout
      .contains("4600 m mark.\nGoing on is over your limit for exposure.")
    expect turnaround("--effort 5 --footing 5 --exposure 5 --from-end").stdout
      .contains("You can walk all 5400 m")
  })
}

test "a season's overlapping conditions count toward a turnaround" with scenarios {
  with_tool(() => {
    write_file(
      "thaw",
      """
        \{"name": "Thaw Hill", "points": [[0, 300], [1000, 350], [2000, 300], [3000, 400]],
          "sections": [
            \{"name": "Field", "to": 1500, "tags": ["path"]}, \{"name": "Wood", "tags": ["roots"]}],
          "seasons": \{"spring": [
            \{"kind": "mud", "to": 1800}, \{"kind": "snow", "from": 800, "to": 1200}]}}
        """,
    )
    in_spring = "turnaround rubric thaw --season spring"
    expect run_command("{in_spring} --effort 2 --footing 3 --exposure 1 --ascent 80").stdout == """
      Thaw Hill: 3000 m, in spring

      Turn back after 1600 m, at the route's 1600 m mark.
      Going on is over your limit for ascent.

      There and back: 80 m of ascent, as tiring as 4700 m on the flat
        effort 1, easy
        footing 3, demanding
        exposure 1, easy

      """

    expect run_command("{in_spring} --effort 5 --footing 1 --exposure 5").stdout == """
      Thaw Hill: 3000 m, in spring

      Don't set out: the first step is over your limit for footing.

      """
  })
}

test "a walker has to state all three grades, in range" with scenarios {
  with_tool(() => {
    expect turnaround("--effort 3 --footing 3").exit_code == 2
    expect turnaround("--effort 3 --footing 3 --exposure 6").exit_code == 2
    expect turnaround("--effort 3 --footing 3 --exposure 2 --distance=-1").exit_code == 2
  })
}
