// What `--round` changes in a report and in the advice, and what it leaves exact.
import server/scenarios { CommandResult, run_command, write_file }
import ../main { on_spur, refusal, turnaround, with_tool }

// Runs a command on a trail whose sections end between whole meters.
fn on_mere(command: Str, last_length: Str = "199.5") -> CommandResult {
  write_file(
    "mere",
    """
      \{"name": "Mere Path", "points": [[0, 50], [1490.5, 53]], "sections": [
        \{"name": "Shore", "length": 1200.25, "tags": ["path"]},
        \{"name": "Alders", "length": 90.75, "tags": ["roots"]},
        \{"name": "Boardwalk", "length": {last_length}, "tags": ["path"]}]}
      """,
  )
  run_command("{command} rubric mere")
}

test "--round needs a whole number in range, and is refused with --json" with scenarios {
  with_tool(() => {
    command = each("grade", "turnaround --effort 5 --footing 5 --exposure 5")
    refused = on_mere("{command} --round {each("0", "1001", "-10", "2.5", "ten", "10 --json")}")
    expect refused.exit_code == 2 and refused.stdout == ""
    expect refused.stderr.lines()[0].contains("--round")
  })
}

test "a mistake is explained with exact distances, even with --round" with scenarios {
  with_tool(() => {
    expect on_mere("grade --round 10", "199.25") == refusal(
      "in the trail: the sections add up to 1490.25 m, but the last point is at 1490.5 m"
    )
  })
}

test "the route's length is rounded alike in the title and the advice" with scenarios {
  with_tool(() => {
    (round, length) = each((1, 1491), (100, 1500), (1000, 1000))
    title = "Mere Path: {length} m, in fair conditions\n\n"
    expect on_mere("grade --round {round}").stdout.starts_with(title)
    expect on_mere("turnaround --effort 5 --footing 5 --exposure 5 --round {round}").stdout
      .starts_with(title + "You can walk all {length} m and come back.\n")
  })
}

test "a report's stretches and sections are rounded, and nothing else in it" with scenarios {
  with_tool(() => {
    write_file(
      "crag",
      """
        \{"name": "Beacon Crag",
          "points": [[0, 400], [802.4, 410], [2047.3, 613], [2301.2, 617], [2348.6, 604], [3125, 610]],
          "sections": [
            \{"name": "Lane", "to": 802.4, "tags": ["path"]},
            \{"name": "Fellside", "to": 2301.2, "tags": ["path"]},
            \{"name": "Gully", "to": 2348.6, "tags": ["scramble"]},
            \{"name": "Moor", "to": 2880, "tags": ["path"]},
            \{"name": "Green", "tags": ["path"]}]}
        """,
    )
    expect run_command("grade rubric crag --round 10").stdout == """
      Beacon Crag: 3130 m, in fair conditions

      Forward: 223 m of ascent, as tiring as 4971 m on the flat
        effort 2, moderate
          800 m to 2050 m: sustained climb
        footing 4, hard
          2300 m to 2350 m (Gully): scramble
        exposure 3, demanding
          2300 m to 2350 m (Gully): scramble
        sustained climbs
          800 m to 2050 m: 203 m at 16%, grade 2
        awkward descents
          2300 m to 2350 m: 13 m at 27%, grade 2

      Backward: 13 m of ascent, as tiring as 3750 m on the flat
        effort 1, easy
        footing 3, demanding
          2300 m to 2350 m (Gully): scramble
        exposure 2, moderate
          2300 m to 2350 m (Gully): scramble

      There and back: 236 m of ascent, as tiring as 8722 m on the flat
        effort 2, moderate
        footing 4, hard
        exposure 3, demanding

      Sections, forward / backward
        name        from  length  footing  exposure
        Lane         0 m   800 m    1 / 1     1 / 1
        Fellside   800 m  1500 m    1 / 1     1 / 1
        Gully     2300 m    50 m    4 / 3     3 / 2
        Moor      2350 m   530 m    1 / 1     1 / 1
        Green     2880 m   250 m    1 / 1     1 / 1

      """
  })
}

test "a report can be rounded to whole meters" with scenarios {
  with_tool(() => {
    expect on_mere("grade --round 1").stdout == """
      Mere Path: 1491 m, in fair conditions

      Forward: 3 m of ascent, as tiring as 1514 m on the flat
        effort 1, easy
        footing 2, moderate
          1200 m to 1291 m (Alders): roots
        exposure 1, easy

      Backward: 0 m of ascent, as tiring as 1496 m on the flat
        effort 1, easy
        footing 2, moderate
          1200 m to 1291 m (Alders): roots
        exposure 1, easy

      There and back: 3 m of ascent, as tiring as 3011 m on the flat
        effort 1, easy
        footing 2, moderate
        exposure 1, easy

      Sections, forward / backward
        name         from  length  footing  exposure
        Shore         0 m  1200 m    1 / 1     1 / 1
        Alders     1200 m    91 m    2 / 2     1 / 1
        Boardwalk  1291 m   200 m    1 / 1     1 / 1

      """
  })
}

test "rounded sections add up to the rounded route" with scenarios {
  with_tool(() => {
    printed = on_spur("grade --round 200").stdout
    expect printed.starts_with("Raven Spur: 3600 m,")

    // By themselves, these lengths would round to 1200, 1200, 400, 400, 0 and 600.
    expect printed.ends_with("""
      Sections, forward / backward
        name            from  length  footing  exposure
        Valley track     0 m  1200 m    1 / 1     1 / 1
        Larch wood    1200 m  1000 m    2 / 2     1 / 1
        Scree fan     2200 m   400 m    3 / 4     1 / 1
        Shoulder      2600 m   200 m    1 / 1     1 / 1
        The Step      2800 m   200 m    2 / 2     4 / 4
        Summit ridge  3000 m   600 m    1 / 1     1 / 1

      """)
  })
}

test "a ledge that's too short for the table keeps its stretch and its grades" with scenarios {
  with_tool(() => {
    printed = on_spur("grade --round 100").stdout
    expect printed.contains("  exposure 4, hard\n    2800 m to 3000 m (The Step): ledge\n")
    expect printed.contains("  The Step      2900 m     0 m    2 / 2     4 / 4\n")
  })
}

test "a turnaround's distances are rounded, and nothing else about it" with scenarios {
  with_tool(() => {
    expect on_spur(
      "turnaround --effort 3 --footing 3 --exposure 2 --distance 4288 --round 10"
    ).stdout == """
      Raven Spur: 3590 m, in fair conditions

      Turn back after 2140 m, at the route's 2140 m mark.
      That's 140 m past Spring, at 46.01928, 8.00000.
      Going on is over your limit for distance.

      There and back: 217 m of ascent, as tiring as 6458 m on the flat
        effort 2, moderate
        footing 2, moderate
        exposure 1, easy

      """

    expect on_spur("turnaround --effort 3 --footing 4 --exposure 2 --from-end --round 10").stdout
      == """
        Raven Spur: 3590 m, in fair conditions

        Turn back after 670 m, at the route's 2920 m mark.
        That's at 46.02536, 8.00300.
        Going on is over your limit for exposure.

        There and back: 45 m of ascent, as tiring as 1802 m on the flat
          effort 1, easy
          footing 1, easy
          exposure 1, easy

        """

    expect on_spur(
      "turnaround --effort 3 --footing 3 --exposure 2 --distance 4060 --round 100"
    ).stdout == """
      Raven Spur: 3600 m, in fair conditions

      Turn back after 2000 m, at the route's 2000 m mark.
      That's at Spring, at 46.01826, 8.00000.
      Going on is over your limit for distance.

      There and back: 198 m of ascent, as tiring as 6046 m on the flat
        effort 2, moderate
        footing 2, moderate
        exposure 1, easy

      """
  })
}

test "a turnaround is never rounded beyond the walker's limits" with scenarios {
  with_tool(() => {
    // The scree begins at 2223.899 m.
    walker = "turnaround --effort 3 --footing 3 --exposure 2"
    expect on_spur("{walker} --round 25").stdout
      .contains("after 2200 m, at the route's 2200 m mark.\nThat's at Fan foot, at 46.02000,")

    // Exactly, it's after 2159 m, and 157.491 m past Spring.
    expect on_spur("{walker} --distance 4318 --round 10").stdout
      .contains("after 2150 m, at the route's 2150 m mark.\nThat's 150 m past Spring,")

    // The ledge ends at 2918.597 m, which is 674.137 m from the end.
    expect on_spur("{walker} --from-end --round 100").stdout
      .contains("after 600 m, at the route's 3000 m mark.\n")

    // A turnaround that's already on a multiple stays there.
    expect turnaround("--effort 3 --footing 3 --exposure 2 --from-end --round 10").stdout
      .contains("after 570 m, at the route's 4830 m mark.\n")
  })
}

test "rounding doesn't change which advice is given" with scenarios {
  with_tool(() => {
    walker = "turnaround --effort 5 --footing 5 --exposure 5 --round 100"
    expect on_mere("{walker} --distance 0").stdout.contains("Don't set out")
    expect on_mere("{walker} --distance 198").stdout
      .contains("Turn back after 0 m, at the route's 0 m mark.\n")
    expect on_mere("{walker} --distance 2980").stdout
      .contains("Turn back after 1400 m, at the route's 1400 m mark.\n")
    expect on_mere("{walker} --distance 2980 --from-end").stdout
      .contains("Turn back after 1400 m, at the route's 100 m mark.\n")
  })
}

test "a mark near the trailhead is kept safe, even past the route's end" with scenarios {
  with_tool(() => {
    expect on_spur(
      "turnaround --effort 5 --footing 5 --exposure 5 --from-end --distance 2 --round 10"
    ).stdout
      .starts_with("""
        Raven Spur: 3590 m, in fair conditions

        Turn back after 0 m, at the route's 3600 m mark.
        """)
  })
}
