// The footing that the command gives to low drops, and where it turns a walker back for them.
import server/scenarios { run_command }
import ../main { with_tool, write_path }

test "a drop with a ledge keeps its footing between gentle paths" with scenarios {
  with_tool(() => {
    write_path(
      "Ledge",
      "[0, 501], [1000, 500], [1004, 497.5], [1006, 497.5], [1010, 495], [2010, 494]",
    )
    expect run_command("grade rubric path").stdout == """
      Ledge: 2010 m, in fair conditions

      Forward: 0 m of ascent, as tiring as 2024 m on the flat
        effort 1, easy
        footing 4, hard
          1000 m to 1010 m (All): awkward descent
        exposure 1, easy
        awkward descents
          1000 m to 1010 m: 5 m at 50%, grade 4

      Backward: 7 m of ascent, as tiring as 2066 m on the flat
        effort 1, easy
        footing 3, demanding
          1000 m to 1010 m (All): steep climb
        exposure 1, easy

      There and back: 7 m of ascent, as tiring as 4090 m on the flat
        effort 1, easy
        footing 4, hard
        exposure 1, easy

      Sections, forward / backward
        name  from  length  footing  exposure
        All    0 m  2010 m    4 / 3     1 / 1

      """
  })
}

test "a walker turns back at the top of a drop with a ledge" with scenarios {
  with_tool(() => {
    write_path(
      "Ledge",
      "[0, 501], [1000, 500], [1004, 497.5], [1006, 497.5], [1010, 495], [2010, 494]",
    )
    expect run_command("turnaround rubric path --effort 1 --footing 1 --exposure 1").stdout == """
      Ledge: 2010 m, in fair conditions

      Turn back after 1000 m, at the route's 1000 m mark.
      Going on is over your limit for footing.

      There and back: 1 m of ascent, as tiring as 2010 m on the flat
        effort 1, easy
        footing 1, easy
        exposure 1, easy

      """
  })
}

test "a walker turns back at the foot of a rise with a ledge" with scenarios {
  with_tool(() => {
    write_path(
      "Two steps",
      "[0, 505], [1000, 500], [1006, 497.2], [1008, 497.2], [1014, 494.4], [2014, 489.4]",
    )
    expect run_command(
      "turnaround rubric path --effort 1 --footing 2 --exposure 1 --from-end"
    ).stdout == """
      Two steps: 2014 m, in fair conditions

      Turn back after 1000 m, at the route's 1014 m mark.
      Going on is over your limit for footing.

      There and back: 5 m of ascent, as tiring as 2050 m on the flat
        effort 1, easy
        footing 1, easy
        exposure 1, easy

      """
  })
}

test "an easy slope farther on doesn't hide a drop" with scenarios {
  with_tool(() => {
    write_path("Slope beyond", "[0, 501], [1000, 500], [1008, 496], [1043, 496], [1143, 481]")
    expect run_command("grade rubric path").stdout == """
      Slope beyond: 1143 m, in fair conditions

      Forward: 0 m of ascent, as tiring as 1183 m on the flat
        effort 1, easy
        footing 4, hard
          1000 m to 1008 m (All): awkward descent
        exposure 1, easy
        awkward descents
          1000 m to 1008 m: 4 m at 50%, grade 4

      Backward: 20 m of ascent, as tiring as 1303 m on the flat
        effort 1, easy
        footing 3, demanding
          1000 m to 1008 m (All): steep climb
        exposure 1, easy

      There and back: 20 m of ascent, as tiring as 2486 m on the flat
        effort 1, easy
        footing 4, hard
        exposure 1, easy

      Sections, forward / backward
        name  from  length  footing  exposure
        All    0 m  1143 m    4 / 3     1 / 1

      """

    write_path(
      "Phone slope",
      "[0, 501], [1000, 500], [1032, 484], [1182, 484], [2182, 334]",
      noise: 12,
    )
    expect run_command("turnaround rubric path --effort 5 --footing 1 --exposure 5").stdout == """
      Phone slope: 2182 m, in fair conditions

      Turn back after 1000 m, at the route's 1000 m mark.
      Going on is over your limit for footing.

      There and back: 1 m of ascent, as tiring as 2010 m on the flat
        effort 1, easy
        footing 1, easy
        exposure 1, easy

      """
  })
}

test "a walker turns back at a drop that has a rough shelf below it" with scenarios {
  with_tool(() => {
    write_path(
      "Rough shelf",
      "[0, 501], [1000, 500], [1008, 496], [1016, 496.1], [1025, 495.9], [1034, 496.1], "
        + "[1043, 496], [1143, 481]",
    )
    expect run_command("turnaround rubric path --effort 5 --footing 3 --exposure 5").stdout == """
      Rough shelf: 1143 m, in fair conditions

      Turn back after 1000 m, at the route's 1000 m mark.
      Going on is over your limit for footing.

      There and back: 1 m of ascent, as tiring as 2010 m on the flat
        effort 1, easy
        footing 1, easy
        exposure 1, easy

      """
  })
}

test "a pause at its edge doesn't hide a drop" with scenarios {
  with_tool(() => {
    write_path("Pause", "[0, 501], [1000, 500], [1000, 498], [1005, 496], [2005, 495]")
    expect run_command("grade rubric path").stdout == """
      Pause: 2005 m, in fair conditions

      Forward: 0 m of ascent, as tiring as 2017 m on the flat
        effort 1, easy
        footing 5, severe
          1000 m to 1005 m (All): awkward descent
        exposure 1, easy
        awkward descents
          1000 m to 1005 m: 4 m at 80%, grade 5

      Backward: 6 m of ascent, as tiring as 2053 m on the flat
        effort 1, easy
        footing 4, hard
          1000 m to 1005 m (All): steep climb
        exposure 1, easy

      There and back: 6 m of ascent, as tiring as 4070 m on the flat
        effort 1, easy
        footing 5, severe
        exposure 1, easy

      Sections, forward / backward
        name  from  length  footing  exposure
        All    0 m  2005 m    5 / 4     1 / 1

      """

    write_path(
      "Two pauses",
      "[0, 501], [1000, 500], [1000, 498], [1010, 497], [1010, 495], [2010, 494]",
    )
    expect run_command(
      "turnaround rubric path --effort 5 --footing 3 --exposure 5 --from-end"
    ).stdout == """
      Two pauses: 2010 m, in fair conditions

      Turn back after 1000 m, at the route's 1010 m mark.
      Going on is over your limit for footing.

      There and back: 1 m of ascent, as tiring as 2010 m on the flat
        effort 1, easy
        footing 1, easy
        exposure 1, easy

      """
  })
}

test "a drop near the route's end keeps its footing" with scenarios {
  with_tool(() => {
    write_path("Last step", "[0, 501], [1000, 500], [1008, 496], [1028, 495.9]")
    expect run_command("turnaround rubric path --effort 5 --footing 1 --exposure 5").stdout == """
      Last step: 1028 m, in fair conditions

      Turn back after 1000 m, at the route's 1000 m mark.
      Going on is over your limit for footing.

      There and back: 1 m of ascent, as tiring as 2010 m on the flat
        effort 1, easy
        footing 1, easy
        exposure 1, easy

      """
  })
}

test "a drop is no step where errors on one slope could give all of its ground" with scenarios {
  with_tool(() => {
    write_path(
      "Only errors",
      "[0, 500], [1000, 349], [1016, 349], [1024, 345], [1040, 345], [2000, 200]",
    )
    expect run_command("turnaround rubric path --effort 5 --footing 1 --exposure 5").stdout == """
      Only errors: 2000 m, in fair conditions

      You can walk all 2000 m and come back.

      There and back: 300 m of ascent, as tiring as 7000 m on the flat
        effort 2, moderate
        footing 1, easy
        exposure 1, easy

      """
  })
}

test "a hill on a very short slope keeps its footing, though errors could have made it"
    with scenarios {
  with_tool(() => {
    write_path("Short bank", "[0, 500], [20, 501.7], [25, 498.5], [40, 499.6]")
    expect run_command("grade rubric path").stdout == """
      Short bank: 40 m, in fair conditions

      Forward: 2 m of ascent, as tiring as 68 m on the flat
        effort 1, easy
        footing 4, hard
          20 m to 25 m (All): awkward descent
        exposure 1, easy
        awkward descents
          20 m to 25 m: 3 m at 64%, grade 4

      Backward: 3 m of ascent, as tiring as 71 m on the flat
        effort 1, easy
        footing 3, demanding
          20 m to 25 m (All): steep climb
        exposure 1, easy

      There and back: 6 m of ascent, as tiring as 140 m on the flat
        effort 1, easy
        footing 4, hard
        exposure 1, easy

      Sections, forward / backward
        name  from  length  footing  exposure
        All    0 m    40 m    4 / 3     1 / 1

      """
  })
}
