// The climbs that the command lists, and what they do to effort and to a turnaround.
import server/scenarios { run_command }
import ../main { with_tool, write_path }

test "hummocks on a trail that goes downhill are no sustained climb" with scenarios {
  with_tool(() => {
    var points = "[0, 1500]"
    for i in 0..20 {
      points += ", [{i * 245 + 55}, {1510 - i * 25}], [{i * 245 + 245}, {1475 - i * 25}]"
    }

    write_path("Hummocks", points)
    expect run_command("grade rubric path").stdout == """
      Hummocks: 4900 m, in fair conditions

      Forward: 200 m of ascent, as tiring as 7900 m on the flat
        effort 1, easy
        footing 1, easy
        exposure 1, easy

      Backward: 700 m of ascent, as tiring as 10900 m on the flat
        effort 3, demanding
          55 m to 4900 m: sustained climb
        footing 1, easy
        exposure 1, easy
        sustained climbs
          55 m to 4900 m: 510 m at 10%, grade 3

      There and back: 900 m of ascent, as tiring as 18800 m on the flat
        effort 3, demanding
        footing 1, easy
        exposure 1, easy

      Sections, forward / backward
        name  from  length  footing  exposure
        All    0 m  4900 m    1 / 1     1 / 1

      """
  })
}

test "what a dip loses comes off a climb's height" with scenarios {
  with_tool(() => {
    write_path("Dip", "[0, 500], [2000, 800], [2150, 775], [2950, 895]")
    expect run_command("grade rubric path").stdout == """
      Dip: 2950 m, in fair conditions

      Forward: 420 m of ascent, as tiring as 6360 m on the flat
        effort 2, moderate
          0 m to 2950 m: sustained climb
        footing 1, easy
        exposure 1, easy
        sustained climbs
          0 m to 2950 m: 395 m at 13%, grade 2

      Backward: 25 m of ascent, as tiring as 3990 m on the flat
        effort 1, easy
        footing 1, easy
        exposure 1, easy

      There and back: 445 m of ascent, as tiring as 10350 m on the flat
        effort 2, moderate
        footing 1, easy
        exposure 1, easy

      Sections, forward / backward
        name  from  length  footing  exposure
        All    0 m  2950 m    1 / 1     1 / 1

      """
  })
}

test "the tallest climb is listed, and then those beside it" with scenarios {
  with_tool(() => {
    write_path(
      "Three tops",
      "[0, 500], [2000, 800], [2190, 630], [3190, 790], [3380, 760], [3580, 790]",
    )
    expect run_command("grade rubric path").stdout == """
      Three tops: 3580 m, in fair conditions

      Forward: 490 m of ascent, as tiring as 7900 m on the flat
        effort 2, moderate
          0 m to 2000 m: sustained climb
          2190 m to 3190 m: sustained climb
        footing 5, severe
          2000 m to 2190 m (All): awkward descent
        exposure 1, easy
        sustained climbs
          0 m to 2000 m: 300 m at 15%, grade 2
          2190 m to 3190 m: 160 m at 16%, grade 2
        awkward descents
          2000 m to 2190 m: 170 m at 89%, grade 5

      Backward: 200 m of ascent, as tiring as 6160 m on the flat
        effort 2, moderate
          2000 m to 2190 m: sustained climb
        footing 4, hard
          2000 m to 2190 m (All): steep climb
        exposure 1, easy
        sustained climbs
          2000 m to 2190 m: 170 m at 89%, grade 2

      There and back: 690 m of ascent, as tiring as 14060 m on the flat
        effort 2, moderate
        footing 5, severe
        exposure 1, easy

      Sections, forward / backward
        name  from  length  footing  exposure
        All    0 m  3580 m    5 / 4     1 / 1

      """
  })
}

test "gentle ground at its ends doesn't hide a climb" with scenarios {
  with_tool(() => {
    write_path("Steady hill", "[0, 499], [140, 500], [2040, 670], [2180, 671]", noise: 12)
    expect run_command("grade rubric path").stdout == """
      Steady hill: 2180 m, in fair conditions

      Forward: 172 m of ascent, as tiring as 3556 m on the flat
        effort 2, moderate
          140 m to 2040 m: sustained climb
        footing 1, easy
        exposure 1, easy
        sustained climbs
          140 m to 2040 m: 170 m at 8%, grade 2

      Backward: 0 m of ascent, as tiring as 2524 m on the flat
        effort 1, easy
        footing 1, easy
        exposure 1, easy

      There and back: 172 m of ascent, as tiring as 6080 m on the flat
        effort 2, moderate
        footing 1, easy
        exposure 1, easy

      Sections, forward / backward
        name  from  length  footing  exposure
        All    0 m  2180 m    1 / 1     1 / 1

      """

    write_path("Long hill", "[0, 499], [150, 500], [5150, 920], [5300, 921]", noise: 12)
    expect run_command("turnaround rubric path --effort 2 --footing 5 --exposure 5").stdout == """
      Long hill: 5300 m, in fair conditions

      Turn back after 4911.892 m, at the route's 4911.892 m mark.
      Going on is over your limit for effort.

      There and back: 400 m of ascent, as tiring as 13833 m on the flat
        effort 2, moderate
        footing 1, easy
        exposure 1, easy

      """
  })
}

test "a faint pitch is a climb with the gentle ground beside it, and no step" with scenarios {
  with_tool(() => {
    write_path("Faint pitch", "[0, 0], [100, 5], [105, 8.4], [205, 13.4]")
    easy = `"grades":{"effort":1,"footing":1,"exposure":1}`
    lists = `"deciding":{"effort":[],"footing":[],"exposure":[]},`
      + `"sustained_climbs":[],"awkward_descents":[],"sections":[{"name":"All",`
      + `"stretch":{"from":0.000,"to":205.000},"length":205.000,"footing":1,"exposure":1}]`
    expect run_command("grade rubric path --json").stdout
      == `{"length":205.000,"forward":{"walk":{`
        + easy
        + `,"distance":205.000,"ascent":13.400,"flat_meters":312.200,"largest_climb":13.400},`
        + lists
        + `},"backward":{"walk":{`
        + easy
        + `,"distance":205.000,"ascent":0.000,"flat_meters":231.800,"largest_climb":0.000},`
        + lists
        + `},"round_trip":{`
        + easy
        + `,"distance":410.000,"ascent":13.400,"flat_meters":544.000,"largest_climb":13.400}}`
        + "\n"
  })
}

test "a turnaround allows for what a dip takes off the climb back" with scenarios {
  with_tool(() => {
    write_path("Valley", "[0, 800], [1000, 700], [1150, 725], [3150, 525]")
    expect run_command("turnaround rubric path --effort 1 --footing 1 --exposure 1").stdout == """
      Valley: 3150 m, in fair conditions

      Turn back after 1899.99 m, at the route's 1899.99 m mark.
      Going on is over your limit for effort.

      There and back: 199 m of ascent, as tiring as 5799 m on the flat
        effort 1, easy
        footing 1, easy
        exposure 1, easy

      """
  })
}

test "a walker who turns back in a dip is graded on all of the climb out of it" with scenarios {
  with_tool(() => {
    write_path("Gorge", "[0, 860], [1600, 700], [1750, 800], [4750, 500]")
    expect run_command("turnaround rubric path --effort 1 --footing 5 --exposure 1").stdout == """
      Gorge: 4750 m, in fair conditions

      Turn back after 1499.99 m, at the route's 1499.99 m mark.
      Going on is over your limit for effort.

      There and back: 149 m of ascent, as tiring as 4499 m on the flat
        effort 1, easy
        footing 1, easy
        exposure 1, easy

      """
  })
}
