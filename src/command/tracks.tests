// The command with `--track`: its grades, its named places and its landmarks.
import json
import server/scenarios { CommandResult, run_command, write_file }
import ../main { grade_edited, on_spur, one_path, refusal, spur_gpx, spur_json, with_tool }

// Writes the file "walk.gpx". Each waypoint is "LAT LON NAME", and each point is "LAT LON ELE".
fn write_track(waypoints: [Str], points: [Str]) {
  var gpx = "<gpx xmlns='http://www.topografix.com/GPX/1/1'>\n"
  for waypoint in waypoints { gpx += element_of("wpt", "name", waypoint) }
  gpx += "<trk><trkseg>\n"
  for point in points { gpx += element_of("trkpt", "ele", point) }
  write_file("walk.gpx", gpx + "</trkseg></trk></gpx>\n")
}

fn element_of(name: Str, child: Str, values: Str) -> Text {
  words = values.words().list()
  inner = if words.size > 2 { "<{child}>{words[2..].join(" ")}</{child}>" } else { "" }
  "<{name} lat='{words[0]}' lon='{words[1]}'>{inner}</{name}>\n"
}

// Runs a command on the track in "walk.gpx", as one plain path.
fn on_track(command: Str, name: Str = "Walk") -> CommandResult {
  write_file("plain", "\{\"name\": \"{name}\", {one_path}}")
  run_command("{command} rubric plain --track walk.gpx")
}

test "a track is graded as the same trail written out is" with scenarios {
  with_tool(() => {
    write_file("walk.gpx", spur_gpx)
    write_file(
      "written",
      """
        \{"name": "Walk", "sections": [\{"name": "All", "length": 3592.734, "tags": ["path"]}],
          "points": [[0, 820], [889.559, 850], [1667.924, 960], [2223.899, 1050], [2545.012, 1135],
            [3212.182, 1170], [3592.734, 1200]]}
        """,
    )
    graded = on_track("grade --json")
    expect graded.exit_code == 0 and graded == run_command("grade --json rubric written")
  })
}

test "a track has the same grades whichever end it was recorded from" with scenarios {
  with_tool(() => {
    fixes: List<Str> = [
      "46 8 501", "46.01 8 500", "46.01005 8 499", "46.0101 8 496", "46.01025 8 495",
      "46.0104 8 493", "46.0204 8 492",
    ]

    write_track([], fixes)
    usual = json.parse(on_track("grade --json").stdout)
    write_track([], fixes.reversed())
    other = json.parse(on_track("grade --json").stdout)
    expect other.at("backward").at("walk").json() == usual.at("forward").at("walk").json()
    expect other.at("forward").at("walk").json() == usual.at("backward").at("walk").json()
  })
}

test "a trail needs either points or a track" with scenarios {
  with_tool(() => {
    write_file("walk.gpx", spur_gpx)
    both = refusal("in the trail: a trail can't have both points and a track")
    expect run_command("grade rubric trail --track walk.gpx") == both

    write_file("empty", `{"name": "T", "points": [], "sections": []}`)
    expect run_command("grade rubric empty --track walk.gpx") == both
    expect run_command("grade rubric empty")
      == refusal("in the trail: a route needs points at two different distances")

    write_file("bare", `{"name": "T", "sections": []}`)
    expect run_command("grade rubric bare")
      == refusal("in the trail: a trail needs either points or a track")
  })
}

test "mistakes in a track are explained" with scenarios {
  with_tool(() => {
    expect on_track("grade").exit_code == 2

    write_track([], ["46.0 8.0 500", "46.005 8.0", "46.01 8.0 520"])
    expect on_track("grade")
      == refusal("in the track: point 2, on line 4, needs one ele, of -1,000 to 10,000 m")

    write_track([], ["46 8 500", "46.01 8 500", "46.01 8 504"])
    expect on_track("grade") == refusal(
      "in the track: the points at 1111.949 m differ in elevation by more than the noise"
    )

    write_track(["46 8 Hut", "95 8 Peak"], ["46 8 500", "46.01 8 500"])
    expect on_track("grade")
      == refusal("in the track: waypoint 2, on line 3, needs a lat of -90 to 90")

    write_track([], [])
    expect on_track("grade")
      == refusal("in the track: a route needs points at two different distances")

    write_file("walk.gpx", "<gpx><trk>")
    expect on_track("grade")
      == refusal("in the track: the XML is broken: the file ends too soon, on line 1, column 11")
  })
}

test "sections and conditions are placed by name" with scenarios {
  with_tool(() => {
    expect on_spur("grade --season winter").stdout == """
      Raven Spur: 3592.734 m, in winter

      Forward: 380 m of ascent, as tiring as 8164 m on the flat
        effort 2, moderate
          0 m to 3592.734 m: total effort
          889.559 m to 2545.012 m: sustained climb
        footing 4, hard
          1111.949 m to 1200 m (Larch wood): roots, ice
          2223.899 m to 2545.012 m (Scree fan): scree, snow
        exposure 4, hard
          2878.597 m to 2918.597 m (The Step): ledge
        sustained climbs
          889.559 m to 2545.012 m: 285 m at 17%, grade 2

      Backward: 0 m of ascent, as tiring as 5285 m on the flat
        effort 1, easy
        footing 5, severe
          2223.899 m to 2545.012 m (Scree fan): scree, snow
        exposure 4, hard
          2878.597 m to 2918.597 m (The Step): ledge
        awkward descents
          2223.899 m to 2545.012 m: 85 m at 26%, grade 2

      There and back: 380 m of ascent, as tiring as 13450 m on the flat
        effort 2, moderate
        footing 5, severe
        exposure 4, hard

      Sections, forward / backward
        name                from      length  footing  exposure
        Valley track         0 m  1111.949 m    1 / 1     1 / 1
        Larch wood    1111.949 m   1111.95 m    4 / 4     2 / 2
        Scree fan     2223.899 m   321.113 m    4 / 5     1 / 1
        Shoulder      2545.012 m   333.585 m    2 / 2     1 / 1
        The Step      2878.597 m        40 m    3 / 3     4 / 4
        Summit ridge  2918.597 m   674.137 m    2 / 2     1 / 1

      """

    expect on_spur("grade --season winter", spur_json.replace("1200", `"Spring"`)).stdout
      .contains("1111.949 m to 2001.509 m (Larch wood): roots, ice")
  })
}

test "names place the sections of a track that's rounded from its end" with scenarios {
  with_tool(() => {
    write_track(
      ["46.024 8.0001 Cairn", "46.013 8 Ford"],
      ["46.031 8 900", "46.024 8 880", "46.013 8 700", "46.0 8 690"],
    )
    write_file(
      "comb",
      """
        \{"name": "South Comb", "sections": [
          \{"name": "Top", "to": "Cairn", "tags": ["path"]},
          \{"name": "Comb", "to": "Ford", "tags": ["roots"]},
          \{"name": "Lane", "tags": ["path"]}]}
        """,
    )
    expect run_command("grade rubric comb --track walk.gpx").stdout == """
      South Comb: 3447.043 m, in fair conditions

      Forward: 0 m of ascent, as tiring as 3867 m on the flat
        effort 1, easy
        footing 2, moderate
          778.365 m to 2001.509 m (Comb): roots
        exposure 1, easy

      Backward: 210 m of ascent, as tiring as 5127 m on the flat
        effort 2, moderate
          778.365 m to 2001.509 m: sustained climb
        footing 2, moderate
          778.365 m to 2001.509 m (Comb): roots
        exposure 1, easy
        sustained climbs
          778.365 m to 2001.509 m: 180 m at 14%, grade 2

      There and back: 210 m of ascent, as tiring as 8994 m on the flat
        effort 2, moderate
        footing 2, moderate
        exposure 1, easy

      Sections, forward / backward
        name        from      length  footing  exposure
        Top          0 m   778.365 m    1 / 1     1 / 1
        Comb   778.365 m  1223.144 m    2 / 2     1 / 1
        Lane  2001.509 m  1445.534 m    1 / 1     1 / 1

      """
  })
}

test "a name that's unknown or off the track is refused, but only where it's used" with scenarios {
  with_tool(() => {
    expect on_spur("grade", spur_json.replace("Fan top", "Fan tip"))
      == refusal(`in the trail: the place "Fan tip" is unknown`)
    expect on_spur("grade --season winter", spur_json.replace("Spring", "Far Peak"))
      == refusal(`in the trail: the place "Far Peak" is off the track, by more than 25 m`)
    expect on_spur("grade", spur_json.replace("Spring", each("Far Peak", "Nowhere"))).exit_code == 0
    expect grade_edited("3500", `"Hut"`) == refusal(`in the trail: the place "Hut" is unknown`)
  })
}

test "a name that's passed twice is refused, with the distances to choose from" with scenarios {
  with_tool(() => {
    write_track(
      ["46.003 8.0001 Bridge"],
      [
        "46.0 8.0 500", "46.005 8.0 520", "46.008 8.004 540", "46.008 7.996 540", "46.005 8.0 520",
        "46.0 8.0 500",
      ],
    )
    write_file(
      "loop",
      """
        \{"name": "Lake loop", "sections": [
          \{"name": "Lane", "to": "Bridge", "tags": ["path"]}, \{"name": "Shore", "tags": ["roots"]}]}
        """,
    )
    expect run_command("grade rubric loop --track walk.gpx") == refusal(
      `in the trail: the track passes "Bridge" more than once, so write the distance that you mean: 333.585 m, 2305.542 m`
    )
    expect on_track("grade").exit_code == 0
  })
}

test "a condition's number in quotes is a name only on a track" with scenarios {
  with_tool(() => {
    usual = run_command("grade rubric trail --season spring")
    expect grade_edited("3500", `"3500"`) == usual
    expect grade_edited(`"to": 1800`, `"to": "1800"`) == usual
    expect on_spur("grade --season winter", spur_json.replace("1200", `"1200"`))
      == refusal(`in the trail: the place "1200" is unknown`)
  })
}

test "a turnaround on a track is given by its landmark and its coordinates" with scenarios {
  with_tool(() => {
    expect on_spur("turnaround --effort 3 --footing 3 --exposure 2").stdout == """
      Raven Spur: 3592.734 m, in fair conditions

      Turn back after 2223.899 m, at the route's 2223.899 m mark.
      That's at Fan foot, at 46.02000, 8.00000.
      Going on is over your limit for footing.

      There and back: 230 m of ascent, as tiring as 6747 m on the flat
        effort 2, moderate
        footing 2, moderate
        exposure 1, easy

      """

    expect on_spur(
      "turnaround --effort 3 --footing 4 --exposure 4 --from-end --distance 2000"
    ).stdout == """
      Raven Spur: 3592.734 m, in fair conditions

      Turn back after 1000 m, at the route's 2592.734 m mark.
      That's 285.863 m past Raven's Step, at 46.02243, 8.00300.
      Going on is over your limit for distance.

      There and back: 62 m of ascent, as tiring as 2624 m on the flat
        effort 1, easy
        footing 2, moderate
        exposure 4, hard

      """

    expect on_spur("turnaround --effort 3 --footing 3 --exposure 2 --distance 4300 --json").stdout
      == `{"distance":2150.000,"position":2150.000,"round_trip":{"grades":{"effort":2,"footing":2,"exposure":1},`
        + `"distance":4300.000,"ascent":218.038,"flat_meters":6480.377,"largest_climb":188.038},`
        + `"stopped_by":["distance"],"lat":46.01934,"lon":8.00000,"landmark":{"name":"Spring","past":148.491}}`
        + "\n"
  })
}

test "on a track that comes back the same way, the landmark is a place's latest pass"
    with scenarios {
  with_tool(() => {
    write_track(
      ["46.004 8 Stile", "46.011 8 Tarn"],
      ["46 8 500", "46.004 8 520", "46.011 8 560", "46.004 8 520", "46 8 500"],
    )
    walker = "--effort 5 --footing 5 --exposure 5 --distance 4400"
    expect on_track("turnaround {walker}", name: "Tarn and back").stdout == """
      Tarn and back: 2446.288 m, in fair conditions

      Turn back after 2200 m, at the route's 2200 m mark.
      That's 198.492 m past Stile, at 46.00221, 8.00000.
      Going on is over your limit for distance.

      There and back: 107 m of ascent, as tiring as 5479 m on the flat
        effort 1, easy
        footing 1, easy
        exposure 1, easy

      """
  })
}

test "a turnaround with no landmark has just its coordinates, even over the date line"
    with scenarios {
  with_tool(() => {
    write_track(
      ["-16.81 -179.99 Lookout"],
      ["-16.8 179.99 100", "-16.8 179.998 120", "-16.804 -179.996 150", "-16.81 -179.99 180"],
    )
    walker = "turnaround --effort 1 --footing 1 --exposure 1 --distance 3000"
    expect on_track(walker, name: "Date line").stdout == """
      Date line: 2553.481 m, in fair conditions

      Turn back after 1500 m, at the route's 1500 m mark.
      That's at -16.80333, -179.99700.
      Going on is over your limit for distance.

      There and back: 42 m of ascent, as tiring as 3428 m on the flat
        effort 1, easy
        footing 1, easy
        exposure 1, easy

      """

    expect on_track("{walker} --json").stdout
      .ends_with(`],"lat":-16.80333,"lon":-179.99700}` + "\n")
  })
}

test "only the JSON locates a walker who goes all the way, or doesn't set out" with scenarios {
  with_tool(() => {
    write_track(["46 8 Gate"], ["46 8 500", "46.01 8 500"])
    walker = "turnaround --effort 1 --footing 1 --exposure 1"
    expect not on_track(walker + each("", " --distance 0")).stdout.contains("That's")
    expect on_track("{walker} --json").stdout
      .contains(`"lat":46.01000,"lon":8.00000,"landmark":{"name":"Gate","past":1111.949}}`)
    expect on_track("{walker} --json --distance 0").stdout
      .contains(`"lat":46.00000,"lon":8.00000,"landmark":{"name":"Gate","past":0.000}}`)
  })
}

test "a landmark's name can't add a line or a control code to the advice" with scenarios {
  with_tool(() => {
    write_track(["46 8 A&#10;B&#x9b;"], ["46 8 500", "46.01 8 500"])
    expect on_track("turnaround --effort 1 --footing 1 --exposure 1 --distance 20").stdout
      .contains("That's 10 m past A\u{fffd}B\u{fffd}, at 46.00009, 8.00000.\n")
  })
}
