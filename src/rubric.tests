const example: [u8] = embed "../examples/rubric.json"

fn refusal(from: Str, to: Str) -> Text {
  _ = Rubric.from_json(example.replace(from, to)) catch e { return "{e}" }
  "accepted"
}

test "a rubric is read, and what a tag leaves out is easy" {
  rubric = Rubric.from_json(example)
  expect rubric.noise == 3
  expect rubric.tags.get("roots") == Tag { footing: 2, exposure: 1, extra_effort: 0 }
  expect rubric.conditions.get("wind") == Effect { extra_exposure: 1 }
}

test "a mistake in a rubric is refused, with its place" {
  bad_scale = `"slopes.down": must be four numbers above 0, each larger than the last`
  expect refusal("[20, 35, 50, 70]", "[20, 50, 35, 70]") == bad_scale
  expect refusal("[20, 35, 50, 70]", "[20, 35, 50]") == bad_scale
  expect refusal("[20, 35, 50, 70]", "[0, 35, 50, 70]") == bad_scale
  expect refusal(`"exposure": 4`, `"exposure": 6`) == `"tags.*.exposure, line 12": must be 1 to 5`
  expect refusal(`"exposure": 4`, `"exposed": 4`)
    == `"tags.*": line 12: the name at column 29 isn't allowed here`
  expect refusal(`"roots"`, `"ledge"`) == `"tags.*, line 13": appears twice`
  expect refusal(`"noise": 3`, `"noise": -3`) == `"noise": must be 0 to 11000`
}
