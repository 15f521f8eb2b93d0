const known: Map<Text, Tag> = Map.of_pairs([("ledge", Tag { exposure: 4 })])

fn two_sections(tag: Str) -> List<Section> {
  [
    Section { name: "Wood", length: 0.1, tags: [] },
    Section { name: "Rim", length: 0.2, tags: [tag] },
  ]
}

test "sections are laid end to end" {
  placed = place(two_sections("ledge"), 0.3, known)
  expect placed.map(section => section.stretch)
    == [Stretch { from: 0, to: 0.1 }, Stretch { from: 0.1, to: 0.3 }]
  expect placed[1].tags == [NamedTag { name: "ledge", rules: Tag { exposure: 4 } }]
}

test "sections that miss the route's length by a millimeter are refused" {
  expect place(two_sections("ledge"), 0.301, known) fails :wrong_total(0.3, 0.301)
  expect place(two_sections("ledge"), 0.299, known) fails :wrong_total(0.3, 0.299)
  expect place([], 5, known) fails :wrong_total(0, 5)
}

test "a misspelled tag is refused" {
  expect place(two_sections("legde"), 0.3, known) fails :unknown_tag("Rim", "legde")
}
