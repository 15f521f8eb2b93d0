const known: Map<Text, Tag> = Map.of_pairs([("ledge", Tag { exposure: 4 })])

fn two_sections(tag: Str) -> List<Section> {
  [
    Section { name: "Wood", length: 0.1, tags: [] },
    Section { name: "Rim", length: 0.2, tags: [tag] },
  ]
}

test "sections are laid end to end" {
  placed = place(two_sections("ledge"), 0.3, [], known)
  expect placed.map(section => section.stretch)
    == [Stretch { from: 0, to: 0.1 }, Stretch { from: 0.1, to: 0.3 }]
  expect placed[1].tags == [NamedTag { name: "ledge", rules: Tag { exposure: 4 } }]
}

test "sections that miss the route's length by a millimeter are refused" {
  expect place(two_sections("ledge"), 0.301, [], known) fails :wrong_total(0.3, 0.301)
  expect place(two_sections("ledge"), 0.299, [], known) fails :wrong_total(0.3, 0.299)
  expect place([], 5, [], known) fails :wrong_total(0, 5)
}

test "a misspelled tag is refused" {
  expect place(two_sections("legde"), 0.3, [], known) fails :unknown_tag("Rim", "legde")
}

fn section(length: Length?, to: Distance?) -> Section {
  Section { name: "S", length, to: to.map(end => Mark.distance(end)), tags: [] }
}

fn ends(sections: [Section]) -> List<Distance> {
  place(sections, 100, [], known).map(placed => placed.stretch.to)
}

test "a section can say where it ends, and the last one can run to the route's end" {
  expect ends([section(none, 30), section(20, none), section(none, none)]) == [30, 50, 100]
  expect ends([section(20, none), section(none, 20.001), section(none, 100)]) == [20, 20.001, 100]
  expect ends([section(none, none)]) == [100]
}

test "a section with two ends is refused even if they agree, and only the last may have none" {
  expect ends([section(100, 100)]) fails :two_ends("S")
  expect ends([section(none, none), section(none, 100)]) fails :no_end("S")
}

test "a section that doesn't end after it begins is refused" {
  expect ends([section(none, 0), section(none, 100)]) fails :ends_too_soon("S", 0, 0)
  expect ends([section(60, none), section(none, 40), section(none, 100)]) fails :ends_too_soon(
    "S",
    60,
    40,
  )
  expect ends([section(100, none), section(none, none)]) fails :ends_too_soon("S", 100, 100)
  expect ends([section(none, 120), section(none, none)]) fails :ends_too_soon("S", 120, 100)
}

test "sections that say where they end still have to end with the route" {
  expect ends([section(none, 99.999)]) fails :wrong_total(99.999, 100)
  expect ends([section(none, 100.001)]) fails :wrong_total(100.001, 100)
  expect ends([section(none, 50_000_000), section(50_000_000, none)]) fails :wrong_total(
    100_000_000,
    100,
  )
}
