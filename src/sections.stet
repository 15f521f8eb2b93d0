// Lays a trail's tagged sections end to end along its route.
import ./rubric { Tag }
import ./stretch { Stretch }
import ./units { Distance, Meters, meters_text }

// A section as an editor gives it.
pub data Section { name: Text, length: Length, tags: List<Text> }
pub type Length = Distance where it > 0

// A section with its place on the route, and the rubric's entry for each of its tags.
pub data Placed { name: Text, stretch: Stretch, tags: List<NamedTag> }
  where stretch.from < stretch.to

pub data NamedTag { name: Text, rules: Tag }

pub type SectionError =
  | wrong_total(sections: Meters, route: Distance)
  | unknown_tag(section: Text, tag: Text)

SectionError is Shown {
  fn text(self) -> Text {
    match self {
      :wrong_total(sections, route) => "the sections add up to {meters_text(sections)}, but the last point is at {meters_text(route)}"
      :unknown_tag(section, tag) =>
        "section \"{section}\" has the tag \"{tag}\", which the rubric lacks"
    }
  }
}

// Untagged ground could be anything, so the sections have to cover the whole route.
pub fn place(sections: [Section], route: Distance, known: Map<Text, Tag>) -> List<Placed>
    fails SectionError {
  claim succeeds
    == (sections.sum(section => section.length) == route and every section in sections {
      every tag in section.tags { known.has(tag) }
    })

  claim if succeeds {
    is_laid_out(result, sections, known) and end_of(result) == route
  }

  total = sections.sum(section => section.length)
  if total != route { fail :wrong_total(total, route) }

  var placed = List<Placed>(), from: Meters = 0
  for at, section in sections {
    invariant is_laid_out(placed, sections[..at], known) and from == end_of(placed)

    stretch = Stretch { from, to: from + section.length }
    placed.push(Placed { name: section.name, stretch, tags: look_up_tags(section, known) })
    from = stretch.to
  }

  placed
}

fn look_up_tags(section: Section, known: Map<Text, Tag>) -> List<NamedTag> fails SectionError {
  section.tags.map(name => {
    rules = known.get(name) else fail SectionError.unknown_tag(section.name, name)
    NamedTag { name, rules }
  })
}

pub spec fn end_of(placed: [Placed]) -> Meters {
  if placed.size == 0 { 0 } else { placed[placed.size - 1].stretch.to }
}

// Each section keeps its name, its length and its tags, and begins where the one before it ends.
pub spec fn is_laid_out(placed: [Placed], sections: [Section], known: Map<Text, Tag>) -> Bool {
  placed.size == sections.size and every i in 0..placed.size {
    placed[i].stretch.from == (if i == 0 { 0 } else { placed[i - 1].stretch.to })
      and is_same_section(placed[i], sections[i], known)
  }
}

pub spec fn is_same_section(placed: Placed, section: Section, known: Map<Text, Tag>) -> Bool {
  placed.name == section.name
    and placed.stretch.to - placed.stretch.from == section.length
    and placed.tags.size == section.tags.size
    and every i in 0..section.tags.size { known.get(section.tags[i]) == placed.tags[i].rules }
}
