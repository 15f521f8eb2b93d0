// Lays a trail's tagged sections end to end along its route.
import json { Json }
import ./marks { Mark, PlaceError, locate, position_of }
import ./rubric { Tag }
import ./stretch { Stretch }
import ./track { Place }
import ./units { Distance, Meters, meters_text }

// A section as an editor gives it, with either a `length` or a `to`. The last one may have neither,
// and then runs to the route's end.
pub data Section { name: Text, length: Length? = none, to: Mark? = none, tags: List<Text> }
pub type Length = Distance where it > 0

pub Section is Json { null_is_none = false }

// A section with its place on the route, and the rubric's entry for each of its tags.
pub data Placed { name: Text, stretch: Stretch, tags: List<NamedTag> }
  where stretch.from < stretch.to

pub data NamedTag { name: Text, rules: Tag }

pub type SectionError =
  | wrong_total(sections: Meters, route: Distance)
  | unknown_tag(section: Text, tag: Text)
  | no_end(section: Text)
  | two_ends(section: Text)
  | ends_too_soon(section: Text, from: Meters, to: Meters)

SectionError is Shown {
  fn text(self) -> Text {
    match self {
      :wrong_total(sections, route) => "the sections add up to {meters_text(sections)}, but the last point is at {meters_text(route)}"
      :unknown_tag(section, tag) =>
        "section \"{section}\" has the tag \"{tag}\", which the rubric lacks"
      :no_end(section) => "section \"{section}\" needs a length or a to, since it isn't the last"
      :two_ends(section) => "section \"{section}\" can't have both a length and a to"
      :ends_too_soon(section, from, to) => "section \"{section}\" has to end after it begins, but runs from {meters_text(from)} to {meters_text(to)}"
    }
  }
}

// Untagged ground could be anything, so the sections have to cover the whole route.
pub fn place(
  sections: [Section],
  route: Distance,
  places: [Place],
  known: Map<Text, Tag>,
) -> List<Placed> fails SectionError | PlaceError {
  claim succeeds
    == (reach(sections, sections.size, route, places) == route and every section in sections {
      every tag in section.tags { known.has(tag) }
    })

  claim if succeeds {
    is_laid_out(result, sections, route, places, known) and end_of(result) == route
  }

  bounds = bounds_of(sections, route, places)
  total = bounds[sections.size]
  if total != route { fail :wrong_total(total, route) }

  var placed = List<Placed>()
  for at, section in sections {
    invariant placed.size == at and every i in 0..at {
      placed[i].stretch.from == bounds[i]
        and placed[i].stretch.to == bounds[i + 1]
        and is_same_section(placed[i], sections[i], known)
    }

    stretch = Stretch { from: bounds[at], to: bounds[at + 1] }
    placed.push(Placed { name: section.name, stretch, tags: look_up_tags(section, known) })
  }

  placed
}

// Where each section begins, and then where the last one ends.
fn bounds_of(sections: [Section], route: Distance, places: [Place]) -> List<Meters>
    fails SectionError | PlaceError {
  claim if succeeds {
    are_bounds(result, sections, route, places)
      and result.size == sections.size + 1
      and reach(sections, sections.size, route, places) == result[sections.size]
  }

  claim if fails { reach(sections, sections.size, route, places) is none }

  var bounds: List<Meters> = [0]
  for at, section in sections {
    invariant reach(sections, at, route, places) == bounds[at]

    from = bounds[at]
    to: Meters = match (section.length, section.to) {
      (some(length), none) => from + length
      (none, some(mark)) => locate(mark, places)
      (none, none) if at == sections.size - 1 => route
      (none, none) => fail :no_end(section.name)
      (some(_), some(_)) => fail :two_ends(section.name)
    }

    if to <= from { fail :ends_too_soon(section.name, from, to) }
    bounds.push(to)
  }

  bounds
}

fn look_up_tags(section: Section, known: Map<Text, Tag>) -> List<NamedTag> fails SectionError {
  section.tags.map(name => {
    rules = known.get(name) else fail SectionError.unknown_tag(section.name, name)
    NamedTag { name, rules }
  })
}

pub spec fn end_of(placed: [Placed]) -> Meters {
  if placed.size == 0 { 0 } else { placed[placed.size - 1].stretch.to }
}

// Where a section that begins at `from` is said to end.
pub spec fn given_end(
  section: Section,
  from: Meters,
  is_last: Bool,
  route: Meters,
  places: [Place],
) -> Meters? {
  if section.length is some(length) {
    if section.to is none { from + length } else { none }
  } else if section.to is some(mark) {
    position_of(mark, places)
  } else if is_last {
    route
  } else {
    none
  }
}

// Where the first `count` sections end, if each one ends after it begins.
pub spec fn reach(sections: [Section], count: Int, route: Meters, places: [Place]) -> Meters? {
  if not (0 < count <= sections.size) { return 0 }
  from = try reach(sections, count - 1, route, places)
  to = try given_end(sections[count - 1], from, count == sections.size, route, places)
  if from < to { to } else { none }
}

// Each section keeps its name and its tags, begins where the one before it ends, and has the length
// or the end that it was given.
pub spec fn is_laid_out(
  placed: [Placed],
  sections: [Section],
  route: Meters,
  places: [Place],
  known: Map<Text, Tag>,
) -> Bool {
  placed.size == sections.size and every i in 0..placed.size {
    stretch = placed[i].stretch
    stretch.from == (if i == 0 { 0 } else { placed[i - 1].stretch.to })
      and given_end(sections[i], stretch.from, i == sections.size - 1, route, places) == stretch.to
      and is_same_section(placed[i], sections[i], known)
  }
}

pub spec fn is_same_section(placed: Placed, section: Section, known: Map<Text, Tag>) -> Bool {
  placed.name == section.name
    and placed.tags.size == section.tags.size
    and every i in 0..section.tags.size {
      placed.tags[i].name == section.tags[i] and known.get(section.tags[i]) == placed.tags[i].rules
    }
}

// The first few sections run from each of these distances to the next.
spec fn are_bounds(bounds: [Meters], sections: [Section], route: Meters, places: [Place]) -> Bool {
  0 < bounds.size <= sections.size + 1 and bounds[0] == 0 and every i in 0..bounds.size - 1 {
    given_end(sections[i], bounds[i], i == sections.size - 1, route, places) == bounds[i + 1]
  }
}
