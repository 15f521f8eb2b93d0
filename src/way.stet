// A route as it's met by someone walking it in one direction.
import ./climbs { Hillside, hillsides }
import ./grades { Grade, easiest }
import ./ground { Ground, Hazard, Rating, earned_grade }
import ./loads { Amount, Load }
import ./rubric { Rubric }
import ./seasons { Patch, patches_at }
import ./sections { Placed }
import ./slopes { Leg, are_in_order }
import ./stretch { Direction, Stretch, is_tiled }
import ./sweep { Sweep }
import ./units { Meters }

// Whatever the direction, its lists run from the route's start to its end.
pub type Way {
  pub readonly direction: Direction,
  pub readonly sections: List<RatedSection>,
  pub readonly effort: List<Load>,  // In flat meters.
  pub readonly ascent: List<Load>,
  pub readonly hillsides: List<Hillside>,
}

// A section, cut into pieces wherever its ground changes.
pub type RatedSection { pub readonly placed: Placed, pub readonly pieces: List<Piece> }
  // The pieces cover the section exactly.
  claim @pieces.size > 0
    and is_tiled(@pieces.map(piece => piece.stretch), @placed.stretch.from, @placed.stretch.to)

pub data Piece { stretch: Stretch, footing: Rating, exposure: Rating, flat_meters: Amount }
  where stretch.from < stretch.to

pub fn Piece.rating(self, hazard: Hazard) -> read Rating {
  match hazard {
    :footing => @footing
    :exposure => @exposure
  }
}

// The sections and the legs have to cover the same route, in order.
pub fn Way.new(
  direction: Direction,
  sections: [Placed],
  legs: [Leg],
  patches: [Patch],
  rubric: Rubric,
) -> Way {
  claim result.direction == direction and result.sections.size == sections.size
  claim every i in 0..sections.size { result.sections[i].placed == sections[i] }
  claim if are_in_order(legs) {
    every hillside in result.hillsides { hillside.lies_on(legs, direction) }
  }

  claim if are_in_order(legs) { result.is_rated(direction, sections, legs, patches) }

  var sweep = Sweep(patches), rated = List<RatedSection>()
  for section in sections {
    rated.push(rate_section(section, legs, edit sweep, direction, rubric))
  }

  Way {
    direction,
    effort: rated.flat_map(section => section.pieces.map(piece => Load {
      stretch: piece.stretch,
      amount: piece.flat_meters,
    })),
    sections: rated,
    ascent: legs.map(leg => Load { stretch: leg.stretch, amount: leg.ascent(direction) }),
    hillsides: hillsides(legs, direction, rubric.climbs),
  }
}

fn rate_section(
  section: Placed,
  legs: [Leg],
  edit sweep: Sweep,
  direction: Direction,
  rubric: Rubric,
) -> RatedSection {
  claim identical(result.placed, section)
  claim sweep.patches == old sweep.patches
  claim if are_in_order(legs) { result.is_rated(legs, sweep.patches, direction) }

  var pieces = List<Piece>(), from = section.stretch.from
  while from < section.stretch.to {
    leg = legs[legs.partition_point(each => each.stretch.to <= from)]
    stretch = sweep.enter(Stretch { from, to: min(section.stretch.to, leg.stretch.to) })
    ground = Ground { stretch, leg, tags: section.tags, patches: sweep.underfoot }
    pieces.push(Piece {
      stretch,
      footing: ground.rate(:footing, direction),
      exposure: ground.rate(:exposure, direction),
      flat_meters: ground.flat_meters(direction, rubric.effort),
    })

    from = stretch.to
  }

  RatedSection { placed: section, pieces }
}

// The grade of the hardest ground in `walked`, however little of it there is.
pub fn Way.hardest(self, hazard: Hazard, walked: Stretch) -> Grade {
  claim every limit: Grade { (result <= limit) == @stays_within(hazard, walked, limit) }

  var grade: Grade = easiest
  for section in @sections { grade = max(grade, section.hardest(hazard, walked)) }
  grade
}

pub fn RatedSection.hardest(self, hazard: Hazard, walked: Stretch) -> Grade {
  claim every limit: Grade { (result <= limit) == @stays_within(hazard, walked, limit) }

  var grade: Grade = easiest
  for piece in @pieces {
    if piece.stretch.overlaps(walked) { grade = max(grade, piece.rating(hazard).grade) }
  }

  grade
}

// The height of the tallest climb that can be made from the ground in `walked`.
pub fn Way.largest_climb(self, walked: Stretch) -> Amount {
  claim every hillside in @hillsides { hillside.climbs_at_most(walked, result.units) }
  claim result == 0
    or any hillside in @hillsides { not hillside.climbs_at_most(walked, result.units - 1) }

  var largest: Amount = 0
  for hillside in @hillsides { largest = max(largest, hillside.largest_climb(walked)) }
  largest
}

pub spec fn Way.stays_within(self, hazard: Hazard, walked: Stretch, limit: Int) -> Bool {
  every section in @sections { section.stays_within(hazard, walked, limit) }
}

pub spec fn RatedSection.stays_within(self, hazard: Hazard, walked: Stretch, limit: Int) -> Bool {
  every piece in @pieces {
    if piece.stretch.overlaps(walked) { piece.rating(hazard).grade <= limit }
  }
}

pub spec fn Way.is_rated(
  self,
  direction: Direction,
  sections: [Placed],
  legs: [Leg],
  patches: [Patch],
) -> Bool {
  @direction == direction and @sections.size == sections.size and every i in 0..sections.size {
    identical(@sections[i].placed, sections[i]) and @sections[i].is_rated(legs, patches, direction)
  }
}

// Each spot has the grades that are earned by the section's tags, and the leg and conditions there.
pub spec fn RatedSection.is_rated(
  self,
  legs: [Leg],
  patches: [Patch],
  direction: Direction,
) -> Bool {
  every piece in @pieces { piece.is_rated(@placed, legs, patches, direction) }
}

pub spec fn Piece.is_rated(
  self,
  section: Placed,
  legs: [Leg],
  patches: [Patch],
  direction: Direction,
) -> Bool {
  every leg in legs, hazard: Hazard, spot: Meters {
    if @stretch.covers(spot) and leg.stretch.covers(spot) {
      @rating(hazard).grade
        == earned_grade(section.tags, leg, patches_at(patches, spot), hazard, direction)
    }
  }
}
