// Rates the footing, the exposure and the effort of ground that's all alike.
import ./grades { Grade, easiest, hardest }
import ./loads { Amount, share }
import ./rubric { Effect, EffortRules, ExtraGrades, Tag }
import ./seasons { Patch }
import ./sections { NamedTag }
import ./slopes { Leg }
import ./stretch { Direction, Stretch }

// A stretch of one leg, which has the same tags and conditions from end to end.
pub data Ground { stretch: Stretch, leg: Leg, tags: [NamedTag], patches: [Patch] }

// The two grades that belong to a spot, where effort builds up over a walk.
pub type Hazard = footing | exposure

pub type Cause =
  | tag(Text)
  | steep_climb
  | awkward_descent
  | condition(Text)
  | sustained_climb
  | total_effort

// `causes` are what set the grade, so easy ground has none.
pub data Rating { grade: Grade, causes: List<Cause> }

// The hardest of the tags and the slope sets the grade, and the worst condition adds to it.
pub fn Ground.rate(self, hazard: Hazard, direction: Direction) -> Rating {
  claim result.grade == earned_grade(@tags, @leg, @patches, hazard, direction)

  is_descending = @leg.is_awkward_descent(direction)
  var rating = Rating { grade: easiest, causes: [] }
  for tag in @tags {
    rating.consider(tag_grade(tag.rules, hazard, is_descending), :tag(tag.name))
  }

  // This step keeps the search short.
  prove rating.grade == hardest_tag(@tags, hazard, is_descending)

  if hazard is :footing {
    rating.consider(@leg.footing(direction).up, :steep_climb)
    rating.consider(@leg.footing(direction).down, :awkward_descent)
  }

  rating.worsen(@patches, hazard)
  rating
}

fn Rating.consider(edit self, grade: Grade, take cause: Cause) {
  if grade > @grade { self = Rating { grade, causes: [] } }
  if grade == @grade and grade > easiest { @causes.push_unique(cause) }
}

fn Rating.worsen(edit self, patches: [Patch], hazard: Hazard) {
  extra = patches.map(patch => extra_grades(patch.effect, hazard)).max() else 0
  if extra == 0 { return }

  @grade = min(@grade + extra, hardest)
  for patch in patches {
    if extra_grades(patch.effect, hazard) == extra { @causes.push_unique(:condition(patch.kind)) }
  }
}

fn tag_grade(tag: Tag, hazard: Hazard, is_descending: Bool) -> Grade {
  (usual, descending) = match hazard {
    :footing => (tag.footing, tag.descending.footing)
    :exposure => (tag.exposure, tag.descending.exposure)
  }

  if is_descending { max(usual, descending) } else { usual }
}

table extra_grades(effect: Effect, hazard: Hazard) -> ExtraGrades {
  _ | :footing  => effect.extra_footing
  _ | :exposure => effect.extra_exposure
}

// The length of level path that's as tiring as this ground.
pub fn Ground.flat_meters(self, direction: Direction, rules: EffortRules) -> Amount {
  up = @leg.ascent(direction).mul(rules.per_meter_up, :ceiling) else panic("factors are bounded")
  down =
    @leg.descent(direction).mul(rules.per_meter_down, :ceiling) else panic("factors are bounded")
  on_good_path = @stretch.length() + share(up + down, @leg.stretch, @stretch)
  for_tags = @tags.map(tag => tag.rules.extra_effort).max() else 0
  for_season = @patches.map(patch => patch.effect.extra_effort).max() else 0
  (on_good_path * (100 + for_tags + for_season)).div(100, :ceiling)
}

// The rule for footing and exposure, as README.md gives it.
pub spec fn earned_grade(
  tags: [NamedTag],
  leg: Leg,
  patches: [Patch],
  hazard: Hazard,
  direction: Direction,
) -> Int {
  slope = if direction is :forward { leg.forward } else { leg.backward }
  for_slope = if hazard is :footing { max(slope.up, slope.down) } else { 1 }
  for_tags = hardest_tag(tags, hazard, slope.down >= 2)
  min(5, max(for_slope, for_tags) + worst_condition(patches, hazard))
}

pub spec fn hardest_tag(tags: [NamedTag], hazard: Hazard, is_descending: Bool) -> Int {
  claim 1 <= result <= 5
  claim every tag in tags { tagged_grade(tag.rules, hazard, is_descending) <= result }
  claim result == 1 or any tag in tags { tagged_grade(tag.rules, hazard, is_descending) == result }

  last = tags.last() else return 1
  others = hardest_tag(tags[..tags.size - 1], hazard, is_descending)
  max(others, tagged_grade(last.rules, hazard, is_descending))
}

pub spec fn tagged_grade(tag: Tag, hazard: Hazard, is_descending: Bool) -> Int {
  usual = if hazard is :footing { tag.footing } else { tag.exposure }
  going_down = if hazard is :footing { tag.descending.footing } else { tag.descending.exposure }
  max(usual, if is_descending { going_down } else { 1 })
}

pub spec fn worst_condition(patches: [Patch], hazard: Hazard) -> Int {
  claim result >= 0
  claim every patch in patches { added_grades(patch.effect, hazard) <= result }
  claim result == 0 or any patch in patches { added_grades(patch.effect, hazard) == result }

  last = patches.last() else return 0
  max(worst_condition(patches[..patches.size - 1], hazard), added_grades(last.effect, hazard))
}

pub spec fn added_grades(effect: Effect, hazard: Hazard) -> Int {
  if hazard is :footing { effect.extra_footing } else { effect.extra_exposure }
}
