// Rates the footing, the exposure and the effort of ground that's all alike.
import ./grades { Grade, easiest }
import ./loads { Amount, share }
import ./rubric { EffortRules, Tag }
import ./sections { NamedTag }
import ./slopes { Leg }
import ./stretch { Direction, Stretch }

// The two grades that belong to a spot, where effort builds up over a walk.
pub type Hazard = footing | exposure

pub type Cause = tag(Text) | steep_climb | awkward_descent

// `causes` are what set the grade, so easy ground has none.
pub data Rating { grade: Grade, causes: List<Cause> }

// The hardest of the tags and the slope sets the grade.
pub fn rate(hazard: Hazard, tags: [NamedTag], leg: Leg, direction: Direction) -> Rating {
  claim every tag in tags { result.grade >= usual_grade(tag.rules, hazard) }

  var rating = Rating { grade: easiest, causes: [] }
  for at, tag in tags {
    invariant every done in tags[..at] { rating.grade >= usual_grade(done.rules, hazard) }

    rating.consider(tag_grade(tag.rules, hazard, leg.is_awkward_descent(direction)), :tag(tag.name))
  }

  if hazard is :footing {
    if leg.ascent(direction) > 0 { rating.consider(leg.footing_up, :steep_climb) }
    if leg.descent(direction) > 0 { rating.consider(leg.footing_down, :awkward_descent) }
  }

  rating
}

fn Rating.consider(edit self, grade: Grade, take cause: Cause) {
  if grade > @grade { self = Rating { grade, causes: [] } }
  if grade == @grade and grade > easiest { @causes.push_unique(cause) }
}

fn tag_grade(tag: Tag, hazard: Hazard, is_descending: Bool) -> Grade {
  match hazard {
    :footing => if is_descending { max(tag.footing, tag.descending.footing) } else { tag.footing }
    :exposure => if is_descending {
      max(tag.exposure, tag.descending.exposure)
    } else {
      tag.exposure
    }
  }
}

// The length of level path that's as tiring as `stretch`, which is a part of `leg`.
pub fn flat_meters(
  stretch: Stretch,
  tags: [NamedTag],
  leg: Leg,
  direction: Direction,
  rules: EffortRules,
) -> Amount {
  up = leg.ascent(direction).mul(rules.per_meter_up, :ceiling) else panic("factors are bounded")
  down =
    leg.descent(direction).mul(rules.per_meter_down, :ceiling) else panic("factors are bounded")
  on_good_path = stretch.length() + share(up + down, leg.stretch, stretch)
  extra = tags.map(tag => tag.rules.extra_effort).max() else 0
  (on_good_path * (100 + extra)).div(100, :ceiling)
}

// The least that a tag makes any ground, whatever its slope.
pub spec fn usual_grade(tag: Tag, hazard: Hazard) -> Int {
  match hazard {
    :footing => tag.footing
    :exposure => tag.exposure
  }
}
