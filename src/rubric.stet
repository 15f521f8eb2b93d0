// The editors' rubric: all of the thresholds, and what each tag and condition means.
import json { Json }
import ./grades { Grade, Scale, easiest, hardest }
import ./units { Distance, Height, Meters, Percent, Ratio }

pub data Rubric {
  noise: Height,  // A bump or a dip up to this tall is an error of measurement.
  effort: EffortRules,
  climbs: ClimbRules,
  slopes: SlopeRules,
  tags: Map<Text, Tag>,
  conditions: Map<Text, Effect> = Map(),
}

pub Rubric is Json

// Effort is counted in flat meters: the length of level path that would be as tiring.
pub data EffortRules {
  per_meter_up: Factor,
  per_meter_down: Factor,
  grades: Scale<Meters>,  // By the flat meters of the whole walk.
}

// What counts as a sustained climb.
pub data ClimbRules {
  gradient: Gradient,     // Gentler ground isn't climbing.
  rest: Distance,         // This much gentler ground ends a climb.
  grades: Scale<Meters>,  // The effort grade, by the meters that the climb gains.
}

// The footing grade of a slope, by its gradient in percent.
pub data SlopeRules { up: Scale<Percent>, down: Scale<Percent> }

// What a section's tag says about its ground.
pub data Tag {
  footing: Grade = easiest,
  exposure: Grade = easiest,
  descending: Descending = Descending {},
  extra_effort: ExtraPercent = 0,
}

// A tag's grades on an awkward descent, where they're harder than its usual ones.
pub data Descending { footing: Grade = easiest, exposure: Grade = easiest }

// What a seasonal condition adds to the ground that it covers.
pub data Effect {
  extra_footing: ExtraGrades = 0,
  extra_exposure: ExtraGrades = 0,
  extra_effort: ExtraPercent = 0,
}

pub type Gradient = Percent where it > 0
pub type ExtraGrades = Int where 0 <= it <= hardest - easiest

// These are far beyond any real rubric, and keep the effort of the longest route in range.
pub type Factor = Ratio where 0 <= it <= 1000
pub type ExtraPercent = Int where 0 <= it <= 10_000

// A misspelled name is refused, since skipping it could make a trail look easier than it is.
pub fn Rubric.from_json(source: [u8]) -> Rubric fails json.Error {
  json.decode_strict<Rubric>(source)
}
