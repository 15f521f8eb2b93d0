// Reads a profile as legs, and finds the awkward descents among them.
import ./filter { FilterRules }
import ./grades { Grade, easiest, grade_on }
import ./points { Point }
import ./profile { Profile, ProfileError }
import ./rubric { Rubric, SlopeRules }
import ./steep { Steep }
import ./stretch { Direction, Stretch, is_tiled, tiles_are_in_order }
import ./units { Distance, Elevation, Height, Meters, Percent }

// The straight ground between two corners.
pub data Leg {
  stretch: Stretch,
  elevation: Elevation,  // At the end that's nearer the route's start.
  rise: Meters,          // Going forward. It's negative downhill.
  hides_climb: Bool,     // It's gentler than a climb, but its readings show that there's one on it.
  forward: Footing = Footing {},
  backward: Footing = Footing {},
} where stretch.from < stretch.to

// What the gradient alone does to a walker's footing, as a climb and as a descent. A short bench in
// steep ground counts as part of that slope.
pub data Footing { up: Grade = easiest, down: Grade = easiest }

pub fn Leg.footing(self, direction: Direction) -> Footing {
  if direction is :forward { @forward } else { @backward }
}

// The height that a walker gains on this leg.
pub fn Leg.ascent(self, direction: Direction) -> Height {
  max(0, if direction is :forward { @rise } else { -@rise })
}

pub fn Leg.descent(self, direction: Direction) -> Height { @ascent(direction.opposite()) }

// Rounding down can't move a gradient across a threshold, since those have as many places.
pub fn gradient(height: Meters, length: Distance) -> Percent {
  require length > 0
  claim result.units == (height.units * 100_000).floor_div(length.units)

  Percent.from_ratio(height.units * 100, length.units, :floor) else panic("heights are bounded")
}

// Filters points as the rubric says, keeping whatever is steep enough to affect footing.
pub fn profile_of(points: [Point], rubric: Rubric) -> Profile fails ProfileError {
  gradients = rubric.slopes.up + rubric.slopes.down
  Profile(points, FilterRules { noise: rubric.noise, gradients, climbing: rubric.climbs.gradient })
}

// A leg is as hard as its own gradient, or as the steep ground that it's part of.
pub fn legs_of(profile: Profile, rubric: Rubric) -> List<Leg> {
  claim is_tiled(result.map(leg => leg.stretch), 0, profile.length())
  claim every steep in profile.steep { is_graded(steep, result, rubric.slopes) }
  claim every leg in result { leg.has_its_own_gradient(rubric) }
  claim join_up(result, profile.corners)

  var legs = List<Leg>()
  for i in 1..profile.corners.size {
    legs.push(
      leg_between(profile.corners[i - 1], profile.corners[i], profile.hides_climb[i - 1], rubric)
    )
  }

  proof tiles_are_in_order(legs.map(leg => leg.stretch), 0, profile.length())
  for drop in profile.drops { steepen_all(edit legs, drop, rubric.slopes) }
  for steep in profile.steep { steepen_all(edit legs, steep, rubric.slopes) }

  legs
}

fn leg_between(first: Point, last: Point, hides_climb: Bool, rubric: Rubric) -> Leg {
  claim result.has_its_own_gradient(rubric)

  stretch = Stretch { from: first.distance, to: last.distance }
  rise = last.elevation - first.elevation
  var leg = Leg { stretch, elevation: first.elevation, rise, hides_climb }

  // Anything lower could be two bad readings that are close together.
  if rise.abs() > rubric.noise {
    uphill: Direction = if rise > 0 { :forward } else { :backward }
    leg.steepen(uphill, gradient(rise.abs(), stretch.length()), rubric.slopes)
  }

  leg
}

fn steepen_all(edit legs: [Leg], steep: Steep, rules: SlopeRules) {
  claim are_no_easier(legs, old legs)
  claim if are_in_order(old legs) { is_graded(steep, legs, rules) }

  first = legs.partition_point(leg => leg.stretch.to <= steep.stretch.from)
  end = legs.partition_point(leg => leg.stretch.from < steep.stretch.to)
  for edit leg in legs[first..end] { leg.steepen(steep.uphill, steep.gradient, rules) }
}

fn Leg.steepen(edit self, uphill: Direction, percent: Percent, rules: SlopeRules) {
  (up, down) = (grade_on(rules.up, percent), grade_on(rules.down, percent))
  match uphill {
    :forward => {
      @forward.up = max(@forward.up, up)
      @backward.down = max(@backward.down, down)
    }
    :backward => {
      @backward.up = max(@backward.up, up)
      @forward.down = max(@forward.down, down)
    }
  }
}

// A climb or a descent. Its gradient is its height over the whole stretch. A climb's breaks add
// nothing to its height, and what they lose comes off it.
pub data Slope { stretch: Stretch, height: Meters, gradient: Percent, grade: Grade }

fn slope_over(legs: [Leg], grade: Grade) -> Slope {
  stretch = Stretch { from: legs[0].stretch.from, to: legs[legs.size - 1].stretch.to }
  height = legs.sum(leg => leg.rise).abs()
  Slope { stretch, height, gradient: gradient(height, stretch.length()), grade }
}

pub fn Leg.is_awkward_descent(self, direction: Direction) -> Bool {
  @footing(direction).down > easiest
}

// Each unbroken descent that's steep enough to affect footing, graded by its steepest leg.
pub fn awkward_descents(legs: [Leg], direction: Direction) -> List<Slope> {
  var descents = List<Slope>()
  for run in legs.chunks_by(leg => leg.is_awkward_descent(direction)) {
    if not run[0].is_awkward_descent(direction) { continue }
    steepest = run.map(leg => leg.footing(direction).down).max() else panic("no run is empty")
    descents.push(slope_over(run, steepest))
  }

  descents
}

// Each leg runs from one corner to the next.
pub spec fn join_up(legs: [Leg], corners: [Point]) -> Bool {
  legs.size == corners.size - 1 and every i in 0..legs.size {
    legs[i].stretch.from == corners[i].distance
      and legs[i].stretch.to == corners[i + 1].distance
      and legs[i].elevation == corners[i].elevation
      and legs[i].rise == corners[i + 1].elevation - corners[i].elevation
  }
}

// Going up and going down, the leg has at least the footing of a slope with this gradient.
pub spec fn Leg.is_as_hard_as(
  self,
  uphill: Direction,
  percent: Percent,
  rules: SlopeRules,
) -> Bool {
  @footing(uphill).up >= grade_on(rules.up, percent)
    and @footing(uphill.opposite()).down >= grade_on(rules.down, percent)
}

// A leg that's taller than the noise has each footing whose threshold its gradient reaches.
pub spec fn Leg.has_its_own_gradient(self, rubric: Rubric) -> Bool {
  height = @rise.units.abs()
  run = @stretch.to.units - @stretch.from.units
  (climbing, descending) = if @rise > 0 { (@forward, @backward) } else { (@backward, @forward) }
  height <= rubric.noise.units or every grade in 2..=5 {
    (climbing.up >= grade or height * 100_000 < rubric.slopes.up[grade - 2].units * run)
      and (descending.down >= grade or height * 100_000 < rubric.slopes.down[grade - 2].units * run)
  }
}

pub spec fn is_graded(steep: Steep, legs: [Leg], rules: SlopeRules) -> Bool {
  every leg in legs {
    if leg.stretch.overlaps(steep.stretch) {
      leg.is_as_hard_as(steep.uphill, steep.gradient, rules)
    }
  }
}

pub spec fn are_in_order(legs: [Leg]) -> Bool {
  every i in 0..legs.size, j in 0..i { legs[j].stretch.to <= legs[i].stretch.from }
}

spec fn are_no_easier(legs: [Leg], before: [Leg]) -> Bool {
  legs.size == before.size and every i in 0..legs.size {
    legs[i].stretch == before[i].stretch
      and legs[i].elevation == before[i].elevation
      and legs[i].rise == before[i].rise
      and legs[i].forward.up >= before[i].forward.up
      and legs[i].forward.down >= before[i].forward.down
      and legs[i].backward.up >= before[i].backward.up
      and legs[i].backward.down >= before[i].backward.down
  }
}
