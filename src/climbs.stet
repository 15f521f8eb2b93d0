// Finds the climbs among a route's legs. A climb begins and ends on climbing ground, and its height
// is what that ground gains, less what the breaks in it lose.
part proofs/climbs

import ./grades { easiest, grade_on }
import ./loads { Amount, exact_share, share }
import ./rubric { ClimbRules }
import ./slopes { Leg, Slope, are_in_order, gradient }
import ./stretch { Direction, Stretch }
import ./units { Meters }

// Climbing ground with no rest in it, so that a climb can run from any of its pitches to any other.
// Whatever the direction, they're listed from the route's start to its end.
pub data Hillside { pitches: List<Pitch> }

// A leg that's steep enough to be climbing. `base` is a running total along its hillside: what the
// pitches before it gain, less what the breaks before it lose.
pub data Pitch { leg: Leg, base: Meters }

fn Pitch.gain(self) -> Amount { @leg.rise.abs() }

fn Pitch.top(self) -> Meters { @base + @gain() }

pub fn hillsides(legs: [Leg], direction: Direction, rules: ClimbRules) -> List<Hillside> {
  claim if are_in_order(legs) {
    every hillside in result { hillside.lies_on(legs, direction) }
  }

  var found = List<Hillside>(), pitches = List<Pitch>()
  for at, leg in legs {
    invariant if are_in_order(legs) { are_on(pitches, legs[..at], direction) }

    if not is_climbing(leg, direction, rules) { continue }

    var base: Meters = 0
    if pitches.last() is some(previous) {
      if is_rest(leg.stretch.from - previous.leg.stretch.to, rules) {
        found.push(Hillside { pitches: replace(edit pitches, []) })
      } else {
        base = previous.top() - loss_between(previous.leg, leg, direction)
      }
    }

    pitches.push(Pitch { leg, base })
  }

  if not pitches.is_empty() { found.push(Hillside { pitches }) }
  found
}

fn is_climbing(leg: Leg, direction: Direction, rules: ClimbRules) -> Bool {
  ascent = leg.ascent(direction)
  ascent > 0 and (leg.hides_climb or gradient(ascent, leg.stretch.length()) >= rules.gradient)
}

fn is_rest(gap: Meters, rules: ClimbRules) -> Bool { gap > 0 and gap >= rules.rest }

// How much lower the break between two legs ends than it begins, if it does.
fn loss_between(before: Leg, after: Leg, direction: Direction) -> Amount {
  rise = after.elevation - (before.elevation + before.rise)
  max(0, if direction is :forward { -rise } else { rise })
}

// The height of the tallest climb that can be made from the ground in `walked`.
pub fn Hillside.largest_climb(self, walked: Stretch) -> Amount {
  claim @climbs_at_most(walked, result.units)
  claim result == 0 or not @climbs_at_most(walked, result.units - 1)

  var largest: Amount = 0, lowest_start: Meters? = none
  for at, pitch in @pitches {
    invariant largest == 0 or any last in 0..at, first in 0..=last {
      @height_within(first, last, walked) == largest.units
    }

    invariant every each in @pitches[..at] {
      if each.leg.stretch.overlaps(walked) {
        lowest_start is some(lowest) and lowest.units <= each.start_within(walked)
      }
    }

    invariant if lowest_start is some(lowest) {
      any first in 0..at {
        @pitches[first].leg.stretch.overlaps(walked)
          and lowest.units == @pitches[first].start_within(walked)
      }
    }

    if not pitch.leg.stretch.overlaps(walked) { continue }

    gained = share(pitch.gain(), pitch.leg.stretch, walked)
    before = max(0, pitch.base - (lowest_start else pitch.base))
    largest = max(largest, before + gained)

    start = pitch.top() - gained
    lowest_start = min(start, lowest_start else start)
  }

  largest
}

// The climbs that gain enough height to affect effort.
pub fn sustained_climbs(hillsides: [Hillside], rules: ClimbRules) -> List<Slope> {
  claim every climb in result {
    any hillside in hillsides { hillside.has_climb(climb, rules) }
  }

  claim every hillside in hillsides {
    if hillside.is_in_order() { hillside.is_listed_in(result, rules) }
  }

  var sustained = List<Slope>()
  for hillside in hillsides { sustained.append(hillside.sustained_climbs(rules)) }

  sustained
}

fn Hillside.sustained_climbs(self, rules: ClimbRules) -> List<Slope> {
  claim every climb in result { @has_climb(climb, rules) }
  claim if @is_in_order() { @is_listed_in(result, rules) }

  tallest_climbs(@pitches)
    .map(((first, last)) => climb_between(@pitches[first], @pitches[last], rules))
    .filter(climb => climb.grade > easiest)
}

fn climb_between(first: Pitch, last: Pitch, rules: ClimbRules) -> Slope {
  stretch = Stretch { from: first.leg.stretch.from, to: last.leg.stretch.to }
  height = last.top() - first.base
  Slope {
    stretch,
    height,
    gradient: gradient(height, stretch.length()),
    grade: grade_on(rules.grades, height),
  }
}

// The first and last pitches of the tallest climb, or the shorter of two that overlap and tie, and
// of those that are found in the same way on either side of it. Searching each side again would be
// quadratic. These are the same climbs, since each is the approach to its own last pitch.
fn tallest_climbs(pitches: [Pitch]) -> List<(Int, Int)> {
  claim every (first, last) in result { 0 <= first <= last < pitches.size }
  claim every last in 0..pitches.size, first in 0..=last {
    is_matched(first, last, result, pitches)
  }

  approaches = approaches_to(pitches)
  var climbs = List<(Int, Int)>(), end = pitches.size
  while end > 0 {
    // A climb that isn't matched yet has a top that's as high in the pitches that are left.
    invariant every last in 0..pitches.size, first in 0..=last {
      is_matched(first, last, climbs, pitches) or any top in first..min(end, last + 1) {
        pitches[top].exact_top() >= pitches[last].exact_top()
      }
    }

    first = approaches[end - 1].lowest
    climbs.push((first, end - 1))
    end = first
  }

  climbs.reversed()
}

// The pitches that lead to a top, since the last one that was as high. They begin at `from`, and
// `lowest` is the last of them whose base is the lowest.
data Approach { from: Int, lowest: Int }

fn approaches_to(pitches: [Pitch]) -> List<Approach> {
  claim result.size == pitches.size and every at in 0..result.size { result[at].is_to(at, pitches) }

  var approaches = List<Approach>()
  for at, pitch in pitches {
    invariant approaches.size == at and every i in 0..at { approaches[i].is_to(i, pitches) }

    var from = at, lowest = at
    while from > 0 and pitches[from - 1].top() < pitch.top() {
      invariant Approach { from, lowest }.leads_to(at, pitches)

      earlier = approaches[from - 1]
      if pitches[earlier.lowest].base < pitches[lowest].base { lowest = earlier.lowest }
      from = earlier.from
    }

    approaches.push(Approach { from, lowest })
  }

  approaches
}

// In the rest of this file, heights are in millimeters.
pub spec fn Pitch.exact_top(self) -> Int { @base.units + @leg.rise.units.abs() }

pub spec fn Pitch.gain_within(self, walked: Stretch) -> Int {
  exact_share(@leg.rise.units.abs(), @leg.stretch, walked)
}

spec fn Pitch.start_within(self, walked: Stretch) -> Int { @exact_top() - @gain_within(walked) }

pub spec fn height_from(first: Pitch, last: Pitch) -> Int { last.exact_top() - first.base.units }

// The height of the climb between two pitches, without the parts of them that aren't walked.
pub spec fn Hillside.height_within(self, first: Int, last: Int, walked: Stretch) -> Int {
  if not (0 <= first <= last < @pitches.size) { return 0 }
  (a, b) = (@pitches[first], @pitches[last])
  if not (a.leg.stretch.overlaps(walked) and b.leg.stretch.overlaps(walked)) { return 0 }
  if first == last { return a.gain_within(walked) }
  a.gain_within(walked) + (b.base.units - a.exact_top()) + b.gain_within(walked)
}

pub spec fn Hillside.climbs_at_most(self, walked: Stretch, limit: Int) -> Bool {
  every last in 0..@pitches.size, first in 0..=last { @height_within(first, last, walked) <= limit }
}

// How far the top of the ground from one leg to another is above its foot.
pub spec fn rise_from(first: Leg, last: Leg, direction: Direction) -> Int {
  rise = last.elevation.units + last.rise.units - first.elevation.units
  if direction is :forward { rise } else { -rise }
}

pub spec fn Hillside.is_in_order(self) -> Bool {
  every j in 0..@pitches.size, i in 0..j {
    @pitches[i].leg.stretch.to <= @pitches[j].leg.stretch.from
  }
}

pub spec fn Hillside.lies_on(self, legs: [Leg], direction: Direction) -> Bool {
  are_on(@pitches, legs, direction)
}

// The pitches are some of the legs, in order, and no climb on them is taller than its ground.
pub spec fn are_on(pitches: [Pitch], legs: [Leg], direction: Direction) -> Bool {
  (every pitch in pitches { legs.has(pitch.leg) })
    and every last in 0..pitches.size, first in 0..=last {
      (first == last or pitches[first].leg.stretch.to <= pitches[last].leg.stretch.from)
        and height_from(pitches[first], pitches[last])
          <= rise_from(pitches[first].leg, pitches[last].leg, direction)
    }
}

pub spec fn Hillside.has_climb(self, climb: Slope, rules: ClimbRules) -> Bool {
  climb.grade == grade_on(rules.grades, climb.height)
    and any last in 0..@pitches.size, first in 0..=last {
      climb.stretch.from == @pitches[first].leg.stretch.from
        and climb.stretch.to == @pitches[last].leg.stretch.to
        and climb.height.units == height_from(@pitches[first], @pitches[last])
    }
}

// Each climb that reaches grade 2 shares ground with one of `listed` that's at least as tall.
pub spec fn Hillside.is_listed_in(self, listed: [Slope], rules: ClimbRules) -> Bool {
  every last in 0..@pitches.size, first in 0..=last {
    height = height_from(@pitches[first], @pitches[last])
    if height >= rules.grades[0].units {
      any climb in listed {
        climb.height.units >= height and meets(climb.stretch, @pitches[first], @pitches[last])
      }
    }
  }
}

pub spec fn meets(stretch: Stretch, first: Pitch, last: Pitch) -> Bool {
  stretch.from < last.leg.stretch.to and first.leg.stretch.from < stretch.to
}
