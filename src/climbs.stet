// Finds the climbs among a route's legs. A climb begins and ends on climbing ground, and its height
// is what that ground gains, less what the breaks in it lose.
import ./grades { easiest, grade_on }
import ./loads { Amount, share }
import ./rubric { ClimbRules }
import ./slopes { Leg, Slope, gradient }
import ./stretch { Direction, Stretch }
import ./units { Meters }

// Climbing ground with no rest in it, so that a climb can run from any of its pitches to any other.
// Whatever the direction, they're listed from the route's start to its end.
pub data Hillside { pitches: List<Pitch> }

// A leg that's steep enough to be climbing. `base` is a running total along its hillside: what the
// pitches before it gain, less what the breaks before it lose.
pub data Pitch { leg: Leg, base: Meters }

fn Pitch.gain(self) -> Amount { @leg.rise.abs() }

fn Pitch.top(self) -> Meters { @base + @gain() }

pub fn hillsides(legs: [Leg], direction: Direction, rules: ClimbRules) -> List<Hillside> {
  var found = List<Hillside>(), pitches = List<Pitch>()
  for leg in legs {
    if gradient(leg.ascent(direction), leg.stretch.length()) < rules.gradient { continue }

    var base: Meters = 0
    if pitches.last() is some(previous) {
      if is_rest(leg.stretch.from - previous.leg.stretch.to, rules) {
        found.push(Hillside { pitches: replace(edit pitches, []) })
      } else {
        base = previous.top() - loss_between(previous.leg, leg, direction)
      }
    }

    pitches.push(Pitch { leg, base })
  }

  if not pitches.is_empty() { found.push(Hillside { pitches }) }
  found
}

fn is_rest(gap: Meters, rules: ClimbRules) -> Bool { gap > 0 and gap >= rules.rest }

// How much lower the break between two legs ends than it begins, if it does.
fn loss_between(before: Leg, after: Leg, direction: Direction) -> Amount {
  rise = after.elevation - (before.elevation + before.rise)
  max(0, if direction is :forward { -rise } else { rise })
}

// The height of the tallest climb that can be made from the ground in `walked`.
pub fn Hillside.largest_climb(self, walked: Stretch) -> Amount {
  var largest: Amount = 0, lowest_start: Meters? = none
  for pitch in @pitches {
    if not pitch.leg.stretch.overlaps(walked) { continue }

    gained = share(pitch.gain(), pitch.leg.stretch, walked)
    before = max(0, pitch.base - (lowest_start else pitch.base))
    largest = max(largest, before + gained)

    start = pitch.top() - gained
    lowest_start = min(start, lowest_start else start)
  }

  largest
}

// The climbs that gain enough height to affect effort.
pub fn sustained_climbs(hillsides: [Hillside], rules: ClimbRules) -> List<Slope> {
  var sustained = List<Slope>()
  for hillside in hillsides {
    for (first, last) in tallest_climbs(hillside.pitches) {
      climb = climb_between(hillside.pitches[first], hillside.pitches[last], rules)
      if climb.grade > easiest { sustained.push(climb) }
    }
  }

  sustained
}

fn climb_between(first: Pitch, last: Pitch, rules: ClimbRules) -> Slope {
  stretch = Stretch { from: first.leg.stretch.from, to: last.leg.stretch.to }
  height = last.top() - first.base
  Slope {
    stretch,
    height,
    gradient: gradient(height, stretch.length()),
    grade: grade_on(rules.grades, height),
  }
}

// The first and last pitches of the tallest climb, or the shorter of two that overlap and tie, and
// of those that are found in the same way on either side of it. Searching each side again would be
// quadratic. These are the same climbs, since each is the approach to its own last pitch.
fn tallest_climbs(pitches: [Pitch]) -> List<(Int, Int)> {
  approaches = approaches_to(pitches)
  var climbs = List<(Int, Int)>(), end = pitches.size
  while end > 0 {
    first = approaches[end - 1].lowest
    climbs.push((first, end - 1))
    end = first
  }

  climbs.reversed()
}

// The pitches that lead to a top, since the last one that was as high. They begin at `from`, and
// `lowest` is the last of them whose base is the lowest.
data Approach { from: Int, lowest: Int }

fn approaches_to(pitches: [Pitch]) -> List<Approach> {
  var approaches = List<Approach>()
  for at, pitch in pitches {
    var from = at, lowest = at
    while from > 0 and pitches[from - 1].top() < pitch.top() {
      earlier = approaches[from - 1]
      if pitches[earlier.lowest].base < pitches[lowest].base { lowest = earlier.lowest }
      from = earlier.from
    }

    approaches.push(Approach { from, lowest })
  }

  approaches
}
