// Rounds the distances along a track to the millimeter. A millimeter can tip a grade, so a track
// and its reverse have to be rounded from the same end.
import ./sphere { Coordinates }
import ./units { Distance, Elevation, Meters }

// One reading of a receiver.
pub data Fix { coordinates: Coordinates, elevation: Elevation }

// `point` counts from 1.
pub data TrackTooLong { point: Int }

TrackTooLong is Shown {
  fn text(self) -> Text { "point {@point} is more than 50,000,000 m from the start" }
}

pub type Ruler { length: Distance, origin: Origin }

// The end that distances are rounded from. A track that's its own reverse has no way to tell its
// ends apart, so each half is rounded from its own. The halves meet so many meters from the start.
type Origin = start | end | nearer(halfway: F64)

// `behind` and `ahead` have the meters from each fix to the track's start, and to its end.
pub fn Ruler.new(fixes: [Fix], behind: [F64], ahead: [F64]) -> Ruler fails TrackTooLong {
  if behind.find_where(meters => rounded(meters) is none) is some(i) {
    fail TrackTooLong { point: i + 1 }
  }

  origin = origin_of(fixes, behind)
  length = match origin {
    :start => rounded(behind[behind.size - 1])
    :end => rounded(ahead[0])
    :nearer(halfway) => Distance.of((rounded(halfway) else panic("it's been checked")) * 2)
  }

  Ruler { length: length else fail TrackTooLong { point: fixes.size }, origin }
}

// Either end will do, so long as the reverse gets the same one. So this goes inward from both ends
// until their steps differ, and chooses the end whose step ranks higher.
fn origin_of(fixes: [Fix], behind: [F64]) -> Origin {
  last = fixes.size - 1
  for i in 0..fixes.size / 2 {
    (near, far) = (rank(fixes[i], fixes[i + 1]), rank(fixes[last - i], fixes[last - i - 1]))
    if near != far {
      return if near > far { :start } else { :end }
    }
  }

  :nearer(if fixes.is_empty() { 0.0 } else { behind[fixes.size / 2] })
}

// A step that heads north ranks higher, or else one that heads east. If both steps head the same
// way, the one that begins farther north does, or else farther east, or else higher up. Those three
// are all there is to a fix, so only a track that's its own reverse can tie at every step.
fn rank(from: Fix, to: Fix) -> (Bool, Bool, F64, F64, Elevation) {
  (here, next) = (from.coordinates, to.coordinates)
  (next.lat > here.lat, next.lon > here.lon, here.lat, here.lon, from.elevation)
}

// The distance of a spot that's so many meters from the track's start, and from its end. `ahead` is
// a function so that it's worked out only where it's used. For a pass that means reversing an arc,
// which is slow, and a track can have millions of passes.
pub fn Ruler.distance(self, behind: F64, ahead: fn() -> F64) -> Distance {
  is_from_start = match @origin {
    :start => true
    :end => false
    :nearer(halfway) => behind <= halfway
  }

  if is_from_start {
    rounded(behind) else panic("the spot is on the track")
  } else {
    @length - (rounded(ahead()) else panic("the spot is on the track"))
  }
}

fn rounded(meters: F64) -> Distance? {
  Distance.of(Meters.units(try (meters * 1000.0).round_half_even().to_int()))
}
