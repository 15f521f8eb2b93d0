// Finds where a track passes a place. A pass is an unbroken stretch of the track that's near the
// place, and lies at its nearest spot.
import ./ruler { Ruler }
import ./sphere { Arc, Vector }
import ./units { Distance }

// The way from one point to the next. It begins `start` meters along the track and leaves `rest`
// meters to go, both unrounded.
pub data Hop { start: F64, arc: Arc, rest: F64 }

// The meters are worked out to a few nanometers, so those that are this close count as equal.
const tie = 0.000_001

// The track passes a place while it's within this many meters.
const radius = 25.0 + tie

pub fn passes_by(place: Vector, hops: [Hop], ruler: Ruler) -> List<Distance> {
  var passes = List<Distance>(), is_passing = false
  var nearest = 0, least_gap = F64.infinity()
  for i, hop in hops {
    (part, gap) = hop.arc.nearest(place)
    if gap > radius and not is_passing { continue }

    is_passing = i < hops.size - 1 and hop.arc.ends_within(radius, place)

    // The next hop begins at that spot. If it goes on closing in, however little, that's no tie.
    if is_passing and part is :end { continue }

    if gap < least_gap - tie {
      nearest = i
      least_gap = gap
    }

    if not is_passing {
      Hop { start, arc, rest } = hops[nearest]
      passes.push(
        ruler.distance(
          start + arc.meters_to_nearest(place),
          () => rest + arc.reversed().meters_to_nearest(place),
        )
      )
      least_gap = F64.infinity()
    }
  }

  passes
}
