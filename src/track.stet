// A recorded track, measured along its length, and the places that it passes.
import ./passes { Hop, passes_by }
import ./points { Point }
import ./ruler { Fix, Ruler, TrackTooLong }
import ./sphere { Arc, Coordinates, Vector, meters_between }
import ./units { Degrees, Distance }

pub data Waypoint { name: Text, coordinates: Coordinates }

// A waypoint, and the distance of each of the track's passes by it.
pub data Place { name: Text, passes: List<Distance> }

pub type Track {
  pub readonly points: List<Point>,
  // These are in the file's order, and several may share a name. A track that goes to and fro can
  // have millions of passes, so each course shares them.
  pub readonly places: Frozen<List<Place>>,
  hops: List<Hop>,
}

internal fn Track.new(fixes: [Fix], waypoints: [Waypoint] = []) -> Track fails TrackTooLong {
  spots = fixes.map(fix => fix.coordinates.vector())

  behind = running_totals(spots)
  ahead = running_totals(spots.reversed()).reversed()
  ruler = Ruler(fixes, behind, ahead)

  var points = List<Point>(), hops = List<Hop>()
  for i, fix in fixes {
    if i > 0 and spots[i] != spots[i - 1] {
      hops.push(Hop { start: behind[i - 1], arc: Arc(spots[i - 1], spots[i]), rest: ahead[i] })
    }

    distance = ruler.distance(behind[i], () => ahead[i])
    points.push(Point { distance, elevation: fix.elevation })
  }

  places = waypoints.map(waypoint => Place {
    name: waypoint.name,
    passes: passes_by(waypoint.coordinates.vector(), hops, ruler),
  })

  Track { points, places: Frozen.of(places), hops }
}

// The meters from the first spot to each. Only these are rounded, so the roundings don't add up.
fn running_totals(spots: [Vector]) -> List<F64> {
  var totals = List<F64>(), total = 0.0
  for i, spot in spots {
    if i > 0 { total += meters_between(spots[i - 1], spot) }
    totals.push(total)
  }

  totals
}

pub fn places_on(track: Track?) -> [Place] {
  if track is some(known) { known.places } else { [] }
}

// The latitude and longitude at a distance along a track that has some length.
internal fn Track.degrees_at(self, distance: Distance) -> (Degrees, Degrees) {
  meters = F64(distance.units) / 1000.0
  hop = @hops[@hops.partition_point(each => each.start <= meters) - 1]

  // The route's length may have been rounded up, to just beyond the last point.
  spot = hop.arc.coordinates_at(min(meters - hop.start, hop.arc.length))
  (to_degrees(spot.lat), to_degrees(spot.lon))
}

fn to_degrees(angle: F64) -> Degrees {
  Degrees.from_float(angle, :half_even) else panic("an angle is at most 180 degrees")
}
