// A recorded track, measured along its length.
import ./points { Point }
import ./sphere { Arc, Coordinates }
import ./units { Distance, Elevation, Meters }

// One reading of a receiver.
pub data Fix { coordinates: Coordinates, elevation: Elevation }

pub type Track { pub readonly points: List<Point> }

// `point` counts from 1.
pub data TrackTooLong { point: Int }

TrackTooLong is Shown {
  fn text(self) -> Text { "point {@point} is more than 50,000,000 m from the start" }
}

internal fn Track.new(fixes: [Fix]) -> Track fails TrackTooLong {
  // Only the running total is rounded, so that the roundings don't add up.
  var points = List<Point>(), total = 0.0
  for i, fix in fixes {
    if i > 0 {
      total += Arc(fixes[i - 1].coordinates.vector(), fix.coordinates.vector()).length
    }

    distance = rounded(total) else fail TrackTooLong { point: i + 1 }
    points.push(Point { distance, elevation: fix.elevation })
  }

  Track { points }
}

fn rounded(meters: F64) -> Distance? {
  Distance.of(Meters.units(try (meters * 1000.0).round_half_even().to_int()))
}
