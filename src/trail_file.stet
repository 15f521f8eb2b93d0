// Reads a trail from JSON.
import json { Json }
import ./course { SourceError, Trail }
import ./marks { Mark }
import ./points { Point }
import ./seasons { Seasons }
import ./sections { Section }
import ./track { Track }
import ./units { Distance, Elevation, Height, Meters }

// Mapping tools write more digits than they measure, so a point is read as two floats, and rounded.
data TrailFile {
  name: Text,
  points: List<(F64, F64)>?,
  sections: List<Section>,
  seasons: Seasons = Map(),
  noise: Height?,
}

TrailFile is Json { null_is_none = false }

pub data PointOutOfRange { index: Int }

PointOutOfRange is Shown {
  fn text(self) -> Text {
    "points[{@index}] needs a distance of 0 to 50,000,000 m and an elevation of -1,000 to 10,000 m"
  }
}

// A misspelled name is refused, since skipping it could make a trail look easier than it is.
pub fn read_trail(source: [u8], take track: Track? = none) -> Trail
    fails json.Error | PointOutOfRange | SourceError {
  TrailFile { name, points: pairs, sections, seasons, noise } =
    json.decode_strict<TrailFile>(source)
  if pairs is none and track is none { fail SourceError.no_points }
  if pairs is not none and track is not none { fail SourceError.points_and_track }

  var points = List<Point>()
  for index, (distance, elevation) in (pairs else []) {
    points.push(rounded_point(distance, elevation) else fail PointOutOfRange { index })
  }

  var trail = Trail { name, points, track, sections, seasons, noise }
  if trail.track is none { unquote_numbers(edit trail.seasons) }
  trail
}

// Any number in a file may be in quotes. Only on a track could a condition's be a place's name.
fn unquote_numbers(edit seasons: Seasons) {
  for _, edit conditions in seasons {
    for edit condition in conditions {
      condition.from = unquoted(condition.from)
      condition.to = condition.to.map(mark => unquoted(mark))
    }
  }
}

fn unquoted(mark: Mark) -> Mark {
  if mark is :place(text)
      and Meters.read(text) is some(meters)
      and Distance.of(meters) is some(distance) {
    return :distance(distance)
  }

  mark
}

fn rounded_point(distance: F64, elevation: F64) -> Point? {
  Point {
    distance: try Distance.of(try Meters.from_float(distance, :half_even)),
    elevation: try Elevation.of(try Meters.from_float(elevation, :half_even)),
  }
}
