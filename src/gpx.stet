// Reads a track from a GPX file.
import scan
import ./ruler { Fix, TrackTooLong }
import ./sphere { Coordinates, Latitude, Longitude }
import ./track { Track, Waypoint }
import ./units { Elevation, Meters }
import ./xml_reader { Reader, decoded }

pub type GpxError =
  | broken(reason: Text)
  | no_track
  | several_tracks
  | bad_point(number: Int, line: Int, needed: Value)  // The numbers count from 1.
  | bad_waypoint(number: Int, line: Int, needed: Value)

pub table Value | description: Str {
  lat           | "a lat of -90 to 90"
  lon           | "a lon of -180 to 180"
  ele           | "one ele, of -1,000 to 10,000 m"
  name          | "one name at most"
}

GpxError is Shown {
  fn text(self) -> Text {
    match self {
      :broken(reason) => "the XML is broken: {reason}"
      :no_track => "the file has no trk"
      :several_tracks => "the file has more than one trk"
      :bad_point(number, line, needed) =>
        "point {number}, on line {line}, needs {needed.description}"
      :bad_waypoint(number, line, needed) =>
        "waypoint {number}, on line {line}, needs {needed.description}"
    }
  }
}

pub fn read_track(source: [u8]) -> Track fails GpxError | TrackTooLong {
  text = decoded(source) else fail GpxError.broken("it isn't in UTF-8, UTF-16 or Latin-1")
  (fixes, waypoints) = read_gpx(text) catch scan.ParseError(e) {
    fail GpxError.broken("{e.message}, on line {e.line}, column {e.column}")
  }

  Track(fixes, waypoints)
}

type Gpx { reader: Reader, namespace: Text }

// Moves to the next child of the element at `depth`. One in another namespace is a device's
// extension, whatever its name.
fn Gpx.next_child(edit self, depth: Int) -> Bool {
  while @reader.next_child(depth) {
    if @reader.namespace == @namespace { return true }
  }

  false
}

fn read_gpx(text: Str) -> (List<Fix>, List<Waypoint>) {
  var reader = Reader(text)
  if not reader.next_child(0) { fail GpxError.no_track }

  namespace = copy reader.namespace
  var gpx = Gpx { reader, namespace }
  var fixes = List<Fix>(), waypoints = List<Waypoint>(), tracks = 0
  while gpx.next_child(1) {
    if gpx.reader.name == "trk" {
      tracks += 1
      if tracks > 1 { fail GpxError.several_tracks }
      gpx.read_points(edit fixes)
    } else if gpx.reader.name == "wpt" {
      offset = gpx.reader.offset
      waypoint = gpx.read_waypoint() catch Value(needed) {
        fail GpxError.bad_waypoint(waypoints.size + 1, gpx.reader.line_at(offset), needed)
      }

      waypoints.push(waypoint)
    }
  }

  _ = gpx.next_child(0)  // This fails if anything is broken after the root.
  if tracks == 0 { fail GpxError.no_track }
  (fixes, waypoints.filter(waypoint => not waypoint.name.is_empty()))
}

// Reads a `trk`. A point that's outside any segment is kept, since skipping it could hide a drop.
fn Gpx.read_points(edit self, edit fixes: List<Fix>) {
  top = @reader.depth()
  var depth = top
  while depth >= top {
    if not @next_child(depth) {
      depth -= 1
    } else if @reader.name == "trkseg" {
      depth += 1
    } else if @reader.name == "trkpt" {
      offset = @reader.offset
      fix = @read_fix() catch Value(needed) {
        fail GpxError.bad_point(fixes.size + 1, @reader.line_at(offset), needed)
      }

      fixes.push(fix)
    }
  }
}

fn Gpx.read_fix(edit self) -> Fix {
  coordinates = @coordinates()
  [ele] = @texts_of("ele") else fail Value.ele
  Fix { coordinates, elevation: elevation_in(ele) else fail Value.ele }
}

// One with no name gets an empty one.
fn Gpx.read_waypoint(edit self) -> Waypoint {
  coordinates = @coordinates()
  names = @texts_of("name")
  if names.size > 1 { fail Value.name }
  Waypoint { name: names.first() else "", coordinates }
}

fn elevation_in(text: Str) -> Elevation? {
  Elevation.of(try Meters.from_float(try text.to_float(), :half_even))
}

fn Gpx.coordinates(self) -> Coordinates {
  Coordinates {
    lat: Latitude.of(@number("lat") else fail Value.lat) else fail Value.lat,
    lon: Longitude.of(@number("lon") else fail Value.lon) else fail Value.lon,
  }
}

fn Gpx.number(self, attribute: Str) -> F64? {
  (try @reader.attributes.get(attribute)).trim().to_float()
}

// Reads the rest of an element, and returns the text of each child that has this name.
fn Gpx.texts_of(edit self, name: Str) -> List<Text> {
  depth = @reader.depth()
  var texts = List<Text>()
  while @next_child(depth) {
    if @reader.name == name { texts.push(@reader.inner_text().trim()) }
  }

  texts
}
