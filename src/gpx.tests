import ./samples { points_at }
import ./track { Place }

const start = `<trkpt lat="46" lon="8"><ele>500</ele></trkpt>`
const end = `<trkpt lat="46.01" lon="8"><ele>520</ele></trkpt>`

fn gpx_of(body: Str) -> Text {
  `<gpx xmlns="http://www.topografix.com/GPX/1/1" xmlns:x="urn:x">` + body + "</gpx>"
}

// The point is the second one, in a segment of its own on line 3.
fn with_point(point: Str) -> Text {
  gpx_of("<trk><trkseg>{start}</trkseg>\n<trkseg>\n{point}</trkseg></trk>")
}

fn is_plain_walk(source: [u8]) -> Bool {
  read_track(source).points == points_at([(0, 500), (1111.949, 520)])
}

test "a track's segments are joined in order" {
  expect is_plain_walk(with_point(end))
  expect is_plain_walk("<gpx><trk><trkseg/><trkseg>{start}</trkseg>{end}</trk></gpx>")
}

test "only the trk's lat, lon and ele count" {
  expect is_plain_walk(gpx_of("""
    <metadata><name>Saturday</name></metadata>
    <rte><rtept lat="1" lon="1"><ele>9</ele></rtept></rte>
    <x:trk><trkseg>{end}</trkseg></x:trk>
    <trk><name>Walk</name><extensions>{end}</extensions><trkseg>{start}
      <!-- {start} -->
      <trkpt x:lat="1" lon='8' lat="46.01"><time>noon</time><x:ele>9</x:ele>
        <extensions><ele>9</ele></extensions><ele>520</ele></trkpt>
    </trkseg></trk>
    <extensions><trk/></extensions>
    """))
}

test "the same track can be written in many ways" {
  expect is_plain_walk(
    with_point("<trkpt lat=' +46.010 ' lon='8.'><ele>\n<![CDATA[520]]>.000&#52; </ele></trkpt>")
  )
  expect is_plain_walk(
    with_point(end).replace("<", "<g:").replace("<g:/", "</g:").replace("xmlns=", "xmlns:g=")
  )
  expect is_plain_walk("\u{feff}<?xml version=\"1.0\"?>\r\n<!DOCTYPE gpx>" + with_point(end))
}

test "a file may be in Latin-1 or UTF-16" {
  declaration = `<?xml version="1.0" encoding="ISO-8859-1"?>`
  expect is_plain_walk(concat([declaration, "<!--", [0xe9], "-->", with_point(end)]))
  expect is_plain_walk(concat([[0xff, 0xfe], with_point(end).bytes.flat_map(b => [b, 0])]))
  expect is_plain_walk(concat([[0xfe, 0xff], with_point(end).bytes.flat_map(b => [0, b])]))
  expect read_track(concat(["<!--", [0xe9], "-->", with_point(end)])) fails :broken(_)
}

test "a file that's cut short anywhere is refused" {
  whole = with_point(end)
  for size in 0..whole.size { expect read_track(whole[..size]) fails :broken(_) }
}

test "broken XML is refused, even where it isn't read" {
  expect read_track(with_point(end) + each("<gpx/>", "junk")) fails :broken(_)
  expect read_track(with_point(end + each("<a><b></a></b>", "<a b=c/>", "&nope;"))) fails :broken(_)
}

test "a file needs exactly one trk" {
  expect read_track(gpx_of("<rte/>")) fails :no_track
  expect read_track(gpx_of("<trk>{start}{end}</trk><trk/>")) fails :several_tracks
}

test "a point with a missing or impossible lat or lon is refused" {
  bad = each("", "north", "NaN", "inf", "1e999", "4 6", "180.001", "-180.001")
  expect read_track(with_point(end.replace("46.01", bad))) fails :bad_point(2, 3, :lat)
  expect read_track(with_point(end.replace("8", bad))) fails :bad_point(2, 3, :lon)
  expect read_track(with_point(end.replace("46.01", "90.001"))) fails :bad_point(2, 3, :lat)
  expect read_track(with_point(end.replace("lat", "x:lat"))) fails :bad_point(2, 3, :lat)
  expect read_track(with_point(end.replace("lon", "lng"))) fails :bad_point(2, 3, :lon)
}

test "a point needs one possible ele" {
  bad = each("", "high", "NaN", "-9999", "10000.001", "1e300", "520</ele><ele>530")
  expect read_track(with_point(end.replace("520", bad))) fails :bad_point(2, 3, :ele)
  expect read_track(with_point(`<trkpt lat="46" lon="8"/>`)) fails :bad_point(2, 3, :ele)
}

test "the edges of the map and of the elevations are accepted" {
  expect read_track(with_point(`<trkpt lat="-90" lon="180"><ele>-1000</ele></trkpt>`)).points.size
    == 2
  expect read_track(with_point(`<trkpt lat="90" lon="-180"><ele>10000</ele></trkpt>`)).points.size
    == 2
}

fn with_waypoints(waypoints: Str) -> Text { gpx_of("<trk>{start}{end}</trk>\n{waypoints}") }

test "each waypoint with a name is a place" {
  track = read_track(with_waypoints("""
    <wpt lat="46.01" lon="8"><name> Raven&apos;s Café </name><link><name>Map</name></link></wpt>
    <wpt lat="46" lon="8"/>
    <wpt lat="46" lon="8"><name> </name><x:name>Hidden</x:name></wpt>
    <wpt lat="47" lon="8"><ele>-9999</ele><name>001</name></wpt>
    """))
  expect track.places.value
    == [Place { name: "Raven's Café", passes: [1111.949] }, Place { name: "001", passes: [] }]
}

test "a waypoint with a missing or impossible value is refused, even if it has no name" {
  first = `<wpt lat="46" lon="8"/>`
  expect read_track(
    with_waypoints(first + `<wpt lon="8"><name>Hut</name></wpt>`)
  ) fails :bad_waypoint(2, 2, :lat)
  expect read_track(with_waypoints(first.replace("8", "181"))) fails :bad_waypoint(1, 2, :lon)
  expect read_track(
    with_waypoints(first.replace("/>", "><name>A</name><name>B</name></wpt>"))
  ) fails :bad_waypoint(1, 2, :name)
}
