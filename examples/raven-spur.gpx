<?xml version="1.0" encoding="UTF-8"?>
<gpx version="1.1" creator="Recorder" xmlns="http://www.topografix.com/GPX/1/1" xmlns:x="urn:example:recorder">
<metadata><name>Saturday</name></metadata>
<wpt lat="46.01" lon="8.00015"><name>Larch Hut</name></wpt>
<wpt lat="46.018" lon="7.9999"><name>Spring</name></wpt>
<wpt lat="46.02" lon="8.0"><name>Fan foot</name></wpt>
<wpt lat="46.022" lon="8.003"><name>Fan top</name></wpt>
<wpt lat="46.025" lon="8.003"><name>Raven&apos;s Step</name></wpt>
<wpt lat="46.03" lon="8.02"><name>Far Peak</name></wpt>
<wpt lat="46.019" lon="8.0"></wpt>
<trk><name>Recording</name>
<trkseg>
<trkpt lat="46.0" lon="8.0"><ele>820</ele><time>2026-08-01T08:00:00Z</time></trkpt>
<trkpt lat="46.008" lon="8.0"><ele>850</ele><time>2026-08-01T08:20:00Z</time><extensions><x:hr>120</x:hr></extensions></trkpt>
<trkpt lat="46.015" lon="8.0"><ele>960</ele><time>2026-08-01T08:40:00Z</time></trkpt>
</trkseg>
<trkseg>
<trkpt lat="46.02" lon="8.0"><ele>1050</ele><time>2026-08-01T09:00:00Z</time></trkpt>
<trkpt lat="46.022" lon="8.003"><ele>1135</ele><time>2026-08-01T09:20:00Z</time></trkpt>
<trkpt lat="46.028" lon="8.003"><ele>1170</ele><time>2026-08-01T09:40:00Z</time></trkpt>
<trkpt lat="46.03" lon="8.007"><ele>1200</ele><time>2026-08-01T10:00:00Z</time></trkpt>
</trkseg>
</trk>
</gpx>
