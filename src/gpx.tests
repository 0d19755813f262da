const sample = """
  <?xml version="1.0" encoding="UTF-8"?>
  <gpx version="1.1" creator="a > b" xmlns="http://www.topografix.com/GPX/1/1">
    <wpt lat="1" lon="1"><name><![CDATA[Café <trkpt lat="2" lon="2"/>]]></name></wpt>
    <!-- <trkpt lat="3" lon="3"/> -->
    <trk>
      <trkseg><trkpt lat="52.1" lon="5.25"><ele>-1.5</ele></trkpt ></trkseg>
      <trkseg><g:trkpt lon = '-5' lat='52.2' /></trkseg>
    </trk>
  </gpx>
  """

test "only track points are read, from every segment" {
  expect read_trace(sample)
    == [Point { latitude: 52.1, longitude: 5.25 }, Point { latitude: 52.2, longitude: -5 }]
}

test "a file that's cut short anywhere is refused" {
  for size in 0..sample.size {
    expect read_trace(sample.bytes[..size]) fails scan.ParseError { .. }
  }
}

test "a point without a valid position is refused" {
  position = each(`lat="91" lon="5"`, `lat="52"`, `lat="NaN" lon="5"`, `lat="52,1" lon="5"`)
  expect read_trace("<gpx>\n<trkpt {position}/></gpx>") fails scan.ParseError {
    message: "expected a valid lat and lon",
    line: 2,
    ..,
  }
}

test "tags have to match" {
  expect read_trace(sample.replace("</trk>", "")) fails scan.ParseError { line: 9, .. }
}

test "the points that are written are read back" (first: Point, rest: List<Point>) {
  points = [first] + rest
  tags = points.map(point => "<trkpt lat='{point.latitude}' lon='{point.longitude}'/>")
  expect read_trace("<gpx><trk><trkseg>{tags.join("\n")}</trkseg></trk></gpx>") == points
}

test "an extension's names needn't be ASCII" {
  extended = sample.replace("<ele>-1.5</ele>", `<extensions><höhe één="1">2</höhe></extensions>`)
  expect read_trace(extended) == read_trace(sample)
}
