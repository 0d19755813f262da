// Helpers for the tests in this folder, which run the whole command and read what it prints.
import server/scenarios { CommandResult, run_command, write_file }
import ../geo { Point }
import ../main { refusal, with_tool }

pub fn write_map(features: [Text]) {
  write_file("map", "\{\"type\":\"FeatureCollection\",\"features\":[{features.join(",")}]}")
}

pub fn write_trace(points: [Point]) {
  track = points.map(point => "<trkpt lat=\"{point.latitude}\" lon=\"{point.longitude}\"/>")
  write_file("trace", "<gpx><trk><trkseg>{track.join("")}</trkseg></trk></gpx>")
}

// Runs the command on these GeoJSON features and this trace, and passes on what it prints.
pub fn with_output(features: [Text], points: [Point], check: fn(Str), options: Str = "") {
  with_tool(() => {
    write_map(features)
    write_trace(points)
    outcome = run_command("{options} map trace")
    expect outcome == CommandResult { stdout: outcome.stdout }
    check(outcome.stdout)
  })
}

pub fn expect_output(features: [Text], points: [Point], output: Str, options: Str = "") {
  with_output(features, points, printed => { expect printed == "{output}\n" }, options)
}

// The card's lines, with one space between words, and without its headings.
pub fn card_in(output: Str) -> List<Text> {
  [junctions, legs, .., _] =
    output.split_text("\n\n").list() else panic("the scores follow the card")
  ([junctions] + legs.lines()[1..]).map(line => line.words().list().join(" "))
}

// The rows of what was left out, with one space between words.
pub fn list_in(output: Str) -> List<Text> {
  [_, _, list, _] = output.split_text("\n\n").list() else panic("the output has four parts")
  list.lines()[1..].map(line => line.words().list().join(" "))
}

pub fn no_way_back(places: Str) -> CommandResult {
  reason = "--reverse would send guests against one-way paths"
  refusal(2, "{reason}. On the card without it, they're at {places}")
}
