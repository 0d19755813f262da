fn feature(kind: Str, coordinates: Str, properties: Str) -> Text {
  geometry = `{"type":"` + kind + `","coordinates":` + coordinates + `}`
  `{"type":"Feature","geometry":` + geometry + `,"properties":` + properties + `}`
}

fn map_of(features: [Text]) -> Network {
  read_map(`{"type":"FeatureCollection","features":[` + features.join(",") + `]}`)
}

fn line(properties: Str) -> Text { feature("LineString", "[[5,52],[5.01,52,-2.5]]", properties) }

fn junction(properties: Str) -> Text { feature("Point", "[5,52]", properties) }

const west = Point { latitude: 52, longitude: 5 }
const east = Point { latitude: 52, longitude: 5.01 }

// How many lanes leave the west end and the east end of a line that's drawn eastward.
fn exits(properties: Str) -> (Int, Int) {
  network = map_of([line(properties)])
  (network.lanes_from(west).size, network.lanes_from(east).size)
}

test exits {
  `null`                                    => (1, 1)
  `{"oneway":"no"}`                         => (1, 1)
  `{"oneway":"yes"}`                        => (1, 0)
  `{"oneway":true}`                         => (1, 0)
  `{"oneway":"-1"}`                         => (0, 1)
  `{"oneway":-1}`                           => (0, 1)
  `{"oneway":"yes","oneway:bicycle":"no"}`  => (1, 1)
  `{"oneway":"no","oneway:bicycle":"yes"}`  => (1, 0)
  `{"junction":"roundabout"}`               => (1, 0)
  `{"junction":"roundabout","oneway":"no"}` => (1, 1)
}

// Every way to write a one-way value, and whether it lets a cyclist go as drawn and the other way.
const spellings: List<(Text, (Bool, Bool)?)> = [
  (`null`, none),
  (`"yes"`, (true, false)),
  (`"true"`, (true, false)),
  (`"1"`, (true, false)),
  (`true`, (true, false)),
  (`1`, (true, false)),
  (`"-1"`, (false, true)),
  (`"reverse"`, (false, true)),
  (`-1`, (false, true)),
  (`"no"`, (true, true)),
  (`"false"`, (true, true)),
  (`"0"`, (true, true)),
  (`false`, (true, true)),
  (`0`, (true, true)),
]

// Values of `junction`, and the same for a line that has no one-way value.
const junction_kinds: List<(Text, (Bool, Bool))> = [
  ("roundabout", (true, false)),
  ("circular", (true, false)),
  ("yes", (true, true)),
]

test "a line with bends is open just as its tags say, however they're combined" {
  bends = "[[5,52],[5.002,52.001],[5.007,51.999],[5.01,52]]"
  for (general, for_all) in spellings {
    for (bicycle, for_cyclists) in spellings {
      for (kind, by_default) in junction_kinds {
        tags = "\{\"oneway\":{general},\"oneway:bicycle\":{bicycle},\"junction\":\"{kind}\"}"
        network = map_of([feature("LineString", bends, tags)])
        expect (network.lanes_from(west).size > 0, network.lanes_from(east).size > 0)
          == (for_cyclists else for_all else by_default)
      }
    }
  }
}

test "names and junction numbers are read, and other points are ignored" {
  (written, number) = each((`"07"`, "07"), ("7", "7"))
  bench = feature("Point", "[6,53]", `{"amenity":"bench"}`)
  network = map_of([junction(`{"rcn_ref":` + written + `}`), line(`{"name":"Dijk"}`), bench])
  expect network.junction_at(west) == number
  expect network.name_of(network.shapes[0].path) == "Dijk"
}

fn complaint(features: [Text]) -> Text {
  _ = map_of(features) catch json.Error(e) { return "{e}" }
  "none"
}

test "a mistake in the map is refused, with its place" {
  expect complaint([line(`{"oneway":"reversible"}`)])
    == `"features[0].properties.oneway": must be yes, no or -1`
  expect complaint([line(`{"oneway":"no","oneway:bicycle":"opposite"}`)])
    .contains("must be yes, no or -1")
  expect complaint([feature("Polygon", "[]", "null")]).contains("must be LineString or Point")
  expect complaint([feature("LineString", "[[5,52]]", "null")]).contains("coordinates")
  expect complaint([feature("LineString", "[[5,52],[155000,463000]]", "null")])
    .contains(`coordinates[1]": must be a longitude`)
  expect complaint([line("null"), junction(`{"rcn_ref":1}`), junction(`{"rcn_ref":2}`)])
    == `"features[2]": another junction is at the same point`
}
