import ./samples { of_trace }
import ./sketch { at, canal, network_of, one_way, trace_through, two_way }

// A letter for each sample: its path's initial, ? if it's a stray, or - if it's off the map.
fn matched(network: Network, trace: [Point]) -> Text {
  letters = Method.most_likely.match_samples(network, of_trace(network, trace)).map(choice => {
    :on_path(fix) = choice.state else return Text("-")
    if fix.strays > 0 { return Text("?") }
    Text((network.name_of(fix.position.lane.path) else "").first_bytes(1))
  })

  letters.join("")
}

test "noisy points don't hop across the canal" {
  trace = [at(300, 2), at(330, -4), at(360, 19), at(390, 24), at(420, 3), at(450, 17), at(480, 0)]
  expect of_trace(canal(), trace).map(sample => sample.snapped?.path.id) == [0, 0, 1, 1, 0, 1, 0]
  expect matched(canal(), trace) == "ZZZZZZZ"
}

test "a one-way path isn't chosen against its direction, though it's closer" {
  road = network_of([one_way("A", [(0, 0), (900, 0)]), one_way("B", [(900, 15), (0, 15)])])
  expect matched(road, trace_through([(300, 2), (450, 2)])) == "AAAAAA"
  expect matched(road, trace_through([(450, 2), (300, 2)])) == "BBBBBB"
}

test "a point that slips backward on a one-way path is no gap" {
  road = network_of([one_way("A", [(0, 0), (900, 0)])])
  expect matched(road, [100, 130, 160, 132, 160, 190].map(east => at(east, 0))) == "AAAAAA"
}

test "two stray points are left out, but three are off the map" {
  (before, after) = (trace_through([(210, 0), (300, 0)]), trace_through([(400, 0), (490, 0)]))
  strays = trace_through([(320, -120), (380, -120)])
  expect matched(canal(), before + strays[..2] + after) == "ZZZZ??ZZZZ"
  expect matched(canal(), before + strays + after) == "ZZZZ---ZZZZ"
}

test "a point that's far away is off the map, even alone" {
  trace =
    trace_through([(210, 0), (300, 0)]) + [at(330, -500)] + trace_through([(360, 0), (450, 0)])
  expect matched(canal(), trace) == "ZZZZ-ZZZZ"
}

test "a point is on a path up to 50 m away, and a stray up to 200 m from the last place" {
  (south, letter) = each((49, "Z"), (51, "?"), (199, "?"), (201, "-"))
  (before, after) = (trace_through([(210, 0), (300, 0)]), trace_through([(330, 0), (420, 0)]))
  expect matched(canal(), before + [at(300, -south)] + after) == "ZZZZ{letter}ZZZZ"
}

test "crossing a path doesn't end a gap" {
  road = network_of([two_way("A", [(0, 0), (900, 0)])])
  expect matched(road, trace_through([(300, -120), (300, 120)])) == "---------"
}
