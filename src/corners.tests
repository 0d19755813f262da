import ./cards { Card }
import ./network { Line }
import ./sketch { in_meters, network_of, ride_of, trace_through, two_way }

// Each leg's end, and how many meters along it is.
fn legs(lines: [Line], junctions: [(Str, Int, Int)], turns: [(Int, Int)]) -> Text {
  map = network_of(lines, junctions)
  var ends = List<Text>(), ridden = 0
  for row in Card(map, ride_of(map, trace_through(turns))).rows {
    :leg(leg) = row else panic("the ride has no gap")
    ridden += leg.stretches.sum(stretch => stretch.length())
    ends.push("{leg.to.text()} at {in_meters(ridden)}")
  }

  ends.join(", ")
}

// A dike that bends south between 300 and 340 m, where a path goes straight on.
fn bend(depth: Int, junction: Int) -> Text {
  dike = [(0, 0), (300, 0), (300, -depth), (340, -depth), (340, 0), (640, 0)]
  lines = [two_way("Dijk", dike), two_way("Pad", [(300, 0), (junction, 0), (340, 0)])]
  map = network_of(lines, [("02", junction, 0)])
  stretches = map.shapes[..3].map(shape => {
    Stretch { lane: shape.path.lanes()[0], from: 0, to: shape.path.length, doubt: none }
  })

  cut_at(map, stretches, 1)?.number else "none"
}

test "a cut corner has at most 100 m of ride, and is at most 30 m from each crossing" {
  expect bend(29, 320) == "02" and bend(31, 320) == "none"
  expect bend(20, 311) == "02" and bend(20, 309) == "none"
  expect bend(20, 329) == "02" and bend(20, 331) == "none"
}

fn slip_road() -> List<Line> {
  [
    two_way("Dijk", [(0, 0), (275, 0), (300, 0), (600, 0)]),
    two_way("Weg", [(300, -300), (300, 0), (300, 25), (300, 300)]),
    two_way("Bocht", [(275, 0), (300, 25)]),
  ]
}

const by_slip_road: List<(Int, Int)> = [(0, 0), (275, 0), (300, 25), (300, 300)]

test "a crossing's own number comes before that of the corner that begins there" {
  junctions: List<(Str, Int, Int)> = [("05", 275, 0), ("02", 300, 0)]
  expect legs(slip_road(), junctions, by_slip_road) == "05 at 275, finish at 585"
  expect legs(slip_road(), junctions, by_slip_road.reversed())
    == "02 at 275, 05 at 310, finish at 585"
}

test "a junction that I ride through on the way out has its corner cut on the way back" {
  turns = [(0, 0), (600, 0), (300, 0), (300, 300), (300, 25), (275, 0), (0, 0)]
  expect legs(slip_road(), [("02", 300, 0)], turns)
    == "02 at 300, turn back at 600, 02 at 900, turn back at 1200, 02 at 1475, finish at 1785"
}
