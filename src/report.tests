import ./geo { Point }
import ./network { Line }
import ./sketch { at, network_of, ride_of, trace_through, two_way }

fn vias(network: Network, trace: [Point]) -> List<Text> {
  Card(network, ride_of(network, trace)).rows.filter_map(row => {
    if row is :leg(leg) { some(via(network, leg.stretches)) } else { none }
  })
}

// Each leg's Via, for a ride to and fro along a straight road that changes its name.
fn vias_through(turns: List<Int>) -> List<Text> {
  road = network_of([
    two_way("Dijk", [(0, 0), (300, 0)]),
    two_way("Weg", [(300, 0), (600, 0)]),
    two_way("Brug", [(600, 0), (605, 0)]),
    Line { ..two_way("", [(605, 0), (900, 0)]), name: none },
  ])

  vias(road, trace_through(turns.map(east => (east, 0))))
}

test vias_through {
  [0, 900]    => ["Dijk, Weg, Brug, unnamed path"]

  // Under 15 m of a path is left out, unless that's all of it.
  [286, 619]  => ["Weg, Brug"]
  [284, 621]  => ["Dijk, Weg, Brug, unnamed path"]
  [0, 314, 0] => ["Dijk", "Dijk"]
  [0, 316, 0] => ["Dijk, Weg", "Weg, Dijk"]

  // A leg always names a path.
  [288, 312]  => ["Weg"]
}

test "turning back at a junction doesn't name the side street that a noisy point is on" {
  lines = [two_way("Dijk", [(0, 0), (300, 0)]), two_way("Laan", [(300, 0), (300, 200)])]
  trace = trace_through([(0, 0), (270, 0)]) + [at(300, 2)] + trace_through([(270, 0), (0, 0)])
  expect vias(network_of(lines, [("1", 300, 0)]), trace) == ["Dijk", "Dijk"]
}
