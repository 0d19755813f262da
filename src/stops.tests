import ./sketch { network_of, ride_of, trace_through, two_way }

// The stops of a ride along a dike, which has two corners of junction 2 and a second junction 1.
// The map draws it in pieces that end at the junctions and at `cuts`.
fn stops_through(turns: List<Int>, cuts: [Int] = []) -> Text {
  junctions: List<(Str, Int, Int)> = [("1", 300, 0), ("2", 900, 0), ("2", 960, 0), ("1", 1500, 0)]
  corners = (cuts + [0, 300, 900, 960, 1500, 1800]).sorted().map(east => (east, 0))
  pieces = List.filled_by(corners.size - 1, first => two_way("Dijk", corners[first..first + 2]))
  dike = network_of(pieces, junctions)
  [:run(run)] = ride_of(dike, trace_through(turns.map(east => (east, 0)))).sections
    else panic("the ride has no gap")
  stops = along(dike, run.stretches, :start, :finish)
  stops.map(stop => "{stop.landmark.text()} at {(stop.distance + 50) / meter}").join(", ")
}

test stops_through {
  [0, 1800]       => "start at 0, 1 at 300, 2 at 900, 1 at 1500, finish at 1800"
  [400, 800]      => "start at 0, finish at 400"

  // Starting or ending a little before or after a junction adds no leg.
  [280, 1520]     => "1 at 0, 2 at 620, 1 at 1240"
  [320, 1480]     => "1 at 0, 2 at 580, 1 at 1160"

  // That reaches for 30 m.
  [329, 871]      => "1 at 0, 2 at 542"
  [331, 869]      => "start at 0, finish at 538"

  [300, 700, 300] => "1 at 0, turn back at 400, 1 at 800"
  [300, 880, 300] => "1 at 0, 2 at 580, 1 at 1160"
}

type Shift = Int where -40 <= it <= 40

// Steps of 4 m keep clear of the limit of 30, where a centimeter's rounding would decide.
type Steps = Int where -10 <= it <= 10

test "the stops don't depend on where the map cuts a road into lines" (
  cuts: [Shift; 3],
  start: Steps,
  turn: Steps,
  end: Steps,
) {
  turns: List<Int> = [300 + 4 * start, 1500 + 4 * turn, 300 + 4 * end]
  expect stops_through(turns, cuts.flat_map(cut => [300 + cut, 1500 + cut])) == stops_through(turns)
}

test "a junction across a canal is no stop" {
  banks = [two_way("Zuid", [(0, 0), (300, 0)]), two_way("Noord", [(0, 20), (300, 20)])]
  network = network_of(banks, [("1", 0, 20)])
  [:run(run)] =
    ride_of(network, trace_through([(0, 0), (300, 0)])).sections else panic("the ride has no gap")
  expect along(network, run.stretches, :start, :finish)[0].landmark == :start
}
