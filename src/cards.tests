import ./geo { Point }
import ./sketch { at, canal, network_of, ride_of, trace_through, two_way }

fn summary(network: Network, trace: [Point]) -> List<Text> {
  card = Card(network, ride_of(network, trace))
  rows = card.rows.map(row => match row {
    :leg(leg) => "{leg.from.text()} to {leg.to.text()} {leg.distance}"
    :gap(_) => "gap"
  })

  rows + ["total {card.total}"]
}

test "legs that would each round down still add up to the total" {
  corners = [0, 304, 608, 912].map(east => (east, 0))
  junctions: List<(Str, Int, Int)> = [("1", 0, 0), ("2", 304, 0), ("3", 608, 0), ("4", 912, 0)]
  dike = network_of([two_way("Dijk", corners)], junctions)
  expect summary(dike, trace_through(corners))
    == ["1 to 2 0.30", "2 to 3 0.31", "3 to 4 0.30", "total 0.91"]
}

test "a gap is a row of its own, and isn't in the total" {
  trace = trace_through([(0, 0), (300, 0), (300, -300), (600, -300), (600, 0), (900, 0)])
  expect summary(canal(), trace) == ["1 to gap 0.30", "gap", "gap to 2 0.30", "total 0.60"]
}

test "a ride that's never on the map has no legs" {
  expect summary(canal(), trace_through([(0, 900), (300, 900)])) == ["gap", "total 0.00"]
}

test "a ride that turns back at a junction gets there" {
  dike = network_of([two_way("Dijk", [(0, 0), (320, 0)])], [("1", 0, 0), ("2", 320, 0)])
  expect summary(dike, trace_through([(0, 0), (320, 0), (0, 0)], meters: 10))
    == ["1 to 2 0.32", "2 to 1 0.32", "total 0.64"]
}

test "a short bridge beside a junction doesn't take its number off the card" {
  lines = [two_way("Brug", [(0, 0), (0, 6)]), two_way("Dijk", [(0, 6), (600, 6)])]
  network = network_of(lines, [("1", 0, 0), ("2", 600, 6)])
  trace = [at(0, 0)] + trace_through([(100, 6), (600, 6)], meters: 100)
  expect summary(network, trace) == ["1 to 2 0.60", "total 0.60"]
  expect summary(network, trace.reversed()) == ["2 to 1 0.60", "total 0.60"]
}
