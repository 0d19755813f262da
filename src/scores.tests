import ./geo { Point, meter }
import ./network { Line }
import ./samples { of_trace }
import ./sketch { Grid, at, canal, grid_lines, in_meters, network_of, trace_through, two_way }

// The old match's score, and the new one's.
fn scores(network: Network, trace: [Point]) -> (Score, Score) {
  samples = of_trace(network, trace)
  (Match(:nearest_path, network, samples).score, Match(:most_likely, network, samples).score)
}

test "the matches score the same on a clean ride" {
  (nearest, likeliest) = scores(canal(), trace_through([(300, -10), (600, -10)]))
  expect nearest == likeliest

  // Each of the 11 points is one standard deviation away, which costs half a unit. The other 3
  // thousandths come from rounding routes and straight lines to whole centimeters.
  expect likeliest
    == Score { samples: 11, on_path: 11, mean_offset: 1000, gaps: 0, ridden: 30_000, cost: 5503 }
}

test "the old match is closer to the points, but breaks where it hops the canal" {
  trace = trace_through([(300, 0), (420, 0)]) + [at(450, 20)] + trace_through([(480, 0), (600, 0)])
  (nearest, likeliest) = scores(canal(), trace)
  expect (nearest.gaps, nearest.ridden, nearest.mean_offset) == (1, 24_000, 1000 / 11)
  expect (likeliest.gaps, likeliest.ridden, likeliest.mean_offset) == (0, 30_000, 2000 / 11)
  expect nearest.cost > likeliest.cost + 40_000
}

test "a ride that's never on the map has no offset" {
  (nearest, likeliest) = scores(canal(), [at(0, 900), at(50, 900)])
  expect nearest == likeliest and likeliest.on_path == 0 and likeliest.mean_offset is none
}

type Meters = Int where -80 <= it <= 280
type Scatter = List<(Meters, Meters)> where it.size <= 8

test "the new match never costs more than the old" (grid: Grid, points: Scatter) {
  trace = points.map(((east, north)) => at(east, north))
  (nearest, likeliest) = scores(network_of(grid_lines(grid)), trace)
  expect likeliest.cost <= nearest.cost
}

// A piece of a ride, on a road that's too far from any other to be reached without a gap. Its
// points are never 50 or 100 m apart, where a centimeter's rounding would decide if it's short.
type PointCount = Int where 1 <= it <= 5
type Spacing = Int where 26 <= it <= 110 and it % 50 != 0
data Piece { points: PointCount, spacing: Spacing }
type Pieces = List<Piece> where 1 <= it.size <= 5

fn Piece.meters(self) -> Int { (@points - 1) * @spacing }

test "just the short pieces beside a gap are given up, and gaps that touch are one" (
  pieces: Pieces,
) {
  var roads = List<Line>(), trace = List<Point>()
  for index, piece in pieces {
    east = 2000 * index
    roads.push(two_way("", [(east, 0), (east, 500)]))
    trace += List.filled_by(piece.points, step => at(east, step * piece.spacing))
  }

  kept = pieces.map(piece => {
    if pieces.size == 1 or piece.points > 3 or piece.meters() >= 100 { piece.meters() } else { 0 }
  })

  between = kept.count(meters => meters > 0) - 1
  at_ends = [kept[0], kept[kept.size - 1]].count(meters => meters == 0)
  (nearest, likeliest) = scores(network_of(roads), trace)
  expect (nearest.gaps, in_meters(nearest.ridden)) == (between + at_ends, kept.sum())
  expect nearest.on_path == trace.size

  // Between two gaps, the new match may put a few points off the map instead.
  if pieces.size <= 2 { expect likeliest == nearest }
}
