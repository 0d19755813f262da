import ./geo { meter }
import ./sketch { Grid, grid_lines, in_meters, network_of, one_way, two_way }

fn position(network: Network, path: Int, meters: Int) -> Position {
  network.shapes[path].path.lanes()[0].position_at(meters * meter)
}

test "a place behind on a one-way path is reached round the block" {
  network = network_of([
    one_way("", [(0, 0), (100, 0)]),
    two_way("", [(100, 0), (100, 50), (0, 50), (0, 0)]),
  ])

  (start, behind) = (position(network, 0, 60), position(network, 0, 40))
  routes = Routes(network, start, 300 * meter)
  var run = Run(start.place())
  routes.follow(behind, none, edit run)
  expect run.stretches.map(stretch => in_meters(stretch.length())) == [40, 200, 40]
  expect routes.distance_to(position(network, 0, 90)) == 30 * meter
  expect Routes(network, start, 279 * meter).distance_to(behind) is none
}

// The distance from the end of each lane to the start of each other, by Floyd and Warshall.
fn plain_distances(lanes: [Lane]) -> List<List<Int?>> {
  var distances: List<List<Int?>> = lanes.map(a => lanes.map(b => {
    if a.end() == b.start() and a.path.id != b.path.id { 0 } else { none }
  }))

  for via, lane in lanes {
    for a in 0..lanes.size {
      for b in 0..lanes.size {
        through =
          (distances[a][via] else continue) + lane.path.length + (distances[via][b] else continue)
        distances[a][b] = min(distances[a][b] else through, through)
      }
    }
  }

  distances
}

test "routes are as short as a plain search's, and as long as they say" (grid: Grid) {
  network = network_of(grid_lines(grid))
  lanes = network.shapes.flat_map(shape => shape.path.lanes())
  distances = plain_distances(lanes)
  limit = 500 * meter
  for a, first in lanes {
    start = Position { lane: first, offset: 60 * meter }
    routes = Routes(network, start, limit)
    for b, last in lanes {
      target = Position { lane: last, offset: 20 * meter }
      shortest = distances[a][b].map(between => first.path.length - 40 * meter + between)
      if shortest is some(length) and length <= limit {
        var run = Run(start.place())
        routes.follow(target, none, edit run)
        expect routes.distance_to(target) == length
        expect run.stretches.sum(stretch => stretch.length()) == length
      } else {
        expect routes.distance_to(target) is none
      }
    }
  }
}
