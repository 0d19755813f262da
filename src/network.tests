import ./sketch { GridIndex, at, network_of, one_way, two_way }

fn Network.meters(self) -> List<Int> { @shapes.map(shape => (shape.path.length + 50) / 100) }

test "lines are cut into paths where they meet, and at junctions" {
  dike = two_way("Dijk", [(0, 0), (100, 0), (100, 0), (250, 0), (300, 0), (600, 0)])
  network = network_of([dike, two_way("Laan", [(100, 0), (100, 80)])], [("7", 300, 0)])
  expect network.meters() == [100, 200, 300, 80]
  expect network.lanes_from(at(100, 0)).map(lane => lane.end())
    == [at(0, 0), at(300, 0), at(100, 80)]
  expect network.junction_at(at(300, 0)) == "7" and network.junction_at(at(100, 0)) is none
  expect network.name_of(network.shapes[3].path) == "Laan"
}

test "a bridge doesn't meet the path below it" {
  network = network_of([two_way("", [(-50, 0), (50, 0)]), two_way("", [(0, -50), (0, 50)])])
  expect network.meters() == [100, 100] and network.lanes_from(at(0, 0)).is_empty()
}

test "every piece of a one-way line can only be entered at its start" {
  network = network_of([one_way("", [(0, 0), (100, 0), (200, 0)])], [("1", 100, 0)])
  expect network.lanes_from(at(100, 0)).map(lane => lane.end()) == [at(200, 0)]
  expect network.lanes_from(at(200, 0)).is_empty()
}

test "a ring is one path, and a line with no length is none" {
  ring = two_way("", [(0, 0), (40, 0), (40, 30), (0, 0)])
  network = network_of([ring, two_way("", [(9, 9), (9, 9)]), two_way("", [])])
  expect network.meters() == [120] and network.lanes_from(at(0, 0)).size == 2
}

test "a junction has to be on a path" {
  expect network_of([two_way("", [(0, 0), (100, 0)])], [("7", 50, 0)]) fails StrayJunction {
    number: "7",
    ..,
  }
}

// Lines of several points each, which may repeat a point, cross themselves and overlap. The
// corners are an array, since a list that's generated inside another has too few items for a bend.
data Scribble { corners: [(GridIndex, GridIndex); 5], is_one_way: Bool }
type Scribbles = List<Scribble> where it.size <= 4

fn segments(points: [Point]) -> List<(Point, Point)> {
  var pairs = List<(Point, Point)>()
  for next in 1..points.size {
    if points[next - 1] != points[next] { pairs.push((points[next - 1], points[next])) }
  }

  pairs
}

test "all of every line can be ridden, and lines meet wherever they share a point" (
  scribbles: Scribbles,
) {
  lines = scribbles.map(scribble => Line {
    name: none,
    points: scribble.corners.map(((column, row)) => at(100 * column, 100 * row)),
    is_one_way: scribble.is_one_way,
  })

  network = network_of(lines)
  expect network.shapes.flat_map(shape => segments(shape.points))
    == lines.flat_map(line => segments(line.points))

  all_points = network.shapes.flat_map(shape => shape.points)
  for shape in network.shapes {
    expect shape.path.lanes().all(lane => network.lanes_from(lane.start()).has(lane))
    for bend in shape.points[1..shape.points.size - 1] {
      expect all_points.count(point => point == bend) == 1
    }
  }
}
