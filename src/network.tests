import ./sketch { GridIndex, at, in_meters, network_of, one_way, two_way }

fn Network.meters(self) -> List<Int> { @shapes.map(shape => in_meters(shape.path.length)) }

test "lines are cut into paths where they meet, and at junctions" {
  dike = two_way("Dijk", [(0, 0), (100, 0), (100, 0), (250, 0), (300, 0), (600, 0)])
  network = network_of([dike, two_way("Laan", [(100, 0), (100, 80)])], [("7", 300, 0)])
  expect network.meters() == [100, 200, 300, 80]
  expect network.lanes_from(at(100, 0)).map(lane => lane.end())
    == [at(0, 0), at(300, 0), at(100, 80)]
  expect network.junction_at(at(300, 0)) == "7" and network.junction_at(at(100, 0)) is none
  expect network.name_of(network.shapes[3].path) == "Laan"
}

test "a bridge doesn't meet the path below it" {
  network = network_of([two_way("", [(-50, 0), (50, 0)]), two_way("", [(0, -50), (0, 50)])])
  expect network.meters() == [100, 100] and network.lanes_from(at(0, 0)).is_empty()
}

test "every path of a one-way line can only be entered at its start" {
  network = network_of([one_way("", [(0, 0), (100, 0), (200, 0)])], [("1", 100, 0)])
  expect network.lanes_from(at(100, 0)).map(lane => lane.end()) == [at(200, 0)]
  expect network.lanes_from(at(200, 0)).is_empty()
}

test "a ring is one path, and a line with no length is none" {
  ring = two_way("", [(0, 0), (40, 0), (40, 30), (0, 0)])
  network = network_of([ring, two_way("", [(9, 9), (9, 9)]), two_way("", [])])
  expect network.meters() == [120] and network.lanes_from(at(0, 0)).size == 2
}

test "a junction has to be on a path" {
  expect network_of([two_way("", [(0, 0), (100, 0)])], [("7", 50, 0)]) fails StrayJunction {
    number: "7",
    ..,
  }
}

// Lines of several points each, which may repeat a point, cross themselves and overlap. The
// corners are an array, since a list that's generated inside another has too few items for a bend.
data Scribble { corners: [(GridIndex, GridIndex); 5], is_one_way: Bool, name: GridIndex? }
type Scribbles = List<Scribble> where it.size <= 4

fn Scribble.line(self) -> Line {
  Line {
    name: @name.map(number => "Weg {number}"),
    points: @corners.map(((column, row)) => at(100 * column, 100 * row)),
    is_one_way: @is_one_way,
  }
}

fn edges(points: [Point]) -> List<(Point, Point)> {
  var pairs = List<(Point, Point)>()
  for next in 1..points.size {
    if points[next - 1] != points[next] { pairs.push((points[next - 1], points[next])) }
  }

  pairs
}

test "lines meet wherever they share a point" (scribbles: Scribbles) {
  lines = scribbles.map(scribble => scribble.line())
  network = network_of(lines)
  all_points = network.shapes.flat_map(shape => shape.points)
  for shape in network.shapes {
    expect shape.path.lanes().all(lane => network.lanes_from(lane.start()).has(lane))
    for bend in shape.points[1..shape.points.size - 1] {
      expect all_points.count(point => point == bend) == 1
    }
  }
}

test "every path is found at both of its ends, though no junction is near" (scribbles: Scribbles) {
  network = network_of(scribbles.map(scribble => scribble.line()))
  ends = network.shapes.flat_map(
    shape => [shape.path.first, shape.path.last].map(end => (end, shape.path.id))
  )
  for (point, _) in ends {
    expect network.paths_at(point).map(path => path.id).sorted()
      == ends.filter(((end, _)) => end == point).map(((_, id)) => id)
  }
}

// The lines that go straight from one point to the other, or may be ridden that way.
fn open_between(lines: [Line], from: Point, to: Point) -> List<Line> {
  lines.filter(line => {
    drawn = edges(line.points)
    drawn.has((from, to)) or (drawn.has((to, from)) and not line.is_one_way)
  })
}

test "each edge is there once, with its first name, and is one-way if any copy is" (
  scribbles: Scribbles,
) {
  lines = scribbles.map(scribble => scribble.line())
  paths = network_of(lines).shapes.map(shape => {
    Line { name: shape.name, points: shape.points, is_one_way: shape.path.is_one_way }
  })

  for (from, to) in lines.flat_map(line => edges(line.points) + edges(line.points.reversed())) {
    copies = open_between(lines, from, to)
    is_one_way = copies.any(line => line.is_one_way)
    is_closed = not is_one_way and open_between(lines, to, from).any(line => line.is_one_way)
    name: Text? = copies.filter_map(line => line.name).first()
    expect open_between(paths, from, to).map(path => (path.name, path.is_one_way))
      == if is_closed { [] } else { [(name, is_one_way)] }
  }
}

fn Network.points_along(self, lane: Lane) -> List<Point> {
  points = @shapes[lane.path.id].points
  if lane.is_reversed { points.reversed() } else { points }
}

test "a lane has a way back just if the map lets its edges be ridden that way" (
  scribbles: Scribbles,
) {
  lines = scribbles.map(scribble => scribble.line())
  one_ways = lines.filter(line => line.is_one_way).flat_map(line => edges(line.points))
  network = network_of(lines)
  for lane in network.shapes.flat_map(shape => shape.path.lanes()) {
    points = network.points_along(lane).reversed()
    way: List<Point>? = if network.way_back(lane) is some(back) {
      network.points_along(back)
    } else {
      none
    }

    for (from, to) in edges(points) {
      is_open = one_ways.has((from, to)) or not one_ways.has((to, from))
      expect way == if is_open { some(points) } else { none }
    }
  }
}

test "repeating a line or a part of one at the end of the map changes no path" (
  scribbles: Scribbles,
  first: GridIndex,
) {
  lines = scribbles.map(scribble => scribble.line())
  for line in lines {
    part = line.points[first..first + 3]
    for points in [
      line.points,
      copy part,
      if line.is_one_way { copy part } else { part.reversed() },
    ] {
      expect network_of(lines + [Line { ..line, points }]).shapes == network_of(lines).shapes
    }
  }
}
