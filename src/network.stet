// The cycle network: which paths there are, where they meet, and which points have numbers.
import ./geo { Centimeters, Point }
import ./lanes { Lane, Path }
import ./overlaps

// A line as the map draws it. If it's one-way, it's ridden in the order of its points.
pub data Line { name: Text?, points: List<Point>, is_one_way: Bool = false }

// A path with its name and its bends. `offsets` has each point's distance along the path.
pub data Shape { path: Path, name: Text?, points: List<Point>, offsets: List<Centimeters> }

pub data StrayJunction { number: Text, point: Point }

pub type Network {
  pub readonly shapes: List<Shape> = [],  // These are indexed by their paths' ids.
  exits: Map<Point, List<Lane>> = Map(),
  one_ways_into: Map<Point, List<Path>> = Map(),  // the paths there that aren't among its exits
  junctions: Map<Point, Text>,
}
  claim every point, lanes in @exits {
    every lane in lanes {
      lane.start() == point and @shapes.get(lane.path.id)?.path == lane.path
    }
  }

  claim every point, paths in @one_ways_into {
    every path in paths { path.last == point and @shapes.get(path.id)?.path == path }
  }

  // A path's ends and its length are those of its points.
  claim every id, shape in @shapes { shape.path.id == id and shape.fits_its_path() }

  // A junction is never in the middle of a path, where a card wouldn't look for it.
  claim every shape in @shapes {
    every at in 1..shape.points.size - 1 { not @junctions.has(shape.points[at]) }
  }

pub spec fn Network.has(self, path: Path) -> Bool { @shapes.get(path.id)?.path == path }

spec fn Shape.fits_its_path(self) -> Bool {
  @points.size >= 2
    and @path.first == @points[0]
    and @path.last == @points[@points.size - 1]
    and @path.length == length_through(@points)
}

spec fn length_through(points: [Point]) -> Int {
  if points.size < 2 { return 0 }
  last = points.size - 1
  length_through(points[..last]) + max(points[last - 1].distance_to(points[last]), 1)
}

// The points go from `from` straight on to `to`, in that direction.
pub spec fn has_edge(points: [Point], from: Point, to: Point) -> Bool {
  any at in 1..points.size { points[at - 1] == from and points[at] == to }
}

// It has the line's name and restriction, and follows the line in the order of its points.
spec fn Shape.is_part_of(self, line: Line) -> Bool {
  @name == line.name
    and @path.is_one_way == line.is_one_way
    and every at in 1..@points.size { has_edge(line.points, @points[at - 1], @points[at]) }
}

// It follows the lines, and obeys each one that's one-way, whatever other copies there are.
pub spec fn Shape.obeys(self, lines: [Line]) -> Bool {
  every at in 1..@points.size {
    overlaps.is_mapped(lines, @name, @path.is_one_way, @points[at - 1], @points[at])
  }
}

// Lines meet only where they share a point, so a bridge doesn't meet the towpath below it.
pub fn Network.new(drawn: [Line], take junctions: Map<Point, Text>) -> Network {
  claim if succeeds {
    every shape in result.shapes { shape.obeys(drawn) }
  }

  claim if succeeds { result.junctions == old junctions }

  lines = overlaps.merged(drawn)
  var visits = Map<Point, Int>()
  for line in lines {
    for point in line.points { visits.increment(point) }
  }

  var network = Network { junctions }
  for line in lines {
    points = line.points
    var first = 0
    for at in 1..points.size {
      if at == points.size - 1 or visits[points[at]] > 1 or network.junctions.has(points[at]) {
        network.add_path(line, points[first..at + 1])
        first = at
      }
    }
  }

  // A card would silently leave out a junction that no path touches.
  for point, number in network.junctions {
    if network.paths_at(point).is_empty() { fail StrayJunction { number, point } }
  }

  network
}

fn Network.add_path(edit self, line: Line, points: [Point]) {
  proved require points.size >= 2
  proved require every at in 1..points.size { has_edge(line.points, points[at - 1], points[at]) }
  proved require every at in 1..points.size - 1 { not @junctions.has(points[at]) }
  claim @shapes.last() is some(added)
    and added.is_part_of(line)
    and @shapes == old @shapes + [added]
  claim identical(@junctions, old @junctions)

  var offsets: List<Centimeters> = [0], length = 0
  for at in 1..points.size {
    invariant length == length_through(points[..at])

    // Two different points are at least one unit apart, so that every path has a length.
    length += max(points[at - 1].distance_to(points[at]), 1)
    offsets.push(length)
  }

  path = Path {
    id: @shapes.size,
    first: points[0],
    last: points[points.size - 1],
    length,
    is_one_way: line.is_one_way,
  }

  @shapes.push(Shape { path, name: line.name, points, offsets })
  for lane in path.lanes() { @exits.get_or_insert(lane.start(), []).push(lane) }
  if path.is_one_way { @one_ways_into.get_or_insert(path.last, []).push(path) }
}

pub fn Network.lanes_from(self, point: Point) -> [Lane] {
  claim every lane in result { lane.start() == point and @has(lane.path) }

  @exits.get(point) else []
}

// The paths that meet at a point, whichever way they're open. A ring counts for both of its ends.
pub fn Network.paths_at(self, point: Point) -> List<Path> {
  claim every path in result { @has(path) and (path.first == point or path.last == point) }

  @lanes_from(point).map(lane => lane.path) + (@one_ways_into.get(point) else [])
}

// `back` is a lane of the map that goes through the same points as `lane`, in the other order.
pub spec fn Network.retraces(self, back: Lane, lane: Lane) -> Bool {
  there = @shapes.get(lane.path.id) else return false
  home = @shapes.get(back.path.id) else return false
  @has(back.path)
    and back.start() == lane.end()
    and back.end() == lane.start()
    and back.path.length == lane.path.length
    and if lane.path.is_one_way {
      back.path.is_one_way and home.points == there.points.reversed()
    } else {
      back.turns_back_from(lane)
    }
}

// The lane over the same ground in the other direction, if there is one. A one-way path only has
// one if it's also mapped as one-way in that direction.
pub fn Network.way_back(self, lane: Lane) -> Lane? {
  proved require @has(lane.path)
  claim if result is some(back) { @retraces(back, lane) }
  claim lane.path.is_one_way or result is not none

  if lane.opposite() is some(opposite) { return opposite }
  points = @shapes[lane.path.id].points.reversed()
  try @lanes_from(lane.end()).first_where(back => {
    back.path.is_one_way
      and back.path.length == lane.path.length
      and @shapes[back.path.id].points == points
  })
}

pub fn Network.junction_at(self, point: Point) -> Str? { try @junctions.get(point) }

pub fn Network.name_of(self, path: Path) -> Str? { try @shapes[path.id].name }
