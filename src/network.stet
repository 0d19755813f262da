// The cycle network: which paths there are, where they meet, and which points have numbers.
import ./geo { Centimeters, Point, meter }
import ./lanes { Lane, Path }
import ./overlaps

// A ride that starts, ends or turns back this close to a junction does so at the junction.
pub const junction_reach = 30 * meter

// A large crossing has the same number on several corners. Within this distance they're one stop.
pub const junction_width = 250 * meter

// A line as the map draws it. If it's one-way, it's ridden in the order of its points.
pub data Line { name: Text?, points: List<Point>, is_one_way: Bool = false }

// A path with its name and its bends. `offsets` has each point's distance along the path.
pub data Shape { path: Path, name: Text?, points: List<Point>, offsets: List<Centimeters> }

pub data StrayJunction { number: Text, point: Point }

// A junction, and how far away it is along the paths, in either direction.
pub data NearJunction { number: Text, distance: Centimeters }

pub type Network {
  pub readonly shapes: List<Shape> = [],  // These are indexed by their paths' ids.
  exits: Map<Point, List<Lane>> = Map(),
  junctions: Map<Point, Text>,
  near_junctions: Map<Point, NearJunction> = Map(),  // for the ends of paths that are within reach
  paths_near_junctions: Map<Point, List<Path>> = Map(),  // all that meet at each of those ends
}
  claim every point, lanes in @exits {
    every lane in lanes {
      lane.start() == point and @shapes.get(lane.path.id)?.path == lane.path
    }
  }

  // A path's ends and its length are those of its points.
  claim every id, shape in @shapes { shape.path.id == id and shape.fits_its_path() }

  // A junction is never in the middle of a path, where a card wouldn't look for it.
  claim every shape in @shapes {
    every at in 1..shape.points.size - 1 { not @junctions.has(shape.points[at]) }
  }

  // A junction is only near a point if paths join them, and not if it's just across a canal.
  claim every point, near in @near_junctions { leads_to(@shapes, @junctions, point, near) }
  claim every point, paths in @paths_near_junctions { all_meet_at(@shapes, point, paths) }

spec fn all_meet_at(shapes: [Shape], point: Point, paths: [Path]) -> Bool {
  every path in paths {
    shapes.get(path.id)?.path == path and (path.first == point or path.last == point)
  }
}

// The junction is just that far away, along paths that are joined end to end.
spec fn leads_to(
  shapes: [Shape],
  junctions: Map<Point, Text>,
  from: Point,
  to: NearJunction,
) -> Bool {
  decreases to.distance

  if to.distance <= 0 { return to.distance == 0 and junctions.get(from) == to.number }
  any shape in shapes {
    rest = NearJunction { ..to, distance: to.distance - shape.path.length }
    (from == shape.path.first and leads_to(shapes, junctions, shape.path.last, rest))
      or (from == shape.path.last and leads_to(shapes, junctions, shape.path.first, rest))
  }
}

pub spec fn Network.leads_to(self, from: Point, to: NearJunction) -> Bool {
  leads_to(@shapes, @junctions, from, to)
}

pub spec fn Network.has(self, path: Path) -> Bool { @shapes.get(path.id)?.path == path }

spec fn Shape.fits_its_path(self) -> Bool {
  @points.size >= 2
    and @path.first == @points[0]
    and @path.last == @points[@points.size - 1]
    and @path.length == length_through(@points)
}

spec fn length_through(points: [Point]) -> Int {
  if points.size < 2 { return 0 }
  last = points.size - 1
  length_through(points[..last]) + max(points[last - 1].distance_to(points[last]), 1)
}

// The points go from `from` straight on to `to`, in that direction.
pub spec fn has_segment(points: [Point], from: Point, to: Point) -> Bool {
  any at in 1..points.size { points[at - 1] == from and points[at] == to }
}

// It has the line's name and restriction, and follows the line in the order of its points.
spec fn Shape.is_part_of(self, line: Line) -> Bool {
  @name == line.name
    and @path.is_one_way == line.is_one_way
    and every at in 1..@points.size { has_segment(line.points, @points[at - 1], @points[at]) }
}

// It follows the lines, and obeys each one that's one-way, whatever other copies there are.
pub spec fn Shape.obeys(self, lines: [Line]) -> Bool {
  every at in 1..@points.size {
    overlaps.is_mapped(lines, @name, @path.is_one_way, @points[at - 1], @points[at])
  }
}

// Lines meet only where they share a point, so a bridge doesn't meet the towpath below it.
pub fn Network.new(drawn: [Line], take junctions: Map<Point, Text>) -> Network {
  claim if succeeds {
    every shape in result.shapes { shape.obeys(drawn) }
  }

  claim if succeeds { result.junctions == old junctions }

  lines = overlaps.merged(drawn)
  var visits = Map<Point, Int>()
  for line in lines {
    for point in line.points { visits.increment(point) }
  }

  var network = Network { junctions }
  for line in lines {
    points = line.points
    var first = 0
    for at in 1..points.size {
      if at == points.size - 1 or visits[points[at]] > 1 or network.junctions.has(points[at]) {
        network.add_path(line, points[first..at + 1])
        first = at
      }
    }
  }

  // A card would silently leave out a junction that no path touches.
  ends = Set.of(network.shapes.flat_map(shape => [shape.path.first, shape.path.last]))
  for point, number in network.junctions {
    if not ends.has(point) { fail StrayJunction { number, point } }
  }

  network.near_junctions = near_junctions(network.shapes, network.junctions)
  network.paths_near_junctions = paths_at(network.near_junctions, network.shapes)
  network
}

fn paths_at(ends: Map<Point, NearJunction>, shapes: [Shape]) -> Map<Point, List<Path>> {
  proved require every id, shape in shapes { shape.path.id == id }
  claim every point, paths in result { all_meet_at(shapes, point, paths) }

  var meeting = Map<Point, List<Path>>()
  for shape in shapes {
    for end in [shape.path.first, shape.path.last] {
      if ends.has(end) { meeting.get_or_insert(end, []).push(shape.path) }
    }
  }

  meeting
}

// Spreads each junction's number along the paths, until no end of one gets a nearer junction.
fn near_junctions(shapes: [Shape], junctions: Map<Point, Text>) -> Map<Point, NearJunction> {
  claim every point, near in result { leads_to(shapes, junctions, point, near) }

  var nearest = Map<Point, NearJunction>(), is_settled = false
  for point, number in junctions { nearest[point] = NearJunction { number, distance: 0 } }
  while not is_settled {
    is_settled = true
    for shape in shapes {
      Path { first, last, length, .. } = shape.path
      for (from, to) in [(first, last), (last, first)] {
        known = nearest.get(from) else continue
        distance = known.distance + length
        if distance > junction_reach { continue }
        if nearest.get(to) is some(other) and other.distance <= distance { continue }
        nearest[to] = NearJunction { ..known, distance }
        is_settled = false
      }
    }
  }

  nearest
}

fn Network.add_path(edit self, line: Line, points: [Point]) {
  proved require points.size >= 2
    and @near_junctions.is_empty()
    and @paths_near_junctions.is_empty()
  proved require every at in 1..points.size { has_segment(line.points, points[at - 1], points[at]) }
  proved require every at in 1..points.size - 1 { not @junctions.has(points[at]) }
  claim @shapes.last() is some(added)
    and added.is_part_of(line)
    and @shapes == old @shapes + [added]
  claim identical(@junctions, old @junctions)
  claim @near_junctions.is_empty() and @paths_near_junctions.is_empty()

  var offsets: List<Centimeters> = [0], length = 0
  for at in 1..points.size {
    invariant length == length_through(points[..at])

    // Two different points are at least one unit apart, so that every path has a length.
    length += max(points[at - 1].distance_to(points[at]), 1)
    offsets.push(length)
  }

  path = Path {
    id: @shapes.size,
    first: points[0],
    last: points[points.size - 1],
    length,
    is_one_way: line.is_one_way,
  }

  @shapes.push(Shape { path, name: line.name, points, offsets })
  for lane in path.lanes() { @exits.get_or_insert(lane.start(), []).push(lane) }
}

pub fn Network.lanes_from(self, point: Point) -> [Lane] {
  claim every lane in result { lane.start() == point and @has(lane.path) }

  @exits.get(point) else []
}

// `back` is a lane of the map that goes through the same points as `lane`, in the other order.
pub spec fn Network.retraces(self, back: Lane, lane: Lane) -> Bool {
  there = @shapes.get(lane.path.id) else return false
  home = @shapes.get(back.path.id) else return false
  @has(back.path)
    and back.start() == lane.end()
    and back.end() == lane.start()
    and back.path.length == lane.path.length
    and if lane.path.is_one_way {
      back.path.is_one_way and home.points == there.points.reversed()
    } else {
      back.turns_back_from(lane)
    }
}

// The lane over the same ground in the other direction, if there is one. A one-way path only has
// one if it's also mapped as one-way in that direction.
pub fn Network.way_back(self, lane: Lane) -> Lane? {
  proved require @has(lane.path)
  claim if result is some(back) { @retraces(back, lane) }
  claim lane.path.is_one_way or result is not none

  if lane.opposite() is some(opposite) { return opposite }
  points = @shapes[lane.path.id].points.reversed()
  try @lanes_from(lane.end()).first_where(back => {
    back.path.is_one_way
      and back.path.length == lane.path.length
      and @shapes[back.path.id].points == points
  })
}

pub fn Network.junction_at(self, point: Point) -> Str? { try @junctions.get(point) }

// The nearest junction to the end of a path, if one is within reach.
pub fn Network.junction_near(self, point: Point) -> NearJunction? {
  claim if result is some(near) { leads_to(@shapes, @junctions, point, near) }

  if @junctions.get(point) is some(number) { return NearJunction { number, distance: 0 } }
  try @near_junctions.get(point)
}

// The paths that meet at a point, whichever way they're open, if a junction is within reach of it.
pub fn Network.paths_near_junction(self, point: Point) -> [Path] {
  claim all_meet_at(@shapes, point, result)

  @paths_near_junctions.get(point) else []
}

// How far each end of a path is from `start`, in either direction and without the closed paths. It
// only looks as far as a junction reaches, and only goes on from points that one does reach.
pub fn Network.distances_from(self, start: Point, closed: [Path]) -> Map<Point, Centimeters> {
  claim every point, distance in result {
    0 <= distance <= junction_reach
      and if @junction_at(start) is some(number) {
        @leads_to(point, NearJunction { number, distance })
      }
  }

  var distances = Map<Point, Centimeters>(), waiting = Deque<Point>()
  distances[start] = 0
  waiting.push_back(start)
  while waiting.pop_front() is some(from) {
    for path in @paths_near_junction(from) {
      (to, distance) = (path.other_end(from), distances[from] + path.length)
      if distance > junction_reach or closed.has(path) { continue }
      if distances.get(to) is some(known) and known <= distance { continue }
      distances[to] = distance
      waiting.push_back(to)
    }
  }

  distances
}

pub fn Network.name_of(self, path: Path) -> Str? { try @shapes[path.id].name }
