// Finds the junctions that are near a point, along the paths and whichever way those are open.
import ./geo { Centimeters, Point, meter }
import ./lanes { Path }
import ./network { Network }

// A ride that starts, ends or turns back this close to a junction does so at the junction.
pub const junction_reach = 30 * meter

// A large crossing has the same number on several corners. Within this distance they end one leg.
pub const junction_width = 250 * meter

pub data NearJunction { number: Text, distance: Centimeters }

// The junction is just that far away, along paths that are joined end to end. So it isn't near if
// it's only across a canal.
pub spec fn leads_to(network: Network, from: Point, to: NearJunction) -> Bool {
  decreases to.distance

  if to.distance <= 0 {
    return to.distance == 0 and network.junction_at(from) == to.number
  }

  any shape in network.shapes {
    rest = NearJunction { ..to, distance: to.distance - shape.path.length }
    (from == shape.path.first and leads_to(network, shape.path.last, rest))
      or (from == shape.path.last and leads_to(network, shape.path.first, rest))
  }
}

// The nearest junction to the end of a path, if one is within reach.
pub fn nearest_junction(network: Network, point: Point) -> NearJunction? {
  claim if result is some(near) { leads_to(network, point, near) }

  if network.junction_at(point) is some(number) { return NearJunction { number, distance: 0 } }
  way = try shortest_ways(network, junctions_around(network, point)).get(point)
  number = network.junction_at(way.start) else panic("each way starts at a junction")
  NearJunction { number, distance: way.length }
}

// All of the junctions that are within reach.
pub fn junctions_around(network: Network, point: Point) -> List<Point> {
  shortest_ways(network, [point]).keys().filter(end => network.junction_at(end) is not none)
}

pub data Way { start: Point, end: Point, length: Centimeters, rank: Rank }

// The map's order decides between ways that are equally long. Go through its paths again and again,
// and let each way take its next path when that comes up. The first to arrive wins, so its rank is
// the round in which it does, and its last path's id.
pub type Rank = (Size, Size)

fn Way.followed_by(self, path: Path) -> Way {
  (round, last_id) = @rank
  Way {
    start: @start,
    end: path.other_end(@end),
    length: @length + path.length,
    rank: (if path.id < last_id { round + 1 } else { round }, path.id),
  }
}

fn is_better(a: Way, b: Way) -> Bool { (a.length, a.rank) < (b.length, b.rank) }

spec fn Way.is_on(self, network: Network) -> Bool {
  0 <= @length <= junction_reach
    and if network.junction_at(@start) is some(number) {
      leads_to(network, @end, NearJunction { number, distance: @length })
    }
}

// The shortest way from any of `starts` to each end of a path that's within reach, by Dijkstra's
// algorithm. No way takes a closed path.
pub fn shortest_ways(network: Network, starts: [Point], closed: [Path] = []) -> Map<Point, Way> {
  claim every point, way in result {
    starts.has(way.start) and way.end == point and way.is_on(network)
  }

  var shortest = Map<Point, Way>(), waiting = Heap<Way>()
  for start in starts {
    waiting.push(Way { start, end: start, length: 0, rank: (0, 0) }, is_better)
  }

  while waiting.pop(is_better) is some(way) {
    invariant every other in waiting.items() { starts.has(other.start) and other.is_on(network) }

    if shortest.has(way.end) { continue }
    shortest[way.end] = way
    for path in network.paths_at(way.end) {
      next = way.followed_by(path)
      if next.length > junction_reach or closed.has(path) or shortest.has(next.end) { continue }
      waiting.push(next, is_better)
    }
  }

  shortest
}
