// Helpers for drawing small maps and traces in meters.
import random
import ./geo { Centimeters, Point, meter }
import ./matcher { Method }
import ./network { Line, Network }
import ./rides { Ride }
import ./runs { Stretch }
import ./samples { of_trace }

// The point that's so many meters east and north of 52 N, 5 E.
pub fn at(east: Int, north: Int) -> Point {
  moved_by(Point { latitude: 52, longitude: 5 }, east, north)
}

pub fn moved_by(point: Point, east: Int, north: Int) -> Point {
  Point.of(
    F64(point.latitude) + F64(north) / 111_195.0,
    F64(point.longitude) + F64(east) / 68_458.0,
  ) else panic("it's nearby")
}

// To the nearest meter.
pub fn in_meters(length: Centimeters) -> Int { (length + meter / 2) / meter }

pub fn meters_of(stretches: [Stretch]) -> Int {
  in_meters(stretches.sum(stretch => stretch.length()))
}

pub fn two_way(name: Str, corners: [(Int, Int)]) -> Line {
  Line { name: Text(name), points: corners.map(((east, north)) => at(east, north)) }
}

pub fn one_way(name: Str, corners: [(Int, Int)]) -> Line {
  Line { ..two_way(name, corners), is_one_way: true }
}

pub fn network_of(lines: [Line], junctions: [(Str, Int, Int)] = []) -> Network {
  Network(lines, Map.of(junctions, ((number, east, north)) => (at(east, north), Text(number))))
}

// A small map to generate: lines between the nodes of a 3 by 3 grid, 100 m apart.
pub type GridIndex = Int where 0 <= it < 3
pub data GridLine { from: (GridIndex, GridIndex), to: (GridIndex, GridIndex), is_one_way: Bool }
pub type Grid = List<GridLine> where it.size <= 12

pub fn grid_lines(grid: Grid) -> List<Line> {
  grid.map(line => Line {
    name: none,
    points: [line.from, line.to].map(((column, row)) => at(100 * column, 100 * row)),
    is_one_way: line.is_one_way,
  })
}

// A point every `meters` or a little more along each straight line, starting again at each corner.
pub fn trace_through(corners: [(Int, Int)], meters: Int = 30) -> List<Point> {
  var trace: List<Point> = [at(corners[0].0, corners[0].1)]
  for next in 1..corners.size {
    (from, to) =
      (at(corners[next - 1].0, corners[next - 1].1), at(corners[next].0, corners[next].1))
    steps = max(in_meters(from.distance_to(to)) / meters, 1)
    for step in 1..=steps { trace.push(from.toward(to, F64(step) / F64(steps))) }
  }

  trace
}

pub type Noise = Int where 0 <= it <= 80

pub fn noisy(points: [Point], noise: Noise, seed: u32) -> List<Point> {
  var rng = random.new(seed)
  points.map(point => moved_by(point, rng.between(-noise, noise), rng.between(-noise, noise)))
}

// Points that are written out as "east,north", with spaces between them.
pub fn points_in(text: Str) -> List<Point> {
  text.words().map(word => {
    [east, north] = word.split(',').map(number => number.to_float() else panic("it's a number"))
      else panic("a point has two numbers")
    Point.of(52.0 + north / 111_195.0, 5.0 + east / 68_458.0) else panic("it's nearby")
  })
}

// Zuid, and Noord so far north of it. Each has a point at every one of `easts`.
pub fn two_banks(width: Int, easts: [Int]) -> List<Line> {
  [
    two_way("Zuid", easts.map(east => (east, 0))),
    two_way("Noord", easts.map(east => (east, width))),
  ]
}

// Bridges between those banks, which need a point at each of them.
pub fn bridges_at(width: Int, easts: [Int]) -> List<Line> {
  easts.map(east => two_way("Brug", [(east, 0), (east, width)]))
}

// Two banks, 30 m apart, with a bridge at each end.
pub fn canal() -> Network {
  bridges = [two_way("Westbrug", [(0, 0), (0, 30)]), two_way("Oostbrug", [(900, 0), (900, 30)])]
  network_of(two_banks(30, [0, 900]) + bridges, [("1", 0, 0), ("2", 900, 0)])
}

// A dike that goes round something between 340 and 380 m.
pub fn dike_with_bend(depth: Int) -> Network {
  network_of([two_way("Dijk", [(0, 0), (340, 0), (340, depth), (380, depth), (380, 0), (900, 0)])])
}

pub fn ride_of(network: Network, trace: [Point]) -> Ride {
  samples = of_trace(network, trace)
  Ride(network, samples, Method.most_likely.match_samples(network, samples))
}

fn feature(properties: Str, kind: Str, coordinates: Str) -> Text {
  geometry = "\{\"type\":\"{kind}\",\"coordinates\":{coordinates}}"
  "\{\"type\":\"Feature\",\"properties\":\{{properties}},\"geometry\":{geometry}}"
}

fn position(point: Point) -> Text { "[{point.longitude},{point.latitude}]" }

// A line in GeoJSON. `oneway` is that property's JSON.
pub fn line_feature(name: Str?, oneway: Str, points: [Point]) -> Text {
  named = name.map(text => "\"name\":\"{text}\",") else ""
  properties = "{named}\"oneway\":{oneway}"
  feature(properties, "LineString", "[{points.map(position).join(",")}]")
}

pub fn junction_feature(number: Str, point: Point) -> Text {
  feature("\"rcn_ref\":\"{number}\"", "Point", position(point))
}

// The GeoJSON features of the map that `network_of` would make.
pub fn map_of(lines: [Line], junctions: [(Str, Int, Int)] = []) -> List<Text> {
  lines.map(line => line_feature(line.name, "{line.is_one_way}", line.points))
    + junctions.map(((number, east, north)) => junction_feature(number, at(east, north)))
}
