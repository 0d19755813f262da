import random
import ./lanes { Path }
import ./network { Line }
import ./sketch { at, in_meters, network_of, ride_of, trace_through, two_banks, two_way }

// The legs' ends of a ride along a dike, which has two corners of junction 2 and a second
// junction 1. The map draws it in pieces that end at the junctions and at `cuts`.
fn ends_through(turns: List<Int>, cuts: [Int] = []) -> Text {
  junctions: List<(Str, Int, Int)> = [("1", 300, 0), ("2", 900, 0), ("2", 960, 0), ("1", 1500, 0)]
  corners = (cuts + [0, 300, 900, 960, 1500, 1800]).sorted().map(east => (east, 0))
  pieces = List.filled_by(corners.size - 1, first => two_way("Dijk", corners[first..first + 2]))
  dike = network_of(pieces, junctions)
  [:run(run)] = ride_of(dike, trace_through(turns.map(east => (east, 0)))).sections
    else panic("the ride has no gap")
  ends = along(dike, run.stretches, :start, :finish)
  ends.map(end => "{end.landmark.text()} at {in_meters(end.distance)}").join(", ")
}

test ends_through {
  [0, 1800]       => "start at 0, 1 at 300, 2 at 900, 1 at 1500, finish at 1800"
  [400, 800]      => "start at 0, finish at 400"

  // Starting or ending a little before or after a junction adds no leg.
  [280, 1520]     => "1 at 0, 2 at 620, 1 at 1240"
  [320, 1480]     => "1 at 0, 2 at 580, 1 at 1160"

  // That reaches for 30 m.
  [329, 871]      => "1 at 0, 2 at 542"
  [331, 869]      => "start at 0, finish at 538"

  [300, 700, 300] => "1 at 0, turn back at 400, 1 at 800"
  [300, 880, 300] => "1 at 0, 2 at 580, 1 at 1160"
}

type Shift = Int where -40 <= it <= 40

// Steps of 4 m keep clear of the limit of 30, where a centimeter's rounding would decide.
type Steps = Int where -10 <= it <= 10

test "the legs' ends don't depend on where the map cuts a road into lines" (
  cuts: [Shift; 3],
  start: Steps,
  turn: Steps,
  end: Steps,
) {
  turns: List<Int> = [300 + 4 * start, 1500 + 4 * turn, 300 + 4 * end]
  expect ends_through(turns, cuts.flat_map(cut => [300 + cut, 1500 + cut])) == ends_through(turns)
}

test "a junction across a canal ends no leg" {
  network = network_of(two_banks(20, [0, 300]), [("1", 0, 20)])
  [:run(run)] =
    ride_of(network, trace_through([(0, 0), (300, 0)])).sections else panic("the ride has no gap")
  expect along(network, run.stretches, :start, :finish)[0].landmark == :start
}

// The start of a ride from just between junctions 1 and 2. Each is two paths of 10 m away, and the
// map has those in this order, by how far north they begin.
fn start_between(order: List<Int>) -> Text {
  road = order.map(north => two_way("Weg", [(0, north), (0, north + 10)]))
  network = network_of(road + [two_way("Dijk", [(0, 0), (300, 0)])], [("1", 0, -20), ("2", 0, 20)])
  dike = network.shapes[4].path
  ride = Stretch { lane: dike.lanes()[0], from: 0, to: dike.length, doubt: none }
  along(network, [ride], :start, :finish)[0].landmark.text()
}

test start_between {
  [-20, -10, 10, 0] => "1"
  [-20, 10, 0, -10] => "2"
  [-10, -20, 10, 0] => "2"
  [-10, 0, 10, -20] => "1"
}

// A square full of short paths, some of them one-way, and a walk across it from a long road to
// another. The walk never turns back.
data Square { network: Network, walk: List<Lane> }

fn Square.new(seed: u32) -> Square {
  var rng = random.new(seed), lines = List<Line>(), junctions = List<(Str, Int, Int)>()
  corners = List.filled_by(16, index => (8 * (index % 4), 13 * (index / 4)))
  for index, from in corners {
    for to in corners[index + 1..] {
      if (to.0 - from.0).abs() > 8 or to.1 - from.1 > 13 or rng.below(5) < 3 { continue }
      ends = if rng.below(2) == 0 { [from, to] } else { [to, from] }
      lines.push(Line { ..two_way("", ends), is_one_way: rng.below(4) == 0 })
    }
  }

  for from in corners {
    is_on_a_line = lines.any(line => line.points.has(at(from.0, from.1)))
    if is_on_a_line and rng.below(5) == 0 {
      junctions.push((["1", "2", "3", "4"][rng.below(4)], from.0, from.1))
    }
  }

  // The walk is drawn first, since the second road starts wherever it ends.
  lines.push(two_way("", [(-200, 0), (0, 0)]))
  drawn = network_of(lines)
  var points: List<Point> = [at(-200, 0), at(0, 0)]
  for _ in 0..rng.between(1, 14) {
    onward = drawn.lanes_from(points[points.size - 1]).filter(lane => {
      lane.end() != points[points.size - 2] and lane.end() != at(-200, 0)
    })

    points.push((rng.choice(onward) else break).end())
  }

  points.push(at(300, 300))
  network = network_of(lines + [Line { name: none, points: points.last_items(2) }], junctions)
  walk = List.filled_by(points.size - 1, step => {
    network.lanes_from(points[step]).first_where(lane => lane.end() == points[step + 1])
      else panic("it's open")
  })

  Square { network, walk }
}

fn Square.paths_at(self, point: Point) -> List<Path> {
  paths = @network.shapes.map(shape => shape.path)
  paths.filter(path => path.first == point or path.last == point)
}

// Every way of at most `reach` between two points that uses no path twice, and none of `used`.
fn Square.ways(self, from: Point, to: Point, reach: Int, used: [Path]) -> List<List<Path>> {
  if reach < 0 { return [] }
  if from == to { return [[]] }
  @paths_at(from).filter(path => not used.has(path)).flat_map(path => {
    next = if path.first == from { path.last } else { path.first }
    @ways(next, to, reach - path.length, used + [path]).map(rest => rest + [path])
  })
}

// The number at the end of the lane with index `first`, by the words of README.md and NOTES.md.
fn Square.number_after(self, first: Size) -> Text? {
  here = @walk[first].end()
  if @network.junction_at(here) is some(own) { return own }
  ends = Set.of(@network.shapes.flat_map(shape => [shape.path.first, shape.path.last]))
  var cut = List<(Int, Text)>()
  for junction in ends {
    number = @network.junction_at(junction) else continue
    if @walk.any(lane => lane.end() == junction) { continue }
    for second in first + 1..@walk.size {
      (there, between) = (@walk[second].end(), @walk[first + 1..second + 1].map(lane => lane.path))
      if here == there or [here, there].any(point => @paths_at(point).size < 3) { continue }
      if between.sum(path => path.length) > 100 * meter { continue }
      ways = @ways(here, junction, 30 * meter, between)
      if ways.any(way => not @ways(junction, there, 30 * meter, between + way).is_empty()) {
        cut.extend(ways.map(way => (way.sum(path => path.length), Text(number))))
      }
    }
  }

  (try cut.min()).1
}

test "the legs' ends are the junctions on the ride, and the cut corners that trying every way finds" (
  seed: u32,
) {
  // Most squares have no cut corner.
  for extra in 0..20 {
    square = Square(seed +% u32(extra))
    var expected: List<(Text, Int)> = [("start", 0)]
    for index in 0..square.walk.size - 1 {
      number = square.number_after(index) else continue
      if number != expected[expected.size - 1].0 { expected.push((number, index + 1)) }
    }

    stretches =
      square.walk.map(lane => Stretch { lane, from: 0, to: lane.path.length, doubt: none })
    ends = along(square.network, stretches, :start, :finish)
    expect ends.map(end => (end.landmark.text(), Int(end.at)))
      == expected + [("finish", stretches.size)]
  }
}

// The numbers of the junctions that are nearest to a place on a lane, if any is within 30 m.
fn Square.nearest_to(self, lane: Lane, offset: Centimeters) -> List<Text> {
  var found = List<(Int, Text)>()
  for junction in Set.of(@network.shapes.flat_map(shape => [shape.path.first, shape.path.last])) {
    number = @network.junction_at(junction) else continue
    for (end, to_end) in [(lane.start(), offset), (lane.end(), lane.path.length - offset)] {
      ways = @ways(end, junction, 30 * meter - to_end, [])
      found.extend(ways.map(way => (to_end + way.sum(path => path.length), Text(number))))
    }
  }

  (least, _) = found.min() else return []
  found.filter(((distance, _)) => distance == least).map(((_, number)) => number)
}

fn expect_one_of(numbers: [Text], otherwise: Str, end: LegEnd?) {
  name = end?.landmark.text() else panic("a ride has a start")
  expect if numbers.is_empty() { name == otherwise } else { numbers.has(name) }
}

// Returns none if a path is one-way.
fn retraced(stretches: [Stretch]) -> List<Stretch>? {
  var back = List<Stretch>()
  for Stretch { lane, from, to, doubt } in reverse stretches {
    length = lane.path.length
    back.push(Stretch { lane: try lane.opposite(), from: length - to, to: length - from, doubt })
  }

  back
}

test "a ride starts, ends or turns back at the nearest junction that trying every way finds" (
  seed: u32,
) {
  square = Square(seed)
  whole = square.walk.map(lane => Stretch { lane, from: 0, to: lane.path.length, doubt: none })
  for index in 1..whole.size - 1 {
    stretch = whole[index]
    for quarters in 1..=4 {
      offset = stretch.to * quarters / 4
      there = whole[..index] + [stretch.part(0, offset)]
      onward =
        ([stretch.part(offset, stretch.to)] + whole[index + 1..]).filter(part => part.length() > 0)
      nearest = square.nearest_to(stretch.lane, offset)
      expect_one_of(nearest, "start", along(square.network, onward, :start, :finish).first())
      expect_one_of(nearest, "finish", along(square.network, there, :start, :finish).last())

      // A turn ends no leg if the leg before it ended at the same number.
      back = retraced(there) else continue
      round_trip = along(square.network, there + back, :start, :finish)
      expect_one_of(nearest, "turn back", round_trip.last_where(end => end.at <= there.size))
    }
  }
}
