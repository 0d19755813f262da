// Compares the search with trying every way, in whole meters, in a town of four by four crossings.
import random
import ./network { Line }
import ./sketch { at, network_of, two_way }

type Corner = (Int, Int)

// A block's side, in a direction in which it may be ridden.
data Side { from: Corner, to: Corner }

fn Side.meters(self) -> Int { (@to.0 - @from.0).abs() + (@to.1 - @from.1).abs() }

fn Side.is_near(self, point: Corner) -> Bool {
  east = point.0 - point.0.clamp(min(@from.0, @to.0), max(@from.0, @to.0))
  north = point.1 - point.1.clamp(min(@from.1, @to.1), max(@from.1, @to.1))
  east * east + north * north <= 150 * 150
}

// A ride that passes no crossing twice. Each of its points comes after so many of its sides.
data Outing { open: List<Side>, ride: List<Side>, points: List<(Size, Corner)> }

// Everything is a multiple of 40 m, so that no point is just 150 m from a side.
fn Outing.new(seed: u32) -> Outing {
  var rng = random.new(seed), open = List<Side>(), ride = List<Side>()
  corners = List.filled_by(16, index => (80 * (index % 4), 120 * (index / 4)))
  for from in corners {
    for to in corners {
      side = Side { from, to }
      if side.meters() is 80 | 120 and rng.below(6) > 0 { open.push(side) }
    }
  }

  var here = corners[rng.below(16)]
  loop {
    onward = open.filter(side => side.from == here and not ride.any(done => done.from == side.to))
    side = rng.choice(onward) else break
    ride.push(side)
    here = side.to
  }

  var points = List<(Size, Corner)>()
  for done, (east, north) in ride.map(side => side.from) + [here] {
    thrown = (east + 40 * rng.between(-1, 1), north + 40 * rng.between(-1, 1))
    if rng.below(2) == 0 { points.push((done, thrown)) }
  }

  Outing { open, ride, points }
}

// The ways that go on from `way` without turning back, until they meet the ride within the limit.
fn Outing.ways(self, way: List<Side>, ride: [Side], limit: Int) -> List<List<Side>> {
  last = way[way.size - 1]
  if way.sum(side => side.meters()) > limit { return [] }
  if ride.any(side => last.to == side.from or last.to == side.to) { return [way] }
  onward = @open.filter(side => side.from == last.to and side.to != last.from)
  onward.flat_map(side => @ways(way + [side], ride, limit))
}

// Whether the ride is on a detour for all of the points between the two with these indexes.
fn Outing.has_detour(self, before: Int, after: Int) -> Bool {
  (from, to) = (@points[before].0, @points[after].0)
  for leaves in from..@points[before + 1].0 {
    for rejoins in @points[after - 1].0 + 1..=to {
      limit = @ride[leaves..rejoins].sum(side => side.meters()) - 20
      firsts = @open.filter(side => side.from == @ride[leaves].from)
      for way in firsts.flat_map(side => @ways([side], @ride[from..to], limit)) {
        last = way[way.size - 1]
        if last.to != @ride[rejoins - 1].to or last.from == @ride.get(rejoins)?.to { continue }
        if way[0].to == @ride.get(leaves - 1)?.from { continue }
        whole = @ride[from..leaves] + way + @ride[rejoins..to]
        if @points[before + 1..after].all(((_, point)) => whole.any(side => side.is_near(point))) {
          return true
        }
      }
    }
  }

  false
}

fn Outing.network(self) -> Network {
  network_of(@open.filter_map(side => {
    is_one_way = not @open.has(Side { from: side.to, to: side.from })
    if not is_one_way and side.from > side.to { return none }
    Line { ..two_way("", [side.from, side.to]), is_one_way }
  }))
}

test "the detours are those that trying every way finds" (seed: u32) {
  outing = Outing(seed)
  var expected = List<StretchRange>()
  for before, (from, _) in outing.points {
    for after in before + 2..min(before + 5, outing.points.size) {
      if outing.has_detour(before, after) {
        expected.push(StretchRange { from, to: outing.points[after].0 })
      }
    }
  }

  network = outing.network()
  stretches = outing.ride.map(side => {
    lanes = network.lanes_from(at(side.from.0, side.from.1))
    lane = lanes.first_where(lane => lane.end() == at(side.to.0, side.to.1)) else panic("it's open")
    Stretch { lane, from: 0, to: lane.path.length, doubt: none }
  })

  anchors =
    outing.points.map(((done, (east, north))) => Anchor { point: at(east, north), at: done })
  expect along(network, stretches, anchors) == expected
}
