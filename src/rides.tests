import random
import ./geo { meter }
import ./samples { of_trace }
import ./sketch {
  Grid, at, bridges_at, canal, dike_with_bend, grid_lines, in_meters, meters_of, network_of,
  one_way, ride_of, trace_through, two_banks, two_way,
}

// Each lane that's ridden and each gap, with its length in meters.
fn story(network: Network, trace: [Point]) -> Text {
  var parts = List<Text>()
  for section in ride_of(network, trace).sections {
    match section {
      :gap(gap) => parts.push("gap {in_meters(gap.length())}")
      :run(run) => for stretches in run.stretches.chunks_by(stretch => stretch.lane) {
        name = network.name_of(stretches[0].lane.path) else "?"
        parts.push("{name} {meters_of(stretches)}")
      }
    }
  }

  parts.join(", ")
}

test "the canal is crossed by its bridge" {
  trace = trace_through([(600, 0), (900, 0), (900, 30), (690, 30)])
  expect story(canal(), trace) == "Zuid 300, Oostbrug 30, Noord 210"
}

test "a guide may turn back in the middle of a path" {
  expect story(canal(), trace_through([(300, 0), (600, 0), (450, 0)])) == "Zuid 300, Zuid 150"
}

type Reach = Int where 150 <= it <= 400
type Step = Int where 1 <= it <= 40

test "an exact ride is matched right up to each turn, however often it's recorded" (
  out: Reach,
  back: Reach,
  step: Step,
) {
  dike = network_of([two_way("A", [(-900, 0), (900, 0)])])
  trace = trace_through([(0, 0), (out, 0), (out - back, 0), (600, 0)], step)
  expect story(dike, trace) == "A {out}, A {back}, A {600 - out + back}"
}

test "noise at a crossing adds no trip into the side road" {
  crossing =
    network_of([two_way("A", [(0, 0), (300, 0), (600, 0)]), two_way("B", [(300, 0), (300, 200)])])
  trace = [at(240, 0), at(270, 0), at(300, 22), at(330, 0), at(360, 0)]
  expect story(crossing, trace) == "A 60, A 60"
}

test "a long stop adds no distance" {
  var rng = random.new(1)
  stop = List.filled_by(300, _ => at(450 + rng.between(-20, 20), rng.between(-20, 20)))
  trace = trace_through([(300, 0), (450, 0)]) + stop + trace_through([(450, 0), (600, 0)])
  expect story(canal(), trace) == "Zuid 300"
}

// An hour of points, or so many, that are mostly within half of `noise` of the place.
fn stop_at(east: Int, north: Int, noise: Int, seed: u32, points: Int = 3600) -> List<Point> {
  var rng = random.new(seed)
  List.filled_by(points, _ => {
    errors = List.filled_by(2, _ => rng.between(0, noise) - rng.between(0, noise))
    at(east + errors[0], north + errors[1])
  })
}

fn roundabout(radius: Int) -> Network {
  network_of([
    two_way("A", [(-300, 0), (0, 0)]),
    one_way("R", [(0, 0), (radius, -radius), (2 * radius, 0), (radius, radius), (0, 0)]),
    two_way("B", [(2 * radius, 0), (300, 0)]),
  ])
}

// A ride that waits where it enters the roundabout.
fn past_roundabout(radius: Int, stop: List<Point>) -> List<Point> {
  onward = trace_through([(0, 0), (radius, -radius), (2 * radius, 0), (300, 0)], meters: 5)
  trace_through([(-300, 0), (0, 0)], meters: 5) + stop + onward
}

test "a long stop at a roundabout adds no laps" {
  trace = past_roundabout(12, stop_at(0, 0, noise: 20, seed: 1))
  expect story(roundabout(12), trace) == "A 300, R 34, B 276"
}

test "a long stop off the map doesn't lengthen its gap" {
  there = trace_through([(0, 0), (300, 0), (300, -150)])
  back = trace_through([(300, -150), (300, 0), (600, 0)])
  stop = stop_at(300, -150, noise: 20, seed: 1)
  expect story(canal(), there + back) == "Zuid 300, gap 240, Zuid 300"
  expect story(canal(), there + stop + back) == "Zuid 300, gap 240, Zuid 300"
}

type Radius = Int where 5 <= it <= 25
type StopNoise = Int where 0 <= it <= 25
type Minutes = Int where 0 <= it <= 60

test "however long and noisy a stop is, it changes a ride by at most one lap or 100 m" (
  radius: Radius,
  noise: StopNoise,
  minutes: Minutes,
  seed: u32,
) {
  lengths = [0, 60 * Int(minutes)].map(points => {
    trace = past_roundabout(radius, stop_at(0, 0, noise, seed, points))
    [:run(run)] = ride_of(roundabout(radius), trace).sections else panic("the ride has no gap")
    run.stretches.sum(stretch => stretch.length())
  })

  expect (lengths[1] - lengths[0]).abs() < max(6 * radius, 100) * meter
}

type FromTurn = Int where 35 <= it <= 90
type OrdinaryNoise = Int where 0 <= it <= 15
type StopPoints = Int where 30 <= it <= 1800

test "a stop before a turn, after it or both leaves the ride as it is without one" (
  out: Reach,
  from_turn: FromTurn,
  step: Step,
  noise: OrdinaryNoise,
  points: StopPoints,
  seed: u32,
) {
  dike = network_of([two_way("A", [(-900, 0), (900, 0)])])
  place = out - from_turn
  stop = stop_at(place, 0, noise, seed, points)
  for (before, after) in [(stop.size, 0), (0, stop.size), (stop.size, stop.size)] {
    // Between two stops, a turn with few points is just like a point that's thrown during one.
    if before == after and step > 5 { continue }
    trace = trace_through([(0, 0), (place, 0)], step)
      + stop[..before]
      + trace_through([(place, 0), (out, 0), (place, 0)], step)
      + stop[..after]
      + trace_through([(place, 0), (0, 0)], step)
    expect story(dike, trace) == "A {out}, A {out}"
  }
}

test "a short stop doesn't hide a turn, though most of its points come after its swings" {
  dike = network_of([two_way("A", [(-900, 0), (900, 0)])])
  stop = stop_at(138, 0, noise: 14, seed: 2, points: 30)
  there = trace_through([(0, 0), (138, 0), (173, 0), (138, 0)], 12)
  trace = there + stop + trace_through([(138, 0), (0, 0)], 12)
  expect story(dike, trace) == "A 173, A 173"
  expect story(dike, trace.reversed()) == "A 173, A 173"
}

// NOTES.md allows this.
test "a few noisy points of a stop may still be taken for a lap" {
  trace = past_roundabout(5, stop_at(0, 0, noise: 23, seed: 0, points: 180))
  expect story(roundabout(5), trace) == "A 300, R 14, R 14, R 14, B 290"

  // These happen to go round the roundabout in order.
  circling = past_roundabout(18, stop_at(0, 0, noise: 18, seed: 9797270, points: 60))
  expect story(roundabout(18), circling) == "A 300, R 51, R 51, R 51, B 264"
}

test "points that swing to and fro during a stop add no turns" {
  stop = [465, 492, 460, 430, 404, 435, 461].map(east => at(east, 0))
  trace = trace_through([(300, 0), (420, 0)]) + [at(450, 0)] + stop + [at(435, 0), at(460, 0)]
  expect story(canal(), trace + trace_through([(490, 0), (600, 0)])) == "Zuid 300"
}

test "riding against a one-way path is one gap" {
  street = network_of([
    two_way("A", [(0, 0), (300, 0)]),
    one_way("B", [(900, 0), (300, 0)]),
    two_way("C", [(900, 0), (1200, 0)]),
  ])

  expect story(street, trace_through([(1200, 0), (0, 0)])) == "C 300, B 600, A 300"

  // The first point on B is close enough to count as standing at the end of A.
  expect story(street, trace_through([(0, 0), (1200, 0)])) == "A 300, gap 570, C 300"
}

test "a last few points back against a one-way path are a gap, after what may be a stop" {
  street = network_of([one_way("A", [(0, 0), (900, 0)])])
  trace = [0, 40, 80, 120, 160, 200, 160, 120, 80, 40].map(east => at(east, 0))
  expect story(street, trace) == "A 160, gap 80"
  expect story(street, trace + [at(0, 0)]) == "A 200, gap 200"
}

test "a short loss of signal is bridged, but a long one is a gap" {
  dike = network_of([two_way("A", [(0, 0), (5000, 0)])])
  before = trace_through([(0, 0), (300, 0)])
  expect story(dike, before + trace_through([(1290, 0), (1500, 0)])) == "A 1500"
  expect story(dike, before + trace_through([(1320, 0), (1500, 0)])) == "A 300, gap 1020, A 180"
  expect story(dike, before + [at(2000, 0)] + trace_through([(4000, 0), (4300, 0)]))
    == "A 300, gap 3700, A 300"
}

test "a route that's more than 100 m over twice the straight line is a gap" {
  // The points are far apart, so that none can count as a stray and leave a longer straight line.
  trace = [0, 240, 450, 900].map(east => at(east, 0))
  expect story(dike_with_bend(154), trace) == "Dijk 1208"
  expect story(dike_with_bend(156), trace) == "Dijk 240, gap 210, Dijk 450"
}

test "a ride may begin or end off the map, or never be on it" {
  expect story(canal(), trace_through([(300, -300), (300, 0), (600, 0)])) == "gap 270, Zuid 300"
  expect story(canal(), trace_through([(300, 0), (600, 0)]) + [at(600, -90)]) == "Zuid 300, gap 90"
  expect story(canal(), trace_through([(0, 900), (300, 900)])) == "gap 300"
  expect story(canal(), [at(300, 0)]) == "gap 0"
}

test "a point that's a hair beyond the search radius is in a gap" {
  lane = network_of([two_way("A", [(0, 100), (0, 200)])])
  gaps = ride_of(lane, trace_through([(0, 110), (1, 50)])).sections.filter_map(section => {
    if section is :gap(gap) { some(gap) } else { none }
  })

  expect gaps.any(gap => gap.trace.has(at(1, 50)))
}

type Meters = Int where -80 <= it <= 280
type Corners = List<(Meters, Meters)> where 1 <= it.size <= 5

test "any sample that's far from the map is in a gap, or a lone stray" (
  grid: Grid,
  corners: Corners,
) {
  network = network_of(grid_lines(grid))
  trace = trace_through(corners.map(((east, north)) => (Int(east), Int(north))))
  samples = of_trace(network, trace)
  in_gaps = ride_of(network, trace).sections.flat_map(section => {
    if section is :gap(gap) { gap.trace } else { [] }
  })

  var unexplained = 0
  for sample in samples {
    is_explained = sample.spots.size > 0 or in_gaps.has(sample.point)
    unexplained = if is_explained { 0 } else { unexplained + 1 }
    expect unexplained <= 2
  }

  expect unexplained == 0
}

// A ride along the south bank of a canal, on which a few points in a row are thrown north.
type CanalWidth = Int where 15 <= it <= 120
type PointSpacing = Int where 30 <= it <= 100
type ThrownCount = Int where 1 <= it <= 3
data CanalRide { width: CanalWidth, thrown: ThrownCount, is_westbound: Bool, seed: u32 }

// `bridges` has how far east each one is, in order. Noord is the map's first line, so that a tie
// doesn't favor the right bank.
fn CanalRide.network(self, bridges: [Int]) -> Network {
  banks = two_banks(@width, [-1000] + bridges + [5000]).reversed()
  network_of(banks + bridges_at(@width, bridges))
}

const good_points = 24

// The good points are up to 2 m off, and `before` of them come before the thrown ones.
fn CanalRide.trace(self, spacing: Int, before: Int, thrown_by: Int) -> List<Point> {
  var rng = random.new(@seed)
  trace = List.filled_by(good_points + @thrown, step => {
    is_thrown = before <= step < before + @thrown
    at(step * spacing + rng.between(-2, 2), if is_thrown { thrown_by } else { rng.between(-2, 2) })
  })

  if @is_westbound { trace.reversed() } else { trace }
}

// The story without its lengths.
fn outline(network: Network, trace: [Point]) -> Text {
  var names = story(network, trace).split(',').map(part => Text(part.trim().cut(' ').0))
  names.dedup()
  names.join(", ")
}

type ShortThrow = Int where 0 <= it <= 35
type AnyThrow = Int where 0 <= it <= 150
type GoodPoints = Int where 0 <= it <= good_points

test "a few points that are up to 35 m off never move a ride across a canal" (
  ride: CanalRide,
  spacing: PointSpacing,
  before: GoodPoints,
  thrown_by: ShortThrow,
) {
  expect outline(ride.network([]), ride.trace(spacing, before, thrown_by)) == "Zuid"
}

test "in the middle of a ride, a few points that are far across a canal make at most a gap" (
  ride: CanalRide,
  spacing: PointSpacing,
  thrown_by: AnyThrow,
) {
  for north in [Int(thrown_by), ride.width] {
    told = outline(ride.network([]), ride.trace(spacing, good_points / 2, north))
    expect told is "Zuid" | "Zuid, gap, Zuid"
  }
}

type BridgePlace = Int where 200 <= it <= 600

test "a few points on the far bank don't draw a ride over a bridge that's near them" (
  ride: CanalRide,
  bridge: BridgePlace,
) {
  trace = ride.trace(30, good_points / 2, min(ride.width, 30))
  expect outline(ride.network([bridge]), trace) == "Zuid"
  expect outline(ride.network([bridge - 125, bridge + 75]), trace) == "Zuid"
}

// These traces could be true records of a ride on the far bank.
test "a few points on the far bank are believed between close bridges, but not at the start" {
  ride = CanalRide { width: 30, thrown: 3, is_westbound: false, seed: 1 }
  expect outline(ride.network([345, 435]), ride.trace(30, 12, 30))
    == "Zuid, Brug, Noord, Brug, Zuid"

  wide = CanalRide { ..ride, width: 60, thrown: 2 }
  expect outline(wide.network([]), wide.trace(30, 0, 60)) == "gap, Zuid"
}

test "the ride to a ferry joins its gap if it's under 100 m, and a stray doesn't count as a point" {
  banks = network_of([two_way("A", [(0, 0), (300, 0)]), two_way("B", [(0, 400), (300, 400)])])
  beyond = trace_through([(100, 400), (300, 400)])
  expect story(banks, [at(0, 0), at(50, 0), at(99, 0)] + beyond) == "gap 499, B 200"
  expect story(banks, [at(0, 0), at(50, 0), at(101, 0)] + beyond) == "A 101, gap 400, B 200"
  expect outline(banks, [at(0, 0), at(10, -55), at(60, 0), at(90, 0)] + beyond) == "gap, B"
}

type RiverWidth = Int where 110 <= it <= 400
type Extra = Int where 30 <= it <= 60

// The way round is 60 to 120 m over twice the ferry, so it's mostly short enough to be searched.
test "a ferry is a gap if turning back to a bridge is less likely" (
  width: RiverWidth,
  extra: Extra,
) {
  bridge = 500 - width / 2 - extra
  river = network_of(two_banks(width, [0, bridge, 1000]) + bridges_at(width, [bridge]))
  trace = trace_through([(0, 0), (500, 0)]) + trace_through([(500, width), (1000, width)])
  expect outline(river, trace) == "Zuid, gap, Noord"
}
