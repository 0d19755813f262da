import ./canals { Canal }
import ./geo { Point }
import ./network { Line }
import ./runs { Stretch }
import ./sketch {
  at, bridges_at, canal, dike_with_bend, meters_of, network_of, one_way, ride_of, trace_through,
  two_banks, two_way,
}

// The ride's parts, each with its doubt and its length in meters.
fn marked(network: Network, trace: [Point]) -> Text {
  [:run(run)] = ride_of(network, trace).sections else panic("the ride has no gap")
  parts = run.stretches.chunks_by(stretch => stretch.doubt).map(stretches => {
    "{stretches[0].doubt?.name else "sure"} {meters_of(stretches)}"
  })

  parts.join(", ")
}

fn dike_with(middle: List<Point>, resuming_at: Int) -> List<Point> {
  trace_through([(0, 0), (300, 0)]) + middle + trace_through([(resuming_at, 0), (900, 0)])
}

test "a clean ride has no doubts, even on a map of many short paths" {
  expect marked(canal(), trace_through([(0, 0), (900, 0)])) == "sure 900"
  pieces = List.filled_by(100, piece => two_way("", [(9 * piece, 0), (9 * piece + 9, 0)]))
  expect marked(network_of(pieces), trace_through([(0, 3), (900, 3)])) == "sure 900"
}

test "a trace down the middle of the canal could be on either bank" {
  expect marked(canal(), trace_through([(300, 15), (600, 15)])) == "rival 300"
  expect marked(canal(), trace_through([(300, 10), (600, 10)])) == "sure 300"
}

test "a loss of signal, a stray point and a far one are marked" {
  expect marked(canal(), dike_with([], 600)) == "sure 300, no_signal 300, sure 300"
  expect marked(canal(), dike_with([at(330, -120)], 360)) == "sure 300, stray_points 60, sure 540"
  expect marked(canal(), dike_with([at(360, -30)], 420)) == "sure 300, far_off 120, sure 480"
}

test "a route round something that the trace goes through is marked" {
  expect marked(dike_with_bend(70), dike_with([], 420)) == "sure 300, long_route 260, sure 480"
}

test "each doubt begins at its limit" {
  expect marked(canal(), dike_with([], 499)) == "sure 900"
  expect marked(canal(), dike_with([], 501)) == "sure 300, no_signal 201, sure 399"
  expect marked(canal(), dike_with([at(360, -24)], 420)) == "sure 900"
  expect marked(canal(), dike_with([at(360, -26)], 420)) == "sure 300, far_off 120, sure 480"
  expect marked(dike_with_bend(54), dike_with([], 420)) == "sure 1008"
  expect marked(dike_with_bend(56), dike_with([], 420)) == "sure 300, long_route 232, sure 480"
}

test "a stray point with no riding around it marks the next stretch, or else the last" {
  expect marked(canal(), dike_with([at(300, -120)], 300)) == "sure 300, stray_points 30, sure 570"
  ends_there = trace_through([(0, 0), (300, 0)]) + [at(300, -120), at(300, 0)]
  expect marked(canal(), ends_there) == "sure 270, stray_points 30"
}

test "a far point is marked though the match stands still for it" {
  expect marked(canal(), dike_with([at(305, -40)], 310)) == "sure 300, far_off 10, sure 590"
}

type Step = Int where 1 <= it <= 100
type Aside = Int where 26 <= it <= 250
type Tenths = Int where 0 <= it <= 10
type Advance = Int where 0 <= it <= 30

test "a point that's over 25 m from the ride is always in a gap, or marked where it is" (
  step: Step,
  aside: Aside,
  tenths: Tenths,
  advance: Advance,
) {
  (east, resumes) = (30 * tenths + advance, 30 * tenths + 2 * advance)
  trace = trace_through([(0, 0), (30 * tenths, 0)], step)
    + [at(east, -aside)]
    + trace_through([(resumes, 0), (max(resumes, 300), 0)], step)
  expect ride_of(canal(), trace).sections.any(section => match section {
    :gap(gap) => gap.trace.has(at(east, -aside))
    :run(run) => run.stretches.any(stretch => {
      stretch.doubt is not none
        and stretch.from - 25 * meter <= east * meter <= stretch.to + 25 * meter
    })
  })
}

// A crossing at (0, 0) to generate. The ride is on its east side, and there may be a road toward
// each of the other seven points of the compass. `ride_index` is the ride's place among the map's
// lines, which decides ties.
type Road = absent | both_ways | inward | outward
type RideIndex = Int where 0 <= it <= 7
data Crossing { roads: [Road; 7], ride_index: RideIndex, has_short_paths: Bool }

const compass: List<(Int, Int)> = [(1, 1), (0, 1), (-1, 1), (-1, 0), (-1, -1), (0, -1), (1, -1)]

fn Crossing.network_with(self, ride: [Line]) -> Network {
  joints: List<Int> = if @has_short_paths { [0, 9, 18, 27, 300] } else { [0, 300] }
  var groups = List.filled_by(compass.size, index => {
    (east, north) = compass[index]
    var lines = List<Line>()
    for next in 1..joints.size {
      ends = [joints[next - 1], joints[next]].map(joint => (joint * east, joint * north))
      match @roads[index] {
        :absent => {}
        :both_ways => lines.push(two_way("", ends))
        :inward => lines.push(one_way("", ends.reversed()))
        :outward => lines.push(one_way("", ends))
      }
    }

    lines
  })

  groups.insert(@ride_index, ride)
  network_of(groups.flat_map(lines => lines))
}

// What the ride does at the crossing.
type Visit = starts | ends | resumes | breaks_off | turns_back

// A dike east of the crossing, and a road that's too far away to be reached without a gap.
fn Visit.lines(self, prefers_one_way: Bool) -> List<Line> {
  dike = match self {
    :starts | :resumes if prefers_one_way => one_way("", [(0, 0), (900, 0)])
    :ends | :breaks_off if prefers_one_way => one_way("", [(900, 0), (0, 0)])
    else => two_way("", [(0, 0), (900, 0)])
  }

  [dike, two_way("", [(0, 3000), (300, 3000)])]
}

// `outward` has the points from the crossing on.
fn Visit.trace(self, take outward: List<Point>) -> List<Point> {
  far_away = trace_through([(0, 3000), (300, 3000)])
  match self {
    :starts => outward
    :ends => outward.reversed()
    :resumes => far_away + outward
    :breaks_off => outward.reversed() + far_away
    :turns_back => outward[1..].reversed() + outward
  }
}

fn stretches_of(network: Network, trace: [Point]) -> List<Stretch> {
  ride_of(network, trace).sections.flat_map(section => {
    if section is :run(run) { run.stretches } else { [] }
  })
}

fn expect_no_doubt(network: Network, trace: [Point]) {
  expect Set.of(stretches_of(network, trace).map(stretch => stretch.doubt)).keys() == [none]
}

type Spacing = Int where 10 <= it <= 120
type Beyond = Int where 0 <= it <= 50
type FewMeters = Int where -8 <= it <= 8

// About 300 m of points along the dike.
fn eastward(from: Int, spacing: Spacing) -> List<Point> {
  List.filled_by(300 / spacing + 1, step => at(from + step * spacing, 0))
}

test "an exact trace has no doubts, whatever roads meet it at a crossing" (
  crossing: Crossing,
  prefers_one_way: Bool,
  beyond: Beyond,
  spacing: Spacing,
) {
  for visit in Visit.all {
    network = crossing.network_with(visit.lines(prefers_one_way))
    expect_no_doubt(network, visit.trace(eastward(beyond, spacing)))
  }
}

test "a point that's a few meters beside a crossing is no reason for doubt" (
  crossing: Crossing,
  prefers_one_way: Bool,
  east: FewMeters,
  north: FewMeters,
  spacing: Spacing,
) {
  var outward = eastward(0, spacing)
  outward[0] = at(east, north)
  for visit in Visit.all {
    expect_no_doubt(crossing.network_with(visit.lines(prefers_one_way)), visit.trace(outward))
  }
}

test "an exact side trip that's matched short of its tip, where two lines join, isn't doubtful" {
  roads: [Road; 7] = [:both_ways, :both_ways, :absent, :absent, :absent, :absent, :absent]
  crossing = Crossing { roads, ride_index: 0, has_short_paths: true }
  (length, beyond, spacing) = each((47, 19, 30), (27, 6, 100))
  back = eastward(beyond, spacing)
  trace = back.reversed() + [at(0, length)] + back
  expect_no_doubt(crossing.network_with([two_way("", [(0, 0), (900, 0)])]), trace)
}

type TripLength = Int where 1 <= it <= 120

test "an exact side trip has no rival, whatever roads meet it at its crossing" (
  crossing: Crossing,
  length: TripLength,
  beyond: Beyond,
  spacing: Spacing,
) {
  var with_side_road = crossing
  with_side_road.roads[1] = :both_ways
  network = with_side_road.network_with([two_way("", [(0, 0), (900, 0)])])
  back = eastward(beyond, spacing)
  trace = back.reversed() + [at(0, length)] + back
  expect not stretches_of(network, trace).any(stretch => stretch.doubt == :rival)
}

type GapWidth = Int where 10 <= it <= 100

test "the road on the far side of a short gap is no rival" (
  crossing: Crossing,
  width: GapWidth,
  beyond: Beyond,
  spacing: Spacing,
) {
  // A road to the west would close the gap, and with one on each side of it, either could be meant.
  var dead_end = crossing
  for index, (east, _) in compass {
    if east < 0 { dead_end.roads[index] = :absent }
  }

  network =
    dead_end.network_with([two_way("", [(0, 0), (900, 0)]), two_way("", [(-width, 0), (-900, 0)])])
  eastbound = List.filled_by(600 / spacing + 1, step => at(beyond - 300 + step * spacing, 0))
  for trace in [eastbound, eastbound.reversed()] {
    expect not stretches_of(network, trace).any(stretch => stretch.doubt == :rival)
  }
}

test "a point that could be on either side of a gap leaves no doubt about the path" {
  broken = network_of([two_way("", [(0, 0), (300, 0)]), two_way("", [(340, 0), (700, 0)])])
  expect_no_doubt(broken, List.filled_by(7, step => at(20 + 100 * step, 0)))
}

test "a turn at a crossing just after a gap isn't doubtful, though the gap could end there" {
  network = network_of(Visit.resumes.lines(false) + [two_way("", [(0, 0), (300, -300)])])
  turn = [(182, 0), (117, 0), (52, 0), (10, -10), (14, -14), (45, 0), (111, 0), (176, 0)]
  expect_no_doubt(network, Visit.resumes.trace(turn.map(((east, north)) => at(east, north))))
}

// Two quays that part at (0, 0) and meet again after `length`, where a dike goes on.
fn quays(length: Int, half_width: Int) -> List<Line> {
  banks = [-half_width, half_width].map(north => {
    two_way("Kade", [(0, 0), (20, north), (length - 20, north), (length, 0)])
  })

  banks + [two_way("", [(length, 0), (900, 0)]), two_way("", [(0, 3000), (300, 3000)])]
}

type HalfWidth = Int where 2 <= it <= 20

test "a trace midway between two quays is marked, right up to the crossing where they part" (
  crossing: Crossing,
  half_width: HalfWidth,
  spacing: Spacing,
) {
  network = crossing.network_with(quays(600, half_width))
  for visit in Visit.all {
    stretches = stretches_of(network, visit.trace([at(0, 0)] + eastward(60, spacing)))
    on_a_quay = stretches.filter(stretch => network.name_of(stretch.lane.path) == "Kade")
    expect Set.of(on_a_quay.map(stretch => stretch.doubt)).keys() == [:rival]
  }
}

test "two quays from a crossroads are marked though no point lies between them" {
  network = network_of([two_way("", [(0, -300), (0, 0), (0, 300)])] + quays(80, 10))
  expect marked(network, [0, 150, 300].map(east => at(east, 0))) == "rival 155, sure 150"
}

test "a ride that ends between the arms of a fork is marked" {
  arms = [-60, 60].map(north => one_way("", [(300, 0), (600, north)]))
  fork = network_of([two_way("", [(0, 0), (300, 0)])] + arms)
  expect marked(fork, [20, 120, 220, 320].map(east => at(east, 0))) == "sure 200, rival 100"

  // Up to 15 m into the fork counts as at the crossing.
  expect marked(fork, [16, 116, 216, 316].map(east => at(east, 0))) == "sure 200, rival 100"
  expect marked(fork, [14, 114, 214, 314].map(east => at(east, 0))) == "sure 300"
}

test "a path beside the last 25 m of a ride is marked, but not one that turns away there" {
  dike = one_way("", [(0, 0), (300, 0), (600, 0)])
  beside = one_way("", [(300, 0), (305, 7), (600, 7)])
  away = one_way("", [(300, 0), (560, 150)])
  trace = [25, 125, 225, 325].map(east => at(east, 0))
  expect marked(network_of([dike, beside]), trace) == "sure 200, rival 100"
  expect marked(network_of([dike, away]), trace) == "sure 300"
}

test "a bank that runs beside the ride where it resumes is marked" {
  banks = network_of([two_way("", [(0, 0), (460, 0)]), two_way("", [(200, 20), (900, 20)])])
  trace =
    [0, 100, 200, 300].map(east => at(east, 8)) + [400, 500, 600, 700].map(east => at(east, 12))
  expect stretches_of(banks, trace).last_items(3).map(stretch => stretch.doubt)
    == [:rival, none, none]
}

test "a very short ride between two banks is marked" {
  expect marked(canal(), [at(300, 15), at(310, 15)]) == "rival 10"
}

test "a short path that leaves the ride and rejoins it is marked" {
  island = network_of([
    one_way("", [(0, 0), (185, 0), (215, 0), (400, 0)]),
    one_way("", [(185, 0), (200, 18), (215, 0)]),
  ])

  trace = [0, 100, 200, 300, 400].map(east => at(east, -5))
  expect marked(island, trace) == "sure 100, rival 200, sure 100"
}

test "the ride up to a fork isn't doubtful for a point just inside it, but where its arms rejoin is" {
  network = network_of([two_way("", [(-300, 0), (0, 0)])] + quays(300, 10))
  trace = [-90, 10, 100, 200, 300, 400, 500].map(east => at(east, 0))
  expect marked(network, trace) == "sure 90, rival 405, sure 100"
}

// A road that's broken by a block, with a way round it on either side.
fn block(width: Int, height: Int) -> Network {
  network_of([
    two_way("", [(-300, 0), (0, 0)]),
    two_way("Om", [(0, 0), (0, height), (width, height)]),
    two_way("Om", [(0, 0), (width, 0), (width, height)]),
    two_way("", [(width, height), (600, height)]),
  ])
}

test "two ways round a block are marked, unless a point tells them apart" {
  before = [-150, -50].map(east => at(east, 0))
  after = [130, 230].map(east => at(east, 80))
  expect marked(block(80, 80), before + after) == "sure 100, rival 260, sure 100"
  expect marked(block(80, 80), before + [at(80, 0)] + after) == "sure 460"
}

type Side = Int where 40 <= it <= 150

test "a way round a block is always doubtful if no point was recorded on it" (
  width: Side,
  height: Side,
  short_by: Beyond,
  beyond: Beyond,
) {
  network = block(width, height)
  trace = trace_through([(-300, 0), (-short_by, 0)])
    + trace_through([(width + beyond, height), (600, height)])
  around =
    stretches_of(network, trace).filter(stretch => network.name_of(stretch.lane.path) == "Om")
  expect around.size > 0 and around.all(stretch => stretch.doubt is not none)
}

type CanalWidth = Int where 11 <= it <= 149
type PointSpacing = Int where 30 <= it <= 150
type ThrownCount = Int where 1 <= it <= 3

test "a few points never take a ride over two bridges without a mark" (
  width: CanalWidth,
  spacing: PointSpacing,
  thrown: ThrownCount,
  tenths: Tenths,
) {
  inset = spacing * tenths / 11
  bridges = [inset, (thrown + 1) * spacing - inset]
  banks = two_banks(width, [-900, bridges[0], bridges[1], 1500])
  network = network_of(banks + bridges_at(width, bridges))
  eastbound = List.filled_by(15, step => {
    at((step - 5) * spacing, if 5 < step <= 5 + thrown { width } else { 0 })
  })

  for trace in [eastbound, eastbound.reversed()] {
    [:run(run)] = ride_of(network, trace).sections else continue
    expect run.stretches.all(stretch => {
      stretch.doubt is not none or network.name_of(stretch.lane.path) == "Zuid"
    })
  }
}

// A way round a block that's 100 m wide, from a dike that may only be open against the ride.
fn loop_road(depth: Int, is_against: Bool = false) -> Network {
  network_of([
    two_way("", [(0, 0), (400, 0)]),
    Line { ..two_way("", [(500, 0), (400, 0)]), is_one_way: is_against },
    two_way("", [(400, 0), (400, depth), (500, depth), (500, 0)]),
    two_way("", [(500, 0), (900, 0)]),
  ])
}

// A ride along that dike, with points at each of `easts` that are so far north of it.
fn round_by(easts: [Int], north: Int) -> List<Point> {
  trace_through([(0, 0), (400, 0)])
    + easts.map(east => at(east, north))
    + trace_through([(500, 0), (900, 0)])
}

test "a detour is marked if it has at most three points, all within 150 m of a legal way" {
  three = [400, 450, 500]
  expect marked(loop_road(60), round_by([450], 60)) == "sure 400, rival 220, sure 400"
  expect marked(loop_road(60), round_by(three, 60)) == "sure 400, rival 220, sure 400"
  expect marked(loop_road(60), round_by([400, 433, 467, 500], 60)) == "sure 1020"
  expect marked(loop_road(149), round_by(three, 149)) == "sure 400, rival 398, sure 400"
  expect marked(loop_road(149), round_by(three, 151)) == "sure 1198"
  expect marked(loop_road(60, is_against: true), round_by(three, 60)) == "sure 1020"
}

test "a detour is at least 20 m longer" {
  expect marked(loop_road(11), round_by([420, 450, 480], 32)) == "sure 400, rival 122, sure 400"
  expect marked(loop_road(9), round_by([420, 450, 480], 32)) == "sure 918"
}

test "a detour keeps the marks that it has, and a stray isn't one of its points" {
  var trace = round_by([400, 450, 500], 60)
  trace.insert(15, at(425, 140))
  expect marked(loop_road(60), trace) == "sure 400, rival 60, stray_points 50, rival 110, sure 400"
}

test "a lap, or a ride that turns back, is no detour" {
  lap = [at(400, 60), at(500, 60)] + trace_through([(500, 0), (0, 0)], 100)
  expect marked(loop_road(60), trace_through([(0, 0), (400, 0)]) + lap) == "sure 1120"

  spur = network_of([
    two_way("", [(0, 0), (400, 0), (500, 0), (900, 0)]),
    two_way("", [(400, 0), (450, 60), (500, 0)]),
    two_way("", [(450, 60), (450, 300)]),
  ])

  var trace = round_by([450, 450, 450], 110)
  trace[15] = at(450, 145)
  expect marked(spur, trace) == "sure 1126"
}

test "a bank is never printed as certain where the other fits almost as well" (seed: u32) {
  drawn = Canal(seed)
  network = drawn.network()
  stretches = stretches_of(network, drawn.trace())

  // Close to midway, the match may take the other bank or a bridge, which the sums don't cover.
  if stretches.any(stretch => network.name_of(stretch.lane.path) != "Zuid") { return }
  var ridden = 0
  for stretch in stretches {
    middle = (ridden + stretch.length() / 2) / meter
    if stretch.length() > 2 * meter and drawn.is_doubtful(middle, slack: 1) {
      expect stretch.doubt is not none
    }

    ridden += stretch.length()
  }
}
