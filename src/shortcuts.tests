import ./lanes { Lane, Place }
import ./network { Line }
import ./runs { Stretch }
import ./sketch { Grid, at, in_meters, network_of, one_way, ride_of, trace_through, two_way }

fn run_on(lane: Lane, from: Centimeters, to: Centimeters) -> Run {
  stretch = Stretch { lane, from, to, doubt: none }
  var run = Run(stretch.start())
  run.ride(stretch)
  run
}

// The length of the way, for a ride that breaks off 300 m along a road.
fn way_to(resumes: Centimeters, is_one_way: Bool) -> Centimeters? {
  road = network_of([Line { ..two_way("Dijk", [(0, 0), (900, 0)]), is_one_way }])
  lane = road.shapes[0].path.lanes()[0]
  way_between(road, run_on(lane, 0, 300_00), run_on(lane, resumes, 800_00))?.length()
}

test way_to {
  300_00, true  => 0
  400_00, true  => 100_00
  400_01, true  => none
  299_99, true  => none
  200_00, false => 100_00
  199_99, false => none
}

test "a way back along a one-way street goes round the block, and is marked" {
  block = network_of([
    one_way("A", [(0, 0), (20, 0)]),
    two_way("B", [(20, 0), (20, 20), (0, 20), (0, 0)]),
  ])

  lane = block.shapes[0].path.lanes()[0]
  way = way_between(block, run_on(lane, 0, 15_00), run_on(lane, 10_00, 19_00))
    else panic("it's 75 m")
  expect way.stretches.map(stretch => in_meters(stretch.length())) == [5, 60, 10]
  expect way.stretches.all(stretch => stretch.doubt == :left_the_path)
}

test "of two ways that tie, guests take the one that's straight ahead" {
  ring = network_of([two_way("Ring", [(0, 0), (20, 20), (0, 40), (-20, 20), (0, 0)])])
  lane = ring.shapes[0].path.lanes()[each(0, 1)]
  opposite = 5_00 + lane.path.length / 2
  way = way_between(ring, run_on(lane, 0, 5_00), run_on(lane, opposite, lane.path.length))
    else panic("it's 57 m either way")
  expect way.stretches == [Stretch { lane, from: 5_00, to: opposite, doubt: :left_the_path }]
}

test "a gap closes if it's at most the limit, and never at either end of the ride" {
  dike = network_of([two_way("Dijk", [(0, 0), (900, 0)])])
  corners = [(0, 300), (0, 0), (300, 0), (300, 120), (300, 0), (900, 0), (900, 300)]
  ride = ride_of(dike, trace_through(corners, meters: 60))
  [:gap(first), :run(before), :gap(gap), :run(_), :gap(last)] =
    ride.sections else panic("the ride has three gaps")
  expect close_gaps(dike, ride, gap.length() - 1) == Joined { ride, closed: [] }

  joined = close_gaps(dike, ride, each(gap.length(), 10_000 * meter))
  expect joined.closed == [ClosedGap { begins: before.length(), gap }]
  [start, :run(run), finish] = joined.ride.sections else panic("two gaps stay")
  expect start == :gap(first) and in_meters(run.length()) == 900 and finish == :gap(last)
}

// The distance to each place that's reached, by trying all of the steps until none helps.
fn plain_distances(from: Place, steps: [Stretch]) -> Map<Place, Int> {
  var distances = Map.of_pairs([(from, 0)])
  for _ in steps {
    for step in steps {
      through = (distances.get(step.start()) else continue) + step.length()
      distances[step.end()] = min(distances.get(step.end()) else through, through)
    }
  }

  distances
}

fn thirds(lane: Lane) -> List<Stretch> {
  length = lane.path.length
  cuts = [0, length / 3, length - length / 3, length]
  List.filled_by(3, third => Stretch { lane, from: cuts[third], to: cuts[third + 1], doubt: none })
}

test "the way across a gap is as short as a plain search's" (grid: Grid, choice: u8) {
  // The grid is shrunk, so that a way of 100 m can take several paths.
  network = network_of(grid.map(line => Line {
    name: none,
    points: [line.from, line.to].map(((column, row)) => at(25 * column, 25 * row)),
    is_one_way: line.is_one_way,
  }))

  steps = network.shapes.flat_map(shape => shape.path.lanes()).flat_map(thirds)
  if steps.is_empty() { return }
  runs = steps.map(step => run_on(step.lane, step.from, step.to))
  before = runs[Int(choice) % runs.size]
  distances = plain_distances(before.end, steps).filter((_, length) => length <= 100 * meter)
  for after in runs {
    expect way_between(network, before, after)?.length() == distances.get(after.start())
  }
}
