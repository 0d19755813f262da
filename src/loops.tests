import ./lanes { Path, Position }
import ./sketch { at }

// These paths are a few centimeters long, so that a model can try every place on them.
fn path(id: Size, first: Int, last: Int, length: Int, is_one_way: Bool = false) -> Path {
  Path { id, first: at(first, 0), last: at(last, 0), length, is_one_way }
}

fn run_along(stretches: [Stretch]) -> Run {
  var run = Run(stretches[0].start())
  for stretch in stretches { run.ride(stretch) }
  run
}

// From one distance along the path to another, in either direction.
fn between(on: Path, from: Int, to: Int) -> Stretch {
  lane = on.lanes()[if from < to { 0 } else { 1 }]
  Stretch {
    lane,
    from: lane.position_at(from).offset,
    to: lane.position_at(to).offset,
    doubt: none,
  }
}

// Where each loop that goes begins, and how long it is.
fn summary(stretches: [Stretch], limit: Int) -> List<(Int, Int)> {
  loops = leave_out(run_along(stretches), limit, least_left: 100).loops
  loops.map(gone => (gone.begins, gone.stretches.sum(stretch => stretch.length())))
}

fn to_and_fro(turns: List<Int>, limit: Int) -> List<(Int, Int)> {
  dike = path(0, 0, 1, 1000)
  summary(List.filled_by(turns.size - 1, leg => between(dike, turns[leg], turns[leg + 1])), limit)
}

test to_and_fro {
  [0, 600, 420, 900], 360           => [(420, 360)]
  [0, 600, 420, 900], 359           => []

  // A longer side trip keeps its tip.
  [0, 1000, 0], 500                 => []

  // It may lose its tip if the guide rides to and fro there.
  [0, 1000, 880, 970, 0], 500       => [(880, 240)]

  // Nobody turns back at the start or the finish.
  [300, 180, 900], 500              => [(0, 240)]
  [0, 900, 780], 500                => [(780, 240)]

  // The longest goes, with the loops inside it. If it's too long, they go one by one.
  [0, 500, 400, 550, 400, 900], 500 => [(400, 500)]
  [0, 500, 400, 550, 400, 900], 499 => [(400, 200), (600, 300)]

  // Enough has to be left, after the loops that have gone.
  [0, 300, 100], 500                => [(100, 400)]
  [0, 300, 99], 500                 => []
  [200, 0, 400, 299], 500           => [(0, 400)]
}

test "a turning circle at the tip of a side trip only loses its extra laps" {
  (lane, circle) = (path(0, 0, 1, 1000), path(1, 1, 1, 80))
  (there, lap, back) = (between(lane, 0, 1000), between(circle, 0, 80), between(lane, 1000, 0))
  expect summary([there, lap, back], 500) == []
  expect summary([there, lap, lap, lap, back], 500) == [(1000, 160)]
}

test "a side trip that comes back by a separate path may lose its tip, where the two meet" {
  paths = [(0, 1, 1000), (1, 2, 100), (2, 1, 100), (1, 0, 1000)]
  trip = List.filled_by(paths.size, id => {
    (first, last, length) = paths[id]
    between(path(id, first, last, length, is_one_way: true), 0, length)
  })

  expect summary(trip, 500) == [(1000, 200)]
}

test "a lap that begins at a turn goes from a centimeter further on" {
  (lane, ring) = (path(0, 0, 1, 1000), path(1, 1, 1, 400))
  there = [between(lane, 0, 1000), between(ring, 0, 300)]
  back = [between(ring, 300, 0), between(ring, 400, 0), between(lane, 1000, 0)]
  expect summary(there[..] + back, 500) == [(1301, 400)]
}

type Node = Int where 0 <= it < 3
type Length = Int where 1 <= it <= 6
type Limit = Int where 1 <= it <= 40
type LeastLeft = Int where 1 <= it <= 12
data Drawn { first: Node, last: Node, length: Length, is_one_way: Bool }
data Move { length: Length, turns_around: Bool, exit: u8, doubt: runs.Doubt? }
data Walk { drawn: [Drawn; 4], start: Length, moves: List<Move> } where moves.size <= 40

fn Walk.run(self) -> Run {
  lanes = List
    .filled_by(4, id => {
      Drawn { first, last, length, is_one_way } = @drawn[id]
      path(id, first, last, length, is_one_way)
    })
    .flat_map(drawn => drawn.lanes())

  var here = Position { lane: lanes[0], offset: @start % lanes[0].path.length }
  var run = Run(here.place())
  for move in @moves {
    if here.offset == here.lane.path.length {
      exits = lanes.filter(lane => lane.start() == here.lane.end())
      if exits.is_empty() { break }
      here = Position { lane: exits[Int(move.exit) % exits.size], offset: 0 }
    } else if move.turns_around and here.offset > 0 {
      here = here.turned_around() else here
    }

    to = min(here.offset + move.length, here.lane.path.length)
    run.ride(Stretch { lane: here.lane, from: here.offset, to, doubt: move.doubt })
    here.offset = to
  }

  run
}

fn centimeters(stretches: [Stretch]) -> List<Stretch> {
  stretches.flat_map(stretch => List.filled_by(stretch.length(), step => {
    Stretch { ..stretch, from: stretch.from + step, to: stretch.from + step + 1 }
  }))
}

// The rules as README.md gives them, tried from every place to every later one.
fn plainly(steps: [Stretch], limit: Int, least_left: Int) -> (List<Stretch>, List<Loop>) {
  var kept = List<Stretch>(), loops = List<Loop>(), begins = 0
  while begins < steps.size {
    var longest: Int? = none
    for ends in begins + 1..=steps.size {
      is_turn = kept.last() is some(before)
        and steps.get(ends) is some(after)
        and before.lane.path == after.lane.path
        and before.lane != after.lane
      may_go =
        ends - begins <= limit and not is_turn and kept.size + steps.size - ends >= least_left
      if steps[begins].start() == steps[ends - 1].end() and may_go { longest = ends }
    }

    if longest is some(ends) {
      loops.push(Loop { begins, stretches: steps[begins..ends] })
      begins = ends
    } else {
      kept.push(steps[begins])
      begins += 1
    }
  }

  (kept, loops)
}

test "the loops that go are those found by trying every centimeter" (
  walk: Walk,
  limit: Limit,
  least_left: LeastLeft,
) {
  Shortened { run, loops } = leave_out(walk.run(), limit, least_left)
  found = loops.map(gone => Loop { ..gone, stretches: centimeters(gone.stretches) })
  expect (centimeters(run.stretches), found)
    == plainly(centimeters(walk.run().stretches), limit, least_left)
}
