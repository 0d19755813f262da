import sim
import ./sketch { at, in_meters, network_of, two_way }

fn canal() -> Network {
  network_of([
    two_way("Zuid", [(0, 0), (100, 0), (400, 0)]),
    two_way("Noord", [(400, 30), (0, 30)]),
  ])
}

fn Spot.summary(self) -> (Int, Int) { (@path.id, in_meters(@along)) }

test "the Python module finds the paths near a point, and snaps to the closest" {
  [near, far] = of_trace(canal(), [at(250, 20), at(250, 90)]) else panic("two points")
  expect near.spots.map(spot => spot.summary()) == [(1, 150), (0, 250)]
  expect near.snapped?.summary() == (1, 150)
  expect near.snapped?.point == at(250, 30)
  expect far.spots.is_empty() and far.snapped is none
}

test "a spot's distance along its path counts every bend before it" {
  steps = network_of([two_way("", [(0, 0), (200, 0), (200, 200), (400, 200), (400, 400)])])
  expect of_trace(steps, [at(410, 350)])[0].spots.map(spot => spot.summary()) == [(0, 750)]
}

test "a place that isn't on the map is refused" {
  (path, segment, fraction) =
    each((2, 0, 0.5), (-1, 0, 0.5), (1, 1, 0.0), (0, -1, 0.5), (0, 0, 1.1))
  wrong = Nearby { candidates: [Candidate { path, segment, fraction }], snapped: none }
  OldMatcher.look_up.answer_next(:ok([wrong]))
  expect of_trace(canal(), [at(0, 0)]) fails WrongAnswer {}
}

test "a snap to something that isn't a candidate is refused" {
  wrong = Nearby { candidates: [], snapped: Candidate { path: 0, segment: 0, fraction: 0.5 } }
  OldMatcher.look_up.answer_next(:ok([wrong]))
  expect of_trace(canal(), [at(0, 0)]) fails WrongAnswer {}
}

test "a missing answer is refused" {
  OldMatcher.look_up.answer_next(:ok([]))
  expect of_trace(canal(), [at(0, 0)]) fails WrongAnswer {}
}

// A foreign call panics if Python raises an exception, dies, or returns a value of the wrong type.
type BrokenModule {}

BrokenModule is OldMatcher {
  fn look_up(self, _paths: [List<F64>], _points: [F64], _radius: F64) -> OldMatcher.look_up {
    panic("ValueError")
  }
}

test "a module that breaks has given no answer" with OldMatcher = BrokenModule {} {
  sim.allow_panics(1)
  expect of_trace(canal(), [at(0, 0)]) fails NoAnswer {}
}
