import ./sketch { at, trace_through }

test "points that are close together are thinned, but the ends are kept" {
  trace = List.filled_by(8, step => at(10 * step, 0))
  expect thinned(trace) == [at(0, 0), at(30, 0), at(60, 0), at(70, 0)]
  expect thinned([at(0, 0)]) == [at(0, 0)]
  expect thinned([0, 24, 26, 90].map(east => at(east, 0))) == [at(0, 0), at(26, 0), at(90, 0)]
}

test "five swings in one place are a stop, but four may be a ramp" {
  swings = [-90, 20, -20, 20, -20].map(east => at(east, 0))
  expect thinned(swings + [at(90, 0)]) == swings + [at(90, 0)]
  [_, center, _] = thinned(swings + [at(20, 0), at(-90, 0)]) else panic("the stop is one point")
  expect center.distance_to(at(4, 0)) < meter
}

test "a stop doesn't swallow a trip away from it" {
  stop = List.filled_by(10, step => at(30 * (step % 2), 0))
  trip = trace_through([(0, 0), (0, 90), (0, 0)], meters: 5)
  expect thinned(stop + trip + stop).has(at(0, 90))
}

fn stop_at(east: Int) -> List<Point> {
  List.filled_by(20, step => at(east + [0, 0, 14, -14][step % 4], [14, -14, 0, 0][step % 4]))
}

test "a turn near a stop keeps its tip, on the right side of the stop" {
  (there, back) = (trace_through([(0, 0), (150, 0)]), trace_through([(150, 0), (0, 0)]))
  (stop, tip) = (stop_at(180), at(225, 0))
  both = [at(180, 0), tip]
  expect thinned(there + [tip] + stop + back).filter(point => both.has(point)) == both.reversed()
  expect thinned(there + stop + [tip] + back).filter(point => both.has(point)) == both[..]

  // One point that's thrown in the midst of a stop is no turn.
  expect not thinned(there + stop + [tip] + stop + back).has(tip)
}

test "a point of a stop that has no swing isn't taken for the tip of a turn" {
  stop = List.filled_by(20, step => at([51, 60][step % 2], [9, 0][step % 2]))
  trace = [at(0, 0), at(30, 0), at(75, 3)] + stop + [100, 74, 30, 0].map(east => at(east, 0))
  expect thinned(trace).has(at(100, 0))
}
