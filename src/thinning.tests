import ./sketch { at, trace_through }

test "points that are close together are thinned, but the ends are kept" {
  trace = List.filled_by(8, step => at(10 * step, 0))
  expect thinned(trace) == [at(0, 0), at(30, 0), at(60, 0), at(70, 0)]
  expect thinned([at(0, 0)]) == [at(0, 0)]
  expect thinned([0, 24, 26, 90].map(east => at(east, 0))) == [at(0, 0), at(26, 0), at(90, 0)]
}

test "five swings in one place are a stop, but four may be a ramp" {
  swings = [-90, 20, -20, 20, -20].map(east => at(east, 0))
  expect thinned(swings + [at(90, 0)]) == swings + [at(90, 0)]
  [_, center, _] = thinned(swings + [at(20, 0), at(-90, 0)]) else panic("the stop is one point")
  expect center.distance_to(at(4, 0)) < meter
}

test "a stop doesn't swallow a trip away from it" {
  stop = List.filled_by(10, step => at(30 * (step % 2), 0))
  trip = trace_through([(0, 0), (0, 90), (0, 0)], meters: 5)
  expect thinned(stop + trip + stop).has(at(0, 90))
}
