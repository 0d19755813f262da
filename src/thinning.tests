import ./sketch { at }

test "points that are close together are thinned, but the ends are kept" {
  trace = List.filled_by(8, step => at(10 * step, 0))
  expect thinned(trace) == [at(0, 0), at(30, 0), at(60, 0), at(70, 0)]
  expect thinned([at(0, 0)]) == [at(0, 0)]
  expect thinned([0, 24, 26, 90].map(east => at(east, 0))) == [at(0, 0), at(26, 0), at(90, 0)]
}
