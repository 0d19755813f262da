import ./geo { Point, meter }
import ./network { Line }
import ./sketch {
  at, canal, in_meters, meters_of, network_of, one_way, ride_of, trace_through, two_way,
}

// Each gap's ends, and the meters and the mark of each part of a run.
fn summary(ride: Ride) -> List<Text> {
  ride.sections.flat_map(section => match section {
    :gap(gap) => ["{gap.trace[0].text()} to {gap.trace[gap.trace.size - 1].text()}"]
    :run(run) => run.stretches
      .chunks_by(stretch => stretch.doubt)
      .map(part => { "{meters_of(part)} {part[0].doubt?.name else "sure"}" })
  })
}

fn reversed(network: Network, ride: Ride) -> Ride {
  of_trimmed(network, Trimmed { ride, left_out: [] }).ride
}

test "the pieces come in the other order, with the same marks and the same gap between them" {
  trace = trace_through([(0, 0), (60, 0)])
    + trace_through([(300, 0), (420, 0), (420, -300), (600, -300), (600, 0), (900, 0)], 60)
  ride = ride_of(canal(), trace)
  (left, rejoined) = (at(420, 0).text(), at(600, 0).text())
  expect summary(ride)
    == ["60 sure", "240 no_signal", "120 sure", "{left} to {rejoined}", "300 sure"]
  expect summary(reversed(canal(), ride))
    == ["300 sure", "{rejoined} to {left}", "120 sure", "240 no_signal", "60 sure"]
  expect reversed(canal(), reversed(canal(), ride)).sections == ride.sections
}

test "a ride that's never on the map is still one gap" {
  ride = ride_of(canal(), trace_through([(0, 900), (300, 900)]))
  expect summary(reversed(canal(), ride)) == ["{at(300, 900).text()} to {at(0, 900).text()}"]
}

// Where each part that has no way back begins, and how long it is.
fn refused_parts(lines: [Line], trace: [Point]) -> List<(Int, Int)> {
  map = network_of(lines)
  _ = reversed(map, ride_of(map, trace)) catch NoWayBack { parts } {
    return parts.map(part => { (in_meters(part.begins), meters_of(part.stretches)) })
  }

  []
}

test "every one-way part of the ride is reported, and no other" {
  lines = [
    two_way("Dijk", [(0, 0), (300, 0)]),
    one_way("Steeg", [(300, 0), (390, 0)]),
    one_way("Straat", [(390, 0), (600, 0)]),
    one_way("Kade", [(900, 0), (1200, 0)]),
    two_way("Weg", [(1200, 0), (1500, 0)]),
  ]

  expect refused_parts(lines, trace_through([(0, 0), (1500, 0)], 60)) == [(300, 300), (600, 300)]
  expect refused_parts(lines, trace_through([(0, 0), (316, 0)])) == [(300, 16)]
  expect refused_parts(lines, trace_through([(0, 0), (314, 0)])) == []
  expect refused_parts(lines, trace_through([(0, 0), (300, 0)])) == []
  expect refused_parts(lines, trace_through([(1200, 0), (1500, 0)])) == []
}

test "a one-way path that only runs beside mine is no way back" {
  lines = [
    one_way("Heen", [(0, 0), (150, -3), (300, 0)]),
    one_way("Terug", [(300, 0), (150, 3), (0, 0)]),
  ]
  expect refused_parts(lines, trace_through([(0, 0), (150, -3), (300, 0)])) == [(0, 300)]
}

test "the list keeps its rows, and counts from the new start without the gaps" {
  dike = network_of([two_way("Dijk", [(-300, 0), (1500, 0)])])
  trace = trace_through([(0, 0), (-120, 0), (600, 0), (420, 0), (720, 0)])
    + trace_through([(720, 60), (720, 300), (960, 300), (960, 60)], 60)
    + trace_through([(960, 0), (1500, 0), (1380, 0)])
  trimmed = Trimmed(dike, ride_of(dike, trace), 500 * meter)
  rows = of_trimmed(dike, trimmed).left_out
  expect trimmed.left_out.map(row => in_meters(row.at)) == [0, 420, 1140]
  expect rows.map(row => in_meters(row.at)) == [1140, 720, 0]
  expect rows.map(row => row.part) == trimmed.left_out.map(row => row.part)
}

// Two dikes with a ferry between them, and a one-way street at each end of each.
fn dikes() -> List<Line> {
  [0, 900].flat_map(west => [
    one_way("Inrit", [(west, 300), (west, 0)]),
    two_way("Dijk", [(west, 0), (west + 300, 0)]),
    one_way("Uitrit", [(west + 300, 0), (west + 300, 300)]),
  ])
}

// A ride along one of them, from so far up its first street to so far up the other.
fn along_dike(west: Int, first: Int, last: Int) -> List<Point> {
  [at(west - 6, first)] + trace_through([(west + 30, 0), (west + 270, 0)]) + [at(west + 306, last)]
}

test "each piece loses its one-way ends, and the gap between them stays" {
  map = network_of(dikes())
  ride = ride_of(map, along_dike(0, 8, 10) + along_dike(900, 12, 14))
  (left, rejoined) = (at(306, 10).text(), at(894, 12).text())
  expect summary(ride) == ["318 sure", "{left} to {rejoined}", "326 sure"]
  expect summary(reversed(map, ride)) == ["300 sure", "{rejoined} to {left}", "300 sure"]
}

test "a refusal doesn't list a one-way end, but counts it as my card does" {
  expect refused_parts(dikes(), along_dike(0, 8, 10) + along_dike(900, 40, 14)) == [(318, 40)]
}

test "a one-way end stays if it has a way back" {
  map = network_of(dikes() + [one_way("Terug", [(0, 0), (0, 300)])])
  expect summary(reversed(map, ride_of(map, along_dike(0, 8, 10)))) == ["308 sure"]
}

test "a short one-way path that Via names is still refused" {
  expect refused_parts(dikes(), [at(0, 100), at(0, 90)]) == [(0, 10)]

  whole = [one_way("Sluis", [(0, 0), (10, 0)]), two_way("Dijk", [(10, 0), (300, 0)])]
  expect refused_parts(whole, trace_through([(0, 0), (300, 0)])) == [(0, 10)]

  // Here it's all of the first leg.
  short = network_of(
    [one_way("Inrit", [(0, 16), (0, 0)]), two_way("Dijk", [(0, 0), (300, 0)])],
    [("1", 0, 16), ("2", 0, 0)],
  )

  expect reversed(short, ride_of(short, along_dike(0, 12, 0))) fails NoWayBack { .. }
}

test "the list doesn't count the one-way ends" {
  map = network_of(dikes())
  trace = [at(-6, 8)]
    + trace_through([(30, 0), (240, 0), (90, 0), (270, 0)])
    + [at(306, 10)]
    + along_dike(900, 12, 14)
  trimmed = Trimmed(map, ride_of(map, trace), 500 * meter)
  expect trimmed.left_out.map(row => in_meters(row.at)) == [98]
  expect of_trimmed(map, trimmed).left_out.map(row => in_meters(row.at)) == [510]
}
