import ./canals { Canal }
import ./network { Line }
import ./samples { of_trace }
import ./sketch { at, meters_of, network_of, one_way, ride_of, trace_through, two_banks, two_way }

// The doubtful parts of the ride that an exact trace gives, in meters from its start, if each of
// its points had been recorded at the one in `recorded`.
fn doubtful(network: Network, exact: [Point], recorded: [Point]) -> List<(Int, Int)> {
  [:run(run)] = ride_of(network, exact).sections else panic("the ride has no gap")
  stretches = run.stretches
  var anchors: List<Anchor> = [Anchor { point: recorded[0], at: 0 }]
  for index, stretch in stretches {
    last = Segment(network, Position { lane: stretch.lane, offset: stretch.to - 1 })
    if last.point_at(stretch.to).distance_to(exact[anchors.size]) < meter / 4 {
      anchors.push(Anchor { point: recorded[anchors.size], at: index + 1 })
    }
  }

  found = along(network, stretches, anchors, of_trace(network, recorded))
  found.map(range => (meters_of(stretches[..range.from]), meters_of(stretches[..range.to])))
}

fn expect_as_by_hand(canal: Canal) {
  exact = List.filled_by(canal.norths.size, step => at(30 * step, 0))
  parts = doubtful(canal.network(), exact, canal.trace())

  // The slack is for a sum that's just at the limit, where a centimeter's rounding decides.
  for east in 7..30 * (exact.size - 1) by 15 {
    is_marked = parts.any(((from, to)) => from <= east < to)
    if canal.is_doubtful(east, slack: 1) { expect is_marked }
    if is_marked { expect canal.is_doubtful(east, slack: -1) }
  }
}

test "the doubtful parts of a canal are those that trying every two bridges finds" (seed: u32) {
  expect_as_by_hand(Canal(seed))
}

test "a point is measured to a bridge, though that's almost 50 m long" {
  norths: List<Int> = [0, 20, 20, 21, 21, 20, 0]
  expect_as_by_hand(Canal { width: 48, traffic: :eastward, bridges: [15, 165], drawn: 20, norths })
}

// A straight dike, and another way beside it. The ride turns at each of `turns`, and its points
// are so far north of the dike.
fn beside_dike(other: [Line], turns: [Int], north: Int) -> List<(Int, Int)> {
  dike = two_way("Dijk", [-600, 0, 96, 104, 600, 1200].map(east => (east, 0)))
  traces = [0, north].map(aside => trace_through(turns.map(east => (east, aside))))
  doubtful(network_of([dike] + other), traces[0], traces[1])
}

// It parts from the dike at 0, and meets it again at `length`.
fn bank(length: Int, width: Int) -> Line {
  two_way("Kade", [(0, 0), (0, width), (length, width), (length, 0)])
}

test "the other way has to be within 50 m for 100 m, and under 4 m further from the points" {
  expect beside_dike([bank(104, 20)], [-315, 705], 10) == [(315, 419)]
  expect beside_dike([bank(96, 20)], [-315, 705], 10) == []
  expect beside_dike([bank(600, 49)], [-315, 705], 24) == [(315, 915)]
  expect beside_dike([bank(600, 51)], [-315, 705], 25) == []
  expect beside_dike([bank(600, 13)], [-315, 705], 5) == [(315, 915)]
  expect beside_dike([bank(600, 15)], [-315, 705], 5) == []
}

test "a way that strays over 50 m from the ride isn't beside it, even between two points" {
  for (tip, parts) in [(49, 1), (51, 0)] {
    corners = [(0, 0), (0, 20), (295, 20), (300, tip), (305, 20), (600, 20), (600, 0)]
    expect beside_dike([two_way("Kade", corners)], [-315, 705], 10).size == parts
  }
}

test "two short ways in a row aren't one long one" {
  first = two_way("Kade", [(0, 0), (0, 10), (90, 10), (96, 0)])
  second = two_way("Kade", [(0, 0), (-6, 10), (-90, 10), (-90, 0)])
  dike = two_way("Dijk", [-600, -90, 0, 96, 600].map(east => (east, 0)))
  traces = [0, 5].map(north => trace_through([(-315, north), (315, north)]))
  expect doubtful(network_of([dike, first, second]), traces[0], traces[1]) == []
}

test "the mark goes from where they part or the piece starts, to where they meet or it ends" {
  expect beside_dike([bank(600, 20)], [-15, 615], 10) == [(15, 615)]
  expect beside_dike([bank(600, 20)], [15, 585], 10) == [(0, 570)]
  expect beside_dike([bank(600, 20)], [705, 285], 10) == [(105, 420)]
  expect beside_dike([bank(600, 20)], [285, -315], 10) == [(0, 285)]
}

test "a way that doesn't meet the ride only counts if it's beside both of its ends" {
  towpath = two_way("Jaagpad", [(0, 20), (600, 20)])
  expect beside_dike([towpath], [15, 585], 10) == [(0, 570)]
  expect beside_dike([towpath], [-105, 585], 10) == []
  expect beside_dike([towpath], [15, 705], 10) == []
}

test "the other way turns back where the ride does, unless it's one-way" {
  expect beside_dike([bank(600, 20)], [-105, 405, -105], 10) == [(105, 915)]
  expect beside_dike([Line { ..bank(600, 20), is_one_way: true }], [-105, 405, -105], 10) == []
  expect beside_dike([one_way("Kade", [(600, 20), (0, 20)])], [105, 225], 10) == []
}

test "on a ride out by one bank and back by the other, each is another way beside the other" {
  var lines: List<Line> = [two_way("Brug", [(600, 0), (600, 30)])]
  drawn = each(600, 20)
  for west in 0..600 by drawn {
    for north in [0, 30] {
      lines.push(two_way("Kade", [(west, north), (west + drawn, north)]))
    }
  }

  network = network_of(lines)
  traces = [0, 14].map(inset => {
    trace_through([(0, inset), (570, inset)])
      + [at(600, 0), at(600, 30)]
      + trace_through([(570, 30 - inset), (0, 30 - inset)])
  })

  expect doubtful(network, traces[0], traces[1]) == [(0, 1230)]
}

test "one point that's over 50 m from the other bank doesn't hide it" {
  network = network_of(two_banks(46, [0, 900]))
  var trace = trace_through([(0, 23), (900, 23)])
  thrown = each(0, 15, 30)
  trace[thrown] = at(30 * thrown, -6)
  expect doubtful(network, trace_through([(0, 0), (900, 0)]), trace) == [(0, 900)]
}
