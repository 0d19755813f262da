// The marks for a trace that doesn't follow the only path there is.
import server/scenarios
import ../sketch { at, map_of, trace_through, two_way }
import ./command { expect_output }

test "a stray point and a far one each get their own mark" with scenarios {
  map = map_of([two_way("Dijk", [(0, 0), (900, 0)])], [("01", 0, 0), ("02", 900, 0)])
  points = trace_through([(0, 0), (300, 0)])
    + [at(330, -120)]
    + trace_through([(360, 0), (600, 0)])
    + [at(660, -30)]
    + trace_through([(720, 0), (900, 0)])
  output = """
    Junctions: 01 - 02

    From   To    km  Via
    01     02  0.90  Dijk
                     ? km 0.30 to 0.36: stray points were left out
                     ? km 0.60 to 0.72: the trace is far from the path
    Total      0.90

    Match         Points on a path  Mean offset  Gaps    km  Cost
    nearest path          28 of 29        1.1 m     1  0.84  36.7
    most likely           28 of 29        1.1 m     0  0.90  18.2
    """
  expect_output(map, points, output)
}

test "a route that's much longer than the trace is marked" with scenarios {
  dike = two_way("Dijk", [(0, 0), (340, 0), (340, 70), (380, 70), (380, 0), (900, 0)])
  points = trace_through([(0, 0), (300, 0)]) + trace_through([(420, 0), (900, 0)])
  output = """
    Junctions: 01 - 02

    From   To    km  Via
    01     02  1.04  Dijk
                     ? km 0.30 to 0.56: the route is much longer than the trace
    Total      1.04

    Match         Points on a path  Mean offset  Gaps    km  Cost
    nearest path          28 of 28        0.0 m     0  1.04   8.2
    most likely           28 of 28        0.0 m     0  1.04   8.2
    """
  expect_output(map_of([dike], [("01", 0, 0), ("02", 900, 0)]), points, output)
}
