// Roads that only meet the ride are no reason for doubt, but two that leave together are.
import server/scenarios
import ../geo { Point }
import ../network { Line }
import ../sketch { at, map_of, one_way, trace_through, two_way }
import ./command { expect_output }

const dike_ends: List<(Str, Int, Int)> = [("01", 0, 0), ("02", 1000, 0)]

fn weg() -> Line { two_way("Weg", [(0, -500), (0, 0), (0, 500)]) }

fn crossroads() -> List<Line> { [weg(), two_way("Dijk", [(-500, 0), (0, 0), (1000, 0)])] }

fn along_the_dike() -> List<Point> { List.filled_by(11, step => at(100 * step, 0)) }

test "a ride that starts at a crossroads isn't doubtful" with scenarios {
  output = """
    Junctions: 01 - 02

    From   To    km  Via
    01     02  1.00  Dijk
    Total      1.00

    Match         Points on a path  Mean offset  Gaps    km  Cost
    nearest path          11 of 11        0.0 m     0  1.00   0.0
    most likely           11 of 11        0.0 m     0  1.00   0.0
    """
  expect_output(map_of(crossroads(), dike_ends), along_the_dike(), output)
}

test "a ride that leaves the crossroads by the other road isn't doubtful" with scenarios {
  points = List.filled_by(6, step => at(0, 100 * step))
  output = """
    Junctions: 01 - 03

    From   To    km  Via
    01     03  0.50  Weg
    Total      0.50

    Match         Points on a path  Mean offset  Gaps    km  Cost
    nearest path            6 of 6        0.0 m     0  0.50   0.0
    most likely             6 of 6        0.0 m     0  0.50   0.0
    """
  expect_output(map_of(crossroads(), dike_ends + [("03", 0, 500)]), points, output)
}

test "a ride that starts a few meters beside a crossroads isn't doubtful" with scenarios {
  var points = along_the_dike()
  points[0] = at(-2, 3)
  output = """
    Junctions: 01 - 02

    From   To    km  Via
    01     02  1.00  Dijk
    Total      1.00

    Match         Points on a path  Mean offset  Gaps    km  Cost
    nearest path          11 of 11        0.2 m     0  1.00   0.1
    most likely           11 of 11        0.3 m     0  1.00   0.0
    """
  expect_output(map_of(crossroads(), dike_ends), points, output)
}

test "a ride that ends where two one-way streets begin isn't doubtful" with scenarios {
  lines = [
    one_way("Kerkstraat", [(0, 0), (0, 500)]),
    one_way("Havenstraat", [(0, 0), (-500, 0)]),
    two_way("Dijk", [(0, 0), (1000, 0)]),
  ]

  output = """
    Junctions: 02 - 01

    From   To    km  Via
    02     01  1.00  Dijk
    Total      1.00

    Match         Points on a path  Mean offset  Gaps    km  Cost
    nearest path          11 of 11        0.0 m     0  1.00   0.0
    most likely           11 of 11        0.0 m     0  1.00   0.0
    """
  expect_output(map_of(lines, dike_ends), along_the_dike().reversed(), output)
}

test "a ride that resumes at a crossing after a gap isn't doubtful" with scenarios {
  lines = [weg(), two_way("Dijk", [(0, 0), (1000, 0)]), two_way("Veerweg", [(-1000, 0), (-400, 0)])]
  points = List.filled_by(21, step => at(100 * step - 1000, 0))
  output = """
    Junctions: 04 - GAP - 01 - 02

    From   To     km  Via
    04     gap  0.60  Veerweg
    GAP               no match for about 0.40 km, from 52.00000,4.99416 to 52.00000,5.00000
    01     02   1.00  Dijk
    Total       1.60  not counting gaps

    Match         Points on a path  Mean offset  Gaps    km  Cost
    nearest path          18 of 21        0.0 m     1  1.60  43.0
    most likely           18 of 21        0.0 m     1  1.60  43.0
    """
  expect_output(map_of(lines, dike_ends + [("04", -1000, 0)]), points, output)
}

test "an exact side trip from a crossing isn't doubtful" with scenarios {
  lines = [
    two_way("Dijk", [(0, 0), (300, 0)]),
    two_way("Weg", [(0, 0), (0, 300)]),
    two_way("Laan", [(0, 0), (-212, 212)]),
  ]

  there = trace_through([(300, 0), (50, 0)], 50)
  output = """
    Junctions: 02 - 01 - turn back - 01 - 02

    From       To           km  Via
    02         01         0.30  Dijk
    01         turn back  0.04  Weg
    turn back  01         0.04  Weg
    01         02         0.30  Dijk
    Total                 0.68

    Match         Points on a path  Mean offset  Gaps    km  Cost
    nearest path          13 of 13        0.0 m     0  0.68  19.5
    most likely           13 of 13        0.0 m     0  0.68  19.5
    """
  points = there + [at(0, 38)] + there.reversed()
  expect_output(map_of(lines, [("01", 0, 0), ("02", 300, 0)]), points, output)
}

test "a trace between two quays is doubtful there, and not at its start" with scenarios {
  lines = [
    weg(),
    two_way("Dijk", [(-500, 0), (0, 0), (330, 0)]),
    two_way("Zuidkade", [(330, 0), (370, -15), (630, -15), (670, 0)]),
    two_way("Noordkade", [(330, 0), (370, 15), (630, 15), (670, 0)]),
    two_way("Dijk", [(670, 0), (1000, 0)]),
  ]

  var points = along_the_dike()
  for step in 4..=6 { points[step] = points[step].toward(at(100 * step, -1), 0.5) }
  output = """
    Junctions: 01 - 02

    From   To    km  Via
    01     02  1.01  Dijk, Zuidkade, Dijk
                     ? km 0.30 to 0.71: another path fits almost as well
    Total      1.01

    Match         Points on a path  Mean offset  Gaps    km  Cost
    nearest path          11 of 11        4.0 m     0  1.01   3.5
    most likely           11 of 11        4.0 m     0  1.01   3.5
    """
  expect_output(map_of(lines, dike_ends), points, output)
}

test "a trace between two quays that leave from its first crossroads is doubtful" with scenarios {
  lines = [
    weg(),
    two_way("Zuidkade", [(0, 0), (40, -15), (330, -15), (370, 0)]),
    two_way("Noordkade", [(0, 0), (40, 15), (330, 15), (370, 0)]),
    two_way("Dijk", [(370, 0), (1000, 0)]),
  ]

  var points = along_the_dike()
  for step in 1..=3 { points[step] = points[step].toward(at(100 * step, -1), 0.5) }
  output = """
    Junctions: 01 - 02

    From   To    km  Via
    01     02  1.01  Zuidkade, Dijk
                     ? km 0.00 to 0.41: another path fits almost as well
    Total      1.01

    Match         Points on a path  Mean offset  Gaps    km  Cost
    nearest path          11 of 11        4.0 m     0  1.01   3.5
    most likely           11 of 11        4.0 m     0  1.01   3.5
    """
  expect_output(map_of(lines, dike_ends), points, output)
}
