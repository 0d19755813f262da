// The card for guests, which --trim prints.
import server/scenarios
import ../sketch { at, map_of, one_way, trace_through, two_way }
import ./command { expect_output }

test "guests skip the wrong turns that are short enough, and later marks move up" with scenarios {
  lines = [
    two_way("Dijk", [(0, 0), (300, 0), (600, 0), (900, 0)]),
    two_way("Zijweg", [(300, 0), (300, 90), (300, 400)]),
    two_way("Erf", [(300, 90), (150, 90)]),
    two_way("Molenweg", [(600, 0), (600, -600)]),
  ]

  junctions: List<(Str, Int, Int)> = [("01", 0, 0), ("02", 600, 0), ("04", 600, -600)]
  points = trace_through([(0, 0), (300, 0), (300, 180), (300, 0), (720, 0), (600, 0), (600, -150)])
    + trace_through([(600, -450), (600, -600)])
  without_both = """
    Junctions: 01 - 02 - 04

    From   To    km  Via
    01     02  0.60  Dijk
    02     04  0.60  Molenweg
                     ? km 0.75 to 1.05: no points were recorded
    Total      1.20

    Left out  At km    km  Where
    loop       0.30  0.36  Zijweg
    loop       0.60  0.24  Dijk

    Match         Points on a path  Mean offset  Gaps    km  Cost
    nearest path          52 of 52        0.0 m     0  1.80  60.0
    most likely           52 of 52        0.0 m     0  1.80  30.0
    """
  expect_output(map_of(lines, junctions), points, without_both, "--trim 500")

  without_one = """
    Junctions: 01 - turn back - 02 - 04

    From       To           km  Via
    01         turn back  0.48  Dijk, Zijweg
    turn back  02         0.48  Zijweg, Dijk
    02         04         0.60  Molenweg
                                ? km 1.11 to 1.41: no points were recorded
    Total                 1.56

    Left out  At km    km  Where
    loop       0.96  0.24  Dijk

    Match         Points on a path  Mean offset  Gaps    km  Cost
    nearest path          52 of 52        0.0 m     0  1.80  60.0
    most likely           52 of 52        0.0 m     0  1.80  30.0
    """
  expect_output(map_of(lines, junctions), points, without_one, "--trim 300")
}

test "guests skip a lap of a roundabout, and the junction that only it reached" with scenarios {
  lines = [
    two_way("Westweg", [(0, 0), (300, 0)]),
    one_way("Plein", [(300, 0), (300, -60), (390, -60), (390, 0), (390, 60), (300, 60), (300, 0)]),
    two_way("Oostweg", [(390, 0), (690, 0)]),
  ]

  half = [(300, 0), (300, -60), (390, -60), (390, 0)]
  points = trace_through([(0, 0)] + half[..] + [(390, 60), (300, 60)] + half + [(690, 0)])
  output = """
    Junctions: 01 - 02

    From   To    km  Via
    01     02  0.81  Westweg, Plein, Oostweg
    Total      0.81

    Left out  At km    km  Where
    loop       0.30  0.42  Plein

    Match         Points on a path  Mean offset  Gaps    km  Cost
    nearest path          42 of 42        0.0 m     0  1.23  15.0
    most likely           42 of 42        0.0 m     0  1.23   0.0
    """
  expect_output(
    map_of(lines, [("01", 0, 0), ("17", 300, 60), ("02", 690, 0)]),
    points,
    output,
    "--trim 500",
  )
}

test "guests skip a false start, and a loop inside a path" with scenarios {
  lines = [two_way("Dijk", [(-300, 0), (0, 0), (900, 0)])]
  points = trace_through([(0, 0), (-120, 0), (600, 0), (420, 0), (900, 0)])
  output = """
    Junctions: 01 - 02

    From   To    km  Via
    01     02  0.90  Dijk
    Total      0.90

    Left out  At km    km  Where
    loop       0.00  0.24  Dijk
    loop       0.42  0.36  Dijk

    Match         Points on a path  Mean offset  Gaps    km  Cost
    nearest path          51 of 51        0.0 m     0  1.50  45.0
    most likely           51 of 51        0.0 m     0  1.50  45.0
    """
  expect_output(map_of(lines, [("01", 0, 0), ("02", 900, 0)]), points, output, "--trim 500")
}

test "guests keep a loop if under 100 m would be left" with scenarios {
  ring = [(0, 0), (120, 0), (120, 120), (0, 120), (0, 0)]
  lines = [two_way("Oprit", [(-60, 0), (0, 0)]), two_way("Singel", ring)]
  output = """
    Junctions: start - 01 - 01

    From   To    km  Via
    start  01  0.06  Oprit
    01     01  0.48  Singel
    Total      0.54

    Nothing was left out.

    Match         Points on a path  Mean offset  Gaps    km  Cost
    nearest path          19 of 19        0.0 m     0  0.54   0.0
    most likely           19 of 19        0.0 m     0  0.54   0.0
    """
  expect_output(
    map_of(lines, [("01", 0, 0)]),
    trace_through([(-60, 0)] + ring[..]),
    output,
    "--trim 1000",
  )
}

test "guests ride past my walks off the path, with a mark where I didn't ride" with scenarios {
  lines = [two_way("Dijk", [(0, 0), (600, 0), (1200, 0)])]
  points = trace_through([(0, 0), (300, 0)])
    + [at(300, 60), at(300, 120), at(300, 60)]
    + trace_through([(300, 0), (870, 0)])
    + [at(870, 60), at(870, 120), at(930, 120), at(930, 60)]
    + trace_through([(930, 0), (1200, 0)])
  output = """
    Junctions: 01 - 02 - 03

    From   To    km  Via
    01     02  0.60  Dijk
    02     03  0.60  Dijk
                     ? km 0.87 to 0.93: the trace left the path here
    Total      1.20

    Left out  At km    km  Where
    GAP        0.30  0.24  from 52.00000,5.00438 to 52.00000,5.00438
    GAP        0.87  0.30  from 52.00000,5.01271 to 52.00000,5.01358

    Match         Points on a path  Mean offset  Gaps    km  Cost
    nearest path          41 of 48        0.0 m     2  1.14  92.0
    most likely           41 of 48        0.0 m     2  1.14  92.0
    """
  expect_output(
    map_of(lines, [("01", 0, 0), ("02", 600, 0), ("03", 1200, 0)]),
    points,
    output,
    "--trim 500",
  )
}

test "guests skip the lane to a café once its gap is closed, but a ferry stays" with scenarios {
  lines = [
    two_way("Dijk", [(0, 0), (300, 0), (600, 0)]),
    two_way("Laantje", [(300, 0), (300, 150)]),
    two_way("Overzijde", [(840, 0), (1140, 0)]),
  ]

  points = trace_through([(0, 0), (300, 0), (300, 150)])
    + [at(300, 210), at(300, 270), at(300, 210)]
    + trace_through([(300, 150), (300, 0), (600, 0)])
    + [at(660, 0), at(720, 0), at(780, 0)]
    + trace_through([(840, 0), (1140, 0)])
  output = """
    Junctions: 01 - GAP - 21

    From   To     km  Via
    01     gap  0.60  Dijk
    GAP               no match for about 0.24 km, from 52.00000,5.00876 to 52.00000,5.01227
    gap    21   0.30  Overzijde
    Total       0.90  not counting gaps

    Left out  At km    km  Where
    loop       0.30  0.30  Laantje
    GAP        0.30  0.24  from 52.00135,5.00438 to 52.00135,5.00438

    Match         Points on a path  Mean offset  Gaps    km   Cost
    nearest path          43 of 49        0.0 m     2  1.20  101.0
    most likely           43 of 49        0.0 m     2  1.20   86.0
    """
  expect_output(map_of(lines, [("01", 0, 0), ("21", 1140, 0)]), points, output, "--trim 400")
}
