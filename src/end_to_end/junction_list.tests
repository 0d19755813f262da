// Which junctions are on the card.
import server/scenarios
import ../network { Line }
import ../sketch { at, map_of, trace_through, two_way }
import ./command { expect_output }

// A dike that goes on to `east`, and a road north from 500 m, with a slip path between them.
fn with_slip_path(east: Int) -> List<Line> {
  [
    two_way("Dijk", [(-2, 0), (490, 0), (500, 0), (east, 0)]),
    two_way("Weg", [(500, 0), (500, 10), (500, 325)]),
    two_way("Bocht", [(490, 0), (500, 10)]),
  ]
}

test "a junction stays on the card if a slip path cuts its corner" with scenarios {
  lines = [
    two_way("Dijk", [(0, 0), (490, 0), (500, 0), (1000, 0)]),
    two_way("Weg", [(500, -500), (500, 0), (500, 10), (500, 500)]),
    two_way("Bocht", [(490, 0), (500, 10)]),
  ]

  points = [at(0, 0)]
    + trace_through([(35, 0), (485, 0), (500, 0)])
    + trace_through([(500, 15), (500, 495), (500, 500)])
  output = """
    Junctions: 01 - 02 - 03

    From   To    km  Via
    01     02  0.49  Dijk
    02     03  0.50  Bocht, Weg
    Total      0.99

    Match         Points on a path  Mean offset  Gaps    km  Cost
    nearest path          34 of 34        0.0 m     0  0.99   0.7
    most likely           34 of 34        0.0 m     0  0.99   0.7
    """
  expect_output(map_of(lines, [("01", 0, 0), ("02", 500, 0), ("03", 500, 500)]), points, output)
}

test "a reversed card has a cut corner's junction, but none up a side road or further off"
    with scenarios {
  lines = [
    two_way("Dijk", [(0, 0), (240, 0), (488, 0), (500, 0), (800, 0)]),
    two_way("Zijweg", [(240, 0), (240, 20), (240, 300)]),
    two_way("Weg", [(500, 0), (500, 12), (500, 420), (500, 480), (500, 700)]),
    two_way("Bocht", [(488, 0), (500, 12)]),
    two_way("Afslag", [(500, 420), (560, 480)]),
    two_way("Laan", [(500, 480), (560, 480), (860, 480)]),
  ]

  junctions: List<(Str, Int, Int)> = [
    ("01", 0, 0),
    ("07", 240, 20),
    ("02", 500, 0),
    ("08", 500, 480),
    ("03", 860, 480),
  ]

  points = trace_through([(0, 0), (480, 0)])
    + trace_through([(500, 20), (500, 420), (520, 440), (540, 460), (560, 480), (860, 480)])
  output = """
    Junctions: 03 - 02 - 01

    From   To    km  Via
    03     02  0.79  Laan, Afslag, Weg
    02     01  0.51  Bocht, Dijk
    Total      1.30

    Match         Points on a path  Mean offset  Gaps    km  Cost
    nearest path          44 of 44        0.0 m     0  1.30   0.6
    most likely           44 of 44        0.0 m     0  1.30   0.6
    """
  expect_output(map_of(lines, junctions), points, output, "--reverse")
}

test "a cut junction doesn't move to the second crossing if the first has a number" with scenarios {
  map = map_of(with_slip_path(800), [
    ("01", -2, 0),
    ("05", 490, 0),
    ("02", 500, 0),
    ("03", 500, 325),
  ])
  points = trace_through([(-2, 0), (35, 0), (485, 0), (500, 25), (500, 325)])
  output = """
    Junctions: 01 - 05 - 03

    From   To    km  Via
    01     05  0.49  Dijk
    05     03  0.33  Bocht, Weg
    Total      0.82

    Match         Points on a path  Mean offset  Gaps    km  Cost
    nearest path          28 of 28        0.0 m     0  0.82   0.6
    most likely           28 of 28        0.0 m     0  0.82   0.6
    """
  expect_output(map, points, output)

  reversed = """
    Junctions: 03 - 02 - 05 - 01

    From   To    km  Via
    03     02  0.32  Weg
    02     05  0.01  Bocht
    05     01  0.49  Dijk
    Total      0.82

    Match         Points on a path  Mean offset  Gaps    km  Cost
    nearest path          28 of 28        0.0 m     0  0.82   0.6
    most likely           28 of 28        0.0 m     0  0.82   0.6
    """
  expect_output(map, points, reversed, "--reverse")
}

test "a junction that I went through over 250 m before still has its corner cut" with scenarios {
  lines = with_slip_path(815) + [two_way("Laan", [(815, 0), (815, 325), (500, 325)])]
  map = map_of(lines, [("01", -2, 0), ("02", 500, 0), ("03", 815, 325)])
  points = trace_through([(-2, 0), (35, 0), (815, 0), (815, 55), (815, 325)])
    + trace_through([(770, 325), (500, 325), (500, 25), (485, 0), (35, 0), (-2, 0)])
  output = """
    Junctions: 01 - 02 - 03 - 02 - 01

    From   To    km  Via
    01     02  0.50  Dijk
    02     03  0.64  Dijk, Laan
    03     02  0.63  Laan, Weg
    02     01  0.51  Bocht, Dijk
    Total      2.28

    Match         Points on a path  Mean offset  Gaps    km  Cost
    nearest path          75 of 75        0.0 m     0  2.28   0.6
    most likely           75 of 75        0.0 m     0  2.28   0.6
    """
  expect_output(map, points, output)
}
