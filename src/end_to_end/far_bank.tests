// Rides beside water, where the trace may seem to be on the other bank.
import server/scenarios
import ../geo { Point }
import ../sketch { at, bridges_at, map_of, trace_through, two_banks, two_way }
import ./command { expect_output }

fn bank_ends(width: Int) -> List<(Str, Int, Int)> {
  [("01", 0, 0), ("02", 900, 0), ("51", 0, width), ("52", 900, width)]
}

// A point every 30 m along the south bank, of which those in `thrown` land on the north bank.
fn along_zuid(width: Int, thrown: [Int]) -> List<Point> {
  List.filled_by(31, step => at(30 * step, if thrown.has(step) { width } else { 0 }))
}

// A ride for 2 km between two banks, so many meters north of midway.
fn expect_between_banks(north: Int, output: Str) {
  lines = [
    two_way("West", [(0, 0), (210, 0)]),
    two_way("Zuid", [(210, 0), (260, -15), (2260, -15), (2310, 0)]),
    two_way("Noord", [(210, 0), (260, 15), (1260, 15), (2260, 15), (2310, 0)]),
    two_way("Oost", [(2310, 0), (2520, 0)]),
  ]

  points = List.filled_by(85, step => at(30 * step, if 7 < step < 77 { north } else { 0 }))
  expect_output(map_of(lines, [("51", 1260, 15)]), points, output)
}

test "three first points across a canal are part of the gap" with scenarios {
  output = """
    Junctions: GAP - 02

    From   To    km  Via
    GAP              no match for about 0.13 km, from 52.00054,5.00000 to 52.00000,5.00131
    gap    02  0.81  Zuid
    Total      0.81  not counting gaps

    Match         Points on a path  Mean offset  Gaps    km  Cost
    nearest path          31 of 31        0.0 m     1  0.81  25.0
    most likely           31 of 31        0.0 m     1  0.81  25.0
    """
  expect_output(map_of(two_banks(60, [0, 900]), bank_ends(60)), along_zuid(60, [0, 1, 2]), output)
}

test "four first points across a canal are believed, and two last ones aren't" with scenarios {
  output = """
    Junctions: 51 - GAP - 03 - GAP

    From   To     km  Via
    51     gap  0.09  Noord
    GAP               no match for about 0.07 km, from 52.00054,5.00131 to 52.00000,5.00175
    gap    03   0.33  Zuid
    03     gap  0.39  Zuid
    GAP               no match for about 0.10 km, from 52.00000,5.01227 to 52.00054,5.01315
    Total       0.81  not counting gaps

    Match         Points on a path  Mean offset  Gaps    km  Cost
    nearest path          31 of 31        0.0 m     2  0.81  50.0
    most likely           31 of 31        0.0 m     2  0.81  50.0
    """
  points = along_zuid(60, [0, 1, 2, 3, 29, 30])
  expect_output(
    map_of(two_banks(60, [0, 450, 900]), bank_ends(60) + [("03", 450, 0)]),
    points,
    output,
  )
}

test "three points across a canal between two bridges are marked" with scenarios {
  lines = two_banks(30, [0, 345, 435, 900]) + bridges_at(30, [345, 435])
  output = """
    Junctions: 01 - 02

    From   To    km  Via
    01     02  0.96  Zuid, Brug, Noord, Brug, Zuid
                     ? km 0.33 to 0.51: another path fits almost as well
    Total      0.96

    Match         Points on a path  Mean offset  Gaps    km  Cost
    nearest path          31 of 31        0.0 m     0  0.96   3.8
    most likely           31 of 31        0.0 m     0  0.96   3.8
    """
  expect_output(map_of(lines, bank_ends(30)), along_zuid(30, [12, 13, 14]), output)
}

test "a ferry that isn't on the map isn't papered over by turning back to a bridge" with scenarios {
  lines = two_banks(120, [0, 400, 1000]) + bridges_at(120, [400])
  points = trace_through([(0, 0), (500, 0)], 50) + trace_through([(500, 120), (1000, 120)], 50)
  output = """
    Junctions: 01 - GAP - 02

    From   To     km  Via
    01     gap  0.50  Zuid
    GAP               no match for about 0.12 km, from 52.00000,5.00730 to 52.00108,5.00730
    gap    02   0.50  Noord
    Total       1.00  not counting gaps

    Match         Points on a path  Mean offset  Gaps    km  Cost
    nearest path          22 of 22        0.0 m     1  1.00  25.0
    most likely           22 of 22        0.0 m     1  1.00  25.0
    """
  expect_output(map_of(lines, [("01", 0, 0), ("02", 1000, 120)]), points, output)
}

test "a long stretch between two banks is doubtful if the trace is 1 m off midway" with scenarios {
  output = """
    Junctions: start - 51 - finish

    From   To        km  Via
    start  51      1.26  West, Noord
                         ? km 0.21 to 1.26: another path fits almost as well
    51     finish  1.26  Noord, Oost
                         ? km 1.26 to 2.31: another path fits almost as well
    Total          2.52

    Match         Points on a path  Mean offset  Gaps    km  Cost
    nearest path          85 of 85       11.2 m     0  2.52  82.3
    most likely           85 of 85       11.2 m     0  2.52  67.3
    """
  expect_between_banks(1, output)
}

test "a long stretch between two banks isn't doubtful if the trace is 3 m off midway"
    with scenarios {
  output = """
    Junctions: start - 51 - finish

    From   To        km  Via
    start  51      1.26  West, Noord
    51     finish  1.26  Noord, Oost
    Total          2.52

    Match         Points on a path  Mean offset  Gaps    km  Cost
    nearest path          85 of 85        9.6 m     0  2.52  64.4
    most likely           85 of 85        9.6 m     0  2.52  49.4
    """
  expect_between_banks(3, output)
}
