// What the card makes of a map's tags, and of lines that it has twice.
import server/scenarios { run_command }
import ../main { refusal, with_tool }
import ../network { Line }
import ../sketch { at, junction_feature, line_feature, map_of, one_way, trace_through, two_way }
import ./command { expect_output, write_map, write_trace }

test "a line that's mapped twice is one path, with the first name that it's given" with scenarios {
  output = """
    Junctions: 01 - 02 - 03 - 04

    From   To    km  Via
    01     02  0.30  Dijk
    02     03  0.30  Dijk
    03     04  0.30  Dijk
    Total      0.90

    Match         Points on a path  Mean offset  Gaps    km  Cost
    nearest path          31 of 31        0.0 m     0  0.90   0.0
    most likely           31 of 31        0.0 m     0  0.90   0.0
    """
  lines = [
    Line { ..two_way("", [(600, 0), (300, 0)]), name: none },
    two_way("Dijk", [(0, 0), (300, 0), (600, 0), (900, 0)]),
    two_way("Route", [(600, 0), (900, 0)]),
  ]

  junctions: List<(Str, Int, Int)> = [("01", 0, 0), ("02", 300, 0), ("03", 600, 0), ("04", 900, 0)]
  expect_output(map_of(lines, junctions), trace_through([(0, 0), (900, 0)]), output)
}

test "a two-way copy doesn't open a one-way street" with scenarios {
  output = """
    Junctions: 01 - GAP - 02

    From   To     km  Via
    01     gap  0.29  Dijk
    GAP               no match for about 0.32 km, from 52.00000,5.00424 to 52.00000,5.00891
    gap    02   0.29  Kade
    Total       0.58  not counting gaps

    Match         Points on a path  Mean offset  Gaps    km  Cost
    nearest path          10 of 10        0.0 m     1  0.58  75.0
    most likely            8 of 10        0.0 m     1  0.58  37.0
    """
  lines = [
    two_way("Dijk", [(0, 0), (300, 0)]),
    one_way("Steeg", [(600, 0), (300, 0)]),
    two_way("Kade", [(600, 0), (900, 0)]),
    two_way("Steeg", [(300, 0), (600, 0)]),
  ]

  points = [0, 100, 200, 290, 400, 500, 610, 700, 800, 900].map(east => at(east, 0))
  expect_output(map_of(lines, [("01", 0, 0), ("02", 900, 0)]), points, output)
}

test "a circular junction is ridden the right way round" with scenarios {
  ring = [(-20, 0), (0, -20), (20, 0), (0, 20), (-20, 0)].map(((east, north)) => at(east, north))
  features: List<Text> = [
    line_feature("Dijk", "null", [at(-320, 0), at(-20, 0)]),
    line_feature("Plein", "null", ring).replace(`"oneway":null`, `"junction":"circular"`),
    line_feature("Weg", "null", [at(0, 20), at(0, 320)]),
    junction_feature("01", at(-320, 0)),
    junction_feature("02", at(0, 320)),
  ]

  points = trace_through([(-320, 0), (-80, 0)], 80) + trace_through([(0, 80), (0, 320)], 80)
  output = """
    Junctions: 01 - 02

    From   To    km  Via
    01     02  0.68  Dijk, Plein, Weg
    Total      0.68

    Match         Points on a path  Mean offset  Gaps    km  Cost
    nearest path            8 of 8        0.0 m     0  0.68   5.6
    most likely             8 of 8        0.0 m     0  0.68   5.6
    """
  expect_output(features, points, output)
}

test "a ride follows one-way tags and an unnamed path past two corners of a junction"
    with scenarios {
  quay = line_feature("Kade", `"yes"`, [at(905, 0), at(360, 0)])
  paths: List<Text> = [
    line_feature("Brug", "null", [at(0, 0), at(8, 0)]),
    line_feature("Straat", `"-1"`, [at(300, 0), at(8, 0)]),
    line_feature(none, "null", [at(300, 0), at(360, 0)]),
    quay.replace(`"yes"`, `"yes","oneway:bicycle":"no"`),
  ]

  signs = map_of([], [("01", 0, 0), ("12", 300, 0), ("12", 360, 0), ("02", 905, 0)])
  output = """
    Junctions: 01 - 12 - finish

    From   To        km  Via
    01     12      0.28  Straat
    12     finish  0.56  unnamed path, Kade
    Total          0.84

    Match         Points on a path  Mean offset  Gaps    km  Cost
    nearest path          29 of 29        0.0 m     0  0.84   0.0
    most likely           29 of 29        0.0 m     0  0.84   0.0
    """
  expect_output(paths + signs, trace_through([(20, 0), (860, 0)]), output)
}

test "a junction between two of a line's points is refused" with scenarios {
  with_tool(() => {
    write_map(map_of([two_way("Dijk", [(0, 0), (300, 0)])], [("07", 150, 0)]))
    write_trace(trace_through([(0, 0), (300, 0)]))
    expect run_command("map trace")
      == refusal(2, "map: junction 07 at 52.00000,5.00219 isn't a point of any path")
  })
}
