// The card from the finish to the start, which --reverse prints unless a one-way path forbids it.
import server/scenarios { run_command }
import ../network { Line }
import ../sketch { at, map_of, one_way, trace_through, two_way }
import ./command { card_in, expect_output, list_in, no_way_back, with_output }

fn between_one_ways() -> List<Line> {
  [
    one_way("Inrit", [(0, 300), (0, 0)]),
    two_way("Dijk", [(0, 0), (900, 0)]),
    one_way("Uitrit", [(900, 0), (900, 300)]),
  ]
}

test "a reversed card has the names in the other order, and is rounded from its own start"
    with scenarios {
  lines = [
    two_way("Dijk", [(0, 0), (304, 0)]),
    two_way("Molenweg", [(304, 0), (304, 150)]),
    two_way("Kerkpad", [(304, 150), (304, 303)]),
    two_way("Polderweg", [(304, 303), (631, 303)]),
  ]

  junctions: List<(Str, Int, Int)> = [
    ("45", 0, 0),
    ("12", 304, 0),
    ("07", 304, 303),
    ("83", 631, 303),
  ]
  points = trace_through([(0, 0), (304, 0), (304, 303), (631, 303)])
  output = """
    Junctions: 83 - 07 - 12 - 45

    From   To    km  Via
    83     07  0.33  Polderweg
    07     12  0.30  Kerkpad, Molenweg
    12     45  0.30  Dijk
    Total      0.93

    Match         Points on a path  Mean offset  Gaps    km  Cost
    nearest path          31 of 31        0.0 m     0  0.93   0.0
    most likely           31 of 31        0.0 m     0  0.93   0.0
    """
  expect_output(map_of(lines, junctions), points, output, "--reverse")
}

test "a reversed card has the guests' own start and finish" with scenarios {
  lines = [
    two_way("Dijk", [(0, 0), (450, 0), (900, 0)]),
    two_way("Molenpad", [(450, 0), (450, 600)]),
  ]
  points = trace_through([(120, 0), (450, 0), (450, 300), (450, 0), (690, 0)])
  output = """
    Junctions: start - 01 - turn back - 01 - finish

    From       To           km  Via
    start      01         0.24  Dijk
    01         turn back  0.30  Molenpad
    turn back  01         0.30  Molenpad
    01         finish     0.33  Dijk
    Total                 1.17

    Match         Points on a path  Mean offset  Gaps    km  Cost
    nearest path          40 of 40        0.0 m     0  1.17  30.0
    most likely           40 of 40        0.0 m     0  1.17  15.0
    """
  expect_output(map_of(lines, [("01", 450, 0)]), points, output, "--reverse")
}

test "a reversed round trip has its mark on the same stretch" with scenarios {
  lines = [
    two_way("Zuiddijk", [(0, 0), (600, 0), (900, 0)]),
    two_way("Oostweg", [(900, 0), (900, 300)]),
    two_way("Noorddijk", [(900, 300), (0, 300)]),
    two_way("Westweg", [(0, 300), (0, 0)]),
  ]

  junctions: List<(Str, Int, Int)> = [("21", 0, 0), ("22", 600, 0), ("23", 900, 300)]
  points = trace_through([(0, 0), (420, 0)], 60)
    + trace_through([(720, 0), (900, 0), (900, 300), (0, 300), (0, 0)], 60)
  output = """
    Junctions: 21 - 23 - 22 - 21

    From   To    km  Via
    21     23  1.20  Westweg, Noorddijk
    23     22  0.60  Oostweg, Zuiddijk
                     ? km 1.68 to 1.80: no points were recorded
    22     21  0.60  Zuiddijk
                     ? km 1.80 to 1.98: no points were recorded
    Total      2.40

    Match         Points on a path  Mean offset  Gaps    km  Cost
    nearest path          37 of 37        0.0 m     0  2.40   0.0
    most likely           37 of 37        0.0 m     0  2.40   0.0
    """
  expect_output(map_of(lines, junctions), points, output, "--reverse")
}

test "a reversed gap is between the same pieces, and its ends change places" with scenarios {
  lines = [
    two_way("Veerweg", [(0, 0), (300, 0), (600, 0)]),
    two_way("Overzijde", [(840, 0), (1500, 0)]),
  ]
  junctions: List<(Str, Int, Int)> = [("01", 0, 0), ("02", 300, 0), ("21", 1500, 0)]
  points = trace_through([(0, 0), (1020, 0)], 60) + trace_through([(1260, 0), (1500, 0)], 60)
  output = """
    Junctions: 21 - GAP - 02 - 01

    From   To     km  Via
    21     gap  0.66  Overzijde
                      ? km 0.24 to 0.48: no points were recorded
    GAP               no match for about 0.24 km, from 52.00000,5.01227 to 52.00000,5.00876
    gap    02   0.30  Veerweg
    02     01   0.30  Veerweg
    Total       1.26  not counting gaps

    Match         Points on a path  Mean offset  Gaps    km  Cost
    nearest path          20 of 23        0.0 m     1  1.26  43.0
    most likely           20 of 23        0.0 m     1  1.26  43.0
    """
  expect_output(map_of(lines, junctions), points, output, "--reverse")
}

test "a ride that ends in a gap starts in it when it's reversed" with scenarios {
  lines = [two_way("Dijk", [(0, 0), (300, 0), (540, 0)])]
  points = trace_through([(0, 0), (780, 0)], 60)
  output = """
    Junctions: GAP - 02 - 01

    From   To    km  Via
    GAP              no match for about 0.24 km, from 52.00000,5.01139 to 52.00000,5.00789
    gap    02  0.24  Dijk
    02     01  0.30  Dijk
    Total      0.54  not counting gaps

    Match         Points on a path  Mean offset  Gaps    km  Cost
    nearest path          10 of 14        0.0 m     1  0.54  49.0
    most likely           10 of 14        0.0 m     1  0.54  49.0
    """
  expect_output(map_of(lines, [("01", 0, 0), ("02", 300, 0)]), points, output, "--reverse")
}

test "a ride is trimmed before it's reversed, and only At km changes in the list" with scenarios {
  lines = [
    two_way("Dijk", [(0, 0), (210, 0), (600, 0), (1200, 0)]),
    two_way("Laantje", [(210, 0), (210, 400)]),
  ]
  junctions: List<(Str, Int, Int)> = [("01", 0, 0), ("02", 600, 0), ("03", 1200, 0)]
  points = trace_through([(0, 0), (210, 0), (210, 150), (210, 0), (870, 0)])
    + [at(870, 60), at(870, 120), at(930, 120), at(930, 60)]
    + trace_through([(930, 0), (1200, 0)])
  output = """
    Junctions: 03 - 02 - 01

    From   To    km  Via
    03     02  0.60  Dijk
                     ? km 0.27 to 0.33: the trace left the path here
    02     01  0.60  Dijk
    Total      1.20

    Left out  At km    km  Where
    loop       0.99  0.30  Laantje
    GAP        0.33  0.30  from 52.00000,5.01271 to 52.00000,5.01358

    Match         Points on a path  Mean offset  Gaps    km  Cost
    nearest path          50 of 54        0.0 m     1  1.44  79.0
    most likely           50 of 54        0.0 m     1  1.44  64.0
    """
  for options in ["--trim 500 --reverse", "--reverse --trim 500"] {
    expect_output(map_of(lines, junctions), points, output, options)
  }
}

test "a long side trip stays on the reversed card for guests" with scenarios {
  lines = [
    two_way("Dijk", [(0, 0), (450, 0), (900, 0)]),
    two_way("Molenpad", [(450, 0), (450, 600)]),
    two_way("Uitweg", [(900, 0), (1100, 0)]),
  ]

  points = trace_through([(0, 0), (450, 0), (450, 300), (450, 0), (1020, 0)])
  output = """
    Junctions: start - 02 - turn back - 01

    From       To           km  Via
    start      02         0.12  Uitweg
    02         turn back  0.75  Dijk, Molenpad
    turn back  01         0.75  Molenpad, Dijk
    Total                 1.62

    Nothing was left out.

    Match         Points on a path  Mean offset  Gaps    km  Cost
    nearest path          55 of 55        0.0 m     0  1.62  30.0
    most likely           55 of 55        0.0 m     0  1.62  15.0
    """
  expect_output(
    map_of(lines, [("01", 0, 0), ("02", 900, 0)]),
    points,
    output,
    "--reverse --trim 500",
  )
}

test "there's no reversed card against a one-way path, unless that's trimmed away" with scenarios {
  ring = [(300, 0), (360, 60), (300, 120), (240, 60), (300, 0)]
  features = map_of([two_way("Dijk", [(0, 0), (300, 0), (600, 0)]), one_way("Plein", ring)])
  points = trace_through([(0, 0)] + ring[..] + [(600, 0)])
  with_output(features, points, options: "--trim 500 --reverse", output => {
    expect card_in(output) == ["Junctions: start - finish", "start finish 0.60 Dijk", "Total 0.60"]
    expect list_in(output) == ["loop 0.30 0.34 Plein"]
    expect run_command("--reverse map trace") == no_way_back("km 0.30 to 0.64 (Plein)")
    expect run_command("--reverse --trim 300 map trace") == no_way_back("km 0.30 to 0.64 (Plein)")
  })
}

test "the way across a closed gap isn't reversed against its one-way restriction" with scenarios {
  features = map_of([
    two_way("Dijk", [(0, 0), (300, 0)]),
    one_way("Sluis", [(300, 0), (360, 0)]),
    two_way("Weg", [(360, 0), (660, 0)]),
  ])

  points = trace_through([(0, 0), (300, 0)])
    + [at(300, 60), at(300, 120), at(360, 120), at(360, 60)]
    + trace_through([(360, 0), (660, 0)])
  with_output(features, points, options: "--reverse", output => {
    expect card_in(output)[0] == "Junctions: start - GAP - finish"
    expect run_command("--reverse --trim 500 map trace") == no_way_back("km 0.30 to 0.36 (Sluis)")
  })
}

test "a street that's mapped as one-way in both directions can be reversed" with scenarios {
  street = [(0, 0), (300, 0), (600, 0)]
  features = map_of([one_way("Heen", street), one_way("Terug", street.reversed())])
  points = trace_through([(60, 0), (120, 0)]) + trace_through([(360, 0), (480, 0)])
  with_output(features, points, options: "--reverse", output => {
    expect card_in(output) == [
      "Junctions: start - finish",
      "start finish 0.42 Terug",
      "? km 0.12 to 0.36: no points were recorded",
      "Total 0.42",
    ]
  })
}

test "a few meters of one-way street at either end don't stop --reverse" with scenarios {
  points = [at(-2, 8)] + trace_through([(30, 0), (870, 0)]) + [at(902, 9)]
  output = """
    Junctions: 02 - 01

    From   To    km  Via
    02     01  0.90  Dijk
    Total      0.90

    Match         Points on a path  Mean offset  Gaps    km  Cost
    nearest path          31 of 31        0.1 m     0  0.92   1.3
    most likely           31 of 31        0.1 m     0  0.92   1.3
    """
  expect_output(
    map_of(between_one_ways(), [("01", 0, 0), ("02", 900, 0)]),
    points,
    output,
    "--reverse",
  )
}

test "20 m of one-way street at the start do stop --reverse" with scenarios {
  features = map_of(between_one_ways(), [("01", 0, 0), ("02", 900, 0)])
  with_output(features, [at(0, 20)] + trace_through([(30, 0), (900, 0)]), _ => {
    expect run_command("--reverse map trace") == no_way_back("km 0.00 to 0.02 (Inrit)")
  })
}

test "At km doesn't count the few meters of one-way street at either end" with scenarios {
  lines = [
    one_way("Inrit", [(0, 300), (0, 0)]),
    two_way("Dijk", [(0, 0), (308, 0), (900, 0)]),
    two_way("Laantje", [(308, 0), (308, 400)]),
    one_way("Uitrit", [(900, 0), (900, 300)]),
  ]

  map = map_of(lines, [("01", 0, 0), ("02", 900, 0)])
  points = trace_through([(-2, 8), (30, 0), (300, 0)])
    + trace_through([(308, 30), (308, 150), (308, 30)])
    + trace_through([(330, 0), (870, 0), (902, 9)])
  output = """
    Junctions: 02 - 01

    From   To    km  Via
    02     01  0.90  Dijk
    Total      0.90

    Left out  At km    km  Where
    loop       0.59  0.30  Laantje

    Match         Points on a path  Mean offset  Gaps    km  Cost
    nearest path          40 of 40        0.1 m     0  1.22  18.9
    most likely           40 of 40        0.1 m     0  1.22  18.9
    """
  expect_output(map, points, output, "--trim 500 --reverse")
}
