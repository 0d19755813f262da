// Rides with a stop, where the recorded points are only noise.
import server/scenarios { run_command }
import ../sketch { at, map_of, one_way, points_in, trace_through, two_way }
import ./command { card_in, expect_output, no_way_back, with_output }

test "a stop at a roundabout adds no lap if each position is written twice" with scenarios {
  lines = [
    two_way("Zuid", [(0, -405), (0, -15)]),
    one_way("Rotonde", [(0, -15), (15, 0), (0, 15), (-15, 0), (0, -15)]),
    two_way("Noord", [(0, 15), (0, 400)]),
  ]

  stop = """
    0,16 10,4 22,-15 14,-2 8,5 15,9 13,12 28,1 26,-1 9,14 3,18 28,-12 13,0 25,4 19,-9 28,-2 25,8
    23,-1 22,-13 15,18 19,10 15,-3 21,-7 6,-12 25,-1 14,-13 18,11 17,13 13,7 20,9 9,0 16,0 1,4
    17,-18 11,-8 15,-4 14,7 17,5 6,14 13,-4 14,-8 22,0 6,-5 9,17 4,-15 26,3 12,5 19,10 11,-7 4,-4
    1,-4 12,-3 19,6 7,-2 12,9 21,16 24,-5 10,2 -6,-1 10,2 -1,9 22,14 19,8 7,0 13,-5 2,-2 2,5 11,-1
    10,-7 26,-7 16,7 19,6 7,4 21,8 7,3 3,12 21,-3 32,-7 13,3 21,0 10,4 -5,1 23,5 34,-3 -4,6 11,8
    5,-19 -2,-2 15,14 11,10 26,-11 3,-5 7,-1 15,-11 9,10 14,5 15,10 2,-9 9,12 22,-8 20,-8 19,6
    16,-8 17,-9 14,-15 7,-4 16,18 20,5 28,4 11,-6 26,7 16,-5 -7,3 23,1 19,8 17,-5 12,-16 17,2 8,3
    10,1 14,-12 27,-8 15,3 17,4 0,-2 9,-7 16,-2 4,-5 8,-9 19,-11 3,2 7,-1 36,4 26,7 27,9 0,-4
    14,20 22,2 14,-21 0,8 23,6
    """
  once =
    trace_through([(0, -405), (0, -15)]) + points_in(stop) + trace_through([(0, 15), (0, 400)], 29)
  output = """
    Junctions: start - 09 - finish

    From   To        km  Via
    start  09      0.43  Zuid, Rotonde
    09     finish  0.39  Noord
    Total          0.82

    Match         Points on a path  Mean offset  Gaps    km  Cost
    nearest path          29 of 29        0.0 m     0  0.82   0.4
    most likely           29 of 29        0.0 m     0  0.82   0.4
    """
  for points in [once, once.flat_map(point => [point, point])] {
    expect_output(map_of(lines, [("09", 0, 15)]), points, output)
  }
}

test "lunch 55 m after the junction where I turn back leaves it on the card" with scenarios {
  lines = [
    two_way("Dijk", [(0, 0), (500, 0)]),
    two_way("Molenweg", [(500, 0), (500, 1000)]),
    one_way("Straat", [(500, 0), (1000, 0)]),
  ]

  features = map_of(lines, [("01", 0, 0), ("02", 1000, 0), ("03", 500, 1000)])
  lunch = """
    505.6,936.6 495.9,947.2 493.9,944.6 501.1,940 492.1,946.2 506,941.1 498,954.9 496.6,941.9
    514.4,935.8 504.8,933 496.4,954 507.3,939.6 497.3,945.5 492.4,948.3 513.4,936.9 488.1,946.7
    499.3,955.8 499,944.7 498.9,939.1 504,937.1 507,945 503,941.7 494.5,955.8 502.8,952.2
    501.1,960.7 502.1,938.8 504.6,947.5 486.1,944.3 505.9,949.8 498,937.7 502.9,938.1 507.9,943.2
    494.4,941.6 495.1,941.6 495.6,942.7 501.4,948.6 493.3,939.3 497.4,945.4 500.6,932.7
    510.2,939.7 510.9,936.9 494.2,943.5 498.7,940.4 504.4,934.2 506.3,940.1 507.5,942.5
    491.6,947.7 513.4,944.7 500.7,942.6 494.7,940.5 492.1,936.5 500.4,954.7 503.1,947.8
    501.5,939.8 501.1,942.5 505.6,952.4 507.5,947.2 506.3,941 499.4,943.7 494.6,938.9 494.7,942.3
    488.5,957.3 501.2,945.3 503.7,944.1 502.9,947.9 504.4,931.6 506.2,945.9 503.7,947.8
    501.6,953.5 497.8,948.1 498.3,945 514.4,955.6 501.8,950.4 498.7,933.6 503.2,943.2 492.7,931.2
    508.4,948.2 503.1,940.5 500,953.1 496.5,946.3 493.9,946.1 493.5,942 497.9,950.2 502.4,941.1
    499.1,944.6 499.7,939.6 504.7,946.4 500.9,959.8 497,949 490.8,956.2 494.4,938.8 498.7,939.2
    492.5,949.5 503.9,945 497.8,948.8 496.2,940.6 505.5,939.5 494.8,948.1 498.1,939 499,943.4
    495.6,946.6 504,951.2 492.3,945.6 500.4,932.6 494.8,945.2 489.3,947.3 507.8,937.2 508.8,966.4
    498.3,943.1 497.3,927.6 492.6,950.2 498.3,948.8 499.9,944.6 503.2,938.4 502.5,946.7
    492.8,935.2 496.9,961.3 509.5,951.9 498,946.5 499,951.5
    """
  points = trace_through([(0, 0), (500, 0), (500, 901)])
    + List.filled_by(20, step => at(500, 901).toward(at(500, 1000), F64(step + 1) / 20.0))
    + trace_through([(500, 995), (500, 945)], 5)
    + points_in(lunch)
    + trace_through([(500, 945), (500, 905)], 5)
    + trace_through([(500, 900), (500, 0), (1000, 0)])
  with_output(features, points, output => {
    expect card_in(output) == [
      "Junctions: 01 - 03 - 02",
      "01 03 1.50 Dijk, Molenweg",
      "03 02 1.50 Molenweg, Straat",
      "Total 3.00",
    ]

    expect run_command("--reverse map trace") == no_way_back("km 2.50 to 3.00 (Straat)")
  })
}
