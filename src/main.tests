// These tests run the real main, and the real Python module, on a simulated machine.
import server/scenarios { CommandResult, run_command, start_command, write_file }
import ./end_to_end/command { card_in, list_in, with_output, write_map, write_trace }
import ./geo { Point }
import ./guest { distance_in, expect_to_follow }
import ./old_matcher { OldMatcher }
import ./sketch { Noise, noisy }
import ./town { Tour, Town, trace_of, trimmed }

const map: [u8] = embed "../examples/polder.geojson"
const trace: [u8] = embed "../examples/ride.gpx"
const card: [u8] = embed "../examples/card.txt"

// Sets the machine up, with the example as its files "map" and "trace".
pub fn with_tool(scene: fn()) {
  scenarios.run(main, autostart: false, files: [("map", map), ("trace", trace)], scene)
}

pub fn refusal(exit_code: Int, message: Str) -> CommandResult {
  CommandResult { exit_code, stderr: "junctions: {message}\n" }
}

test "the example's card" with scenarios {
  with_tool(() => {
    expect run_command("map trace") == CommandResult { stdout: card.utf8_lossy() }
  })
}

test "input that can't be used is refused, and no card is printed" with scenarios {
  with_tool(() => {
    expect run_command("map x") == refusal(2, "x: no such file or folder")
    expect run_command("trace map")
      == refusal(2, "trace: must be JSON, but has a syntax error at byte 0")

    write_file("cut", `<gpx><trkpt lat="52" lon="5"/>`)
    expect run_command("map cut") == refusal(2, "cut: the file is cut short, on line 1, column 31")

    write_file(
      "moved",
      map.utf8_lossy().replace(`"coordinates": [5.0, 52.0]`, `"coordinates": [6, 53]`),
    )
    expect run_command("moved trace")
      == refusal(2, "moved: junction 45 at 53.00000,6.00000 isn't a point of any path")
  })
}

test "a wrong answer from Python is reported" with scenarios {
  OldMatcher.look_up.answer_next(:ok([]))
  with_tool(() => {
    expect run_command("map trace")
      == refusal(1, "the Python module's answer doesn't fit the map and the trace")
  })
}

test "no answer from Python is reported" with scenarios {
  OldMatcher.look_up.answer_next(:malformed)
  with_tool(() => {
    expect run_command("map trace") == refusal(1, "the Python module didn't answer")
  })
}

test "names in the map can't forge a line of the card" with scenarios {
  with_tool(() => {
    forged = map.utf8_lossy().replace("Veerweg", `\nTotal`).replace(`"12"`, `"\nTotal"`)
    write_file("forged", forged)
    expect run_command("forged trace").stdout.count("\nTotal") == 1
  })
}

test "output that's lost is reported" with scenarios {
  with_tool(() => {
    process = start_command("map trace")
    process.close_output()
    expect process.wait_for_exit(1m) == 3
  })
}

test "an exact trace through any town gives the card that its guide would write" (
  town: Town,
  tour: Tour,
) with scenarios {
  blocks = town.blocks_of(tour)
  with_output(town.features(), trace_of(blocks), output => {
    expect card_in(output) == town.card_of(blocks)
  })
}

test "however noisy the trace, a guest can follow its card and obey every sign" (
  town: Town,
  tour: Tour,
  noise: Noise,
  seed: u32,
) with scenarios {
  points = noisy(trace_of(town.blocks_of(tour)), noise, seed)
  with_output(town.features(), points, output => expect_to_follow(card_in(output), town))
}

type Street = Int where 0 <= it < 6

test "repeating a street at the end of the map changes neither the card nor the scores" (
  town: Town,
  tour: Tour,
  street: Street,
) with scenarios {
  (features, points) = (town.features(), trace_of(town.blocks_of(tour)))
  with_output(features, points, output => {
    write_map(features + [features[street]])
    expect run_command("map trace").stdout == output
  })
}

test "--trim takes a whole number from 1 to 10000" with scenarios {
  with_tool(() => {
    for value in ["0", "10001", "-5", "1.5", "1e3", "500m", "''", "99999999999999999999", ""] {
      outcome = run_command("map trace --trim {value}")
      expect outcome == CommandResult { exit_code: 2, stderr: outcome.stderr }
      expect outcome.stderr.lines()[0].contains("--trim")
    }

    untrimmed = card.utf8_lossy().replace("\nMatch", "\nNothing was left out.\n\nMatch")
    expect run_command("--trim 1 map trace") == CommandResult { stdout: untrimmed }
    expect run_command("--trim 10000 map trace") == CommandResult { stdout: untrimmed }
  })
}

// A town's lengths are all near multiples of 40 m, and this is halfway between two.
fn town_limit(choice: u8) -> Int { 3020 - 40 * (Int(choice) % 76) }

test "an exact trace through any town gives the guests' card that its guide would write" (
  town: Town,
  tour: Tour,
  choice: u8,
) with scenarios {
  blocks = town.blocks_of(Tour { ..tour, start_inset: :at_crossing, end_inset: :at_crossing })
  (kept, loops) = trimmed(blocks, town_limit(choice))
  with_output(town.features(), trace_of(blocks), options: "--trim {town_limit(choice)}", output => {
    expect card_in(output) == town.card_of(kept)
    expect list_in(output).filter(row => row.starts_with("loop")) == loops
  })
}

test "however noisy the trace, the guests' card can be followed, and no gap goes unshown" (
  town: Town,
  tour: Tour,
  noise: Noise,
  seed: u32,
  choice: u8,
) with scenarios {
  with_output(town.features(), noisy(trace_of(town.blocks_of(tour)), noise, seed), mine => {
    theirs = run_command("--trim {town_limit(choice)} map trace").stdout
    expect_to_follow(card_in(theirs), town)
    expect theirs.cut_text("\nMatch").1 == mine.cut_text("\nMatch").1
    if list_in(theirs).is_empty() { expect card_in(theirs) == card_in(mine) }

    gaps = [card_in(mine), card_in(theirs) + list_in(theirs)].map(rows => {
      shown = rows.filter(row => row.starts_with("GAP"))
      shown.map(row => Text(row.cut_text(" from ").1 else panic("a gap has ends"))).sorted()
    })

    expect gaps[0] == gaps[1]
  })
}

test "--reverse takes no value" with scenarios {
  with_tool(() => {
    outcome = run_command("--reverse=yes map trace")
    expect outcome == CommandResult { exit_code: 2, stderr: outcome.stderr }
    expect outcome.stderr.lines()[0].contains("--reverse")
  })
}

fn is_refused_for_one_ways(outcome: CommandResult) -> Bool {
  outcome == CommandResult { exit_code: 2, stderr: outcome.stderr }
    and outcome.stderr.contains("against one-way paths")
}

// `card_by_hand` is none if there mustn't be one.
fn expect_reversed(options: Str, card_by_hand: List<Text>?) {
  outcome = run_command("--reverse {options} map trace")
  if card_by_hand is some(lines) {
    expect card_in(outcome.stdout) == lines
  } else {
    expect is_refused_for_one_ways(outcome)
  }
}

// Most tours use a one-way street, so these tests also try each town without any.
test "an exact trace through any town gives the reversed card that its guide would write" (
  drawn: Town,
  tour: Tour,
) with scenarios {
  town = each(drawn, drawn.without_one_ways())
  blocks = town.blocks_of(tour)
  with_output(
    town.features(),
    trace_of(blocks),
    _ => expect_reversed("", town.reversed_card_of(blocks)),
  )
}

test "an exact trace through any town is trimmed first, and then reversed" (
  drawn: Town,
  tour: Tour,
  choice: u8,
) with scenarios {
  town = each(drawn, drawn.without_one_ways())
  blocks = town.blocks_of(Tour { ..tour, start_inset: :at_crossing, end_inset: :at_crossing })
  (kept, _) = trimmed(blocks, town_limit(choice))
  with_output(town.features(), trace_of(blocks), _ => {
    expect_reversed("--trim {town_limit(choice)}", town.reversed_card_of(kept))
  })
}

fn total_in(output: Str) -> Int {
  [.., total] = card_in(output) else panic("a card has a total")
  distance_in(total.words().list()[1])
}

// The length and the two ends of each gap on a card.
fn gaps_on(output: Str) -> List<(Text, Text, Text)> {
  card_in(output).filter_map(row => {
    ["GAP", .., length, "km,", "from", from, "to", to] = row.words().list() else return none
    (Text(length), Text(from), Text(to))
  })
}

test "however noisy the trace, a reversed card obeys every sign, and has the same gaps and list" (
  drawn: Town,
  tour: Tour,
  noise: Noise,
  seed: u32,
  choice: u8,
) with scenarios {
  town = each(drawn, drawn.without_one_ways())
  points = noisy(trace_of(drawn.blocks_of(tour)), noise, seed)
  options = "--trim {town_limit(choice)}"
  with_output(town.features(), points, options: options, usual => {
    outcome = run_command("--reverse {options} map trace")
    if town != town.without_one_ways() and is_refused_for_one_ways(outcome) { return }
    reversed = outcome.stdout
    expect_to_follow(card_in(reversed), town)
    expect reversed.cut_text("\nMatch").1 == usual.cut_text("\nMatch").1
    expect gaps_on(reversed) == gaps_on(usual).reversed().map(((km, from, to)) => (km, to, from))

    // Each piece may lack two bits of under 15 m, but only of a one-way street.
    (total, total_back) = (total_in(usual), total_in(reversed))
    bits = if town == town.without_one_ways() { 0 } else { 3 * (gaps_on(usual).size + 1) }
    expect total - bits <= total_back <= total
    expect list_in(reversed).size == list_in(usual).size
    for index, row in list_in(usual) {
      (mine, theirs) = (row.words().list(), list_in(reversed)[index].words().list())
      expect mine[0] == theirs[0] and mine[2..] == theirs[2..]

      // Each of the three distances is rounded.
      both_ways = distance_in(mine[1]) + distance_in(theirs[1])
      expect total_back - 1 <= both_ways <= total + 1
    }
  })
}

type Copies = Int where 1 <= it <= 3

test "repeating any points in place changes neither the card nor the scores" (
  town: Town,
  tour: Tour,
  noise: Noise,
  seed: u32,
  copies: [Copies; 7],
) with scenarios {
  exact = trace_of(town.blocks_of(tour))
  stop = Int(seed) % exact.size
  points = noisy(exact[..stop] + List.filled(30, exact[stop]) + exact[stop..], noise, seed)
  with_output(town.features(), points, output => {
    var repeated = List<Point>()
    for index, point in points { repeated.grow_by(copies[index % copies.size], point) }
    write_trace(repeated)
    expect run_command("map trace").stdout == output
  })
}

test "however noisy the trace, --reverse is refused just if my card names a one-way street" (
  drawn: Town,
  tour: Tour,
  noise: Noise,
  seed: u32,
) with scenarios {
  blocks = drawn.blocks_of(Tour { ..tour, start_inset: :at_crossing, end_inset: :at_crossing })

  // Small errors are the ones that put an end of the ride just inside another street.
  (town, error) = each((drawn, noise), (drawn.with_two_way(blocks), Noise(4 + noise % 16)))
  with_output(town.features(), noisy(trace_of(blocks), error, seed), usual => {
    outcome = run_command("--reverse map trace")
    if town.names_a_one_way(usual) {
      expect is_refused_for_one_ways(outcome)
    } else {
      expect outcome.exit_code == 0
      expect_to_follow(card_in(outcome.stdout), town)
    }
  })
}
