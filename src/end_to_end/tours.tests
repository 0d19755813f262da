// Generated tours through generated towns: the usual card, then --trim, then --reverse.
import server/scenarios { CommandResult, run_command }
import ../geo { Point }
import ../guest { distance_in, expect_to_follow }
import ../sketch { Noise, noisy }
import ../town { Tour, Town, trace_of, trimmed }
import ./command { card_in, list_in, with_output, write_map, write_trace }

type Street = Int where 0 <= it < 6

type Copies = Int where 1 <= it <= 3

// A town's lengths are all near multiples of 40 m, and this is halfway between two.
fn town_limit(choice: u8) -> Int { 3020 - 40 * (Int(choice) % 76) }

fn total_in(output: Str) -> Int {
  [.., total] = card_in(output) else panic("a card has a total")
  distance_in(total.words().list()[1])
}

// The length and the two ends of each gap on a card.
fn gaps_on(output: Str) -> List<(Text, Text, Text)> {
  card_in(output).filter_map(row => {
    ["GAP", .., length, "km,", "from", from, "to", to] = row.words().list() else return none
    (Text(length), Text(from), Text(to))
  })
}

fn is_refused_for_one_ways(outcome: CommandResult) -> Bool {
  outcome == CommandResult { exit_code: 2, stderr: outcome.stderr }
    and outcome.stderr.contains("against one-way paths")
}

// `card_by_hand` is none if there mustn't be one.
fn expect_reversed(options: Str, card_by_hand: List<Text>?) {
  outcome = run_command("--reverse {options} map trace")
  if card_by_hand is some(lines) {
    expect card_in(outcome.stdout) == lines
  } else {
    expect is_refused_for_one_ways(outcome)
  }
}

test "an exact trace through any town gives the card that its guide would write" (
  town: Town,
  tour: Tour,
) with scenarios {
  blocks = town.blocks_of(tour)
  with_output(town.features(), trace_of(blocks), output => {
    expect card_in(output) == town.card_of(blocks)
  })
}

test "however noisy the trace, a guest can follow its card and obey every sign" (
  town: Town,
  tour: Tour,
  noise: Noise,
  seed: u32,
) with scenarios {
  points = noisy(trace_of(town.blocks_of(tour)), noise, seed)
  with_output(town.features(), points, output => expect_to_follow(card_in(output), town))
}

test "repeating a street at the end of the map changes neither the card nor the scores" (
  town: Town,
  tour: Tour,
  street: Street,
) with scenarios {
  (features, points) = (town.features(), trace_of(town.blocks_of(tour)))
  with_output(features, points, output => {
    write_map(features + [features[street]])
    expect run_command("map trace").stdout == output
  })
}

test "repeating any points in place changes neither the card nor the scores" (
  town: Town,
  tour: Tour,
  noise: Noise,
  seed: u32,
  copies: [Copies; 7],
) with scenarios {
  exact = trace_of(town.blocks_of(tour))
  stop = Int(seed) % exact.size
  points = noisy(exact[..stop] + List.filled(30, exact[stop]) + exact[stop..], noise, seed)
  with_output(town.features(), points, output => {
    var repeated = List<Point>()
    for index, point in points { repeated.grow_by(copies[index % copies.size], point) }
    write_trace(repeated)
    expect run_command("map trace").stdout == output
  })
}

test "an exact trace through any town gives the guests' card that its guide would write" (
  town: Town,
  tour: Tour,
  choice: u8,
) with scenarios {
  blocks = town.blocks_of(Tour { ..tour, start_inset: :at_crossing, end_inset: :at_crossing })
  (kept, loops) = trimmed(blocks, town_limit(choice))
  with_output(town.features(), trace_of(blocks), options: "--trim {town_limit(choice)}", output => {
    expect card_in(output) == town.card_of(kept)
    expect list_in(output).filter(row => row.starts_with("loop")) == loops
  })
}

test "however noisy the trace, the guests' card can be followed, and no gap goes unshown" (
  town: Town,
  tour: Tour,
  noise: Noise,
  seed: u32,
  choice: u8,
) with scenarios {
  with_output(town.features(), noisy(trace_of(town.blocks_of(tour)), noise, seed), mine => {
    theirs = run_command("--trim {town_limit(choice)} map trace").stdout
    expect_to_follow(card_in(theirs), town)
    expect theirs.cut_text("\nMatch").1 == mine.cut_text("\nMatch").1
    if list_in(theirs).is_empty() { expect card_in(theirs) == card_in(mine) }

    gaps = [card_in(mine), card_in(theirs) + list_in(theirs)].map(rows => {
      shown = rows.filter(row => row.starts_with("GAP"))
      shown.map(row => Text(row.cut_text(" from ").1 else panic("a gap has ends"))).sorted()
    })

    expect gaps[0] == gaps[1]
  })
}

// Most tours use a one-way street, so these tests also try each town without any.
test "an exact trace through any town gives the reversed card that its guide would write" (
  drawn: Town,
  tour: Tour,
) with scenarios {
  town = each(drawn, drawn.without_one_ways())
  blocks = town.blocks_of(tour)
  with_output(
    town.features(),
    trace_of(blocks),
    _ => expect_reversed("", town.reversed_card_of(blocks)),
  )
}

test "an exact trace through any town is trimmed first, and then reversed" (
  drawn: Town,
  tour: Tour,
  choice: u8,
) with scenarios {
  town = each(drawn, drawn.without_one_ways())
  blocks = town.blocks_of(Tour { ..tour, start_inset: :at_crossing, end_inset: :at_crossing })
  (kept, _) = trimmed(blocks, town_limit(choice))
  with_output(town.features(), trace_of(blocks), _ => {
    expect_reversed("--trim {town_limit(choice)}", town.reversed_card_of(kept))
  })
}

test "however noisy the trace, a reversed card obeys every sign, and has the same gaps and list" (
  drawn: Town,
  tour: Tour,
  noise: Noise,
  seed: u32,
  choice: u8,
) with scenarios {
  town = each(drawn, drawn.without_one_ways())
  points = noisy(trace_of(drawn.blocks_of(tour)), noise, seed)
  options = "--trim {town_limit(choice)}"
  with_output(town.features(), points, options: options, usual => {
    outcome = run_command("--reverse {options} map trace")
    if town != town.without_one_ways() and is_refused_for_one_ways(outcome) { return }
    reversed = outcome.stdout
    expect_to_follow(card_in(reversed), town)
    expect reversed.cut_text("\nMatch").1 == usual.cut_text("\nMatch").1
    expect gaps_on(reversed) == gaps_on(usual).reversed().map(((km, from, to)) => (km, to, from))

    // Each piece may lack two ends of under 15 m, but only of a one-way street.
    (total, total_back) = (total_in(usual), total_in(reversed))
    left_off = if town == town.without_one_ways() { 0 } else { 3 * (gaps_on(usual).size + 1) }
    expect total - left_off <= total_back <= total
    expect list_in(reversed).size == list_in(usual).size
    for index, row in list_in(usual) {
      (mine, theirs) = (row.words().list(), list_in(reversed)[index].words().list())
      expect mine[0] == theirs[0] and mine[2..] == theirs[2..]

      // Each of the three distances is rounded.
      both_ways = distance_in(mine[1]) + distance_in(theirs[1])
      expect total_back - 1 <= both_ways <= total + 1
    }
  })
}

test "however noisy the trace, --reverse is refused just if my card names a one-way street" (
  drawn: Town,
  tour: Tour,
  noise: Noise,
  seed: u32,
) with scenarios {
  blocks = drawn.blocks_of(Tour { ..tour, start_inset: :at_crossing, end_inset: :at_crossing })

  // Small errors are the ones that put an end of the ride just inside another street.
  (town, error) = each((drawn, noise), (drawn.with_two_way(blocks), Noise(4 + noise % 16)))
  with_output(town.features(), noisy(trace_of(blocks), error, seed), usual => {
    outcome = run_command("--reverse map trace")
    if town.names_a_one_way(usual) {
      expect is_refused_for_one_ways(outcome)
    } else {
      expect outcome.exit_code == 0
      expect_to_follow(card_in(outcome.stdout), town)
    }
  })
}
