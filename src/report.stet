// The text that the command prints.
import unicode
import ./cards { Card, Leg, rounded }
import ./costs
import ./geo { Centimeters, meter }
import ./network { Network }
import ./reversal { OneWayPart }
import ./rides { Gap }
import ./runs { Stretch, total_length }
import ./scores { Score }
import ./trimming { LeftOut }
import ./via_paths { named_paths }

pub fn of_card(network: Network, card: Card) -> Text {
  // Any code can make up a Path, but only the map's own are ever printed.
  proved require card.is_on(network)
  proved require card.has_its_junctions(network)

  var rows: List<List<Text>> = [["From", "To", "km", "Via"]], ridden = 0
  for row in card.rows {
    match row {
      :leg(leg) => {
        rows.push([leg.from.text(), leg.to.text(), "{leg.distance}", via(network, leg.stretches)])
        for doubt in describe_doubts(leg, ridden) { rows.push(["", "", "", doubt]) }
        ridden += total_length(leg.stretches)
      }
      :gap(gap) => rows.push(["GAP", "", "", describe_gap(gap)])
    }
  }

  note = if card.rows.any(row => row is :gap(_)) { "not counting gaps" } else { "" }
  rows.push(["Total", "", "{card.total}", note])
  unicode.format_table([["Junctions: {junction_list(card)}"]], [])
    + "\n"
    + unicode.format_table(rows, [:left, :left, :right])
}

// The short form, for a guest's handlebars.
fn junction_list(card: Card) -> Text {
  var words = List<Text>()
  for at, row in card.rows {
    match row {
      :gap(_) => words.push("GAP")
      :leg(leg) => {
        is_first = at == 0 or card.rows[at - 1] is :gap(_)
        if is_first and leg.from is not :gap { words.push(leg.from.text()) }
        if leg.to is not :gap { words.push(leg.to.text()) }
      }
    }
  }

  words.join(" - ")
}

fn via(network: Network, stretches: [Stretch]) -> Text {
  var names = named_paths(stretches).map(path => network.name_of(path) else "unnamed path")
  names.dedup()
  names.join(", ")
}

// Says where each doubt is, in kilometers of the whole ride, as a guest's odometer would.
fn describe_doubts(leg: Leg, ridden_before: Centimeters) -> List<Text> {
  var lines = List<Text>(), from = ridden_before
  for stretches in leg.stretches.chunks_by(stretch => stretch.doubt) {
    to = from + total_length(stretches)
    if stretches[0].doubt is some(doubt) {
      lines.push("? km {rounded(from)} to {rounded(to)}: {doubt.reason}")
    }

    from = to
  }

  lines
}

fn describe_gap(gap: Gap) -> Text {
  "no match for about {rounded(gap.length())} km, {ends_of(gap)}"
}

fn ends_of(gap: Gap) -> Text {
  "from {gap.trace[0].text()} to {gap.trace[gap.trace.size - 1].text()}"
}

pub fn of_left_out(network: Network, left_out: [LeftOut]) -> Text {
  if left_out.is_empty() { return "Nothing was left out.\n" }
  var rows: List<List<Text>> = [["Left out", "At km", "km", "Where"]]
  for LeftOut { at, part } in left_out {
    (kind, place) = match part {
      :loop(stretches) => ("loop", via(network, stretches))
      :gap(gap) => ("GAP", ends_of(gap))
    }

    rows.push([kind, "{rounded(at)}", "{rounded(part.length())}", place])
  }

  unicode.format_table(rows, [:left, :right, :right])
}

// Says why there's no reversed card, in the kilometers of the card that can be printed.
pub fn of_one_way_parts(network: Network, parts: [OneWayPart]) -> Text {
  places = parts.map(part => {
    ends = part.begins + total_length(part.stretches)
    "km {rounded(part.begins)} to {rounded(ends)} ({via(network, part.stretches)})"
  })

  "--reverse would send guests against one-way paths. On the card without it, they're at {places.join(", ")}"
}

pub fn of_scores(nearest_path: Score, most_likely: Score) -> Text {
  headings: List<Text> = ["Match", "Points on a path", "Mean offset", "Gaps", "km", "Cost"]
  unicode.format_table(
    [headings, score_row("nearest path", nearest_path), score_row("most likely", most_likely)],
    [:left, :right, :right, :right, :right, :right],
  )
}

fn score_row(name: Str, score: Score) -> List<Text> {
  offset = score.mean_offset.map(mean => "{(F64(mean) / F64(meter)).to_fixed(1)} m") else "-"
  cost = (F64(score.cost) / F64(costs.unit)).to_fixed(1)
  [
    name,
    "{score.on_path} of {score.samples}",
    offset,
    "{score.gaps}",
    "{rounded(score.ridden)}",
    cost,
  ]
}
