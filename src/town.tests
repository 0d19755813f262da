// Towns and tours to generate, with the card that a guide would write by hand. It's worked out in
// whole meters from README.md and NOTES.md, and shares no logic with the program.
import ./geo { Point }
import ./sketch { GridIndex, at, junction_feature, line_feature }

// Two crossings with the same number end one leg if they're 240 m apart, and two if it's 280.
pub table Spacing | meters: Int {
  longest         | 520
  shortest        | 200
  short           | 240
  medium          | 280
  long            | 400
}

pub table Traffic | tag: Str | allows_as_drawn: Bool | allows_against: Bool {
  both_ways       | `"no"`   | true                  | true
  as_drawn        | `"yes"`  | true                  | false
  against         | `"-1"`   | false                 | true
}

pub type Number = Int where 1 <= it <= 4

// Three streets that are drawn eastward cross three that are drawn northward.
pub data Town {
  widths: [Spacing; 2],
  heights: [Spacing; 2],
  traffic: [Traffic; 6],
  numbers: [Number?; 9],
}

const streets: List<Text> = ["Zuidweg", "Kerkweg", "Noordweg", "Westlaan", "Molenlaan", "Oostlaan"]

pub table Heading | east: Int | north: Int {
  eastward        | 1         | 0
  northward       | 0         | 1
  westward        | -1        | 0
  southward       | 0         | -1
}

pub data Turn { heading: Heading, loses_signal: Bool }

// How far from a crossing a tour starts or ends.
pub table Inset | meters: Int {
  at_crossing   | 0
  near          | 20
  away          | 40
}

pub type BlockCount = Int where 1 <= it <= 8

// A guide who doesn't obey the signs, or has no choice, rides against one-way streets.
pub data Tour {
  start: (GridIndex, GridIndex),
  turns: [Turn; 8],
  block_count: BlockCount,
  obeys_signs: Bool,
  start_inset: Inset,
  end_inset: Inset,
}

pub data Crossing { column: Int, row: Int }

// The ride from one crossing to the next, which is recorded from `begins` to `ends` meters along.
pub data Block {
  from: Crossing,
  to: Crossing,
  origin: (Int, Int),
  heading: Heading,
  street: Text,
  is_legal: Bool,
  length: Int,
  begins: Int = 0,
  ends: Int,
  loses_signal: Bool = false,
  silence: (Int, Int) = (80, 320),  // where a loss of signal begins and ends
}

fn Town.meters_to(self, crossing: Crossing) -> (Int, Int) {
  east = @widths[..crossing.column].sum(width => width.meters)
  (east, @heights[..crossing.row].sum(height => height.meters))
}

fn Town.point_at(self, crossing: Crossing) -> Point {
  (east, north) = @meters_to(crossing)
  at(east, north)
}

pub fn Town.number_at(self, crossing: Crossing) -> Text? {
  "0{try @numbers[3 * crossing.row + crossing.column]}"
}

pub fn Town.without_one_ways(self) -> Town { Town { ..self, traffic: [:both_ways; 6] } }

pub fn Town.with_two_way(self, blocks: [Block]) -> Town {
  var town = self
  for index, street in streets {
    if blocks.any(block => block.street == street) { town.traffic[index] = :both_ways }
  }

  town
}

pub fn Town.names_a_one_way(self, line: Str) -> Bool {
  for index, street in streets {
    if @traffic[index] != :both_ways and line.contains(street) { return true }
  }

  false
}

pub fn crossings() -> List<Crossing> {
  List.filled_by(9, index => Crossing { column: index % 3, row: index / 3 })
}

pub fn Town.features(self) -> List<Text> {
  lines = List.filled_by(6, street => {
    on_it = crossings().filter(crossing => street == crossing.row or street == 3 + crossing.column)
    line_feature(streets[street], @traffic[street].tag, on_it.map(crossing => @point_at(crossing)))
  })

  lines + crossings().filter_map(crossing => {
    junction_feature(try @number_at(crossing), @point_at(crossing))
  })
}

// Returns none at the edge of the town.
pub fn Town.block(self, from: Crossing, heading: Heading) -> Block? {
  to = Crossing { column: from.column + heading.east, row: from.row + heading.north }
  if not crossings().has(to) { return none }
  (origin, end) = (@meters_to(from), @meters_to(to))
  change = end.0 - origin.0 + end.1 - origin.1
  street = if heading.north == 0 { from.row } else { 3 + from.column }
  traffic = @traffic[street]
  is_legal = if change > 0 { traffic.allows_as_drawn } else { traffic.allows_against }
  length = change.abs()
  Block { from, to, origin, heading, street: streets[street], is_legal, length, ends: length }
}

pub fn Town.blocks_of(self, tour: Tour) -> List<Block> {
  var blocks = List<Block>(), here = Crossing { column: tour.start.0, row: tour.start.1 }
  for turn in tour.turns[..tour.block_count] {
    headings = List.filled_by(4, extra => Heading.all[(Int(turn.heading) + extra) % 4])
    ways = headings.filter_map(heading => @block(here, heading))
    way = ways.first_where(block => block.is_legal or not tour.obeys_signs) else ways[0]
    loses_signal = turn.loses_signal and way.is_legal and way.length >= 400
    blocks.push(Block { ..way, loses_signal })
    here = way.to
  }

  blocks[0].begins = tour.start_inset.meters
  blocks[blocks.size - 1].ends -= tour.end_inset.meters
  blocks
}

// A point every 40 m. Any closer, and the first one in a gap could count as a stop at its edge.
pub fn trace_of(blocks: [Block]) -> List<Point> {
  var trace: List<Point> = [blocks[0].point_at(blocks[0].begins)]
  for block in blocks {
    for along in 40..block.ends by 40 {
      is_lost = block.loses_signal and block.silence.0 < along < block.silence.1
      if along > block.begins and not is_lost { trace.push(block.point_at(along)) }
    }

    trace.push(block.point_at(block.ends))
  }

  trace
}

fn Block.point_at(self, along: Int) -> Point {
  at(@origin.0 + along * @heading.east, @origin.1 + along * @heading.north)
}

fn Block.ridden(self) -> Int { @ends - @begins }

fn km(meters: Int) -> Text { "{meters / 1000}.{(meters % 1000 / 10).zero_pad(2)}" }

data Notebook { junctions: List<Text> = [], lines: List<Text> = [], odometer: Int = 0 }

// A tour that ends by turning back against a one-way street for just four points looks like a stop
// 40 m before the turn, with a point on either side of it, and then two strays.
fn with_last_stop(take blocks: List<Block>) -> List<Block> {
  [.., there, back] = blocks else return blocks
  if there.is_legal and not back.is_legal and back.to == there.from and back.ends == 160 {
    blocks[blocks.size - 2].ends -= 40
    blocks[blocks.size - 1].begins = 80
  }

  blocks
}

// The junction list and the table's rows, with one space between words.
pub fn Town.card_of(self, recorded: [Block]) -> List<Text> { @card_along(with_last_stop(recorded)) }

// Returns none if guests would meet a one-way street from the wrong end. What was a gap stays one.
pub fn Town.reversed_card_of(self, recorded: [Block]) -> List<Text>? {
  var blocks = List<Block>()
  for block in reverse with_last_stop(recorded) {
    Block { length, begins, ends, silence, is_legal, loses_signal, .. } = block
    back = @block(block.to, Heading.all[(Int(block.heading) + 2) % 4]) else panic("it's in town")
    if is_legal and not back.is_legal { return none }
    blocks.push(Block {
      ..back,
      is_legal,
      begins: length - ends,
      ends: length - begins,
      loses_signal,
      silence: (length - silence.1, length - silence.0),
    })
  }

  @card_along(blocks)
}

fn Town.card_along(self, blocks: [Block]) -> List<Text> {
  var notebook = Notebook {}
  parts = blocks.chunks_by(block => block.is_legal)
  for index, part in parts {
    if not part[0].is_legal {
      notebook.add_gap(part)
      continue
    }

    (first, last) = (part[0], part[part.size - 1])
    start = if first.begins <= 30 { @number_at(first.from) } else { none }
    end = if last.length - last.ends <= 30 { @number_at(last.to) } else { none }
    notebook.add_run(
      self,
      part,
      start else if index == 0 { "start" } else { "gap" },
      end else if index == parts.size - 1 { "finish" } else { "gap" },
    )
  }

  note = if blocks.all(block => block.is_legal) { "" } else { " not counting gaps" }
  junctions = notebook.junctions.filter(word => word != "gap").join(" - ")
  ["Junctions: {junctions}"] + notebook.lines + ["Total {km(notebook.odometer)}{note}"]
}

fn Notebook.add_gap(edit self, blocks: [Block]) {
  trace = trace_of(blocks)
  (from, to) = (trace[0].text(), trace[trace.size - 1].text())
  length = km(blocks.sum(block => block.ridden()))
  @junctions.push("GAP")
  @lines.push("GAP no match for about {length} km, from {from} to {to}")
}

// The ends of a run's legs, each with the number of blocks before it.
fn Town.leg_ends(self, blocks: [Block], start: Str, end: Str) -> List<(Text, Int)> {
  var ends: List<(Text, Int)> = [(Text(start), 0)]
  for index, block in blocks {
    next = blocks.get(index + 1)
    turn: Text? = if next?.to == block.from { "turn back" } else { none }
    name = if next is none { Text(end) } else { @number_at(block.to) else turn else continue }
    (previous, since) = ends[ends.size - 1]
    is_again = name == previous
      and name.to_int() is not none
      and blocks[since..index + 1].sum(between => between.ridden()) <= 250
    if is_again and next is not none { continue }
    if is_again and since > 0 { _ = ends.pop() }
    ends.push((name, index + 1))
  }

  ends
}

fn via(blocks: [Block]) -> Text {
  blocks.chunks_by(block => block.street).map(same => same[0].street).join(", ")
}

fn Notebook.add_run(edit self, town: Town, blocks: [Block], start: Str, end: Str) {
  ends = town.leg_ends(blocks, start, end)
  @junctions += ends.map(((name, _)) => name)
  for next in 1..ends.size {
    ((from, first), (to, last)) = (ends[next - 1], ends[next])
    leg = blocks[first..last]
    @lines.push("{from} {to} {km(leg.sum(block => block.ridden()))} {via(leg)}")
    for block in leg {
      if block.loses_signal {
        origin = @odometer - block.begins
        (lost, found) = (km(origin + block.silence.0), km(origin + block.silence.1))
        @lines.push("? km {lost} to {found}: no points were recorded")
      }

      @odometer += block.ridden()
    }
  }
}

fn is_round_trip(blocks: [Block], limit: Int) -> Bool {
  blocks[0].from == blocks[blocks.size - 1].to and blocks.sum(block => block.ridden()) <= limit
}

// The guests' blocks and the rows for the loops, for a tour that starts and ends at crossings.
// Every block is over 100 m, so a gap only closes if it ends where it began, and any block is
// enough to be left.
pub fn trimmed(blocks: [Block], limit: Int) -> (List<Block>, List<Text>) {
  var joined = List<Block>(), kept = List<Block>(), rows = List<Text>()
  parts = blocks.chunks_by(block => block.is_legal)
  for index, part in parts {
    closes = not part[0].is_legal and 0 < index < parts.size - 1 and is_round_trip(part, limit)
    if not closes { joined.extend(part) }
  }

  for piece in joined.chunks_by(block => block.is_legal) {
    var first = 0, came_from: Crossing? = none
    while first < piece.size {
      var end: Int? = none
      for next in first + 1..=piece.size {
        // This also rules out the whole of a piece.
        goes_on = came_from != piece.get(next)?.to
        if piece[0].is_legal and goes_on and is_round_trip(piece[first..next], limit) { end = next }
      }

      if end is some(next) {
        odometer = kept.filter(block => block.is_legal).sum(block => block.ridden())
        gone = piece[first..next]
        rows.push("loop {km(odometer)} {km(gone.sum(block => block.ridden()))} {via(gone)}")
        first = next
      } else {
        kept.push(piece[first])
        came_from = piece[first].from
        first += 1
      }
    }
  }

  (kept, rows)
}
