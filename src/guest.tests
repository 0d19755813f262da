// Reads a printed card as a guest would, and follows it through a town. This needs no true ride, so
// it suits any trace.
import ./town { Block, Heading, Town, crossings }

// Tens of meters, from text such as "1.20" or "1.20:".
pub fn distance_in(word: Str) -> Int {
  word.trim_suffix(":").replace(".", "").to_int() else panic("it's a distance")
}

fn legal_blocks(town: Town) -> List<Block> {
  blocks =
    crossings().flat_map(from => Heading.all.filter_map(heading => town.block(from, heading)))
  blocks.filter(block => block.is_legal)
}

// Whether a leg that's on this block may begin or end at the landmark.
fn can_be_at(landmark: Str, block: Block, town: Town) -> Bool {
  landmark.to_int() is none or [block.from, block.to].any(end => town.number_at(end) == landmark)
}

// The blocks that a guest may be on after taking these streets, from one of the blocks in `first`.
fn after_riding(via: [Str], first: [Block], town: Town) -> List<Block> {
  var entered: List<Block> = first, reached = List<Block>()
  for street in via {
    entered.retain(block => block.street == street)
    further = legal_blocks(town).filter(next => {
      entered.any(block => next.from == block.to and next.heading == block.heading)
    })

    reached = entered + further

    // A turn that's within reach of a junction has no row, if the card has just named that
    // junction.
    reached += legal_blocks(town).filter(back => {
      [back.from, back.to].any(end => town.number_at(end) is not none)
        and reached.any(block => (back.from, back.to) == (block.to, block.from))
    })

    entered = legal_blocks(town).filter(next => reached.any(block => next.from == block.to))
  }

  reached
}

// `card` has the junction list and the table's rows, with one space between words.
pub fn expect_to_follow(card: [Text], town: Town) {
  lines = card.map(line => line.replace("turn back", "turn"))
  var listed = List<Text>(), landmark: Text? = none, ways_on = legal_blocks(town)
  var leg_start = 0, odometer = 0
  for line in lines[1..] {
    words = line.words().list()
    match words {
      ["GAP", ..] => {
        expect landmark != "finish" and landmark != "turn" and listed.last() != "GAP"
        listed.push("GAP")
        landmark = none
        ways_on = legal_blocks(town)
      }
      ["?", "km", from, "to", to, ..] => {
        expect leg_start <= distance_in(from) <= distance_in(to) <= odometer
      }
      ["Total", total, ..] => { expect distance_in(total) == odometer }
      [from, to, distance, ..] => {
        expect from == (landmark else from)
        if landmark is none { listed.push(from) }
        listed.push(to)
        landmark = Text(to)
        leg_start = odometer
        odometer += distance_in(distance)

        via = words[3..].map(street => street.trim_suffix(","))
        first = ways_on.filter(block => can_be_at(from, block, town))
        last = after_riding(via, first, town).filter(block => can_be_at(to, block, town))
        expect not last.is_empty()
        ways_on = legal_blocks(town).filter(next => last.any(block => next.from == block.to))
      }
      else => panic("a row has at least three words")
    }
  }

  expect lines[0] == "Junctions: {listed.filter(word => word != "gap").join(" - ")}"
}
