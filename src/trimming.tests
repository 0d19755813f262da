import ./runs { Run }
import ./sketch { at, in_meters, network_of, two_way }

// The list for a ride to and fro along a road, in meters. Each piece is given by its ends and its
// turns, and there's a gap of 50 m between each two.
fn list_for(pieces: List<List<Int>>) -> Text {
  road = network_of([two_way("Dijk", [(0, 0), (3000, 0)])])
  lanes = road.shapes[0].path.lanes()
  var sections = List<Section>()
  for turns in pieces {
    if sections.size > 0 {
      sections.push(:gap(Gap { first: 0, trace: [at(0, 0), at(0, 50)] }))
    }

    var run = Run(lanes[0].position_at(turns[0] * meter).place())
    for next in 1..turns.size {
      lane = lanes[if turns[next - 1] < turns[next] { 0 } else { 1 }]
      ends = turns[next - 1..next + 1].map(turn => lane.position_at(turn * meter).offset)
      run.ride(Stretch { lane, from: ends[0], to: ends[1], doubt: none })
    }

    sections.push(:run(run))
  }

  rows = Trimmed(road, Ride.of(sections), 500 * meter).left_out.map(row => {
    kind = if row.part is :gap(_) { "gap" } else { "loop" }
    "{kind} {in_meters(row.part.length())} at {row.at / meter}"
  })

  rows.join(", ")
}

test list_for {
  // A gap may be where a loop begins, inside it, where it ends or after it.
  [[0, 600], [600, 800, 600, 900]]                             => "gap 50 at 600, loop 400 at 600"
  [[0, 700], [700, 800, 600, 900]]                             => "loop 400 at 600, gap 50 at 600"
  [[0, 800, 600], [600, 900]]                                  => "loop 400 at 600, gap 50 at 600"
  [[0, 800, 600, 850], [850, 900]]                             => "loop 400 at 600, gap 50 at 850"

  // The way across a gap counts in later distances, and may be part of a loop.
  [[0, 300], [380, 500], [500, 900]]                           => "gap 50 at 300, gap 50 at 500"
  [[0, 300], [240, 900]]                                       => "loop 120 at 240, gap 50 at 240"
  [[0, 300], [380, 500, 350, 900]]                             => "gap 50 at 300, loop 300 at 350"

  // A gap that stays isn't in the distances, and no loop reaches across it.
  [[0, 500, 400, 600], [1000, 1300, 1200, 1500], [1500, 1600]] =>
    "loop 200 at 400, loop 200 at 800, gap 50 at 1100"
  [[0, 500], [399, 900]]                                       => ""

  // Each piece keeps 100 m, and two that are joined count as one.
  [[0, 900], [2000, 2200, 2100]]                               => "loop 200 at 1000"
  [[0, 900], [2000, 2200, 2099]]                               => ""
  [[1999, 2000], [2000, 2200, 2099]]                           => "gap 50 at 1, loop 202 at 100"
}
