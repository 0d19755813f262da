// Makes the guests' ride from the guide's, and lists what's left out of it.
import ./geo { Centimeters, meter }
import ./loops { Loop }
import ./network { Network }
import ./rides { Gap, Ride, Section }
import ./runs { Stretch }
import ./shortcuts { ClosedGap }

// A loop stays if less than this would be left of its piece.
const least_left = 100 * meter

pub type Part = loop(List<Stretch>) | gap(Gap)

pub fn Part.length(self) -> Centimeters {
  match self {
    :loop(stretches) => stretches.sum(stretch => stretch.length())
    :gap(gap) => gap.length()
  }
}

// `at` is the guests' distance where it began.
pub data LeftOut { at: Centimeters, part: Part }

// `left_out` is in the order in which the parts began on the guide's ride.
pub data Trimmed { ride: Ride, left_out: List<LeftOut> }

pub fn Trimmed.new(network: Network, ride: Ride, limit: Centimeters) -> Trimmed {
  claim if ride.is_on(network) { result.ride.is_on(network) }

  joined = shortcuts.close_gaps(network, ride, limit)
  (shortened, gone) = without_loops(joined.ride, limit)
  Trimmed { ride: shortened, left_out: listed(joined.closed, gone) }
}

// Also returns the loops that went, with where each began along the whole of `ride`.
fn without_loops(ride: Ride, limit: Centimeters) -> (Ride, List<Loop>) {
  claim every network: Network {
    if ride.is_on(network) { result.0.is_on(network) }
  }

  var sections = List<Section>(), gone = List<Loop>(), ridden = 0
  for section in ride.sections {
    :run(run) = section else {
      sections.push(section)
      continue
    }

    shortened = loops.leave_out(run, limit, least_left)
    sections.push(:run(shortened.run))
    gone += shortened.loops.map(found => Loop { ..found, begins: ridden + found.begins })
    ridden += run.length()
  }

  (Ride.of(sections), gone)
}

fn listed(closed: [ClosedGap], gone: [Loop]) -> List<LeftOut> {
  // The sort is stable, so a gap comes first if they tie.
  var rows = closed.map(found => LeftOut { at: found.begins, part: :gap(found.gap) })
    + gone.map(found => LeftOut { at: found.begins, part: :loop(found.stretches) })
  rows.sort_by_int(row => row.at)

  // So far the distances count the loops. Guests get to all of a loop where they get to its end.
  var skipped = 0, loop_end = 0
  for edit row in rows {
    begins = row.at
    row.at = max(begins, loop_end) - skipped
    if row.part is :loop(_) {
      skipped += row.part.length()
      loop_end = begins + row.part.length()
    }
  }

  rows
}
