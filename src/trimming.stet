// Makes the guests' ride from the guide's, and lists what's left out of it.
import ./geo { Centimeters, meter }
import ./loops { Loop }
import ./network { Network }
import ./rides { Gap, Ride, Section, ends_of, gaps_in, stretches_in }
import ./runs { Stretch, length_of, steps_of, total_length }
import ./shortcuts { ClosedGap, Joined }

// A loop stays if less than this would be left of its run.
const least_left = 100 * meter

pub type Part = loop(List<Stretch>) | gap(Gap)

pub fn Part.length(self) -> Centimeters {
  match self {
    :loop(stretches) => total_length(stretches)
    :gap(gap) => gap.length()
  }
}

// `at` is the guests' distance where it began.
pub data LeftOut { at: Centimeters, part: Part }

// `left_out` is in the order in which the parts began on the guide's ride.
pub data Trimmed { ride: Ride, left_out: List<LeftOut> }

pub fn Trimmed.new(network: Network, ride: Ride, limit: Centimeters) -> Trimmed {
  claim if ride.is_on(network) { result.ride.is_on(network) }

  // It's the guide's ride, in order and between the same ends, with only the listed parts changed.
  claim ends_of(result.ride.sections) == ends_of(ride.sections)
  claim any joined: Joined {
    any gone: [Loop] {
      joined.only_closes_gaps_of(ride)
        and only_lacks(result.ride.sections, joined.ride.sections, gone)
        and lists(result.left_out, joined.closed, gone)
    }
  }

  // None of those is longer than the limit, and each loop ends where it began.
  claim every row in result.left_out {
    match row.part {
      :loop(stretches) => loops.is_loop_within(stretches, limit)
      :gap(gap) => gap.length() <= limit
    }
  }

  joined = shortcuts.close_gaps(network, ride, limit)
  (shortened, gone) = without_loops(joined.ride, limit)
  Trimmed { ride: shortened, left_out: listed(joined.closed, gone) }
}

spec fn only_lacks(kept: [Section], whole: [Section], gone: [Loop]) -> Bool {
  gaps_in(kept) == gaps_in(whole)
    and loops.is_left_of(steps_of(stretches_in(kept)), steps_of(stretches_in(whole)), gone)
}

// Each of the gaps and the loops has one row, and there are no others.
spec fn lists(rows: [LeftOut], closed: [ClosedGap], gone: [Loop]) -> Bool {
  parts = closed.map(found => Part.gap(found.gap)) + gone.map(found => Part.loop(found.stretches))
  is_permutation(rows.map(row => row.part), parts)
}

// Also returns the loops that went, with where each began along the whole of `ride`.
fn without_loops(ride: Ride, limit: Centimeters) -> (Ride, List<Loop>) {
  claim every network: Network {
    if ride.is_on(network) { result.0.is_on(network) }
  }

  claim ends_of(result.0.sections) == ends_of(ride.sections)
  claim only_lacks(result.0.sections, ride.sections, result.1)
  claim every found in result.1 { loops.is_loop_within(found.stretches, limit) }

  var sections = List<Section>(), gone = List<Loop>(), ridden = 0
  for at, section in ride.sections {
    invariant sections.size == at and ends_of(sections) == ends_of(ride.sections[..at])
    invariant ridden == length_of(stretches_in(ride.sections[..at]))
    invariant only_lacks(sections, ride.sections[..at], gone)

    :run(run) = section else {
      sections.push(section)
      continue
    }

    shortened = loops.leave_out(run, limit, least_left)
    moved = shortened.loops.map(found => Loop { ..found, begins: ridden + found.begins })
    spec whole = stretches_in(ride.sections[..at])
    proof loops.joins(stretches_in(sections), whole, gone, run, shortened, moved)
    sections.push(:run(shortened.run))
    gone += moved
    ridden += run.length()
  }

  (Ride.of(sections), gone)
}

fn listed(closed: [ClosedGap], gone: [Loop]) -> List<LeftOut> {
  claim lists(result, closed, gone)

  // The sort is stable, so a gap comes first if they tie.
  var rows = closed.map(found => LeftOut { at: found.begins, part: :gap(found.gap) })
    + gone.map(found => LeftOut { at: found.begins, part: :loop(found.stretches) })
  spec unsorted = rows
  rows.sort_by_int(row => row.at)
  spec sorted = rows
  prove unsorted.map(row => row.part)
    == closed.map(found => Part.gap(found.gap)) + gone.map(found => Part.loop(found.stretches))

  // So far the distances count the loops. Guests get to all of a loop where they get to its end.
  var skipped = 0, loop_end = 0
  for edit row in rows {
    begins = row.at
    row.at = max(begins, loop_end) - skipped
    if row.part is :loop(_) {
      skipped += row.part.length()
      loop_end = begins + row.part.length()
    }
  }

  prove rows.map(row => row.part) == sorted.map(row => row.part)
  rows
}
