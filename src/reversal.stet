// Turns a ride round, so that it goes from its finish to its start.
import ./geo { Centimeters }
import ./network { Network }
import ./one_way_ends { Clipped, only_lacks_ends }
import ./rides { Gap, Ride, Section, stretches_in }
import ./runs { Run, Stretch, length_of, total_length }
import ./trimming { LeftOut, Trimmed }

// An unbroken part of a ride that may only be ridden as it was. `begins` is how far along it began.
pub data OneWayPart { begins: Centimeters, stretches: List<Stretch> } where stretches.size > 0

pub data NoWayBack { parts: List<OneWayPart> }

// It has the same runs and gaps in the other order, and each of them is turned round.
spec fn is_reverse_of(back: [Section], sections: [Section], network: Network) -> Bool {
  back.size == sections.size and every at, section in back {
    match sections[sections.size - 1 - at] {
      :gap(gap) => section is :gap(turned) and turned.trace == gap.trace.reversed()
      :run(run) =>
        section is :run(turned) and retraces_all(turned.stretches, run.stretches, network)
    }
  }
}

spec fn retraces_all(back: [Stretch], stretches: [Stretch], network: Network) -> Bool {
  back.size == stretches.size and every at, stretch in back {
    retraces(stretch, stretches[stretches.size - 1 - at], network)
  }
}

// It covers the same centimeters in the other direction, and has the same mark.
spec fn retraces(back: Stretch, stretch: Stretch, network: Network) -> Bool {
  network.retraces(back.lane, stretch.lane)
    and back.from + stretch.to == stretch.lane.path.length
    and back.length() == stretch.length()
    and back.doubt == stretch.doubt
}

spec fn has_one_way(ride: Ride) -> Bool {
  any stretch in stretches_in(ride.sections) { stretch.lane.path.is_one_way }
}

// It's the ride turned round, and lacks nothing but a few meters of one-way path at the end of a
// run.
spec fn is_way_back(back: Ride, ride: Ride, network: Network) -> Bool {
  any kept: [Section] {
    only_lacks_ends(kept, ride.sections)
      and is_reverse_of(back.sections, kept, network)
      and length_of(stretches_in(back.sections)) == length_of(stretches_in(kept))
  }
}

// Fails if that would go against a one-way restriction. The list stays as the guide rode it, but
// its places are counted from the new start.
pub fn of_trimmed(network: Network, trimmed: Trimmed) -> Trimmed {
  proved require trimmed.ride.is_on(network)

  // Guests keep to the map's own paths, and so to its restrictions.
  claim if succeeds {
    result.ride.is_on(network) and is_way_back(result.ride, trimmed.ride, network)
  }

  claim succeeds or has_one_way(trimmed.ride)

  // A row's two places add up to the ride's length, with or without its bits, or something between.
  claim if succeeds {
    result.left_out.size == trimmed.left_out.size and every index, row in result.left_out {
      row.part == trimmed.left_out[index].part
        and length_of(stretches_in(result.ride.sections))
          <= row.at + trimmed.left_out[index].at
          <= length_of(stretches_in(trimmed.ride.sections))
    }
  }

  clipped = Clipped(network, trimmed.ride)
  ride = turned_round(network, clipped.ride)
    else fail NoWayBack { parts: one_way_parts(network, trimmed.ride, clipped) }
  total = trimmed.ride.length()
  left_out = trimmed.left_out.map(row => {
    LeftOut { ..row, at: total - row.at - clipped.left_off_after(row.at) }
  })

  Trimmed { ride, left_out }
}

fn turned_round(network: Network, ride: Ride) -> Ride? {
  proved require ride.is_on(network)
  claim result is not none or has_one_way(ride)
  claim if result is some(back) {
    back.is_on(network)
      and is_reverse_of(back.sections, ride.sections, network)
      and length_of(stretches_in(back.sections)) == length_of(stretches_in(ride.sections))
  }

  var sections = List<Section>()
  for at, section in reverse ride.sections {
    invariant is_reverse_of(sections, ride.sections[at..], network)
    invariant length_of(stretches_in(sections)) == length_of(stretches_in(ride.sections[at..]))

    sections.push(match section {
      :gap(gap) => :gap(Gap { ..gap, trace: gap.trace.reversed() })
      :run(run) => :run(try of_run(network, run))
    })
  }

  Ride.of(sections)
}

fn of_run(network: Network, run: Run) -> Run? {
  proved require run.is_on(network)
  claim if result is some(back) { retraces_all(back.stretches, run.stretches, network) }
  claim if result is some(back) { length_of(back.stretches) == length_of(run.stretches) }
  claim result is not none or any stretch in run.stretches { stretch.lane.path.is_one_way }

  // If it ends inside a one-way path, the way back starts inside another.
  last = run.stretches.last() else return run
  var back = Run((try of_stretch(network, last)).start())
  for at, stretch in reverse run.stretches {
    invariant retraces_all(back.stretches, run.stretches[at..], network)
    invariant length_of(back.stretches) == length_of(run.stretches[at..])
    invariant at < run.stretches.size or of_stretch(network, last)?.start() == back.end
    invariant at == run.stretches.size or of_stretch(network, run.stretches[at])?.end() == back.end

    if at + 1 < run.stretches.size {
      proof still_connect(network, stretch, run.stretches[at + 1])
    }

    back.ride(try of_stretch(network, stretch))
  }

  back
}

fn of_stretch(network: Network, stretch: Stretch) -> Stretch? {
  proved require network.has(stretch.lane.path)

  Stretch { lane, from, to, doubt } = stretch
  length = lane.path.length
  Stretch { lane: try network.way_back(lane), from: length - to, to: length - from, doubt }
}

proof fn still_connect(network: Network, before: Stretch, after: Stretch) {
  require network.has(before.lane.path) and network.has(after.lane.path)
  require before.end() == after.start()
  claim if of_stretch(network, after) is some(first)
      and of_stretch(network, before) is some(second) {
    first.end() == second.start()
  }
}

// A part that's left off anyway is no reason to refuse.
fn one_way_parts(network: Network, ride: Ride, clipped: Clipped) -> List<OneWayPart> {
  proved require ride.is_on(network)

  var parts = List<OneWayPart>(), ridden = 0
  for section in ride.sections {
    :run(run) = section else continue
    for stretches in run.stretches.chunks_by(stretch => network.way_back(stretch.lane) is none) {
      length = total_length(stretches)
      if network.way_back(stretches[0].lane) is none
          and not clipped.leaves_off_all(ridden, ridden + length) {
        parts.push(OneWayPart { begins: ridden, stretches })
      }

      ridden += length
    }
  }

  parts
}
