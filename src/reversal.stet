// Turns a ride round, so that it goes from its finish to its start.
import ./geo { Centimeters }
import ./network { Network }
import ./rides { Gap, Ride, Section, stretches_in }
import ./runs { Run, Stretch, length_of }
import ./trimming { LeftOut, Trimmed }

// An unbroken part of a ride that may only be ridden as it was. `begins` is how far along it began.
pub data OneWayPart { begins: Centimeters, stretches: List<Stretch> } where stretches.size > 0

pub data NoWayBack { parts: List<OneWayPart> }

// It has the same pieces and gaps in the other order, and each of them is turned round.
spec fn is_reverse_of(back: [Section], sections: [Section], network: Network) -> Bool {
  back.size == sections.size and every at, section in back {
    match sections[sections.size - 1 - at] {
      :gap(gap) => section is :gap(turned) and turned.trace == gap.trace.reversed()
      :run(run) =>
        section is :run(turned) and retraces_all(turned.stretches, run.stretches, network)
    }
  }
}

spec fn retraces_all(back: [Stretch], stretches: [Stretch], network: Network) -> Bool {
  back.size == stretches.size and every at, stretch in back {
    retraces(stretch, stretches[stretches.size - 1 - at], network)
  }
}

// It covers the same centimeters in the other direction, and has the same mark.
spec fn retraces(back: Stretch, stretch: Stretch, network: Network) -> Bool {
  network.retraces(back.lane, stretch.lane)
    and back.from + stretch.to == stretch.lane.path.length
    and back.length() == stretch.length()
    and back.doubt == stretch.doubt
}

spec fn has_one_way(ride: Ride) -> Bool {
  any stretch in stretches_in(ride.sections) { stretch.lane.path.is_one_way }
}

// Fails if that would go against a one-way restriction.
pub fn of_ride(network: Network, ride: Ride) -> Ride {
  proved require ride.is_on(network)
  claim if succeeds { is_reverse_of(result.sections, ride.sections, network) }
  claim succeeds or has_one_way(ride)

  // Guests keep to the map's own paths, and so to its restrictions, and ride just as far.
  claim if succeeds { result.is_on(network) }
  claim if succeeds {
    length_of(stretches_in(result.sections)) == length_of(stretches_in(ride.sections))
  }

  var sections = List<Section>()
  for at, section in reverse ride.sections {
    invariant is_reverse_of(sections, ride.sections[at..], network)
    invariant length_of(stretches_in(sections)) == length_of(stretches_in(ride.sections[at..]))

    sections.push(match section {
      :gap(gap) => :gap(Gap { ..gap, trace: gap.trace.reversed() })
      :run(run) =>
        :run(of_run(network, run) else fail NoWayBack { parts: one_way_parts(network, ride) })
    })
  }

  Ride.of(sections)
}

// The list stays as the guide rode it, but its places are counted from the new start.
pub fn of_trimmed(network: Network, trimmed: Trimmed) -> Trimmed {
  proved require trimmed.ride.is_on(network)
  claim if succeeds {
    result.ride.is_on(network)
      and is_reverse_of(result.ride.sections, trimmed.ride.sections, network)
  }

  claim succeeds or has_one_way(trimmed.ride)
  claim if succeeds {
    result.left_out.size == trimmed.left_out.size and every index, row in result.left_out {
      row.part == trimmed.left_out[index].part
        and row.at + trimmed.left_out[index].at == length_of(stretches_in(trimmed.ride.sections))
    }
  }

  total = trimmed.ride.length()
  left_out = trimmed.left_out.map(row => LeftOut { ..row, at: total - row.at })
  Trimmed { ride: of_ride(network, trimmed.ride), left_out }
}

fn of_run(network: Network, run: Run) -> Run? {
  proved require run.is_on(network)
  claim if result is some(back) { retraces_all(back.stretches, run.stretches, network) }
  claim if result is some(back) { length_of(back.stretches) == length_of(run.stretches) }
  claim result is not none or any stretch in run.stretches { stretch.lane.path.is_one_way }

  // If it ends inside a one-way path, the way back starts inside another.
  last = run.stretches.last() else return run
  var back = Run((try of_stretch(network, last)).start())
  for at, stretch in reverse run.stretches {
    invariant retraces_all(back.stretches, run.stretches[at..], network)
    invariant length_of(back.stretches) == length_of(run.stretches[at..])
    invariant at < run.stretches.size or of_stretch(network, last)?.start() == back.end
    invariant at == run.stretches.size or of_stretch(network, run.stretches[at])?.end() == back.end

    if at + 1 < run.stretches.size {
      proof still_connect(network, stretch, run.stretches[at + 1])
    }

    back.ride(try of_stretch(network, stretch))
  }

  back
}

fn of_stretch(network: Network, stretch: Stretch) -> Stretch? {
  proved require network.has(stretch.lane.path)

  Stretch { lane, from, to, doubt } = stretch
  length = lane.path.length
  Stretch { lane: try network.way_back(lane), from: length - to, to: length - from, doubt }
}

proof fn still_connect(network: Network, before: Stretch, after: Stretch) {
  require network.has(before.lane.path) and network.has(after.lane.path)
  require before.end() == after.start()
  claim if of_stretch(network, after) is some(first)
      and of_stretch(network, before) is some(second) {
    first.end() == second.start()
  }
}

fn one_way_parts(network: Network, ride: Ride) -> List<OneWayPart> {
  proved require ride.is_on(network)

  var parts = List<OneWayPart>(), ridden = 0
  for section in ride.sections {
    :run(run) = section else continue
    for stretches in run.stretches.chunks_by(stretch => network.way_back(stretch.lane) is none) {
      if network.way_back(stretches[0].lane) is none {
        parts.push(OneWayPart { begins: ridden, stretches })
      }

      ridden += stretches.sum(stretch => stretch.length())
    }
  }

  parts
}
