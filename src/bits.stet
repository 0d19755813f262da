// Leaves off the bits of one-way path that noise adds to the ends of a ride's runs.
import ./geo { Centimeters, meter }
import ./network { Network }
import ./rides { Ride, Section, stretches_in }
import ./runs { Stretch, is_connected, length_of, total_length }
import ./leg_ends
import ./slivers { is_sliver, named_paths }

// `begins` is how far along the whole ride it began.
pub data Bit { begins: Centimeters, length: Centimeters } where length >= 0

// Each run has two bits, though most are empty.
pub data Clipped { ride: Ride, bits: List<Bit> }

// It has the same gaps and runs, but for a bit at either end of a run.
pub spec fn only_lacks_bits(kept: [Section], whole: [Section]) -> Bool {
  kept.size == whole.size and every at, section in whole {
    match section {
      :gap(_) => kept[at] == section
      :run(run) => kept[at] is :run(rest) and is_between_bits(rest.stretches, run.stretches)
    }
  }
}

spec fn is_between_bits(rest: [Stretch], whole: [Stretch]) -> Bool {
  any from in 0..=whole.size {
    any to in from..=whole.size {
      rest == whole[from..to] and is_bit(whole[..from]) and is_bit(whole[to..])
    }
  }
}

// The limit is that of NOTES.md, written out so that a change to `Via` is noticed.
spec fn is_bit(stretches: [Stretch]) -> Bool {
  length_of(stretches) < 15 * meter and every stretch in stretches { stretch.lane.path.is_one_way }
}

pub fn Clipped.new(network: Network, ride: Ride) -> Clipped {
  proved require ride.is_on(network)
  claim result.ride.is_on(network) and only_lacks_bits(result.ride.sections, ride.sections)
  claim length_of(stretches_in(result.ride.sections)) + result.bits.sum(bit => bit.length)
    == length_of(stretches_in(ride.sections))

  var sections = List<Section>(), bits = List<Bit>(), ridden = 0
  for at, section in ride.sections {
    invariant only_lacks_bits(sections, ride.sections[..at])
    invariant length_of(stretches_in(sections)) + bits.sum(bit => bit.length)
      == length_of(stretches_in(ride.sections[..at]))

    :run(run) = section else {
      sections.push(section)
      continue
    }

    (from, to) = kept_range(network, run.stretches)
    sections.push(:run(run.part(from, to)))
    first = total_length(run.stretches[..from])
    last = total_length(run.stretches[to..])
    prove run.stretches == run.stretches[..from] + run.stretches[from..to] + run.stretches[to..]
    prove first + length_of(run.stretches[from..to]) + last == length_of(run.stretches)
    bits.push(Bit { begins: ridden, length: first })
    ridden += run.length()
    bits.push(Bit { begins: ridden - last, length: last })
  }

  Clipped { ride: Ride.of(sections), bits }
}

// How much is left off after this distance along the whole ride.
pub fn Clipped.left_off_after(self, distance: Centimeters) -> Centimeters {
  claim 0 <= result <= @bits.sum(bit => bit.length)

  @bits.sum(bit => (bit.begins + bit.length - distance).clamp(0, bit.length))
}

// The stretches between a run's bits. The legs are those of the card that isn't reversed.
fn kept_range(network: Network, stretches: [Stretch]) -> (Size, Size) {
  proved require is_connected(stretches)
    and every stretch in stretches { network.has(stretch.lane.path) }
  claim result.0 <= stretches.size and result.1 <= stretches.size
  claim is_bit(stretches[..result.0]) and is_bit(stretches[result.1..])

  ends = leg_ends.along(network, stretches, :start, :finish)
  (first_leg, last_leg) = (stretches[..ends[1].at], stretches[ends[ends.size - 2].at..])
  from = stretches.find_where(stretch => stretch.lane != stretches[0].lane) else stretches.size
  to = stretches
      .find_last_where(stretch => stretch.lane != stretches[stretches.size - 1].lane)
      .map(at => at + 1)
    else 0
  (
    if is_left_off(network, stretches[..from], first_leg) { from } else { 0 },
    if is_left_off(network, stretches[to..], last_leg) { to } else { stretches.size },
  )
}

fn is_left_off(network: Network, visit: [Stretch], leg: [Stretch]) -> Bool {
  proved require every stretch in visit { network.has(stretch.lane.path) }

  lane = visit[0].lane
  network.way_back(lane) is none and is_sliver(visit) and not named_paths(leg).has(lane.path)
}
