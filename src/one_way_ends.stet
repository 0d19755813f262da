// Noise may put an end of a run a few meters into a one-way path. This leaves those meters off, so
// that they don't stop --reverse.
import ./geo { Centimeters, meter }
import ./leg_ends
import ./network { Network }
import ./rides { Ride, Section, stretches_in }
import ./runs { Stretch, is_connected, length_of, total_length }
import ./via_paths { is_sliver, named_paths }

// `begins` is how far along the whole ride it began.
pub data OneWayEnd { begins: Centimeters, length: Centimeters } where length > 0

// What's left of a ride, and the ends that went, in order.
pub data Clipped { ride: Ride, left_off: List<OneWayEnd> }

// It has the same gaps and runs, but each run may lack a one-way end on either side.
pub spec fn only_lacks_ends(kept: [Section], whole: [Section]) -> Bool {
  kept.size == whole.size and every at, section in whole {
    match section {
      :gap(_) => kept[at] == section
      :run(run) => kept[at] is :run(rest) and is_between_ends(rest.stretches, run.stretches)
    }
  }
}

spec fn is_between_ends(rest: [Stretch], whole: [Stretch]) -> Bool {
  any from in 0..=whole.size {
    any to in from..=whole.size {
      rest == whole[from..to] and may_be_left_off(whole[..from]) and may_be_left_off(whole[to..])
    }
  }
}

// The limit is that of NOTES.md, written out so that a change to `Via` is noticed.
spec fn may_be_left_off(stretches: [Stretch]) -> Bool {
  length_of(stretches) < 15 * meter and every stretch in stretches { stretch.lane.path.is_one_way }
}

pub fn Clipped.new(network: Network, ride: Ride) -> Clipped {
  proved require ride.is_on(network)
  claim result.ride.is_on(network) and only_lacks_ends(result.ride.sections, ride.sections)
  claim length_of(stretches_in(result.ride.sections)) + result.left_off.sum(end => end.length)
    == length_of(stretches_in(ride.sections))

  var sections = List<Section>(), left_off = List<OneWayEnd>(), ridden = 0
  for at, section in ride.sections {
    invariant only_lacks_ends(sections, ride.sections[..at])
    invariant length_of(stretches_in(sections)) + left_off.sum(end => end.length)
      == length_of(stretches_in(ride.sections[..at]))

    :run(run) = section else {
      sections.push(section)
      continue
    }

    (from, to) = kept_range(network, run.stretches)
    sections.push(:run(run.part(from, to)))
    left_off += ends_outside(run.stretches, from, to, ridden)
    ridden += run.length()
  }

  Clipped { ride: Ride.of(sections), left_off }
}

// What a run has before index `from` and from `to` on. It `begins` so far along the whole ride.
fn ends_outside(
  stretches: [Stretch],
  from: Size,
  to: Size,
  begins: Centimeters,
) -> List<OneWayEnd> {
  proved require from <= to <= stretches.size
  claim length_of(stretches[from..to]) + result.sum(end => end.length) == length_of(stretches)

  (first, last) = (total_length(stretches[..from]), total_length(stretches[to..]))
  var ends = List<OneWayEnd>()
  if first > 0 { ends.push(OneWayEnd { begins, length: first }) }
  if last > 0 {
    ends.push(OneWayEnd { begins: begins + total_length(stretches[..to]), length: last })
  }

  ends
}

// How much is left off after this distance along the whole ride.
pub fn Clipped.left_off_after(self, distance: Centimeters) -> Centimeters {
  claim 0 <= result <= @left_off.sum(end => end.length)

  @left_off.sum(end => (end.begins + end.length - distance).clamp(0, end.length))
}

// Whether nothing is kept between these two distances along the whole ride.
pub fn Clipped.leaves_off_all(self, from: Centimeters, to: Centimeters) -> Bool {
  @left_off.any(end => end.begins <= from and to <= end.begins + end.length)
}

// The stretches between a run's one-way ends. The legs are those of the card that isn't reversed.
fn kept_range(network: Network, stretches: [Stretch]) -> (Size, Size) {
  proved require is_connected(stretches)
    and every stretch in stretches { network.has(stretch.lane.path) }
  claim result.0 <= stretches.size and result.1 <= stretches.size
  claim may_be_left_off(stretches[..result.0]) and may_be_left_off(stretches[result.1..])

  ends = leg_ends.along(network, stretches, :start, :finish)
  (first_leg, last_leg) = (stretches[..ends[1].at], stretches[ends[ends.size - 2].at..])
  from = stretches.find_where(stretch => stretch.lane != stretches[0].lane) else stretches.size
  to = stretches
      .find_last_where(stretch => stretch.lane != stretches[stretches.size - 1].lane)
      .map(at => at + 1)
    else 0
  (
    if is_left_off(network, stretches[..from], first_leg) { from } else { 0 },
    if is_left_off(network, stretches[to..], last_leg) { to } else { stretches.size },
  )
}

fn is_left_off(network: Network, visit: [Stretch], leg: [Stretch]) -> Bool {
  proved require every stretch in visit { network.has(stretch.lane.path) }

  lane = visit[0].lane
  network.way_back(lane) is none and is_sliver(visit) and not named_paths(leg).has(lane.path)
}
