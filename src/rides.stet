// Joins a match's positions up into runs, with gaps between them.
import ./doubts { Placement }
import ./geo { Centimeters, Point, meter }
import ./lanes { Place }
import ./matcher { Fix, State, is_match }
import ./network { Network }
import ./runs { Run, Stretch, length_of }
import ./samples { Sample, few_samples }
import ./viterbi { Choice, Cost }

// Beside a gap, a run that's shorter than this has to rest on more than a few points.
const short_run = 100 * meter

// A part of the trace that has no match, with the matched samples on either side of it. `first` is
// the index of its earliest sample, which ends `trace` if the ride has been turned round.
pub data Gap { first: Size, trace: List<Point> } where trace.size > 0

pub fn Gap.length(self) -> Centimeters {
  var length = 0
  for at in 1..@trace.size { length += @trace[at - 1].distance_to(@trace[at]) }
  length
}

pub type Section = run(Run) | gap(Gap)

pub spec fn stretches_in(sections: [Section]) -> [Stretch] {
  sections.flat_map(section => if section is :run(run) { run.stretches } else { [] })
}

pub spec fn gaps_in(sections: [Section]) -> [Gap] {
  sections.flat_map(section => if section is :gap(gap) { [gap] } else { [] })
}

pub type Ride { pub readonly sections: List<Section> }
  // A ride never jumps from one run to the next without a gap.
  claim every at in 1..@sections.size { @sections[at - 1] is :gap(_) or @sections[at] is :gap(_) }

pub spec fn Ride.is_on(self, network: Network) -> Bool {
  every section in @sections {
    if section is :run(run) { run.is_on(network) }
  }
}

// Where it starts and finishes. Either is none if that's in a gap.
pub spec fn ends_of(sections: [Section]) -> (Place?, Place?) {
  start = if sections.first() is some(:run(run)) { some(run.start()) } else { none }
  finish = if sections.last() is some(:run(run)) { some(run.end) } else { none }
  (start, finish)
}

// This doesn't count the gaps.
pub fn Ride.length(self) -> Centimeters {
  claim result == length_of(stretches_in(@sections))

  var length = 0
  for section in @sections {
    if section is :run(run) { length += run.length() }
  }

  length
}

pub fn Ride.of(take sections: List<Section>) -> Ride {
  proved require every at in 1..sections.size {
    sections[at - 1] is :gap(_) or sections[at] is :gap(_)
  }

  Ride { sections }
}

// Samples that don't end up in a run, for whatever reason, end up in a gap.
//
// In the claims, step `at` is the way from sample `at - 1` to sample `at`.
pub fn Ride.new(network: Network, samples: [Sample], choices: [Choice<State>]) -> Ride {
  proved require is_match(samples, choices) and every sample in samples { sample.is_on(network) }
  claim result.is_on(network)

  // Every sample that the match puts off the map is in a gap.
  claim every at in 0..samples.size {
    if choices[at].state is :off_map { is_in_a_gap(samples[at].point, result.sections) }
  }

  // Nothing is papered over: a step that's in no gap has a route, and one run has both its ends.
  claim every at in 1..samples.size {
    any section in result.sections { section.covers(network, samples, choices, at) }
  }

  // Only short runs are given up: in no other step of a gap does the match ride anywhere.
  claim every section in result.sections {
    if section is :gap(gap) { gap.is_justified(network, samples, choices) }
  }

  // A few points beside a gap never make a short run.
  claim every section in result.sections {
    if section is :run(run) { result.sections.size == 1 or is_credible(run, choices) }
  }

  var sections = List<Section>(), at: Size = 0, last_matched: Size = 0
  while at < choices.size {
    invariant last_matched <= at <= choices.size
    invariant sections.is_empty() or choices[last_matched].state is :on_path(_)
    invariant if sections.is_empty() { last_matched == 0 } else { at > 0 }
    invariant every later in 1..sections.size {
      sections[later - 1] is :gap(_) or sections[later] is :gap(_)
    }

    invariant every done in 0..last_matched {
      if choices[done].state is :off_map { is_in_a_gap(samples[done].point, sections) }
    }

    invariant every done in 1..=last_matched {
      any section in sections { section.covers(network, samples, choices, done) }
    }

    invariant every section in sections {
      if section is :gap(gap) { gap.is_justified(network, samples, choices) }
    }

    invariant every section in sections {
      if section is :run(run) {
        is_credible(run, choices) or (sections.size == 1 and last_matched + 1 == samples.size == at)
      }
    }

    invariant every done in last_matched + 1..at {
      may_be_in_a_gap(network, samples, choices, done)
    }

    invariant not is_joined(network, samples, choices, at)

    first = at
    at += 1
    :on_path(fix) = choices[first].state else continue
    Progress { run, placements, points, last, next } = run_from(network, samples, choices, fix)
    at = next
    if run.stretches.is_empty() { continue }
    is_beside_gap = first > 0 or last + 1 < samples.size
    is_short = run.length() < short_run
    if is_beside_gap and is_short and points <= few_samples {
      prove is_short_run(network, samples, choices, first, next)
      continue
    }

    prove every done in first..next { passes(run, place_at(choices, done)) }
    var marked = run
    doubts.mark(network, samples, choices, placements, edit marked)
    prove every done in first..next { passes(marked, place_at(choices, done)) }
    prove not is_beside_gap or is_credible(marked, choices)
    if first > 0 { sections.push(:gap(gap_of(samples, last_matched, first))) }
    sections.push(:run(marked))
    last_matched = last
  }

  if last_matched + 1 < samples.size or (sections.is_empty() and samples.size > 0) {
    sections.push(:gap(gap_of(samples, last_matched, samples.size - 1)))
  }

  Ride { sections }
}

spec fn is_in_a_gap(point: Point, sections: [Section]) -> Bool {
  any section in sections { section is :gap(gap) and gap.trace.has(point) }
}

spec fn fix_at(choices: [Choice<State>], at: Int) -> Fix? {
  :on_path(fix) = (try choices.get(at)).state else return none
  fix
}

spec fn place_at(choices: [Choice<State>], at: Int) -> Place? {
  (try fix_at(choices, at)).position.place()
}

// In this step, the match stays where it is or takes a legal route.
spec fn is_joined(network: Network, samples: [Sample], choices: [Choice<State>], at: Int) -> Bool {
  from = fix_at(choices, at - 1) else return false
  to = fix_at(choices, at) else return false
  to.found_at != at or cost_between(network, samples, Fix { ..from, strays: 0 }, to) is not none
}

fn cost_between(network: Network, samples: [Sample], from: Fix, to: Fix) -> Cost? {
  from.hop_to(to.found_at, network, samples).cost_to(to.position)
}

spec fn is_move(network: Network, samples: [Sample], choices: [Choice<State>], at: Int) -> Bool {
  is_joined(network, samples, choices, at) and place_at(choices, at - 1) != place_at(choices, at)
}

spec fn passes(run: Run, place: Place?) -> Bool {
  any stretch in run.stretches { place == stretch.start() or place == stretch.end() }
}

// A run rests on all of its samples but the strays.
spec fn is_rested_on(choice: Choice<State>) -> Bool {
  choice.state is :on_path(fix) and fix.strays == 0
}

spec fn points_on_paths(choices: [Choice<State>]) -> Int {
  choices.count(choice => is_rested_on(choice))
}

// The limits here and below are written out, so that a change to the constants is noticed.
spec fn is_credible(run: Run, choices: [Choice<State>]) -> Bool {
  length_of(run.stretches) >= 100 * meter or any first in 0..choices.size {
    any next in first..=choices.size {
      points_on_paths(choices[first..next]) > 3
        and every at in first..next { passes(run, place_at(choices, at)) }
    }
  }
}

// The samples from `first` up to `next` are joined to no others, and have a gap beside them. At
// most three are on a path, and a legal ride of under 100 m passes them all.
spec fn is_short_run(
  network: Network,
  samples: [Sample],
  choices: [Choice<State>],
  first: Int,
  next: Int,
) -> Bool {
  0 <= first < next <= choices.size
    and not is_joined(network, samples, choices, first)
    and not is_joined(network, samples, choices, next)
    and (first > 0 or next < choices.size or not is_rested_on(choices[next - 1]))
    and points_on_paths(choices[first..next]) <= 3
    and any run: Run {
      run.is_on(network)
        and length_of(run.stretches) < 100 * meter
        and every at in first..next { passes(run, place_at(choices, at)) }
    }
}

spec fn may_be_in_a_gap(
  network: Network,
  samples: [Sample],
  choices: [Choice<State>],
  at: Int,
) -> Bool {
  not is_move(network, samples, choices, at) or any first in 0..at {
    any next in at + 1..=choices.size { is_short_run(network, samples, choices, first, next) }
  }
}

spec fn Section.covers(
  self,
  network: Network,
  samples: [Sample],
  choices: [Choice<State>],
  at: Int,
) -> Bool {
  match self {
    :gap(gap) => gap.first < at < gap.first + gap.trace.size
    :run(run) => is_joined(network, samples, choices, at)
      and passes(run, place_at(choices, at - 1))
      and passes(run, place_at(choices, at))
  }
}

spec fn Gap.is_justified(
  self,
  network: Network,
  samples: [Sample],
  choices: [Choice<State>],
) -> Bool {
  (every at, point in @trace { samples.get(@first + at)?.point == point })
    and every at in @first + 1..@first + @trace.size {
      may_be_in_a_gap(network, samples, choices, at)
    }
}

fn gap_of(samples: [Sample], first: Size, last: Size) -> Gap {
  claim every at in first..=last { result.trace.has(samples[at].point) }

  Gap { first, trace: samples[first..last + 1].map(sample => sample.point) }
}

// A run with no marks, and where it has each of its samples. It rests on `points` of them, of which
// the last has index `last`. Any more before `next` are strays.
data Progress { run: Run, placements: List<Placement>, points: Size, last: Size, next: Size }

// Follows the match as far as it's connected.
fn run_from(network: Network, samples: [Sample], choices: [Choice<State>], start: Fix) -> Progress {
  proved require is_match(samples, choices) and fix_at(choices, start.found_at) == start
  proved require every sample in samples { sample.is_on(network) }
  claim result.run.is_on(network)
  claim start.found_at <= result.last < result.next <= choices.size
  claim every at in start.found_at + 1..result.next { is_joined(network, samples, choices, at) }
  claim not is_joined(network, samples, choices, result.next)
  claim result.points == points_on_paths(choices[start.found_at..result.next])
  claim every at in result.last + 1..result.next { not is_rested_on(choices[at]) }
  claim every at in result.last..result.next { place_at(choices, at) == result.run.end }
  claim every at in start.found_at..result.next {
    place_at(choices, at) is some(place) and result.run.has_been_at(place)
  }

  var run = Run(start.position.place()), fix = start, last = start.found_at, at: Size = last + 1
  var placements: List<Placement> = [Placement { index: last, fix, at: 0 }], points: Size = 1
  while at < choices.size {
    invariant start.found_at <= last < at <= choices.size
    invariant fix_at(choices, at - 1) is some(held) and fix == Fix { ..held, strays: 0 }
    invariant points == points_on_paths(choices[start.found_at..at])
    invariant run.end == fix.position.place()
    invariant run.is_on(network) and network.has(fix.position.lane.path)
    invariant every done in last..at { place_at(choices, done) == run.end }
    invariant every done in start.found_at + 1..at { is_joined(network, samples, choices, done) }
    invariant every done in start.found_at..at {
      place_at(choices, done) is some(place) and run.has_been_at(place)
    }

    :on_path(next) = choices[at].state else break
    if next.found_at == at {
      hop = fix.hop_to(at, network, samples)
      if hop.cost_to(next.position) is none { break }
      hop.follow(next.position, edit run)
      fix = next
    }

    placements.push(Placement { index: at, fix: next, at: run.stretches.size })
    if next.strays == 0 {
      points += 1
      last = at
    }

    at += 1
  }

  Progress { run, placements, points, last, next: at }
}
