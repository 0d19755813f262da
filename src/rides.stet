// Joins a match's positions up into runs, with gaps between them.
import ./doubts
import ./geo { Centimeters, Point }
import ./matcher { Fix, State }
import ./network { Network }
import ./runs { Run }
import ./samples { Sample }
import ./viterbi { Choice }

// A part of the trace that has no match, with the matched samples on either side of it.
pub data Gap { trace: List<Point> } where trace.size > 0

pub fn Gap.length(self) -> Centimeters {
  var length = 0
  for at in 1..@trace.size { length += @trace[at - 1].distance_to(@trace[at]) }
  length
}

pub type Section = run(Run) | gap(Gap)

pub type Ride { pub readonly sections: List<Section> }
  // A ride never jumps from one run to the next without a gap.
  claim every at in 1..@sections.size { @sections[at - 1] is :gap(_) or @sections[at] is :gap(_) }

// Samples that don't end up in a run, for whatever reason, end up in a gap.
pub fn Ride.new(network: Network, samples: [Sample], choices: [Choice<State>]) -> Ride {
  require choices.size == samples.size

  // Every sample that the match puts off the map is in a gap.
  claim every at in 0..samples.size {
    if choices[at].state is :off_map { is_in_a_gap(samples[at].point, result.sections) }
  }

  var sections = List<Section>(), at: Size = 0, last_matched: Size = 0
  while at < choices.size {
    invariant last_matched <= at <= choices.size
    invariant sections.is_empty() or choices[last_matched].state is :on_path(_)
    invariant if sections.is_empty() { last_matched == 0 }
    invariant every done in 0..last_matched {
      if choices[done].state is :off_map { is_in_a_gap(samples[done].point, sections) }
    }

    first = at
    at += 1
    :on_path(fix) = choices[first].state else continue
    if fix.found_at != first { continue }
    (run, last) = run_from(network, samples, choices, fix)
    if run.stretches.is_empty() { continue }
    if first > 0 {
      sections.push(:gap(gap_of(samples[last_matched..first + 1])))
    }

    sections.push(:run(run))
    last_matched = last
    at = last + 1
  }

  if last_matched + 1 < samples.size or (sections.is_empty() and samples.size > 0) {
    sections.push(:gap(gap_of(samples[last_matched..])))
  }

  Ride { sections }
}

spec fn is_in_a_gap(point: Point, sections: [Section]) -> Bool {
  any section in sections { section is :gap(gap) and gap.trace.has(point) }
}

fn gap_of(samples: [Sample]) -> Gap {
  claim every sample in samples { result.trace.has(sample.point) }

  Gap { trace: samples.map(sample => sample.point) }
}

// Follows the match as far as it's connected. Returns the run, and the last sample that's on it.
fn run_from(
  network: Network,
  samples: [Sample],
  choices: [Choice<State>],
  start: Fix,
) -> (Run, Size) {
  proved require start.found_at < choices.size
  claim start.found_at <= result.1 < choices.size
  claim every at in start.found_at + 1..=result.1 { choices[at].state is :on_path(_) }

  var run = Run(start.position.place()), fix = start, last = start.found_at
  for at in start.found_at + 1..choices.size {
    :on_path(next) = choices[at].state else break
    if next.found_at == at {
      hop = fix.hop_to(at, network, samples)
      if hop.cost_to(next.position) is none { break }
      doubt = doubts.between(network, samples, choices, fix, next)
      hop.follow(next.position, doubt, edit run)
      fix = next
    }

    if next.strays == 0 { last = at }
  }

  (run, last)
}
