// Decides which parts of a match the recorded points leave in doubt.
import ./geo { meter }
import ./matcher { Fix, State }
import ./network { Network }
import ./rivals { has_rival }
import ./runs { Doubt }
import ./samples { Sample }
import ./viterbi { Choice }

const far_off = 25 * meter

// The doubt that the sample with index `at` raises by being away from its fix.
pub fn of_sample(samples: [Sample], at: Size, fix: Fix) -> Doubt? {
  offset = fix.offset_of(samples[at]) else return :stray_points

  // A point that slips along the path, while the fix is held, is no reason for doubt.
  distance = if fix.found_at == at { fix.error(samples) } else { offset }
  if distance > far_off { :far_off } else { none }
}

// The doubt that two samples raise together.
pub fn of_both(first: Doubt?, second: Doubt?) -> Doubt? {
  if first == :stray_points { first } else { second else first }
}

// The doubt about the ride from one fix to the next, given the one that its samples have raised.
pub fn between(
  network: Network,
  samples: [Sample],
  choices: [Choice<State>],
  from: Fix,
  to: Fix,
  raised: Doubt?,
) -> Doubt? {
  if raised == :stray_points { return raised }
  if [from, to].any(fix => has_rival(network, samples, choices, fix)) { return :rival }
  hop = from.hop_to(to.found_at, network, samples)
  if hop.has_second_route(network, to.position) { :rival } else { raised }
}
