// Decides which parts of a match the recorded points leave in doubt.
import ./geo { meter }
import ./hops { Hop }
import ./matcher { Fix, State }
import ./network { Network }
import ./runs { Doubt }
import ./samples { Sample }
import ./viterbi { Choice }

const far_off = 25 * meter

// The doubt about the ride from one fix to the next, if there is one.
pub fn between(
  network: Network,
  samples: [Sample],
  choices: [Choice<State>],
  from: Fix,
  to: Fix,
) -> Doubt? {
  held = choices[from.found_at..to.found_at]
  if held.any(choice => choice.state is :on_path(fix) and fix.strays > 0) { return :stray_points }
  if [from, to].any(fix => has_rival(network, fix, choices[fix.found_at])) { return :rival }
  is_far_off = [from, to].any(fix => fix.point.distance_to(samples[fix.found_at].point) > far_off)
  if is_far_off { :far_off } else { none }
}

// Most runners-up are a little ahead or behind on the same ride. A rival is on another way.
fn has_rival(network: Network, chosen: Fix, choice: Choice<State>) -> Bool {
  choice.runners_up.any((_, runner_up) => {
    :on_path(other) = runner_up.state else return false
    other.found_at == chosen.found_at
      and other.position.lane.path != chosen.position.lane.path
      and not leads_to(network, chosen, other)
      and not leads_to(network, other, chosen)
  })
}

fn leads_to(network: Network, from: Fix, to: Fix) -> Bool {
  Hop(network, from.position, straight: 0).cost_to(to.position) is not none
}
