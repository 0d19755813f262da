// Decides which parts of a match the recorded points leave in doubt.
import ./geo { meter }
import ./matcher { Fix, State }
import ./network { Network }
import ./rivals { has_rival }
import ./runs { Doubt }
import ./samples { Sample }
import ./viterbi { Choice }

const far_off = 25 * meter

// The doubt about the ride from one fix to the next, if there is one.
pub fn between(
  network: Network,
  samples: [Sample],
  choices: [Choice<State>],
  from: Fix,
  to: Fix,
) -> Doubt? {
  held = choices[from.found_at..to.found_at]
  if held.any(choice => choice.state is :on_path(fix) and fix.strays > 0) { return :stray_points }
  if [from, to].any(fix => has_rival(network, samples, choices, fix)) { return :rival }
  is_far_off = [from, to].any(fix => fix.error(samples) > far_off)
  if is_far_off { :far_off } else { none }
}
