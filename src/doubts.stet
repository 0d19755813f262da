// Decides every mark of a matched run. rivals.stet, detours.stet and banks.stet only search for
// other ways. The one mark that's given elsewhere is for the way across a gap that --trim closes.
import ./banks
import ./detours
import ./geo { Centimeters, meter }
import ./matcher { Fix, State }
import ./network { Network }
import ./rivals { has_rival }
import ./runs { Anchor, Doubt, Run, StretchRange, total_length }
import ./samples { Sample, search_radius }
import ./viterbi { Choice }

const far_off = 25 * meter

// Beyond this, the route between two points is doubtful.
const long_silence = 200 * meter

// Beyond this, there's room between two points for another route that neither of them is near.
const short_silence = 50 * meter

// A run has the sample with this index at `fix`, just before its stretch with index `at`.
pub data Placement { index: Size, fix: Fix, at: Size }

// `placements` has each of the run's samples in order, strays included. A stretch keeps the first
// mark that it gets, so the order here matters.
pub fn mark(
  network: Network,
  samples: [Sample],
  choices: [Choice<State>],
  placements: [Placement],
  edit run: Run,
) {
  require run.stretches.size > 0
  claim run.only_differs_in_marks(old run)

  mark_hops(network, samples, choices, placements, edit run)

  anchors = placements.filter_map(placed => {
    if placed.fix.strays > 0 { return none }
    Anchor { point: samples[placed.index].point, at: placed.at }
  })

  own_samples = samples[placements[0].index..].first_items(placements.size)
  rivaled = detours.along(network, run.stretches, anchors)
    + banks.along(network, run.stretches, anchors, own_samples)
  for range in rivaled { run.mark(range, :rival) }
}

// Marks what's ridden from each fix to the next.
fn mark_hops(
  network: Network,
  samples: [Sample],
  choices: [Choice<State>],
  placements: [Placement],
  edit run: Run,
) {
  claim run.only_differs_in_marks(old run)

  // A sample's doubt waits in `raised` until there's a stretch to put it on.
  var from = placements[0], raised = placements[0].doubt(samples)
  for to in placements[1..] {
    own = to.doubt(samples)
    raised = of_both(raised, own)
    if to.fix.found_at != to.index { continue }
    if to.at > from.at {
      length = total_length(run.stretches[from.at..to.at])
      if of_hop(network, samples, choices, from.fix, to.fix, length, raised) is some(doubt) {
        run.mark(StretchRange { from: from.at, to: to.at }, doubt)
      }

      raised = own
    }

    from = to
  }

  // Any other run ends at a gap, which says more than a doubt does.
  last = placements[placements.size - 1]
  ends_the_trace = last.index == samples.size - 1 and last.fix.strays == 0
  if ends_the_trace and raised is some(doubt) {
    run.mark(StretchRange { from: last.at - 1, to: last.at }, doubt)
  }
}

// The doubt that the sample raises by being away from its fix.
fn Placement.doubt(self, samples: [Sample]) -> Doubt? {
  offset = @fix.offset_of(samples[@index]) else return :stray_points

  // A point that slips along the path, while the fix is held, is no reason for doubt.
  distance = if @fix.found_at == @index { @fix.error(samples) } else { offset }
  if distance > far_off { :far_off } else { none }
}

// The doubt that two samples raise together.
fn of_both(first: Doubt?, second: Doubt?) -> Doubt? {
  if first == :stray_points { first } else { second else first }
}

// The doubt about a route of this length between two fixes, given the one that its samples raised.
fn of_hop(
  network: Network,
  samples: [Sample],
  choices: [Choice<State>],
  from: Fix,
  to: Fix,
  length: Centimeters,
  raised: Doubt?,
) -> Doubt? {
  if raised == :stray_points { return raised }
  if [from, to].any(fix => has_rival(network, samples, choices, fix)) { return :rival }

  // A long silence is doubtful anyway, so it isn't searched for a second route.
  straight = samples[from.found_at].point.distance_to(samples[to.found_at].point)
  if short_silence < straight <= long_silence
      and from.hop_to(to.found_at, network, samples).has_second_route(network, to.position) {
    return :rival
  }

  if raised is not none { return raised }
  if straight > long_silence { return :no_signal }
  if length > straight * 3 / 2 + search_radius { :long_route } else { none }
}
