// Decides where another path fits the trace almost as well as the chosen one.
import ./geo { Centimeters, Point, meter }
import ./hops { Hop }
import ./lanes { Lane, Place }
import ./matcher { Fix, State }
import ./network { Network }
import ./runs { Run, Stretch }
import ./samples { Sample, search_radius }
import ./viterbi { Choice, RunnerUp }

// Noise may put a guide who's at a crossing this far into any of its paths.
const crossing_reach = 15 * meter

// Rides are compared for this many hops before a fix and after it. One hop may be as short as 25 m,
// which is too little to tell a path that runs beside the ride from one that turns away.
const hops_compared = 2

// Being elsewhere isn't enough. Where a ride begins or ends at a crossing, each of the crossing's
// lanes has a runner-up, though all of them take the same way.
pub fn has_rival(
  network: Network,
  samples: [Sample],
  choices: [Choice<State>],
  chosen: Fix,
) -> Bool {
  others = choices[chosen.found_at].runners_up.filter_map((_, runner_up) => {
    :on_path(fix) = runner_up.state else return none
    if fix.found_at == chosen.found_at { some((fix, runner_up)) } else { none }
  })

  if not others.any(((fix, _)) => is_elsewhere(network, chosen, fix)) { return false }
  ride = Excerpt(network, samples, choices, chosen, none)
  others.any(((fix, runner_up)) => {
    Excerpt(network, samples, choices, fix, runner_up).takes_another_way(ride, chosen.point)
  })
}

// Most runners-up are only a little ahead or behind on the same ride.
fn is_elsewhere(network: Network, chosen: Fix, other: Fix) -> Bool {
  other.position.lane.path != chosen.position.lane.path
    and not leads_to(network, chosen, other)
    and not leads_to(network, other, chosen)
}

fn leads_to(network: Network, from: Fix, to: Fix) -> Bool {
  Hop(network, from.position, straight: 0).cost_to(to.position) is not none
}

// The part of a ride around one fix. `error` is the furthest that a fix in it is from its sample.
data Excerpt { stretches: List<Stretch>, error: Centimeters }

// Follows the runner-up, or else the chosen ride, both ways from the fix, but not across a gap.
fn Excerpt.new(
  network: Network,
  samples: [Sample],
  choices: [Choice<State>],
  fix: Fix,
  runner_up: RunnerUp<State>?,
) -> Excerpt {
  var stretches = List<Stretch>(), error = fix.error(samples)
  for is_onward in [false, true] {
    var at: Int = fix.found_at, last = fix, series = runner_up, hops = 0
    while hops < hops_compared {
      at += if is_onward { 1 } else { -1 }
      choice = choices.get(at) else break
      if series is some(other) {
        series = choice.runners_up.get(if is_onward { other.to } else { other.from })
      }

      :on_path(next) = (series?.state else choice.state) else break
      if next.found_at == last.found_at { continue }
      (from, to) = if is_onward { (last, next) } else { (next, last) }
      route = route_between(network, samples, from, to) else break
      stretches = if is_onward { stretches + route } else { route + stretches }
      error = max(error, next.error(samples))
      last = next
      hops += 1
    }
  }

  Excerpt { stretches, error }
}

// Returns none if there's a gap between them.
fn route_between(network: Network, samples: [Sample], from: Fix, to: Fix) -> List<Stretch>? {
  hop = from.hop_to(to.found_at, network, samples)
  if hop.cost_to(to.position) is none { return none }
  var run = Run(from.position.place())
  hop.follow(to.position, none, edit run)
  run.stretches
}

fn Excerpt.takes_another_way(self, ride: Excerpt, here: Point) -> Bool {
  // If one ride is only longer than the other, no stretch has two paths that fit it.
  apart = min(@length_off(ride), ride.length_off(self))
  if apart == 0 { return false }
  meet_here = @crossings_near(here).has_any(ride.crossings_near(here))
  if not meet_here or @leaves_and_rejoins(ride) { return true }

  // The two part at a crossing. A path that turns away, by about 30 degrees or more, gets a meter
  // further from the trace for every two that it goes. One that runs beside the ride doesn't.
  apart > crossing_reach and apart > 2 * (@error - ride.error)
}

// How far this goes on lanes that `ride` doesn't use. A trip there and back counts once.
fn Excerpt.length_off(self, ride: Excerpt) -> Centimeters {
  off = @stretches.filter(stretch => not ride.has_lane(stretch.lane))
  off.sum(stretch => {
    is_retraced = off.any(back => back.lane.turns_back_from(stretch.lane))
    if is_retraced { stretch.length() / 2 } else { stretch.length() }
  })
}

fn Excerpt.crossings_near(self, point: Point) -> Set<Point> {
  ends = @stretches.flat_map(stretch => [stretch.lane.start(), stretch.lane.end()])
  Set.of(ends.filter(end => end.distance_to(point) <= search_radius))
}

fn Excerpt.leaves_and_rejoins(self, ride: Excerpt) -> Bool {
  @stretches.split_where(stretch => ride.has_lane(stretch.lane)).any(off => {
    if off.is_empty() { return false }
    (start, end) = (off[0].start(), off[off.size - 1].end())
    start != end and ride.passes(start) and ride.passes(end)
  })
}

fn Excerpt.has_lane(self, lane: Lane) -> Bool { @stretches.any(stretch => stretch.lane == lane) }

fn Excerpt.passes(self, place: Place) -> Bool {
  @stretches.any(stretch => stretch.start() == place or stretch.end() == place)
}
