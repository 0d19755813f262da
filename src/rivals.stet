// Decides where another path fits the trace almost as well as the chosen one.
import ./geo { Centimeters, Point, meter }
import ./hops { Hop }
import ./lanes { Lane, Place }
import ./matcher { Fix, State }
import ./network { Network }
import ./runs { Stretch }
import ./samples { Sample, search_radius }
import ./viterbi { Choice, RunnerUp }

// Noise may put a guide who's at a crossing this far into any of its paths.
const crossing_reach = 15 * meter

// Rides are compared for this many hops before a fix and after it. One hop may be as short as 25 m,
// which is too little to tell a path that runs beside the ride from one that turns away.
const hops_compared = 2

// Being elsewhere isn't enough. Where a ride begins or ends at a crossing, each of the crossing's
// lanes has a runner-up, though all of them take the same way.
pub fn has_rival(
  network: Network,
  samples: [Sample],
  choices: [Choice<State>],
  chosen: Fix,
) -> Bool {
  others = choices[chosen.found_at].runners_up.filter_map((_, runner_up) => {
    :on_path(fix) = runner_up.state else return none
    if fix.found_at == chosen.found_at { some((fix, runner_up)) } else { none }
  })

  if not others.any(((fix, _)) => is_elsewhere(network, chosen, fix)) { return false }
  ride = Excerpt(network, samples, choices, chosen, none)
  others.any(((fix, runner_up)) => {
    Excerpt(network, samples, choices, fix, runner_up).takes_another_way(ride)
  })
}

// Most runners-up are only a little ahead or behind on the same ride.
fn is_elsewhere(network: Network, chosen: Fix, other: Fix) -> Bool {
  other.position.lane.path != chosen.position.lane.path
    and not leads_to(network, chosen, other)
    and not leads_to(network, other, chosen)
}

fn leads_to(network: Network, from: Fix, to: Fix) -> Bool {
  Hop(network, from.position, straight: 0).cost_to(to.position) is not none
}

// What's ridden between the samples with indexes `from` and `to`.
data Move { from: Size, to: Size, stretches: List<Stretch> }

// Returns none if there's a gap between the fixes.
fn Move.between(network: Network, samples: [Sample], from: Fix, to: Fix) -> Move? {
  hop = from.hop_to(to.found_at, network, samples)
  if hop.cost_to(to.position) is none { return none }
  Move { from: from.found_at, to: to.found_at, stretches: hop.stretches_to(to.position) }
}

// The part of a ride around one fix.
data Excerpt {
  fix: Fix,
  moves: List<Move>,
  error: Centimeters,   // the furthest that any of its fixes is from its sample
  offset: Centimeters,  // the furthest that any of its samples is from its road
}

// Follows the runner-up, or else the chosen ride, both ways from the fix, but not across a gap.
fn Excerpt.new(
  network: Network,
  samples: [Sample],
  choices: [Choice<State>],
  fix: Fix,
  runner_up: RunnerUp<State>?,
) -> Excerpt {
  var moves = List<Move>(), error = fix.error(samples), offset = offset_from_road(samples, fix)
  for is_onward in [false, true] {
    var at: Int = fix.found_at, last = fix, series = runner_up, hops = 0
    while hops < hops_compared {
      at += if is_onward { 1 } else { -1 }
      choice = choices.get(at) else break
      if series is some(other) {
        series = choice.runners_up.get(if is_onward { other.to } else { other.from })
      }

      :on_path(next) = (series?.state else choice.state) else break
      if next.found_at == last.found_at { continue }
      (from, to) = if is_onward { (last, next) } else { (next, last) }
      moves.push(Move.between(network, samples, from, to) else break)
      error = max(error, next.error(samples))
      offset = max(offset, offset_from_road(samples, next))
      last = next
      hops += 1
    }
  }

  moves.sort_by(move => move.from)
  Excerpt { fix, moves, error, offset }
}

// A match may stop short of a sample where a road is drawn as two lines. That's no sign that the
// sample is off the road, so it's measured to the nearer of the two.
fn offset_from_road(samples: [Sample], fix: Fix) -> Centimeters {
  :node(joint) = fix.position.place() else return fix.error(samples)
  sample = samples[fix.found_at]
  spots = sample.spots.filter(spot => spot.path.first == joint or spot.path.last == joint)
  [one, other] = spots else return fix.error(samples)
  min(one.point.distance_to(sample.point), other.point.distance_to(sample.point))
}

fn Excerpt.takes_another_way(self, chosen: Excerpt) -> Bool {
  if length_apart(@stretches(), chosen.stretches()) == 0 { return false }
  (crossings, ride_crossings) = (@crossings_near(chosen.fix), chosen.crossings_near(@fix))
  if crossings.is_empty() or ride_crossings.is_empty() { return true }

  // At a crossing, the two may differ only in which side of a gap they put a point on.
  (other, ride) = (@during(chosen), chosen.during(self))
  apart = length_apart(other, ride)
  if apart == 0 { return false }
  if not crossings.has_any(ride_crossings) or leaves_and_rejoins(ride, other) { return true }

  // They part at the crossing. A path that turns away, by about 30 degrees or more, gets a meter
  // further from the trace for every two that it goes. One that runs beside the ride doesn't.
  apart > crossing_reach and apart > 2 * max(@error - chosen.error, @offset - chosen.offset)
}

fn Excerpt.stretches(self) -> List<Stretch> { @moves.flat_map(move => move.stretches) }

// The ends of this ride's paths that are near its own fix or the other one.
fn Excerpt.crossings_near(self, other: Fix) -> Set<Point> {
  lanes = @stretches().map(stretch => stretch.lane) + [@fix.position.lane]
  ends = lanes.flat_map(lane => [lane.start(), lane.end()])
  Set.of(ends.filter(end => [@fix, other].any(fix => fix.point.distance_to(end) <= search_radius)))
}

// What's ridden while `other` is riding too.
fn Excerpt.during(self, other: Excerpt) -> List<Stretch> {
  both = @moves.filter(move => other.moves.any(its => its.from < move.to and move.from < its.to))
  both.flat_map(move => move.stretches)
}

// How far two rides take different lanes. It's 0 if one is only longer than the other.
fn length_apart(a: [Stretch], b: [Stretch]) -> Centimeters {
  min(length_off(a, b), length_off(b, a))
}

// How far `other` goes on lanes that `ride` doesn't use. A trip there and back counts once.
fn length_off(ride: [Stretch], other: [Stretch]) -> Centimeters {
  off = other.filter(stretch => not has_lane(ride, stretch.lane))
  off.sum(stretch => {
    is_retraced = off.any(back => back.lane.turns_back_from(stretch.lane))
    if is_retraced { stretch.length() / 2 } else { stretch.length() }
  })
}

fn leaves_and_rejoins(ride: [Stretch], other: [Stretch]) -> Bool {
  other.split_where(stretch => has_lane(ride, stretch.lane)).any(off => {
    if off.is_empty() { return false }
    (start, end) = (off[0].start(), off[off.size - 1].end())
    start != end and passes(ride, start) and passes(ride, end)
  })
}

fn has_lane(ride: [Stretch], lane: Lane) -> Bool { ride.any(stretch => stretch.lane == lane) }

fn passes(ride: [Stretch], place: Place) -> Bool {
  ride.any(stretch => stretch.start() == place or stretch.end() == place)
}
