// Finds the most likely place of the guide at each sample.
import ./costs
import ./geo { Centimeters, Point, meter }
import ./hops { Hop }
import ./lanes { Position }
import ./network { Network }
import ./samples { Sample, Spot, search_radius }
import ./viterbi { Choice, Cost, Link, Node }

// A bad reflection may throw this many samples in a row this far. Any more is a gap.
const max_strays = 2
const max_stray_distance = 200 * meter

// Every sample of a long stop adds places where the guide may be standing. Only the likeliest are
// kept, or the search would take time in the square of the stop's length.
const max_held = 64

// A position that was found for the sample with index `found_at`. It may be held for later samples,
// which explains a stop, a point that seems to slip backward, and a stray one. `strays` counts the
// latest samples in a row that were beyond the search radius.
pub data Fix { position: Position, point: Point, found_at: Size, strays: Size = 0 }

// The ways on from here to the sample with index `next`.
pub fn Fix.hop_to(self, next: Size, network: Network, samples: [Sample]) -> Hop {
  Hop(network, @position, samples[@found_at].point.distance_to(samples[next].point))
}

// How far this is from the sample that it was found for.
pub fn Fix.error(self, samples: [Sample]) -> Centimeters {
  @point.distance_to(samples[@found_at].point)
}

// How far a sample that has this fix is from its path. Returns none if it's a stray.
pub fn Fix.offset_of(self, sample: Sample) -> Centimeters? {
  if @strays > 0 { return none }
  spots = sample.spots.filter(spot => spot.path == @position.lane.path)
  spots.map(spot => spot.point.distance_to(sample.point)).min()
}

pub type State = not_started | off_map | on_path(Fix)

// Each sample is off the map, at one of its own spots, or near enough to the fix before it.
pub spec fn is_match(samples: [Sample], choices: [Choice<State>]) -> Bool {
  choices.size == samples.size and every at, choice in choices {
    choice.state.explains(samples, at, if at == 0 { :not_started } else { choices[at - 1].state })
  }
}

// The limits are those of README.md, written out so that a change to the constants is noticed.
pub spec fn State.explains(self, samples: [Sample], at: Int, before: State) -> Bool {
  sample = samples.get(at) else return false
  :on_path(fix) = self else return self is :off_map
  if fix.found_at >= at { return fix.is_found_for(sample, at) }
  :on_path(earlier) = before else return false
  distance = fix.point.distance_to(sample.point)
  is_near = fix.strays == 0 and distance <= 50 * meter
  is_stray = fix.strays == earlier.strays + 1 and fix.strays <= 2 and distance <= 200 * meter
  fix == Fix { ..earlier, strays: fix.strays } and (is_near or is_stray)
}

spec fn Fix.is_found_for(self, sample: Sample, at: Int) -> Bool {
  @found_at == at and @strays == 0 and any spot in sample.spots {
    @point == spot.point
      and @position.lane.path == spot.path
      and @position == @position.lane.position_at(spot.along)
  }
}

// Each of the nodes explains sample `at`, after the node of the layer before that it comes from.
spec fn all_explain(
  nodes: [Node<State>],
  samples: [Sample],
  at: Int,
  before: [Node<State>],
) -> Bool {
  every node in nodes {
    node.state.explains(samples, at, before.get(node.from)?.state else :not_started)
  }
}

// With `nearest_path`, every sample has to be on the path that the old module snapped it to. The
// search then only picks directions and routes, so that the old match is scored at its best.
pub type Method = nearest_path | most_likely

// Returns a state for each sample.
pub fn Method.match_samples(self, network: Network, samples: [Sample]) -> List<Choice<State>> {
  claim is_match(samples, result)

  var layers: List<List<Node<State>>> = [[Node { state: :not_started }]]
  for at, sample in samples {
    invariant layers.size == at + 1 and every node in layers[0] { node.state is :not_started }
    invariant every done in 0..at { all_explain(layers[done + 1], samples, done, layers[done]) }

    before = layers[at]
    var layer = moved(network, samples, at, before) + held(samples, at, before) + off_map(before)
    if self is :nearest_path { layer.retain(node => node.state.agrees_with_snap(sample)) }
    layers.push(layer)
  }

  viterbi.cheapest(layers[1..])
}

fn State.agrees_with_snap(self, sample: Sample) -> Bool {
  snapped = sample.snapped else return self is :off_map
  self is :on_path(fix) and fix.strays == 0 and fix.position.lane.path == snapped.path
}

// A new fix, the cost of its distance from the sample, and the ways to it.
data Arrival { fix: Fix, error: Cost, links: List<Link> = [] }

// The guide has come to one of the sample's spots, by a route or across a gap.
fn moved(
  network: Network,
  samples: [Sample],
  at: Size,
  before: [Node<State>],
) -> List<Node<State>> {
  claim all_explain(result, samples, at, before)

  sample = samples[at]
  var arrivals = List<Arrival>()
  for spot in sample.spots {
    invariant every arrival in arrivals { arrival.fix.is_found_for(sample, at) }

    error = costs.of_error(spot.point.distance_to(sample.point))
    for lane in spot.path.lanes() {
      fix = Fix { position: lane.position_at(spot.along), point: spot.point, found_at: at }
      arrivals.push(Arrival { fix, error })
    }
  }

  if arrivals.is_empty() { return [] }
  least = before.map(node => node.total).min() else panic("every layer has a state")
  for from, node in before {
    // No route from here can beat a gap from the likeliest state, so the search is saved.
    if node.total > least + costs.gap { continue }
    hop = if node.state is :on_path(fix) { some(fix.hop_to(at, network, samples)) } else { none }
    for edit arrival in arrivals {
      travel = if hop is some(ways) { ways.cost_to(arrival.fix.position) else costs.gap } else { 0 }
      arrival.links.push(Link { from, cost: travel + arrival.error })
    }
  }

  arrivals.filter_map(arrival => viterbi.reach(State.on_path(arrival.fix), arrival.links, before))
}

// The guide is still at an earlier position.
fn held(samples: [Sample], at: Size, before: [Node<State>]) -> List<Node<State>> {
  proved require every node in before {
    if node.state is :on_path(fix) { fix.found_at < at }
  }

  claim all_explain(result, samples, at, before)

  sample = samples[at]
  var nodes = List<Node<State>>()
  for from, earlier in before {
    :on_path(fix) = earlier.state else continue
    distance = fix.point.distance_to(sample.point)

    // At the very edge of the radius, our rounded distance may be inside and the old module's not.
    is_near =
      distance <= search_radius and sample.spots.any(spot => spot.path == fix.position.lane.path)
    strays = if is_near { 0 } else { fix.strays + 1 }
    if strays > max_strays or distance > max_stray_distance { continue }
    link = Link { from, cost: costs.of_error(distance) }
    state = State.on_path(Fix { ..fix, strays })
    if viterbi.reach(state, [link], before) is some(node) { nodes.push(node) }
  }

  nodes.sort_by_int(node => node.total)
  nodes.truncate(max_held)
  nodes
}

// The guide is somewhere that the map has no legal way to be. A gap is charged where it begins.
fn off_map(before: [Node<State>]) -> List<Node<State>> {
  links = List.filled_by(before.size, from => Link {
    from,
    cost: costs.off_map + if before[from].state is :off_map { 0 } else { costs.gap },
  })

  [viterbi.reach(State.off_map, links, before) else panic("every layer has a state")]
}
