// Finds the most likely place of the guide at each sample.
import ./costs
import ./geo { Point, meter }
import ./hops { Hop }
import ./lanes { Position }
import ./network { Network }
import ./samples { Sample, search_radius }
import ./viterbi { Choice, Link, Node }

// A bad reflection may throw this many samples in a row this far. Any more is a gap.
const max_strays = 2
const max_stray_distance = 200 * meter

// Every sample of a long stop adds places where the guide may be standing. Only the likeliest are
// kept, or the search would take time in the square of the stop's length.
const max_held = 64

// A position that was found for the sample with index `found_at`. It may be held for later samples,
// which explains a stop, a point that seems to slip backward, and a stray one. `strays` counts the
// latest samples in a row that were beyond the search radius.
pub data Fix { position: Position, point: Point, found_at: Size, strays: Size = 0 }

// The ways on from here to the sample with index `next`.
pub fn Fix.hop_to(self, next: Size, network: Network, samples: [Sample]) -> Hop {
  Hop(network, @position, samples[@found_at].point.distance_to(samples[next].point))
}

pub type State = not_started | off_map | on_path(Fix)

// With `nearest_path`, every sample has to be on the path that the old module snapped it to. The
// search then only picks directions and routes, so that the old match is scored at its best.
pub type Method = nearest_path | most_likely

// Returns a state for each sample.
pub fn Method.match_samples(self, network: Network, samples: [Sample]) -> List<Choice<State>> {
  var layers: List<List<Node<State>>> = [[Node { state: :not_started }]]
  for at, sample in samples {
    before = layers[at]
    var layer = moved(network, samples, at, before) + held(sample, before) + off_map(before)
    if self is :nearest_path { layer.retain(node => node.state.agrees_with_snap(sample)) }
    layers.push(layer)
  }

  viterbi.cheapest(layers[1..])
}

fn State.agrees_with_snap(self, sample: Sample) -> Bool {
  snapped = sample.snapped else return self is :off_map
  self is :on_path(fix) and fix.strays == 0 and fix.position.lane.path == snapped.path
}

// The guide has come to one of the sample's spots, by a route or across a gap.
fn moved(
  network: Network,
  samples: [Sample],
  at: Size,
  before: [Node<State>],
) -> List<Node<State>> {
  sample = samples[at]
  hops = before.map(node => {
    :on_path(fix) = node.state else return none
    some(fix.hop_to(at, network, samples))
  })

  var nodes = List<Node<State>>()
  for spot in sample.spots {
    error = costs.of_error(spot.point.distance_to(sample.point))
    for lane in spot.path.lanes() {
      position = lane.position_at(spot.along)
      links = List.filled_by(before.size, from => {
        travel = if hops[from] is some(hop) { hop.cost_to(position) else costs.gap } else { 0 }
        Link { from, cost: travel + error }
      })

      state = State.on_path(Fix { position, point: spot.point, found_at: at })
      if viterbi.reach(state, links, before) is some(node) { nodes.push(node) }
    }
  }

  nodes
}

// The guide is still at an earlier position.
fn held(sample: Sample, before: [Node<State>]) -> List<Node<State>> {
  var nodes = List<Node<State>>()
  for from, earlier in before {
    :on_path(fix) = earlier.state else continue
    distance = fix.point.distance_to(sample.point)
    strays = if distance <= search_radius { 0 } else { fix.strays + 1 }
    if strays > max_strays or distance > max_stray_distance { continue }
    link = Link { from, cost: costs.of_error(distance) }
    state = State.on_path(Fix { ..fix, strays })
    if viterbi.reach(state, [link], before) is some(node) { nodes.push(node) }
  }

  nodes.sort_by_int(node => node.total)
  nodes.truncate(max_held)
  nodes
}

// The guide is somewhere that the map has no legal way to be. A gap is charged where it begins.
fn off_map(before: [Node<State>]) -> List<Node<State>> {
  links = List.filled_by(before.size, from => Link {
    from,
    cost: costs.off_map + if before[from].state is :off_map { 0 } else { costs.gap },
  })

  [viterbi.reach(State.off_map, links, before) else panic("every layer has a state")]
}
