// The Viterbi algorithm: the cheapest way to choose one state in each of a series of layers.

// How unlikely something is: thousandths of its negative log likelihood. Whole numbers make ties
// come out the same on every machine.
pub type Cost = Int

// A series that costs less than this more than the best is a runner-up. The odds are about 1 to 50.
const close_call: Cost = 4000

// A way into a state, from the one with index `from` in the layer before.
pub data Link { from: Size, cost: Cost }

// `total` is the cost of the cheapest series that ends here, and `from` is its state before this.
// `close_links` has the ways in that a runner-up could take, each with what it costs extra.
pub data Node<S> { state: S, total: Cost = 0, from: Size = 0, close_links: List<Link> = [] }

// A layer's state in the cheapest series, and the other states that runners-up have there.
pub data Choice<S> { state: S, total: Cost, runners_up: List<S> }

// Returns none if nothing leads to the state. Of equal links, the first wins.
pub fn reach<S>(take state: S, links: [Link], before: [Node<S>]) -> Node<S>? {
  best = try links.min_by(link => before[link.from].total + link.cost)
  total = before[best.from].total + best.cost
  close_links = links.filter_map(link => {
    extra = before[link.from].total + link.cost - total
    if extra < close_call { some(Link { from: link.from, cost: extra }) } else { none }
  })

  Node { state, total, from: best.from, close_links }
}

// The cheapest series of states, with one for each layer.
pub fn cheapest<S: Copy>(layers: [List<Node<S>>]) -> List<Choice<S>> {
  last = layers.last() else return []
  var series = List<Choice<S>>()
  var index = last.find_min_by(node => node.total) else panic("every layer has a state")

  // For a layer's states, by index: how much more the best whole series through each one costs.
  var extras = Map<Int, Cost>()
  for at, node in last { extras[at] = node.total - last[index].total }

  for _, layer in reverse layers {
    extras.retain((_, extra) => extra < close_call)
    runners_up = extras.keys().filter(at => at != index).map(at => layer[at].state)
    series.push(Choice { state: layer[index].state, total: layer[index].total, runners_up })
    index = layer[index].from
    extras = extras_before(layer, extras)
  }

  series.reverse()
  series
}

fn extras_before<S>(layer: [Node<S>], extras: Map<Int, Cost>) -> Map<Int, Cost> {
  var before = Map<Int, Cost>()
  for at, extra in extras {
    for link in layer[at].close_links {
      edit least = before.get_or_insert(link.from, extra + link.cost)
      least = min(least, extra + link.cost)
    }
  }

  before
}
