// The Viterbi algorithm: the cheapest way to choose one state in each of a series of layers.

// How unlikely something is: thousandths of its negative log likelihood. Whole numbers make ties
// come out the same on every machine.
pub type Cost = Int

// A series that costs less than this more than the best is a runner-up. The odds are about 1 to 50.
pub const close_call: Cost = 4000

// A way into a state, from the one with index `from` in the layer before.
pub data Link { from: Size, cost: Cost }

// `total` is the cost of the cheapest series that ends here, and `from` is its state before this.
// `close_links` has the ways in that a runner-up could take, each with what it costs extra.
pub data Node<S> { state: S, total: Cost = 0, from: Size = 0, close_links: List<Link> = [] }

// A state that a runner-up has. The cheapest series through it costs `extra` more than the best,
// and `from` and `to` are the indexes of that series' states in the layers before and after.
pub data RunnerUp<S> { state: S, extra: Cost, from: Size, to: Size }

// A layer's state in the cheapest series, and the other states that runners-up have there, by
// index. A runner-up that leads to an index that isn't among them has joined the cheapest series.
pub data Choice<S> { state: S, total: Cost, runners_up: Map<Size, RunnerUp<S>> }

// Returns none if nothing leads to the state. Of equal links, the first wins.
pub fn reach<S>(take state: S, links: [Link], before: [Node<S>]) -> Node<S>? {
  claim if result is some(node) {
    identical(node.state, old state) and any link in links { link.from == node.from }
  }

  best = try links.min_by(link => before[link.from].total + link.cost)
  total = before[best.from].total + best.cost
  close_links = links.filter_map(link => {
    extra = before[link.from].total + link.cost - total
    if extra < close_call { some(Link { from: link.from, cost: extra }) } else { none }
  })

  Node { state, total, from: best.from, close_links }
}

// The cheapest series of states, with one for each layer.
pub fn cheapest<S: Copy>(layers: [List<Node<S>>]) -> List<Choice<S>> {
  // Each state is one of its layer's, and is reached from the one before it.
  claim result.size == layers.size
  claim every at, choice in result {
    any node in layers[at] {
      identical(node.state, choice.state)
        and (at == 0 or has_state(layers[at - 1], node.from, result[at - 1].state))
    }
  }

  last = layers.last() else return []
  var series = List<Choice<S>>()
  var index = last.find_min_by(node => node.total) else panic("every layer has a state")

  // For a layer's states, by index: the best whole series through each one.
  var onward = Map<Size, Onward>()
  for at, node in last {
    onward[at] = Onward { extra: node.total - last[index].total }
  }

  // The index of each state in the series, which is built from its end.
  spec var indexes: List<Int> = []
  for layer_index, layer in reverse layers {
    invariant series.size == indexes.size == layers.size - layer_index
    invariant every back, choice in series {
      has_state(layers[layers.size - 1 - back], indexes[back], choice.state)
        and layers[layers.size - 1 - back][indexes[back]].from == (indexes.get(back + 1) else index)
    }

    var runners_up = Map<Size, RunnerUp<S>>()
    for at, way in onward {
      if at == index or way.extra >= close_call { continue }
      runners_up[at] = RunnerUp {
        state: layer[at].state,
        extra: way.extra,
        from: layer[at].from,
        to: way.to,
      }
    }

    // The cheapest series goes first, so that a runner-up joins it if there's a tie.
    onward.clear()
    layer[index].offer(Onward { extra: 0, to: index }, edit onward)
    for at, other in runners_up {
      layer[at].offer(Onward { extra: other.extra, to: at }, edit onward)
    }

    series.push(Choice { state: layer[index].state, total: layer[index].total, runners_up })
    spec indexes += [index]
    index = layer[index].from
  }

  series.reverse()
  series
}

spec fn has_state<S>(layer: [Node<S>], index: Int, state: S) -> Bool {
  layer.get(index) is some(node) and identical(node.state, state)
}

// A series that goes on to the next layer's state `to`, and costs `extra` more than the best.
data Onward { extra: Cost, to: Size = 0 }

// Offers a series through this node to each state before it, which keeps the cheapest that it gets.
fn Node.offer(self, way: Onward, edit before: Map<Size, Onward>) {
  for link in @close_links {
    offered = Onward { ..way, extra: way.extra + link.cost }
    edit best = before.get_or_insert(link.from, offered)
    if offered.extra < best.extra { best = offered }
  }
}
