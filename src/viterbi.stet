// The Viterbi algorithm: the cheapest way to choose one state in each of a series of layers.

// How unlikely something is: thousandths of its negative log likelihood. Whole numbers make ties
// come out the same on every machine.
pub type Cost = Int

// A way into a state, from the one with index `from` in the layer before.
pub data Link { from: Size, cost: Cost }

// `total` is the cost of the cheapest series that ends here, and `from` is its state before this.
pub data Node<S> { state: S, total: Cost, from: Size }

// Returns none if nothing leads to the state. Of equal links, the first wins.
pub fn reach<S>(take state: S, links: [Link], before: [Node<S>]) -> Node<S>? {
  best = try links.min_by(link => before[link.from].total + link.cost)
  Node { state, total: before[best.from].total + best.cost, from: best.from }
}

// The cheapest series of states, with one for each layer.
pub fn cheapest<S: Copy>(layers: [List<Node<S>>]) -> List<Node<S>> {
  last = layers.last() else return []
  var series = List<Node<S>>()
  var index = last.find_min_by(node => node.total) else panic("every layer has a state")
  for _, layer in reverse layers {
    series.push(layer[index])
    index = layer[index].from
  }

  series.reverse()
  series
}
