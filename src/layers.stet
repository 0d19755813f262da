// A graph that's built in layers, and the layers that its routes of negative cost go through.

pub type Node = Size

// Every route goes from the one to the other.
pub const origin: Node = 0
pub const goal: Node = 1

data Link { from: Node, to: Node, cost: Int }

// A layer's links lead to its own nodes or to the goal. They come from the origin, from the layer
// before, or at no cost from its own nodes.
pub type Graph { node_count: Size = 2, layers: List<List<Link>> = [] }

pub fn Graph.new() -> Graph { Graph {} }

pub fn Graph.add_layer(edit self) { @layers.push([]) }

pub fn Graph.add_node(edit self) -> Node {
  @node_count += 1
  @node_count - 1
}

// Adds a link to the latest layer.
pub fn Graph.link(edit self, from: Node, to: Node, cost: Int) {
  @layers[@layers.size - 1].push(Link { from, to, cost })
}

// The indexes of the layers that a route which costs less than 0 goes through, in order.
pub fn Graph.layers_below_zero(self) -> List<Size> {
  var from_origin = List<Int?>.filled(@node_count, none), to_goal = copy from_origin
  from_origin[origin] = 0
  to_goal[goal] = 0
  for links in @layers { settle(links, edit from_origin) }
  for links in reverse @layers {
    settle(
      links.reversed().map(link => Link { ..link, from: link.to, to: link.from }),
      edit to_goal,
    )
  }

  var found = List<Size>()
  for index, links in @layers {
    is_below = links.any(link => {
      from_origin[link.from] is some(before)
        and to_goal[link.to] is some(after)
        and before + link.cost + after < 0
    })

    if is_below { found.push(index) }
  }

  found
}

// Lowers the nodes' least costs by way of the links, until none of them lowers any.
fn settle(links: [Link], edit costs: List<Int?>) {
  var is_settled = false
  while not is_settled {
    is_settled = true
    for link in links {
      cost = link.cost + (costs[link.from] else continue)
      if costs[link.to] is some(known) and known <= cost { continue }
      costs[link.to] = cost
      is_settled = false
    }
  }
}
