// costs[a][b] is the cost from state a to state b of the next layer, in thousands, or none if
// there's no link. State 0 always leads to state 0, so that some series exists.
type SmallCost = Int where 0 <= it < 8
data Step { costs: [[SmallCost?; 3]; 3] } where costs[0][0] is not none
type Steps = List<Step> where it.size <= 5

// The first layer has state 0 alone.
fn layers_of(steps: [Step]) -> List<List<Node<Int>>> {
  var layers: List<List<Node<Int>>> = [[Node { state: 0 }]]
  for at, step in steps {
    var layer = List<Node<Int>>()
    for state in 0..3 {
      var links = List<Link>()
      for from, node in layers[at] {
        if step.costs[node.state][state] is some(cost) {
          links.push(Link { from, cost: 1000 * cost })
        }
      }

      if reach(state, links, layers[at]) is some(node) { layer.push(node) }
    }

    layers.push(layer)
  }

  layers
}

// Every possible series, with its cost.
fn all_series(steps: [Step]) -> List<(List<Int>, Int)> {
  var all: List<(List<Int>, Int)> = [([0], 0)]
  for at, step in steps {
    all = all.flat_map(((states, total)) => [0, 1, 2].filter_map(next => {
      (states + [next], total + 1000 * try step.costs[states[at]][next])
    }))
  }

  all
}

test "the series that's found is possible, and none is cheaper" (steps: Steps) {
  series = cheapest(layers_of(steps))
  total = series[steps.size].total
  all = all_series(steps)
  expect all.has((series.map(choice => choice.state), total))
  expect all.all(((_, other)) => other >= total)
}

test "the runners-up are the other states of the series that are nearly as cheap" (steps: Steps) {
  series = cheapest(layers_of(steps))
  close = all_series(steps).filter(((_, total)) => total < series[steps.size].total + close_call)
  for at, choice in series {
    others = close.map(((states, _)) => states[at]).filter(state => state != choice.state)
    expect Set.of(choice.runners_up.map((_, other) => other.state)) == Set.of(others)
  }
}

test "a runner-up leads along the cheapest series that has its state" (steps: Steps) {
  series = cheapest(layers_of(steps))
  all = all_series(steps)
  for at, choice in series {
    for index, runner_up in choice.runners_up {
      var states = series.map(chosen => chosen.state), from = index, to = index
      for earlier in reverse 0..=at {
        other = series[earlier].runners_up.get(from) else break
        states[earlier] = other.state
        from = other.from
      }

      for later in at..series.size {
        other = series[later].runners_up.get(to) else break
        states[later] = other.state
        to = other.to
      }

      total = series[steps.size].total + runner_up.extra
      expect all.has((states, total))
      expect all.all(((others, cost)) => others[at] != runner_up.state or cost >= total)
    }
  }
}

test "a runner-up joins the cheapest series if that costs no more" {
  fork = Step { costs: [[1, 0, none], [none; 3], [none; 3]] }
  tie = Step { costs: [[0, 0, none], [none, 0, none], [none; 3]] }
  series = cheapest(layers_of([fork, tie]))
  expect series[2].state == 1 and series[1].runners_up[0].to == 1
}

test "a state that starts dearer can still win" {
  fork = Step { costs: [[0, 2, none], [none; 3], [none; 3]] }
  merge = Step { costs: [[7, none, none], [1, none, none], [none; 3]] }
  expect cheapest(layers_of([fork, merge])).map(choice => choice.state) == [0, 1, 0]
}
