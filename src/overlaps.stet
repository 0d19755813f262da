// Merges the edges of a map that are drawn more than once, as where two exports overlap.
import ./geo { Point }
import ./network { Line, has_edge }

// Two different points that a line has in a row.
data Edge { from: Point, to: Point }

// What an edge's copies say of it. It `is_backward` if it's one-way against the line that keeps it.
data Tags { name: Text?, is_one_way: Bool, is_backward: Bool }

// Edges of a line that are kept in a row, with the same tags.
data Part { tags: Tags, points: List<Point> }

spec fn has_one_way(lines: [Line], from: Point, to: Point) -> Bool {
  any line in lines { line.is_one_way and has_edge(line.points, from, to) }
}

spec fn has_copy(lines: [Line], name: Text?, from: Point, to: Point) -> Bool {
  any line in lines {
    line.name == name and (has_edge(line.points, from, to) or has_edge(line.points, to, from))
  }
}

// A line with that name has the edge. It's one-way just if a copy is, and in that copy's
// direction.
pub spec fn is_mapped(
  lines: [Line],
  name: Text?,
  is_one_way: Bool,
  from: Point,
  to: Point,
) -> Bool {
  has_copy(lines, name, from, to)
    and is_one_way == has_one_way(lines, from, to)
    and (is_one_way or not has_one_way(lines, to, from))
}

pub spec fn is_true_to(lines: [Line], line: Line) -> Bool {
  every at in 1..line.points.size {
    is_mapped(lines, line.name, line.is_one_way, line.points[at - 1], line.points[at])
  }
}

spec fn Part.is_true_to(self, lines: [Line]) -> Bool {
  every at in 1..@points.size {
    (from, to) = if @tags.is_backward { (at, at - 1) } else { (at - 1, at) }
    is_mapped(lines, @tags.name, @tags.is_one_way, @points[from], @points[to])
  }
}

// Leaves each edge in the first line that has it. A line is only cut where it loses an edge or its
// tags change, since a cut gives the points near it another candidate, which may change the scores.
pub fn merged(lines: [Line]) -> List<Line> {
  claim every line in result { is_true_to(lines, line) }

  one_ways = one_way_edges(lines)
  var unplaced = name_givers(lines, one_ways), kept = List<Line>()
  for line in lines {
    invariant are_copies(lines, unplaced) and every done in kept { is_true_to(lines, done) }

    var parts = List<Part>()
    for edge in edges_of(line) {
      invariant are_copies(lines, unplaced) and every part in parts { part.is_true_to(lines) }

      key = edge.key(one_ways)
      giver = unplaced.swap_remove(key) else continue
      is_one_way = one_ways.has(key)
      tags = Tags { name: lines[giver].name, is_one_way, is_backward: is_one_way and key != edge }
      if edit parts.last() is some(part) and part.tags == tags and part.points.last() == edge.from {
        part.points.push(edge.to)
      } else {
        parts.push(Part { tags, points: [edge.from, edge.to] })
      }
    }

    prove every part in parts { is_true_to(lines, part.line()) }
    kept += parts.map(part => part.line())
  }

  kept
}

fn edges_of(line: Line) -> List<Edge> {
  claim every edge: Edge {
    result.has(edge) == (edge.from != edge.to and has_edge(line.points, edge.from, edge.to))
  }

  var edges = List<Edge>()
  for at in 1..line.points.size {
    (from, to) = (line.points[at - 1], line.points[at])
    if from != to { edges.push(Edge { from, to }) }
  }

  edges
}

fn one_way_edges(lines: [Line]) -> Set<Edge> {
  claim every edge: Edge {
    result.has(edge) == (edge.from != edge.to and has_one_way(lines, edge.from, edge.to))
  }

  var edges = Set<Edge>()
  for line in lines {
    if line.is_one_way { edges.extend(edges_of(line)) }
  }

  edges
}

spec fn are_copies(lines: [Line], givers: Map<Edge, Size>) -> Bool {
  every key, giver in givers {
    lines.get(giver) is some(line) and has_copy(lines, line.name, key.from, key.to)
  }
}

// For each key, the index of the first line that names its edge, or else of one that has it.
fn name_givers(lines: [Line], one_ways: Set<Edge>) -> Map<Edge, Size> {
  claim are_copies(lines, result)

  var givers = Map<Edge, Size>()
  for index, line in lines {
    for edge in edges_of(line) {
      // A two-way line is a copy of the one-way paths in both directions.
      for way in [edge, if line.is_one_way { edge } else { edge.reversed() }] {
        edit giver = givers.get_or_insert(way.key(one_ways), index)
        if lines[giver].name is none { giver = index }
      }
    }
  }

  givers
}

// Copies that make one path have the same key. For a one-way path, it's in the legal direction.
fn Edge.key(self, one_ways: Set<Edge>) -> Edge {
  if one_ways.has(self) { return self }
  is_ordered = (@from.latitude, @from.longitude) < (@to.latitude, @to.longitude)
  if is_ordered and not one_ways.has(@reversed()) { self } else { @reversed() }
}

fn Edge.reversed(self) -> Edge { Edge { from: @to, to: @from } }

fn Part.line(self) -> Line {
  points = if @tags.is_backward { @points.reversed() } else { @points }
  Line { name: @tags.name, points, is_one_way: @tags.is_one_way }
}
