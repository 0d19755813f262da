// Helpers for drawing small maps and traces in meters.
import ./geo { Point }
import ./network { Line, Network }

// The point that's so many meters east and north of 52 N, 5 E.
pub fn at(east: Int, north: Int) -> Point {
  Point.of(52.0 + F64(north) / 111_195.0, 5.0 + F64(east) / 68_458.0) else panic("it's nearby")
}

pub fn two_way(name: Str, corners: [(Int, Int)]) -> Line {
  Line { name: Text(name), points: corners.map(((east, north)) => at(east, north)) }
}

pub fn one_way(name: Str, corners: [(Int, Int)]) -> Line {
  Line { ..two_way(name, corners), is_one_way: true }
}

pub fn network_of(lines: [Line], junctions: [(Str, Int, Int)] = []) -> Network {
  Network(lines, Map.of(junctions, ((number, east, north)) => (at(east, north), Text(number))))
}

// A small map to generate: lines between the nodes of a 3 by 3 grid, 100 m apart.
pub type GridIndex = Int where 0 <= it < 3
pub data GridLine { from: (GridIndex, GridIndex), to: (GridIndex, GridIndex), is_one_way: Bool }
pub type Grid = List<GridLine> where it.size <= 12

pub fn grid_lines(grid: Grid) -> List<Line> {
  grid.map(line => Line {
    name: none,
    points: [line.from, line.to].map(((column, row)) => at(100 * column, 100 * row)),
    is_one_way: line.is_one_way,
  })
}
