// Helpers for drawing small maps and traces in meters.
import ./geo { Point }
import ./network { Line, Network }

// The point that's so many meters east and north of 52 N, 5 E.
pub fn at(east: Int, north: Int) -> Point {
  Point.of(52.0 + F64(north) / 111_195.0, 5.0 + F64(east) / 68_458.0) else panic("it's nearby")
}

pub fn two_way(name: Str, corners: [(Int, Int)]) -> Line {
  Line { name: Text(name), points: corners.map(((east, north)) => at(east, north)) }
}

pub fn one_way(name: Str, corners: [(Int, Int)]) -> Line {
  Line { ..two_way(name, corners), is_one_way: true }
}

pub fn network_of(lines: [Line], junctions: [(Str, Int, Int)] = []) -> Network {
  Network(lines, Map.of(junctions, ((number, east, north)) => (at(east, north), Text(number))))
}
