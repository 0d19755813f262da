// Picks the points of a trace that are worth matching.
import ./geo { Point, meter }

// Between points that are closer than this, most of the movement is noise.
const spacing = 25 * meter

// A trace is in one place while it stays this close to where it has been doubling back.
const swing_reach = 60 * meter

// A ramp up a dike or a bridge may have this many hairpins in one place.
const max_hairpins = 4

// Keeps about one point in 25 m. A turn keeps its tip, and a stop becomes one point at its center.
// A point with the same position as the one before it counts for nothing.
pub fn thinned(trace: [Point]) -> List<Point> {
  var positions: List<Point> = trace
  positions.dedup()
  thinned_positions(positions)
}

// All that's matched and scored comes from `thinned`, so a repeated point changes none of it.
pub proof fn ignores_a_repeat(trace: [Point], repeated: [Point], at: Size) {
  require at < trace.size and repeated == trace[..at + 1] + trace[at..]
  claim thinned(repeated) == thinned(trace)

  dedup_drops_a_repeat(trace, at)
}

proof fn dedup_drops_a_repeat(trace: [Point], at: Size) {
  require at < trace.size
  claim (trace[..at + 1] + trace[at..]).deduped() == trace.deduped()

  if at + 1 < trace.size { dedup_drops_a_repeat(trace[..trace.size - 1], at) }
}

fn thinned_positions(trace: [Point]) -> List<Point> {
  kept = spaced(trace)
  points = kept.map(index => trace[index])
  var chosen = List<Point>(), at: Size = 0
  while at < points.size {
    Swings { count, last, center } = swings_from(points, at)
    if count == 1 {
      chosen.push(tip_of(trace[kept[at - 1]..kept[at + 1] + 1]))
    } else if count > 1 and is_a_stop(trace[kept[at - 1]..kept[last + 1] + 1]) {
      chosen.push(center)
    } else {
      chosen.extend(points[at..last + 1])
    }

    at = last + 1
  }

  chosen
}

// The indexes of the first point, the last, and each that's far enough from the one kept before it.
fn spaced(trace: [Point]) -> List<Size> {
  var kept = List<Size>()
  for at, point in trace {
    is_close = kept.last() is some(last) and trace[last].distance_to(point) < spacing
    if not is_close or at == trace.size - 1 { kept.push(at) }
  }

  kept
}

// The points where a thinned trace doubles back in one place: how many there are, the index of the
// last, and their mean.
data Swings { count: Size, last: Size, center: Point }

fn swings_from(points: [Point], first: Size) -> Swings {
  var swings = Swings { count: 0, last: first, center: points[first] }
  if not is_swing(points, first) { return swings }
  for at in first..points.size {
    if swings.center.distance_to(points[at]) > swing_reach { break }
    if not is_swing(points, at) { continue }
    count = swings.count + 1
    swings = Swings { count, last: at, center: swings.center.toward(points[at], 1.0 / F64(count)) }
  }

  swings
}

// The step to the last point may be so short that its direction is only noise.
fn is_swing(points: [Point], at: Size) -> Bool {
  doubles_back(points, at) and points[at].distance_to(points[at + 1]) >= spacing
}

fn is_a_stop(recorded: [Point]) -> Bool {
  var turns = 0
  for at in 0..recorded.size {
    if doubles_back(recorded, at) { turns += 1 }
  }

  turns > max_hairpins
}

// Whether the trace turns by more than 120 degrees here, by the law of cosines.
fn doubles_back(points: [Point], at: Int) -> Bool {
  before = points.get(at - 1) else return false
  after = points.get(at + 1) else return false
  (there, back) = (F64(before.distance_to(points[at])), F64(points[at].distance_to(after)))
  across = F64(before.distance_to(after))
  across * across < there * there + back * back - there * back
}

// The point that's furthest out of the way from the first to the last.
fn tip_of(turn: [Point]) -> Point {
  (from, to) = (turn[0], turn[turn.size - 1])
  turn.max_by(point => from.distance_to(point) + point.distance_to(to)) else panic("it has points")
}
