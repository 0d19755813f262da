// Picks the points of a trace that are worth matching.
import ./geo { Point, meter }

// Between points that are closer than this, most of the movement is noise.
const spacing = 25 * meter

// Turns that are this close to their center are in one place.
const swing_reach = 50 * meter

pub fn thinned(trace: [Point]) -> List<Point> {
  kept = spaced(trace)
  points = kept.map(index => trace[index])
  var chosen = List<Point>(), at: Size = 0
  while at < points.size {
    Swings { count, last } = swings_from(points, at)
    if count == 1 {
      chosen.push(tip_of(trace[kept[at - 1]..kept[at + 1] + 1]))
    } else {
      chosen.extend(points[at..last + 1])
    }

    at = last + 1
  }

  chosen
}

// The indexes of the first point, the last, and each that's far enough from the one kept before it.
fn spaced(trace: [Point]) -> List<Size> {
  var kept = List<Size>()
  for at, point in trace {
    is_close = kept.last() is some(last) and trace[last].distance_to(point) < spacing
    if not is_close or at == trace.size - 1 { kept.push(at) }
  }

  kept
}

// How often a trace doubles back in one place, and the index of the last point where it does.
data Swings { count: Size, last: Size }

fn swings_from(points: [Point], first: Size) -> Swings {
  var swings = Swings { count: 0, last: first }, center = points[first]
  if not doubles_back(points, first) { return swings }
  for at in first..points.size {
    if center.distance_to(points[at]) > swing_reach { break }
    center = center.toward(points[at], 1.0 / F64(at - first + 1))
    if doubles_back(points, at) { swings = Swings { count: swings.count + 1, last: at } }
  }

  swings
}

// Whether the trace turns by more than 120 degrees here, by the law of cosines.
fn doubles_back(points: [Point], at: Int) -> Bool {
  before = points.get(at - 1) else return false
  after = points.get(at + 1) else return false
  (there, back) = (F64(before.distance_to(points[at])), F64(points[at].distance_to(after)))
  across = F64(before.distance_to(after))

  // The step to the last point may be too short to have a direction.
  back >= F64(spacing) and across * across < there * there + back * back - there * back
}

// The point that's furthest out of the way from the first to the last.
fn tip_of(turn: [Point]) -> Point {
  (from, to) = (turn[0], turn[turn.size - 1])
  turn.max_by(point => from.distance_to(point) + point.distance_to(to)) else panic("it has points")
}
