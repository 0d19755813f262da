// Picks the points of a trace that are worth matching.
import ./geo { Centimeters, Point, meter }

// Between points that are closer than this, most of the movement is noise.
const spacing = 25 * meter

// A trace is in one place while it stays this close to where it has been doubling back.
const swing_reach = 60 * meter

// A ramp up a dike or a bridge may have this many hairpins in one place.
const max_hairpins = 4

// Keeps about one point in 25 m. A stop becomes one point at its center, and a turn keeps its tip,
// even beside a stop. A point with the same position as the one before it counts for nothing.
pub fn thinned(trace: [Point]) -> List<Point> {
  var positions: List<Point> = trace
  positions.dedup()
  thinned_positions(positions)
}

// All that's matched and scored comes from `thinned`, so a repeated point changes none of it.
pub proof fn ignores_a_repeat(trace: [Point], repeated: [Point], at: Size) {
  require at < trace.size and repeated == trace[..at + 1] + trace[at..]
  claim thinned(repeated) == thinned(trace)

  dedup_drops_a_repeat(trace, at)
}

proof fn dedup_drops_a_repeat(trace: [Point], at: Size) {
  require at < trace.size
  claim (trace[..at + 1] + trace[at..]).deduped() == trace.deduped()

  if at + 1 < trace.size { dedup_drops_a_repeat(trace[..trace.size - 1], at) }
}

fn thinned_positions(trace: [Point]) -> List<Point> {
  kept = spaced(trace)
  points = kept.map(index => trace[index])
  var chosen = List<Point>(), at: Size = 0
  while at < points.size {
    Swings { count, last, center } = swings_from(points, at)
    turn = if count > 0 { turn_near_stop(trace, kept, at, last) } else { none }
    if count == 1 {
      // A quiet stop has no swing of its own, but one of its points may pass for the tip.
      tip = tip_of(trace[kept[at - 1]..kept[at + 1] + 1])
      chosen.push(
        if turn is some(real) and real.tip.distance_to(tip) > spacing { real.tip } else { tip }
      )
    } else if turn is some(Turn { tip, stop, is_first }) {
      chosen.extend(if is_first { [tip, stop] } else { [stop, tip] })
    } else if count > 1
        and jitters_in(trace[kept[at - 1]..kept[last + 1] + 1]).size > max_hairpins {
      chosen.push(center)
    } else {
      chosen.extend(points[at..last + 1])
    }

    at = last + 1
  }

  chosen
}

// The indexes of the first point, the last, and each that's far enough from the one kept before it.
fn spaced(trace: [Point]) -> List<Size> {
  var kept = List<Size>()
  for at, point in trace {
    is_close = kept.last() is some(last) and trace[last].distance_to(point) < spacing
    if not is_close or at == trace.size - 1 { kept.push(at) }
  }

  kept
}

// The points where a thinned trace doubles back in one place: how many there are, the index of the
// last, and their mean.
data Swings { count: Size, last: Size, center: Point }

fn swings_from(points: [Point], first: Size) -> Swings {
  var swings = Swings { count: 0, last: first, center: points[first] }
  if not is_swing(points, first) { return swings }
  for at in first..points.size {
    if swings.center.distance_to(points[at]) > swing_reach { break }
    if not is_swing(points, at) { continue }
    count = swings.count + 1
    swings = Swings { count, last: at, center: swings.center.toward(points[at], 1.0 / F64(count)) }
  }

  swings
}

// The step to the last point may be so short that its direction is only noise.
fn is_swing(points: [Point], at: Size) -> Bool {
  doubles_back(points, at) and points[at].distance_to(points[at + 1]) >= spacing
}

// The indexes of the recorded points that double back. A stop has more of them than a ramp.
fn jitters_in(recorded: [Point]) -> List<Size> {
  var jitters = List<Size>()
  for at in 0..recorded.size {
    if doubles_back(recorded, at) { jitters.push(at) }
  }

  jitters
}

// The tip of a turn, the center of a stop that's near it, and whether the turn comes first.
data Turn { tip: Point, stop: Point, is_first: Bool }

// Looks for a turn that stands out from a stop's noise, among the swings from the kept point with
// index `first` to `last`.
fn turn_near_stop(trace: [Point], kept: [Size], first: Size, last: Size) -> Turn? {
  // A stop may begin well before its first swing, and end well after its last.
  begins = kept[max(first - 2, 0)]
  recorded = trace[begins..kept[min(last + 2, kept.size - 1)] + 1]
  jitters = jitters_in(recorded)
  if jitters.size <= max_hairpins { return none }

  // These are medians, since the ride to the turn would draw a mean toward it.
  noise = jitters.flat_map(at => recorded[at - 1..at + 2])
  stop = Point {
    latitude: median(noise.map(point => point.latitude)),
    longitude: median(noise.map(point => point.longitude)),
  }

  scatter = median(noise.map(point => stop.distance_to(point)))

  // How far each point lies beyond the stop. If the ride only passes through, none is far.
  from = kept[..first].last_where(at => stop.distance_to(trace[at]) > swing_reach) else 0
  to = kept[last + 1..].first_where(at => stop.distance_to(trace[at]) > swing_reach)
    else trace.size - 1
  direct = length_by(stop, trace[from], trace[to])
  beyond = recorded.map(point => (length_by(point, trace[from], trace[to]) - direct) / 2)

  var tips = List<Size>()
  for at in kept[first - 1] - begins + 1..kept[last + 1] - begins {
    // In the midst of a stop, one far point is only noise, so those beside it have to be far too.
    is_midst = jitters[max_hairpins] < at < jitters[jitters.size - 1 - max_hairpins]
    stands_out = (not is_midst and beyond[at] > scatter * 5 / 2)
      or (beyond[at - 1] + beyond[at + 1]) / 2 > scatter * 2
    if beyond[at] > spacing and stands_out { tips.push(at) }
  }

  tip = try tips.max_by(at => beyond[at])
  Turn { tip: recorded[tip], stop, is_first: tip < median(jitters) }
}

fn median<T: Ordered + Copy>(values: [T]) -> T { values.sorted()[values.size / 2] }

// Whether the trace turns by more than 120 degrees here, by the law of cosines.
fn doubles_back(points: [Point], at: Int) -> Bool {
  before = points.get(at - 1) else return false
  after = points.get(at + 1) else return false
  (there, back) = (F64(before.distance_to(points[at])), F64(points[at].distance_to(after)))
  across = F64(before.distance_to(after))
  across * across < there * there + back * back - there * back
}

// The point that's furthest out of the way from the first to the last.
fn tip_of(turn: [Point]) -> Point {
  (from, to) = (turn[0], turn[turn.size - 1])
  turn.max_by(point => length_by(point, from, to)) else panic("it has points")
}

fn length_by(point: Point, from: Point, to: Point) -> Centimeters {
  from.distance_to(point) + point.distance_to(to)
}
