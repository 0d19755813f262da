// Picks the points of a trace that are worth matching.
import ./geo { Centimeters, Point, meter }

// Between points that are closer than this, most of the movement is noise.
const spacing = 25 * meter

// A trace is in one place while it stays this close to where it has been doubling back.
const swing_reach = 60 * meter

// A ramp up a dike or a bridge may have this many hairpins in one place.
const max_hairpins = 4

// A jitter is a recorded point that doubles back. A point is in the midst of a stop if it has this
// many on each side. Fewer may only be the noise of the ride to a turn and back.
const midst_jitters = 5

// How far a tip has to be beyond a stop, in percent of the stop's scatter. Normal noise throws
// about one point in 75 as far as the first, and two in a row as far as the second about once
// in 250.
const lone_tip_percent = 250
const tip_neighbors_percent = 200

// Keeps about one point in 25 m. A stop becomes one point at its center, and a turn keeps its tip,
// even beside a stop. A point with the same position as the one before it counts for nothing.
pub fn thinned(trace: [Point]) -> List<Point> {
  var positions: List<Point> = trace
  positions.dedup()
  thinned_positions(positions)
}

// All that's matched and scored comes from `thinned`, so a repeated point changes none of it.
pub proof fn ignores_a_repeat(trace: [Point], repeated: [Point], at: Size) {
  require at < trace.size and repeated == trace[..at + 1] + trace[at..]
  claim thinned(repeated) == thinned(trace)

  dedup_drops_a_repeat(trace, at)
}

proof fn dedup_drops_a_repeat(trace: [Point], at: Size) {
  require at < trace.size
  claim (trace[..at + 1] + trace[at..]).deduped() == trace.deduped()

  if at + 1 < trace.size { dedup_drops_a_repeat(trace[..trace.size - 1], at) }
}

fn thinned_positions(trace: [Point]) -> List<Point> {
  kept = spaced(trace)
  points = kept.map(index => trace[index])
  var chosen = List<Point>(), at: Size = 0
  while at < points.size {
    swings = swings_from(points, at)
    tangle = Tangle { trace, before: kept[..at], after: kept[swings.last + 1..] }
    match activity_in(tangle, swings) {
      :riding_on => chosen.extend(points[at..swings.last + 1])
      :turn(tip) => chosen.push(tip)
      :stop(center) => chosen.push(center)
      :turn_then_stop(tip, center) => chosen.extend([tip, center])
      :stop_then_turn(center, tip) => chosen.extend([center, tip])
    }

    at = swings.last + 1
  }

  chosen
}

// What the guide did in one place.
type Activity =
  | riding_on
  | turn(tip: Point)
  | stop(center: Point)
  | turn_then_stop(tip: Point, center: Point)
  | stop_then_turn(center: Point, tip: Point)

fn activity_in(tangle: Tangle, swings: Swings) -> Activity {
  if swings.count == 0 { return :riding_on }
  if swings.count == 1 { return :turn(tangle.tip_of_lone_swing()) }
  if tangle.stop_nearby() is some(stop) and tangle.tip_beyond(stop) is some(at) {
    tip = tangle.trace[at]
    if at < median(stop.jitters) { return :turn_then_stop(tip, stop.center) }
    return :stop_then_turn(stop.center, tip)
  }

  if tangle.jitters(margin: 1).size > max_hairpins { :stop(swings.center) } else { :riding_on }
}

// The indexes of the first point, the last, and each that's far enough from the one kept before it.
fn spaced(trace: [Point]) -> List<Size> {
  var kept = List<Size>()
  for at, point in trace {
    is_close = kept.last() is some(last) and trace[last].distance_to(point) < spacing
    if not is_close or at == trace.size - 1 { kept.push(at) }
  }

  kept
}

// The points where a thinned trace doubles back in one place: how many there are, the index of the
// last, and their mean.
data Swings { count: Size, last: Size, center: Point }

fn swings_from(points: [Point], first: Size) -> Swings {
  var swings = Swings { count: 0, last: first, center: points[first] }
  if not is_swing(points, first) { return swings }
  for at in first..points.size {
    if swings.center.distance_to(points[at]) > swing_reach { break }
    if not is_swing(points, at) { continue }
    count = swings.count + 1
    swings = Swings { count, last: at, center: swings.center.toward(points[at], 1.0 / F64(count)) }
  }

  swings
}

// The step to the last point may be so short that its direction is only noise.
fn is_swing(points: [Point], at: Size) -> Bool {
  doubles_back(points, at) and points[at].distance_to(points[at + 1]) >= spacing
}

// The part of a trace that has such swings, between the kept points `before` them and those
// `after`. Those, and the indexes that its methods return, are indexes into the whole trace.
data Tangle { trace: [Point], before: [Size], after: [Size] }

// The kept points that are `margin` before the swings, and as many after them.
fn Tangle.bounds(self, margin: Size) -> (Size, Size) {
  (@before[max(@before.size - margin, 0)], @after[min(margin, @after.size) - 1])
}

// The recorded points between those that double back. A stop has more of them than a ramp.
fn Tangle.jitters(self, margin: Size) -> List<Size> {
  (from, to) = @bounds(margin)
  var jitters = List<Size>()
  for at in from + 1..to {
    if doubles_back(@trace, at) { jitters.push(at) }
  }

  jitters
}

// Half of its points are within `scatter` of its center.
data Stop { jitters: List<Size>, center: Point, scatter: Centimeters }

fn Tangle.stop_nearby(self) -> Stop? {
  // A stop may begin well before its first swing, and end well after its last.
  jitters = @jitters(margin: 2)
  if jitters.size <= max_hairpins { return none }

  // These are medians, since the ride to a turn would draw a mean toward it.
  noise = jitters.flat_map(at => @trace[at - 1..at + 2])
  center = Point {
    latitude: median(noise.map(point => point.latitude)),
    longitude: median(noise.map(point => point.longitude)),
  }

  Stop { jitters, center, scatter: median(noise.map(point => center.distance_to(point))) }
}

fn Stop.surrounds(self, at: Size) -> Bool {
  earlier = @jitters.partition_point(jitter => jitter < at)
  later = @jitters.size - @jitters.partition_point(jitter => jitter <= at)
  min(earlier, later) >= midst_jitters
}

// The tip of a turn that stands out from the stop's noise, if there is one.
fn Tangle.tip_beyond(self, stop: Stop) -> Size? {
  (from, to) = @bounds(margin: 1)
  beyond = @distances_beyond(stop, @trace[from..to + 1])
  var tips = List<Size>()
  for step in 1..beyond.size - 1 {
    if beyond[step] <= spacing { continue }

    // In the midst of a stop, one far point is only noise, so those beside it have to be far too.
    neighbors = (beyond[step - 1] + beyond[step + 1]) / 2
    stands_out = neighbors > stop.scatter * tip_neighbors_percent / 100
      or (beyond[step] > stop.scatter * lone_tip_percent / 100 and not stop.surrounds(from + step))
    if stands_out { tips.push(step) }
  }

  from + try tips.max_by(step => beyond[step])
}

// How far each point lies beyond the stop. If the ride only passes through, none is far.
fn Tangle.distances_beyond(self, stop: Stop, points: [Point]) -> List<Centimeters> {
  came = @before.last_where(at => stop.center.distance_to(@trace[at]) > swing_reach) else 0
  went =
    @after.first_where(at => stop.center.distance_to(@trace[at]) > swing_reach) else @trace.size - 1
  direct = length_by(stop.center, @trace[came], @trace[went])
  points.map(point => (length_by(point, @trace[came], @trace[went]) - direct) / 2)
}

// The point that's furthest out of the way. A quiet stop has no swing of its own, but one of its
// points may pass for that, so a tip that's elsewhere and beyond the stop comes first.
fn Tangle.tip_of_lone_swing(self) -> Point {
  (from, to) = @bounds(margin: 1)
  furthest = @trace[from..to + 1].max_by(point => length_by(point, @trace[from], @trace[to]))
    else panic("it has points")
  stop = @stop_nearby() else return furthest
  at = @tip_beyond(stop) else return furthest
  if @trace[at].distance_to(furthest) > spacing { @trace[at] } else { furthest }
}

fn median<T: Ordered + Copy>(values: [T]) -> T { values.sorted()[values.size / 2] }

// Whether the trace turns by more than 120 degrees here, by the law of cosines.
fn doubles_back(points: [Point], at: Int) -> Bool {
  before = points.get(at - 1) else return false
  after = points.get(at + 1) else return false
  (there, back) = (F64(before.distance_to(points[at])), F64(points[at].distance_to(after)))
  across = F64(before.distance_to(after))
  across * across < there * there + back * back - there * back
}

fn length_by(point: Point, from: Point, to: Point) -> Centimeters {
  from.distance_to(point) + point.distance_to(to)
}
