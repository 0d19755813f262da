// Finds the detours that rest on so few points that they may only be noise.
import ./geo { Centimeters, Point, meter }
import ./lanes { Lane, Place }
import ./network { Network }
import ./runs { Anchor, Stretch, StretchRange, total_length }
import ./samples { few_samples }

// A detour is at least this much longer than the way that it leaves and rejoins.
const least_extra = 20 * meter

// A point that's further than this from a way can't have been recorded on it.
const longest_throw = 150 * meter

// For each such detour, the range of stretches from the point before its own to the point after.
// One that's doubtful all along is left out, which saves the longest searches of a sparse trace.
pub fn along(network: Network, stretches: [Stretch], anchors: [Anchor]) -> List<StretchRange> {
  var ranges = List<StretchRange>()
  for index, before in anchors {
    for count in 1..=few_samples {
      after = anchors.get(index + count + 1) else break
      if stretches[before.at..after.at].all(stretch => stretch.doubt is not none) { continue }
      between = anchors[index + 1..index + count + 1]
      window = Window { stretches, from: before.at, to: after.at, anchors: between }
      if window.has_detour(network) { ranges.push(StretchRange { from: before.at, to: after.at }) }
    }
  }

  ranges
}

// The part of a run from one sample to another, with the samples between them.
data Window { stretches: [Stretch], from: Size, to: Size, anchors: [Anchor] }

// The end of a path, which the run passes just before the stretch with index `at`.
data Crossing { point: Point, at: Size }

// A way from the start of a window, with the window's points that it hasn't come near.
data Way { end: Place, last: Lane?, length: Centimeters = 0, far: List<Point> }

// Whether a detour has all of the window's samples. This searches the ways that leave the run
// before them, by Dijkstra's algorithm. A longer way is kept too if it comes near to other points.
fn Window.has_detour(self, network: Network) -> Bool {
  exits = @crossings(@from, @anchors[0].at)
  if exits.is_empty() or @turns_back() { return false }
  entries = @crossings(@anchors[@anchors.size - 1].at + 1, @to + 1)
  goal = entries.last() else return false
  (ride, limit) = (@stretches[@from..@to], @length_to(goal.at))
  ways = exits.map(exit => @start().followed_by(@stretches[@from..exit.at], network))
  var waiting = Heap.of(ways, is_shorter), seen = Set<(Lane, List<Point>)>()
  while waiting.pop(is_shorter) is some(way) {
    :node(crossing) = way.end else panic("a way waits at the end of a path")
    for lane in network.lanes_from(crossing) {
      if way.is_undone_by(lane) or ride.any(stretch => stretch.lane.path == lane.path) { continue }
      if way.length + lane.path.length + lane.end().distance_to(goal.point) > limit { continue }
      next =
        way.followed_by([Stretch { lane, from: 0, to: lane.path.length, doubt: none }], network)
      if entries.first_where(entry => entry.point == lane.end()) is some(entry) {
        if @is_shortcut(next, entry, network) { return true }
      } else if @visits(next.end) == 0 and seen.add((lane, next.far)) {
        waiting.push(next, is_shorter)
      }
    }
  }

  false
}

// Whether the run is a detour from a way that meets it at `entry`, and then goes on with it.
fn Window.is_shortcut(self, way: Way, entry: Crossing, network: Network) -> Bool {
  if @stretches.get(entry.at) is some(onward) and way.is_undone_by(onward.lane) { return false }
  way.length + least_extra <= @length_to(entry.at)
    and way.followed_by(@stretches[entry.at..@to], network).far.is_empty()
}

// The crossings from `first` up to `next`. One that's passed twice begins a lap, and not a detour.
fn Window.crossings(self, first: Size, next: Size) -> List<Crossing> {
  var crossings = List<Crossing>()
  for at in first..next {
    if @place(at) is :node(point) and @visits(:node(point)) == 1 {
      crossings.push(Crossing { point, at })
    }
  }

  crossings
}

fn Window.place(self, at: Size) -> Place {
  if at == @from { @stretches[at].start() } else { @stretches[at - 1].end() }
}

fn Window.visits(self, place: Place) -> Int {
  Int(@place(@from) == place) + @stretches[@from..@to].count(stretch => stretch.end() == place)
}

fn Window.turns_back(self) -> Bool {
  for at in @from + 1..@to {
    if @stretches[at].lane.turns_back_from(@stretches[at - 1].lane) { return true }
  }

  false
}

fn Window.length_to(self, at: Size) -> Centimeters { total_length(@stretches[@from..at]) }

fn Window.start(self) -> Way {
  far = @anchors.map(anchor => anchor.point)
  Way { end: @place(@from), last: @stretches.get(@from - 1)?.lane, far }
}

fn Way.followed_by(self, stretches: [Stretch], network: Network) -> Way {
  last = stretches.last() else return self
  Way {
    end: last.end(),
    last: last.lane,
    length: @length + total_length(stretches),
    far: @far.filter(point => not stretches.any(stretch => is_near(network, stretch, point))),
  }
}

fn Way.is_undone_by(self, lane: Lane) -> Bool { @last is some(last) and lane.turns_back_from(last) }

fn is_shorter(a: Way, b: Way) -> Bool { a.length < b.length }

// This doesn't use segments.stet, which rounds a new point every 25 m and measures on a flat earth.
// That may differ by a centimeter, and so change a mark at the limit. The cuts would only be extra
// work here too, since this needs no direction of travel.
fn is_near(network: Network, stretch: Stretch, point: Point) -> Bool {
  Stretch { lane, from, to, .. } = stretch
  (low, high) = if lane.is_reversed {
    (lane.path.length - to, lane.path.length - from)
  } else {
    (from, to)
  }

  shape = network.shapes[lane.path.id]
  for at in 1..shape.points.size {
    (start, end) = (shape.offsets[at - 1], shape.offsets[at])
    if end < low or start > high { continue }
    (first, last) = (shape.points[at - 1], shape.points[at])
    length = F64(end - start)
    beside = point.fraction_along(first, last) * length
    nearest = beside.clamp(F64(max(low, start) - start), F64(min(high, end) - start))
    if first.toward(last, nearest / length).distance_to(point) <= longest_throw { return true }
  }

  false
}
