// Short, straight parts of lanes, for measuring how far a way is from a point.
import ./geo { Centimeters, Point, meter }
import ./lanes { Lane, Position }
import ./network { Network }

// A way has no direction within a segment, so they're kept short.
const longest = 25 * meter

// It goes from `start` to `end`, which are `from` and `to` along its lane.
pub data Segment { lane: Lane, from: Centimeters, to: Centimeters, start: Point, end: Point }

// The segment that lies ahead of the position. A path is cut at its bends and at every 25 m, so
// both of its lanes are cut in the same places.
pub fn Segment.new(network: Network, position: Position) -> Segment {
  require position.offset < position.lane.path.length

  Position { lane, offset } = position
  shape = network.shapes[lane.path.id]
  along = if lane.is_reversed { lane.path.length - offset - 1 } else { offset }
  bend = shape.offsets.partition_point(passed => passed <= along)
  (first, last) = (shape.offsets[bend - 1], shape.offsets[bend])
  cut = along - along % longest
  (low, high) = (max(first, cut), min(last, cut + longest))
  (before, after) = (shape.points[bend - 1], shape.points[bend])
  start = before.toward(after, F64(low - first) / F64(last - first))
  end = before.toward(after, F64(high - first) / F64(last - first))
  if lane.is_reversed {
    Segment {
      lane,
      from: lane.path.length - high,
      to: lane.path.length - low,
      start: end,
      end: start,
    }
  } else {
    Segment { lane, from: low, to: high, start, end }
  }
}

// The segments that cover a lane from one offset to another, as far as it goes.
pub fn covering(network: Network, lane: Lane, from: Centimeters, to: Centimeters) -> List<Segment> {
  var segments = List<Segment>(), offset = max(from, 0)
  while offset < min(to, lane.path.length) {
    segment = Segment(network, Position { lane, offset })
    segments.push(segment)
    offset = segment.to
  }

  segments
}

pub fn Segment.is_last(self) -> Bool { @to == @lane.path.length }

// The segments that a legal way may take next, without turning back.
pub fn Segment.onward(self, network: Network) -> List<Segment> {
  if not @is_last() {
    return [Segment(network, Position { lane: @lane, offset: @to })]
  }

  network.lanes_from(@end).filter_map(lane => {
    if lane.turns_back_from(@lane) { return none }
    Segment(network, Position { lane, offset: 0 })
  })
}

// Returns none on a one-way path.
pub fn Segment.turned_around(self) -> Segment? {
  length = @lane.path.length
  Segment {
    lane: try @lane.opposite(),
    from: length - @to,
    to: length - @from,
    start: @end,
    end: @start,
  }
}

pub fn Segment.distance_to(self, point: Point) -> Centimeters {
  point.distance_to_line(@start, @end)
}

// Where the point lies beside it: 0 or less is before its start, and 1 or more is beyond its end.
pub fn Segment.fraction_beside(self, point: Point) -> F64 { point.fraction_along(@start, @end) }

// Where it passes an offset along its lane.
pub fn Segment.point_at(self, offset: Centimeters) -> Point {
  require @from <= offset <= @to

  @start.toward(@end, F64(offset - @from) / F64(@to - @from))
}
