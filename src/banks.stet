// Finds where another way runs beside the ride for so long, and so near to the trace, that a
// recorder's bias could have decided between them, as between the two banks of a canal.
//
// The search follows every such way beside the run at once. Their moves make a graph, in which a
// sample costs what it's nearer to the ride than to the way, less the lead that the ride needs. So
// a part of the run is doubtful if some route through the graph that passes it costs less than 0.
import ./geo { Centimeters, Point, meter }
import ./lanes { Lane, Position }
import ./layers { Graph, Node, goal, origin }
import ./network { Network }
import ./runs { Anchor, Stretch, StretchRange, total_length }
import ./samples { Sample, few_samples }
import ./segments { Segment }

// The way stays this close to the ride, for at least `least_length`.
const reach = 50 * meter
const least_length = 100 * meter

// The ride is only sure if its samples are on average this much nearer to it than to the way.
const least_lead = 4 * meter

// The doubtful parts of the run, in order, and none touching the next. `samples` has the run's own.
pub fn along(
  network: Network,
  stretches: [Stretch],
  anchors: [Anchor],
  samples: [Sample],
) -> List<StretchRange> {
  if total_length(stretches) < least_length { return [] }
  course = Course { stretches, stations: stations_of(network, stretches, anchors) }
  var graph = Graph(), ways = course.first_ways(network, samples.first_items(few_samples + 1))
  for next in 1..course.stations.size {
    arrived = course.follow(network, ways, next, edit graph)
    ways = course.pass(network, arrived, next, edit graph)
  }

  var doubtful = List<StretchRange>()
  for layer in graph.layers_below_zero() {
    at = course.stations[layer + 1].at
    if edit doubtful.last() is some(last) and at <= last.to {
      last.to = at + 1
    } else {
      doubtful.push(StretchRange { from: at, to: at + 1 })
    }
  }

  doubtful
}

// A place on the run, which goes straight from each to the next.
data Station {
  point: Point,
  distance: Centimeters,
  at: Size,  // the index of the stretch that leads to it, or 0 at the start
  node: Point? = none,  // the same point, if a path ends there
  samples: List<(Point, Centimeters)> = [],  // those that are matched here, and how far off the run
}

fn stations_of(network: Network, stretches: [Stretch], anchors: [Anchor]) -> List<Station> {
  first = Segment(network, Position { lane: stretches[0].lane, offset: stretches[0].from })
  var stations: List<Station> = [
    Station { point: first.point_at(stretches[0].from), distance: 0, at: 0 },
  ]
  var joints: List<Size> = [0], ridden = 0
  for at, stretch in stretches {
    for segment in segments.covering(network, stretch.lane, stretch.from, stretch.to) {
      to = min(segment.to, stretch.to)
      node = if to == stretch.lane.path.length { some(segment.end) } else { none }
      stations.push(Station {
        point: segment.point_at(to),
        distance: ridden + to - stretch.from,
        at,
        node,
      })
    }

    joints.push(stations.size - 1)
    ridden += stretch.length()
  }

  for Anchor { point, at } in anchors {
    offset = offset_from(stations, joints[at], point)
    stations[joints[at]].samples.push((point, offset))
  }

  stations
}

// How far a point is from the part of the run around a station.
fn offset_from(stations: [Station], at: Size, point: Point) -> Centimeters {
  first = stations.partition_point(station => station.distance < stations[at].distance - reach)
  next = stations.partition_point(station => station.distance <= stations[at].distance + reach)
  var offset = point.distance_to(stations[at].point)
  for end in first + 1..next {
    offset = min(offset, point.distance_to_line(stations[end - 1].point, stations[end].point))
  }

  offset
}

// What it costs a way to be on the segment while the ride is here.
fn Station.cost_of(self, segment: Segment) -> Centimeters {
  @samples.sum(((point, offset)) => segment.distance_to(point) - offset - least_lead)
}

// Where a way is, and how far along the run it parted. That's none once it's long enough.
data Way { segment: Segment, parted: Centimeters? }

// A way that leaves a station, from a node of the graph and at a cost.
data Departure { way: Way, from: Node, cost: Centimeters }

data Course { stretches: [Stretch], stations: List<Station> }

// The ways that are beside the run's start. They're on paths that its first samples are near.
fn Course.first_ways(self, network: Network, samples: [Sample]) -> List<Departure> {
  start = @stations[0]
  var near = Set<Segment>()
  for spot in samples.flat_map(sample => sample.spots) {
    span = spot.point.distance_to(start.point) + reach
    for lane in spot.path.lanes() {
      offset = lane.position_at(spot.along).offset
      around = segments.covering(network, lane, offset - span, offset + span)
      near.extend(around.filter(segment => segment.distance_to(start.point) <= reach))
    }
  }

  // A way that parts from the ride a little further on isn't beside it yet.
  near.filter_map(segment => {
    is_ahead = segment.fraction_beside(start.point) <= 0.0 and near.any(before => {
      before.end == segment.start
        and not before.lane.turns_back_from(@stretches[0].lane)
        and before.distance_to(start.point) < segment.distance_to(start.point)
    })

    if is_ahead { return none }
    Departure { way: Way { segment, parted: 0 }, from: origin, cost: start.cost_of(segment) }
  })
}

// Adds a layer to the graph, with the ways' moves while the run goes on to station `next`. Returns
// the node of each place that they get to.
fn Course.follow(
  self,
  network: Network,
  departures: [Departure],
  next: Size,
  edit graph: Graph,
) -> List<(Way, Node)> {
  ridden = @lane_to(next).path
  var nodes = Map<Way, Node>(), ways = List<(Way, Node)>(), waiting: List<Departure> = departures
  graph.add_layer()
  while waiting.pop() is some(departure) {
    segment = departure.way.segment
    if segment.lane.path == ridden { continue }
    is_long =
      departure.way.parted is some(parted) and @stations[next].distance - parted >= least_length
    way = if is_long { Way { segment, parted: none } } else { departure.way }
    if nodes.get(way) is some(node) {
      graph.link(departure.from, node, departure.cost)
      continue
    }

    node = graph.add_node()
    nodes[way] = node
    ways.push((way, node))
    graph.link(departure.from, node, departure.cost)
    if not @is_beside(segment.end, next) { continue }
    for onward in segment.onward(network) {
      if @stations[next - 1..next + 1].all(station => onward.distance_to(station.point) > reach) {
        continue
      }

      if segment.is_last() and @is_met(segment.lane, onward.lane, next) { continue }
      waiting.push(Departure { way: Way { ..way, segment: onward }, from: node, cost: 0 })
    }
  }

  ways
}

// Whether the point is within reach of the run around a station. The first test is the quick one.
fn Course.is_beside(self, point: Point, at: Size) -> Bool {
  point.distance_to_line(@stations[at - 1].point, @stations[at].point) <= reach
    or offset_from(@stations, at, point) <= reach
}

// Whether a way that goes from one lane into the other meets the run there, on the pass that the
// run is making at station `next`. The way may be as far ahead or behind as it may be aside.
fn Course.is_met(self, from: Lane, to: Lane, next: Size) -> Bool {
  node = from.end()
  for at in next..@stations.size {
    if @stations[at].node == node and not @is_retraced(at, from, to) { return true }
    if @stations[at].point.distance_to(node) > 2 * reach { break }
  }

  for at in reverse 1..next {
    if @stations[at].node == node and not @is_retraced(at, from, to) { return true }
    if @stations[at].point.distance_to(node) > 2 * reach { break }
  }

  false
}

// If the run goes out by one bank and back by the other, a way passes it there without meeting it.
fn Course.is_retraced(self, at: Size, from: Lane, to: Lane) -> Bool {
  to.turns_back_from(@lane_to(at))
    and at + 1 < @stations.size
    and from.turns_back_from(@lane_to(at + 1))
}

fn Course.lane_to(self, station: Size) -> Lane { @stretches[@stations[station].at].lane }

// Ends the ways that meet the run at station `at`. Returns those that go on or begin there.
fn Course.pass(
  self,
  network: Network,
  ways: [(Way, Node)],
  at: Size,
  edit graph: Graph,
) -> List<Departure> {
  station = @stations[at]
  is_finish = at + 1 == @stations.size
  is_turn = not is_finish and @lane_to(at + 1).turns_back_from(@lane_to(at))
  var departures = List<Departure>()
  for (way, node) in ways {
    segment = way.segment
    if segment.distance_to(station.point) > reach { continue }
    cost = station.cost_of(segment)
    meets = station.node == segment.lane.end()
    ends = if meets { segment.is_last() } else { is_finish and @ends_beside(network, segment) }

    if ends and way.parted is none { graph.link(node, goal, cost) }
    if meets { continue }
    departures.push(Departure { way, from: node, cost })

    // A way only turns back where the ride does, or it could go up any side road to fetch a point.
    if is_turn and segment.turned_around() is some(turned) {
      departures.push(Departure { way: Way { ..way, segment: turned }, from: node, cost })
    }
  }

  crossing = station.node else return departures
  for lane in network.lanes_from(crossing) {
    segment = Segment(network, Position { lane, offset: 0 })
    way = Way { segment, parted: station.distance }
    departures.push(Departure { way, from: origin, cost: station.cost_of(segment) })
  }

  departures
}

// A way that met the ride a little before its finish is no longer beside it there.
fn Course.ends_beside(self, network: Network, segment: Segment) -> Bool {
  finish = @stations[@stations.size - 1]
  segment.fraction_beside(finish.point) < 1.0 or not segment.onward(network).any(after => {
    not after.lane.turns_back_from(@stretches[finish.at].lane)
      and after.distance_to(finish.point) < segment.distance_to(finish.point)
  })
}
