// Where on a run one leg of the card ends and the next begins.
part proofs/leg_ends

import ./corners
import ./geo { Centimeters, Point, meter }
import ./lanes { Lane, Place }
import ./near_junctions { NearJunction, junction_reach, junction_width, leads_to, nearest_junction }
import ./network { Network }
import ./runs { Stretch, is_connected, length_of }

pub type Landmark = junction(Text) | turn_back | start | finish | gap

// A landmark that comes just before the stretch with index `at`, and `distance` into the run.
pub data LegEnd { landmark: Landmark, at: Size, distance: Centimeters }

// Whether a leg over these stretches may be said to go from one landmark to the other. The limits
// here are those of NOTES.md, written out so that a change to the constants is noticed.
pub spec fn is_named_right(network: Network, from: Landmark, to: Landmark, leg: [Stretch]) -> Bool {
  first = leg.first() else return false
  last = leg.last() else return false
  from.names(network, first.lane, first.from)
    and to.names(network, last.lane, last.to)
    and every at in 1..leg.size {
      if junction_on(network, leg[at - 1].end()) is some(passed) {
        (passed == from and length_of(leg[..at]) <= 250 * meter)
          or (passed == to and length_of(leg[at..]) <= 250 * meter)
      }
    }
}

// A place that's a junction goes by its number, and a number is never over 30 m from its junction.
spec fn Landmark.names(self, network: Network, lane: Lane, offset: Int) -> Bool {
  (behind, ahead) =
    (junction_on(network, :node(lane.start())), junction_on(network, :node(lane.end())))
  left = lane.path.length - offset
  if offset == 0 and behind is some(junction) { return self == junction }
  if left == 0 and ahead is some(junction) { return self == junction }
  self is not :junction(_)
    or @is_within(30 * meter - offset, lane.start(), network)
    or @is_within(30 * meter - left, lane.end(), network)
}

// A cut corner's junction needn't be the nearest. A test holds a start, an end or a turn to that.
spec fn Landmark.is_within(self, reach: Int, point: Point, network: Network) -> Bool {
  any near: NearJunction {
    self == :junction(near.number) and near.distance <= reach and leads_to(network, point, near)
  }
}

spec fn junction_on(network: Network, place: Place) -> Landmark? {
  :node(point) = place else return none
  :junction(try network.junction_at(point))
}

// `first` and `last` name the run's ends, unless those are at junctions.
pub fn along(
  network: Network,
  stretches: [Stretch],
  first: Landmark,
  last: Landmark,
) -> List<LegEnd> {
  require stretches.size > 0
  proved require is_connected(stretches) and first is not :junction(_) and last is not :junction(_)
  claim result.size >= 2 and result[0].at == 0 and result[result.size - 1].at == stretches.size

  // Every junction that's ridden through ends a leg, and no leg's end is made up.
  claim every next in 1..result.size {
    (from, to) = (result[next - 1], result[next])
    from.at < to.at <= stretches.size
      and is_named_right(network, from.landmark, to.landmark, stretches[from.at..to.at])
  }

  start = junction_near(network, stretches[0].lane, stretches[0].from) else first
  var ends: List<LegEnd> = [LegEnd { landmark: start, at: 0, distance: 0 }], distance = 0
  for at in 1..stretches.size {
    invariant distance == length_of(stretches[..at - 1])
    invariant every end in ends { end.at < at and end.is_on(network, stretches) }
    invariant every index, end in ends {
      until = ends.get(index + 1)?.at else at
      end.at < until
        and every passed in end.at + 1..until { end.stands_for(passed, network, stretches) }
    }

    distance += stretches[at - 1].length()
    landmark = landmark_before(network, stretches, at) else continue
    end = LegEnd { landmark, at, distance }
    if not end.repeats(ends[ends.size - 1]) { ends.push(end) }
  }

  final = stretches[stretches.size - 1]
  finish = LegEnd {
    landmark: junction_near(network, final.lane, final.to) else last,
    at: stretches.size,
    distance: distance + final.length(),
  }

  if ends.size > 1 and finish.repeats(ends[ends.size - 1]) { _ = ends.pop() }
  ends.push(finish)
  prove every next in 1..ends.size { ends[next - 1].leads_to(ends[next], network, stretches) }
  prove every next in 1..ends.size {
    (from, to) = (ends[next - 1], ends[next])
    is_named_right(network, from.landmark, to.landmark, stretches[from.at..to.at])
  } by {
    names_a_leg(network, stretches, ends[next - 1], ends[next])
  }

  ends
}

fn LegEnd.repeats(self, previous: LegEnd) -> Bool {
  @landmark is :junction(_)
    and @landmark == previous.landmark
    and @distance - previous.distance <= junction_width
}

// What the card says of the place just before the stretch with index `at`.
fn landmark_before(network: Network, stretches: [Stretch], at: Size) -> Landmark? {
  proved require 0 < at < stretches.size and stretches[at - 1].end() == stretches[at].start()
  claim if result is some(landmark) {
    landmark.names(network, stretches[at - 1].lane, stretches[at - 1].to)
      and landmark.names(network, stretches[at].lane, stretches[at].from)
  }

  claim if junction_on(network, stretches[at - 1].end()) is some(junction) { result == junction }

  (before, after) = (stretches[at - 1], stretches[at])
  if after.lane.turns_back_from(before.lane) {
    return junction_near(network, before.lane, before.to) else :turn_back
  }

  :node(point) = before.end() else return none
  if network.junction_at(point) is some(number) { return :junction(number) }
  :junction((try corners.cut_at(network, stretches, at)).number)
}

// The nearest junction by way of either end of the lane, if that's within reach.
fn junction_near(network: Network, lane: Lane, offset: Centimeters) -> Landmark? {
  proved require 0 <= offset <= lane.path.length
  claim (result else :turn_back).names(network, lane, offset)

  ends = [(offset, lane.start()), (lane.path.length - offset, lane.end())]
  var nearest: Landmark? = none, limit = junction_reach
  for (to_end, point) in ends {
    if nearest_junction(network, point) is some(near) and to_end + near.distance <= limit {
      nearest = :junction(near.number)
      limit = to_end + near.distance - 1
    }
  }

  nearest
}

pub fn Landmark.text(self) -> Text {
  match self {
    :junction(number) => number
    :turn_back => "turn back"
    :start => "start"
    :finish => "finish"
    :gap => "gap"
  }
}
