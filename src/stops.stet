// Where on a run one leg of the card ends and the next begins.
import ./geo { Centimeters, meter }
import ./lanes { Lane }
import ./network { Network }
import ./runs { Stretch }

// A ride that starts, ends or turns back this close to a junction does so at the junction.
const junction_reach = 30 * meter

// A large crossing has the same number on several corners. Within this distance they're one stop.
const junction_width = 250 * meter

pub type Landmark = junction(Text) | turn_back | start | finish | gap

// A landmark that comes just before the stretch with index `at`, and `distance` into the run.
pub data Stop { landmark: Landmark, at: Size, distance: Centimeters }

// `first` and `last` name the run's ends, unless those are at junctions.
pub fn along(
  network: Network,
  stretches: [Stretch],
  first: Landmark,
  last: Landmark,
) -> List<Stop> {
  require stretches.size > 0
  claim result.size >= 2 and result[0].at == 0 and result[result.size - 1].at == stretches.size

  start = junction_near(network, stretches[0].lane, stretches[0].from) else first
  var stops: List<Stop> = [Stop { landmark: start, at: 0, distance: 0 }], distance = 0
  for at in 1..stretches.size {
    distance += stretches[at - 1].length()
    landmark = landmark_between(network, stretches[at - 1], stretches[at]) else continue
    stop = Stop { landmark, at, distance }
    if not stop.repeats(stops[stops.size - 1]) { stops.push(stop) }
  }

  final = stretches[stretches.size - 1]
  end = Stop {
    landmark: junction_near(network, final.lane, final.to) else last,
    at: stretches.size,
    distance: distance + final.length(),
  }

  if stops.size > 1 and end.repeats(stops[stops.size - 1]) { _ = stops.pop() }
  stops.push(end)
  stops
}

fn Stop.repeats(self, previous: Stop) -> Bool {
  @landmark is :junction(_)
    and @landmark == previous.landmark
    and @distance - previous.distance <= junction_width
}

fn landmark_between(network: Network, before: Stretch, after: Stretch) -> Landmark? {
  if after.lane.turns_back_from(before.lane) {
    return junction_near(network, before.lane, before.to) else :turn_back
  }

  :node(point) = before.end() else return none
  :junction(try network.junction_at(point))
}

// The junction at the nearer end of the lane that has one, if that's within reach.
fn junction_near(network: Network, lane: Lane, offset: Centimeters) -> Landmark? {
  ends = [(offset, lane.start()), (lane.path.length - offset, lane.end())]
  for (distance, point) in ends.sorted_by(end => end.0) {
    if distance <= junction_reach and network.junction_at(point) is some(number) {
      return :junction(number)
    }
  }

  none
}

pub fn Landmark.text(self) -> Text {
  match self {
    :junction(number) => number
    :turn_back => "turn back"
    :start => "start"
    :finish => "finish"
    :gap => "gap"
  }
}
