// Closes the gaps after which the guide came back to where they left the path.
import ./geo { Centimeters, meter }
import ./lanes { Position }
import ./network { Network }
import ./rides { Gap, Ride, Section }
import ./routes { Routes }
import ./runs { Run }

const longest_way = 100 * meter

// `begins` is how far along the joined ride it began, not counting the gaps that stay.
pub data ClosedGap { begins: Centimeters, gap: Gap }

pub data Joined { ride: Ride, closed: List<ClosedGap> }

// Closes each gap of at most `limit` that has ride on both sides, and a short way across.
pub fn close_gaps(network: Network, ride: Ride, limit: Centimeters) -> Joined {
  claim if ride.is_on(network) { result.ride.is_on(network) }

  var sections = List<Section>(), closed = List<ClosedGap>(), ridden = 0
  for section in ride.sections {
    :run(after) = section else {
      sections.push(section)
      continue
    }

    if sections is [.., :run(before), :gap(gap)]
        and gap.length() <= limit
        and way_between(network, before, after) is some(way) {
      closed.push(ClosedGap { begins: ridden, gap })
      ridden += way.length()
      _ = sections.pop()
      :run(piece) = edit sections[sections.size - 1] else panic("a run came before the gap")
      piece.extend(way)
      piece.extend(after)
    } else {
      sections.push(section)
    }

    ridden += after.length()
  }

  Joined { ride: Ride.of(sections), closed }
}

// The shortest legal way from the end of one run to the start of the other, if it's short enough.
// Such a way could only turn back at its ends, so it's enough to try both directions there.
fn way_between(network: Network, before: Run, after: Run) -> Run? {
  claim if result is some(way) { way.start() == before.end and way.end == after.start() }
  claim if result is some(way) and before.is_on(network) { way.is_on(network) }

  (last, first) = (try before.stretches.last(), try after.stretches.first())
  var shortest: Run? = none, limit = longest_way
  for start in facing_either_way(Position { lane: last.lane, offset: last.to }) {
    routes = Routes(network, start, longest_way)
    for target in facing_either_way(Position { lane: first.lane, offset: first.from }) {
      if routes.distance_to(target) is some(length) and length <= limit {
        var way = Run(before.end)
        routes.follow(target, :left_the_path, edit way)
        shortest = way
        limit = length - 1
      }
    }
  }

  shortest
}

fn facing_either_way(position: Position) -> List<Position> {
  claim every facing in result {
    facing.place() == position.place() and facing.lane.path == position.lane.path
  }

  if position.turned_around() is some(turned) { [position, turned] } else { [position] }
}
