// Closes the gaps after which the guide came back to where they left the path.
import ./geo { Centimeters, meter }
import ./lanes { Position }
import ./network { Network }
import ./rides { Gap, Ride, Section, ends_of, gaps_in, stretches_in }
import ./routes { Routes }
import ./runs { Run }

const longest_way = 100 * meter

// `begins` is how far along the joined ride it began, not counting the gaps that stay.
pub data ClosedGap { begins: Centimeters, gap: Gap }

pub data Joined { ride: Ride, closed: List<ClosedGap> }

// It's the same ride, except that a way may stand in for a gap that's listed as closed.
pub spec fn Joined.only_closes_gaps_of(self, ride: Ride) -> Bool {
  any filled: [Section] {
    is_filled_in(filled, ride.sections, @closed)
      and stretches_in(@ride.sections) == stretches_in(filled)
      and gaps_in(@ride.sections) == gaps_in(filled)
  }
}

spec fn is_filled_in(filled: [Section], sections: [Section], closed: [ClosedGap]) -> Bool {
  filled.size == sections.size and every at, section in sections {
    filled[at] == section
      or (filled[at] is :run(_) and any row in closed { section == :gap(row.gap) })
  }
}

// Closes each gap of at most `limit` that has ride on both sides, and a short way across.
pub fn close_gaps(network: Network, ride: Ride, limit: Centimeters) -> Joined {
  claim if ride.is_on(network) { result.ride.is_on(network) }
  claim ends_of(result.ride.sections) == ends_of(ride.sections)
  claim result.only_closes_gaps_of(ride)
  claim gaps_in(result.ride.sections).size + result.closed.size == gaps_in(ride.sections).size
  claim every row in result.closed { row.gap.length() <= limit }

  var sections = List<Section>(), closed = List<ClosedGap>(), ridden = 0
  spec var filled = List<Section>()
  for at, section in ride.sections {
    invariant ends_of(sections) == ends_of(ride.sections[..at]) and sections.is_empty() == (at == 0)
    invariant if sections.last() is some(:gap(gap)) { filled.last() == Section.gap(gap) }
    invariant is_filled_in(filled, ride.sections[..at], closed)
    invariant stretches_in(sections) == stretches_in(filled)
    invariant gaps_in(sections) == gaps_in(filled)
    invariant gaps_in(sections).size + closed.size == gaps_in(ride.sections[..at]).size

    spec filled = filled + [section]
    :run(after) = section else {
      sections.push(section)
      continue
    }

    if sections is [.., :run(before), :gap(gap)]
        and gap.length() <= limit
        and way_between(network, before, after) is some(way) {
      closed.push(ClosedGap { begins: ridden, gap })
      spec filled = filled[..at - 1] + [:run(way), section]
      ridden += way.length()
      _ = sections.pop()
      :run(joined) = edit sections[sections.size - 1] else panic("a run came before the gap")
      joined.extend(way)
      joined.extend(after)
    } else {
      sections.push(section)
    }

    ridden += after.length()
  }

  Joined { ride: Ride.of(sections), closed }
}

// The shortest legal way from the end of one run to the start of the other, if it's short enough.
// Such a way could only turn back at its ends, so it's enough to try both directions there.
fn way_between(network: Network, before: Run, after: Run) -> Run? {
  claim if result is some(way) { way.start() == before.end and way.end == after.start() }
  claim if result is some(way) and before.is_on(network) { way.is_on(network) }

  (last, first) = (try before.stretches.last(), try after.stretches.first())
  var shortest: Run? = none, limit = longest_way
  for start in facing_either_way(Position { lane: last.lane, offset: last.to }) {
    routes = Routes(network, start, longest_way)
    for target in facing_either_way(Position { lane: first.lane, offset: first.from }) {
      if routes.distance_to(target) is some(length) and length <= limit {
        var way = Run(before.end)
        routes.follow(target, :left_the_path, edit way)
        shortest = way
        limit = length - 1
      }
    }
  }

  shortest
}

fn facing_either_way(position: Position) -> List<Position> {
  claim every facing in result {
    facing.place() == position.place() and facing.lane.path == position.lane.path
  }

  if position.turned_around() is some(turned) { [position, turned] } else { [position] }
}
