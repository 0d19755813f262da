// The shortest legal routes from one position to those around it.
import ./geo { Centimeters }
import ./lanes { Lane, Place, Position }
import ./network { Network }
import ./runs { Doubt, Run, Stretch }

// How a lane is reached: from the end of `previous`, or of the starting lane if that's none.
data Entry { lane: Lane, distance: Centimeters, previous: Lane? }

pub type Routes { pub readonly start: Position, limit: Centimeters, entries: Map<Lane, Entry> }
  claim every lane, entry in @entries { lane.start() == (entry.previous else @start.lane).end() }

pub spec fn Routes.is_on(self, network: Network) -> Bool {
  network.has(@start.lane.path) and every lane, _ in @entries { network.has(lane.path) }
}

// Searches as far as `limit`, by Dijkstra's algorithm. A route never turns straight back onto the
// path that it came by, since the matcher charges for that separately. Nor does it enter `closed`.
pub fn Routes.new(
  network: Network,
  start: Position,
  limit: Centimeters,
  closed: Lane? = none,
) -> Routes {
  claim result.start == start
  claim if network.has(start.lane.path) { result.is_on(network) }

  var entries = Map<Lane, Entry>(), waiting = Heap<Entry>()
  var previous: Lane? = none, distance = start.lane.path.length - start.offset
  loop {
    lane = previous else start.lane
    if distance <= limit {
      for next in network.lanes_from(lane.end()) {
        if next == closed or next.turns_back_from(lane) or entries.has(next) { continue }

        // Lanes are left in order of distance, so the first way into a lane is the shortest.
        entries[next] = Entry { lane: next, distance, previous }
        waiting.push(entries[next], ends_sooner)
      }
    }

    nearest = waiting.pop(ends_sooner) else break
    previous = nearest.lane
    distance = nearest.distance_to_end()
  }

  Routes { start, limit, entries }
}

fn Entry.distance_to_end(self) -> Centimeters { @distance + @lane.path.length }

fn ends_sooner(a: Entry, b: Entry) -> Bool { a.distance_to_end() < b.distance_to_end() }

fn Routes.is_straight_ahead(self, target: Position) -> Bool {
  target.lane == @start.lane and target.offset >= @start.offset
}

// Returns none if there's no route within the limit.
pub fn Routes.distance_to(self, target: Position) -> Centimeters? {
  distance = if @is_straight_ahead(target) {
    target.offset - @start.offset
  } else {
    (try @entries.get(target.lane)).distance + target.offset
  }

  if distance <= @limit { distance } else { none }
}

// Adds the route to `target` to a run that has got as far as this search's start.
pub fn Routes.follow(self, target: Position, doubt: Doubt?, edit run: Run) {
  require @distance_to(target) is not none
  proved require run.end == @start.place()
  claim run.start() == (old run).start() and run.end == target.place()
  claim every network: Network {
    if @is_on(network) and (old run).is_on(network) { run.is_on(network) }
  }

  claim every place: Place {
    if (old run).has_been_at(place) { run.has_been_at(place) }
  }

  Position { lane: first, offset } = @start
  if @is_straight_ahead(target) {
    return run.ride(Stretch { lane: first, from: offset, to: target.offset, doubt })
  }

  run.ride(Stretch { lane: first, from: offset, to: first.path.length, doubt })
  for lane in @lanes_before(target.lane) {
    run.ride(Stretch { lane, from: 0, to: lane.path.length, doubt })
  }

  run.ride(Stretch { lane: target.lane, from: 0, to: target.offset, doubt })
}

// The lanes between the starting one and `last`.
fn Routes.lanes_before(self, last: Lane) -> List<Lane> {
  claim every lane in result { @entries.has(lane) }
  claim every at in 0..=result.size {
    (result.get(at - 1) else @start.lane).end() == (result.get(at) else last).start()
  }

  var lanes = List<Lane>(), lane = last
  while @entries[lane].previous is some(previous) {
    invariant lane == (lanes.first() else last)
    invariant every at in 1..=lanes.size {
      lanes[at - 1].end() == (lanes.get(at) else last).start()
    }

    lanes.insert(0, previous)
    lane = previous
  }

  lanes
}
