// Unbroken parts of a ride.
import ./geo { Centimeters, Point }
import ./lanes { Lane, Place, Position }
import ./network { Network }

// Why a stretch should be checked by someone who knows the ride.
pub table Doubt | reason: Str {
  stray_points  | "stray points were left out"
  no_signal     | "no points were recorded"
  long_route    | "the route is much longer than the trace"
  rival         | "another path fits almost as well"
  far_off       | "the trace is far from the path"
  left_the_path | "the trace left the path here"
}

// A part of a lane, ridden in the lane's direction.
pub data Stretch { lane: Lane, from: Centimeters, to: Centimeters, doubt: Doubt? }
  where 0 <= from <= to <= lane.path.length

pub fn Stretch.start(self) -> Place { Position { lane: @lane, offset: @from }.place() }

pub fn Stretch.end(self) -> Place { Position { lane: @lane, offset: @to }.place() }

pub fn Stretch.length(self) -> Centimeters { @to - @from }

// The part between two distances from its start.
pub fn Stretch.part(self, begins: Centimeters, ends: Centimeters) -> Stretch {
  require 0 <= begins <= ends <= @length()

  Stretch { ..self, from: @from + begins, to: @from + ends }
}

// How far from its start it passes the place. Returns none if it doesn't, or only ends there.
pub fn Stretch.distance_to(self, place: Place) -> Centimeters? {
  claim if result is some(distance) {
    0 <= distance <= @length() and @part(distance, @length()).start() == place
  }

  if place == @start() { return 0 }
  :within(path, along) = place else return none
  if path != @lane.path { return none }
  offset = @lane.position_at(along).offset
  if @from < offset < @to { offset - @from } else { none }
}

pub fn total_length(stretches: [Stretch]) -> Centimeters {
  claim result == length_of(stretches)

  stretches.sum(stretch => stretch.length())
}

// Claims have their own sum, so that a slip in the code's can't change them too.
pub spec fn length_of(stretches: [Stretch]) -> Int { stretches.sum(stretch => stretch.length()) }

// One centimeter of a ride, with its mark. Rides with the same steps only differ in how they're cut
// into stretches.
pub spec data Step { lane: Lane, offset: Int, doubt: Doubt? }

pub spec fn Stretch.steps(self) -> [Step] {
  claim result.size == @length()

  range_list(@from, @to).map(offset => Step { lane: @lane, offset, doubt: @doubt })
}

pub spec fn steps_of(stretches: [Stretch]) -> [Step] {
  claim result.size == length_of(stretches)

  last = stretches.last() else return []
  steps_of(stretches[..stretches.size - 1]) + last.steps()
}

pub proof fn steps_join(before: [Stretch], after: [Stretch]) {
  claim steps_of(before + after) == steps_of(before) + steps_of(after)
}

// Each stretch begins exactly where the one before it ends.
pub spec fn is_connected(stretches: [Stretch]) -> Bool {
  every at in 1..stretches.size { stretches[at - 1].end() == stretches[at].start() }
}

// A ride with no gap in it. It has no stretches until the rider has moved.
pub type Run { pub readonly stretches: List<Stretch>, pub readonly end: Place }
  claim is_connected(@stretches)
  claim every stretch in @stretches { stretch.length() > 0 }
  claim if @stretches.last() is some(last) { last.end() == @end }

// The stretches of a run that have indexes from `from` up to `to`.
pub data StretchRange { from: Size, to: Size }

// A sample that a run rests on. Its place comes just before the stretch with index `at`.
pub data Anchor { point: Point, at: Size }

// All of its paths are the map's own, with the map's ends and restrictions.
pub spec fn Run.is_on(self, network: Network) -> Bool {
  every stretch in @stretches { network.has(stretch.lane.path) }
}

pub spec fn Run.has_been_at(self, place: Place) -> Bool {
  place == @end or any stretch in @stretches { place == stretch.start() }
}

pub fn Run.new(start: Place) -> Run {
  claim result.end == start and result.stretches.is_empty()

  Run { stretches: [], end: start }
}

pub fn Run.start(self) -> Place { @stretches.first()?.start() else @end }

pub fn Run.length(self) -> Centimeters { total_length(@stretches) }

// The stretches with indexes from `from` up to `to`.
pub fn Run.part(self, from: Size, to: Size) -> Run {
  require from < to <= @stretches.size
  claim result.stretches == @stretches[from..to]

  Run { stretches: @stretches[from..to], end: @stretches[to - 1].end() }
}

pub fn Run.ride(edit self, stretch: Stretch) {
  proved require stretch.start() == @end
  claim @start() == (old self).start() and @end == stretch.end()
  claim steps_of(@stretches) == steps_of(old @stretches) + stretch.steps()
  claim every place: Place {
    if (old self).has_been_at(place) { @has_been_at(place) }
  }

  if stretch.length() > 0 { @stretches.push(stretch) }
  @end = stretch.end()
}

pub fn Run.extend(edit self, next: Run) {
  proved require next.start() == @end
  claim @stretches == old @stretches + next.stretches
  claim @start() == (old self).start() and @end == next.end

  @stretches.extend(next.stretches)
  @end = next.end
}

pub spec fn Run.only_differs_in_marks(self, other: Run) -> Bool {
  @end == other.end
    and length_of(@stretches) == length_of(other.stretches)
    and @stretches.size == other.stretches.size
    and every at, stretch in other.stretches {
      stretch == Stretch { ..@stretches[at], doubt: stretch.doubt }
    }
}

// Puts the doubt on each of those stretches that has none yet.
pub fn Run.mark(edit self, range: StretchRange, doubt: Doubt) {
  claim @only_differs_in_marks(old self)

  for at in range.from..range.to {
    edit stretch = @stretches[at]
    stretch.doubt = stretch.doubt else doubt
  }
}
