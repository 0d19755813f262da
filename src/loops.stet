// Leaves out the parts of a run that end at the very place where they began.
part proofs/loops

import ./geo { Centimeters }
import ./lanes { Lane, Place, Position }
import ./network { Network }
import ./runs { Run, Step, Stretch, length_of, steps_join, steps_of }

// `begins` is how far along the whole run it began.
pub data Loop { begins: Centimeters, stretches: List<Stretch> } where stretches.size > 0

// They end where they began, and are no longer than `limit`.
pub spec fn is_loop_within(stretches: [Stretch], limit: Int) -> Bool {
  stretches.first()?.start() == stretches.last()?.end() and length_of(stretches) <= limit
}

// `kept` is `whole` with just these loops cut out of it, each from where it says that it begins.
pub spec fn is_left_of(kept: [Step], whole: [Step], loops: [Loop]) -> Bool {
  last = loops.last() else return kept == whole
  after = whole.size - last.begins - length_of(last.stretches)
  0 <= last.begins <= whole.size
    and 0 <= after <= kept.size
    and whole[last.begins..] == steps_of(last.stretches) + kept[kept.size - after..]
    and is_left_of(kept[..kept.size - after], whole[..last.begins], loops[..loops.size - 1])
}

// What's left of a run, and the loops that went, in order.
pub data Shortened { run: Run, loops: List<Loop> }

// Goes along the run once. No loop that goes is longer than `limit`, makes the rider turn back, or
// leaves less than `least_left` of the run.
pub fn leave_out(run: Run, limit: Centimeters, least_left: Centimeters) -> Shortened {
  claim result.run.start() == run.start() and result.run.end == run.end
  claim every network: Network {
    if run.is_on(network) { result.run.is_on(network) }
  }

  claim is_left_of(steps_of(result.run.stretches), steps_of(run.stretches), result.loops)
  claim every gone in result.loops { is_loop_within(gone.stretches, limit) }
  claim result.loops.is_empty() or length_of(result.run.stretches) >= least_left

  course = Course(run)
  var kept = Run(run.start()), loops = List<Loop>()
  var here = Cut { at: 0, into: 0 }, spare = run.length() - least_left
  while here.at < run.stretches.size {
    invariant here.is_in(run) and kept.start() == run.start() and kept.end == here.place(run)
    invariant every network: Network {
      if run.is_on(network) { kept.is_on(network) }
    }

    invariant is_left_of(steps_of(kept.stretches), here.steps(run), loops)
    invariant every gone in loops { is_loop_within(gone.stretches, limit) }
    invariant spare + least_left
      == length_of(kept.stretches) + length_of(run.stretches) - here.distance(run)
    invariant loops.is_empty() or spare >= 0

    stretch = run.stretches[here.at]
    if course.first_to_go(here, kept.stretches.last()?.lane, min(limit, spare)) is some(span) {
      proof keeps_going(run, kept.stretches, loops, here, span.from.into)
      kept.ride(stretch.part(here.into, span.from.into))
      gone = Loop { begins: course.distance_to(span.from), stretches: span.stretches_of(run) }
      proof skips(steps_of(kept.stretches), span.from.steps(run), loops, gone)
      loops.push(gone)
      spare -= course.length_of(span)
      here = span.to
    } else {
      proof keeps_going(run, kept.stretches, loops, here, stretch.length())
      proof ends_stretch(run, here.at)
      kept.ride(stretch.part(here.into, stretch.length()))
      here = Cut { at: here.at + 1, into: 0 }
    }
  }

  Shortened { run: kept, loops }
}

// A moment of a run, `into` its stretch with index `at`. The end of a stretch counts as the start
// of the next, so the run's own end has the index after the last.
data Cut { at: Size, into: Centimeters }

data Span { from: Cut, to: Cut }

fn Span.stretches_of(self, run: Run) -> List<Stretch> {
  proved require @from.is_in(run) and @to.is_in(run) and @from.at < @to.at
  claim result.first()?.start() == @from.place(run) and result.last()?.end() == @to.place(run)
  claim @to.steps(run) == @from.steps(run) + steps_of(result)
  claim length_of(result) == @to.distance(run) - @from.distance(run)

  first = run.stretches[@from.at]
  var stretches: List<Stretch> = [first.part(@from.into, first.length())]
  stretches.extend(run.stretches[@from.at + 1..@to.at])
  if @to.into > 0 { stretches.push(run.stretches[@to.at].part(0, @to.into)) }
  proof spans_steps(run, self, stretches)
  stretches
}

// A run, with the distance to each of its stretches and to its end. The maps have the indexes of
// its stretches, in order, so that a road that's drawn in very short lines isn't slow to search.
type Course {
  run: Run,
  distances: List<Centimeters>,
  by_start: Map<Place, List<Size>>,
  by_path: Map<Size, List<Size>>,
}
  claim @distances.size == @run.stretches.size + 1
  claim every at, distance in @distances { distance == length_of(@run.stretches[..at]) }
  claim every _, indexes in @by_start { indexes.is_sorted() }
  claim every _, indexes in @by_path { indexes.is_sorted() }

fn Course.new(run: Run) -> Course {
  claim result.run == run

  var distances: List<Centimeters> = [0]
  var by_start = Map<Place, List<Size>>(), by_path = Map<Size, List<Size>>()
  for at, stretch in run.stretches {
    invariant every _, indexes in by_start {
      indexes.is_sorted() and indexes.all(done => done < at)
    }

    invariant every _, indexes in by_path { indexes.is_sorted() and indexes.all(done => done < at) }

    distances.push(distances[at] + stretch.length())
    by_start.get_or_insert(stretch.start(), []).push(at)
    by_path.get_or_insert(stretch.lane.path.id, []).push(at)
  }

  Course { run, distances, by_start, by_path }
}

fn Course.distance_to(self, cut: Cut) -> Centimeters { @distances[cut.at] + cut.into }

fn Course.length_of(self, span: Span) -> Centimeters {
  @distance_to(span.to) - @distance_to(span.from)
}

// The longest loop at the first place where one may go, from `here` to the end of its stretch.
// `came_by` is the lane by which the rider gets here, now that earlier loops have gone.
fn Course.first_to_go(self, here: Cut, came_by: Lane?, limit: Centimeters) -> Span? {
  proved require here.is_in(@run)
  claim if result is some(span) {
    span.is_loop_from(here, @run) and span.to.distance(@run) - span.from.distance(@run) <= limit
  }

  var spans = @loops_from(here, limit)
  spans.retain(span => {
    before = if span.from == here { came_by } else { @run.stretches[here.at].lane }
    @length_of(span) <= limit and not turns_back(before, @run.stretches.get(span.to.at)?.lane)
  })

  try spans.min_by(span => (span.from.into, -@length_of(span)))
}

fn turns_back(before: Lane?, after: Lane?) -> Bool {
  before is some(came_by) and after is some(next) and next.turns_back_from(came_by)
}

// The loops that could be the first to go, of those that begin in the rest of this stretch. Past
// `here`, a rider who doesn't turn back has to go on along the same lane, or else have finished.
fn Course.loops_from(self, here: Cut, limit: Centimeters) -> List<Span> {
  proved require here.is_in(@run)
  claim every span in result { span.is_loop_from(here, @run) }

  stretch = @run.stretches[here.at]
  rest = stretch.part(here.into, stretch.length())
  var spans = List<Span>()
  for at in @returns_to(here.at, limit) {
    later = @run.stretches[at]
    if later.distance_to(rest.start()) is some(into) {
      spans.push(Span { from: here, to: Cut { at, into } })
    }

    // Where the two overlap, every place begins a loop of the same length, so the first will do.
    shared = max(rest.from + 1, later.from)
    if later.lane == rest.lane and shared < min(rest.to, later.to) {
      from = Cut { ..here, into: shared - stretch.from }
      spans.push(Span { from, to: Cut { at, into: shared - later.from } })
    }
  }

  if rest.distance_to(@run.end) is some(ahead) {
    from = Cut { ..here, into: here.into + ahead }
    spans.push(Span { from, to: Cut { at: @run.stretches.size, into: 0 } })
  }

  spans
}

// The later stretches that have the same start or the same path as the one with index `at`, and
// begin within `limit` of its end.
fn Course.returns_to(self, at: Size, limit: Centimeters) -> List<Size> {
  claim every later in result { later > at }

  stretch = @run.stretches[at]
  var found = List<Size>()
  for alike in [@by_start[stretch.start()][..], @by_path[stretch.lane.path.id][..]] {
    for later in alike[alike.partition_point(index => index <= at)..] {
      if @distances[later] - @distances[at + 1] > limit { break }
      found.push(later)
    }
  }

  found
}
