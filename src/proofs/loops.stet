// The terms and the lemmas that prove the claims of `leave_out`.
part of loops

spec fn Cut.is_in(self, run: Run) -> Bool {
  @at <= run.stretches.size and 0 <= @into <= (run.stretches.get(@at)?.length() else 0)
}

spec fn Cut.place(self, run: Run) -> Place {
  require @is_in(run)

  stretch = run.stretches.get(@at) else return run.end
  Position { lane: stretch.lane, offset: stretch.from + @into }.place()
}

spec fn Cut.distance(self, run: Run) -> Int {
  require @is_in(run)

  length_of(run.stretches[..@at]) + @into
}

// All that's ridden before it.
spec fn Cut.steps(self, run: Run) -> [Step] {
  require @is_in(run)
  claim result.size == @distance(run)

  stretch = run.stretches.get(@at) else return steps_of(run.stretches)
  steps_of(run.stretches[..@at]) + stretch.steps()[..@into]
}

// It begins in the rest of the stretch that `here` is on, and ends at the same place on a later
// one.
spec fn Span.is_loop_from(self, here: Cut, run: Run) -> Bool {
  @from.is_in(run)
    and @to.is_in(run)
    and here.at == @from.at
    and here.into <= @from.into
    and @from.at < @to.at
    and @from.place(run) == @to.place(run)
}

proof fn keeps_going(run: Run, kept: [Stretch], loops: [Loop], here: Cut, into: Centimeters) {
  require here.at < run.stretches.size and 0 <= here.into <= into <= run.stretches[here.at].length()
  require is_left_of(steps_of(kept), here.steps(run), loops)

  spec more = run.stretches[here.at].part(here.into, into).steps()
  claim is_left_of(steps_of(kept) + more, Cut { ..here, into }.steps(run), loops)
}

proof fn ends_stretch(run: Run, at: Size) {
  require at < run.stretches.size
  claim Cut { at, into: run.stretches[at].length() }.steps(run)
    == Cut { at: at + 1, into: 0 }.steps(run)
}

proof fn skips(kept: [Step], whole: [Step], loops: [Loop], gone: Loop) {
  require is_left_of(kept, whole, loops) and gone.begins == whole.size
  claim is_left_of(kept, whole + steps_of(gone.stretches), loops + [gone])
}

proof fn spans_steps(run: Run, span: Span, stretches: [Stretch]) {
  require span.from.is_in(run) and span.to.is_in(run) and span.from.at < span.to.at

  spec first = run.stretches[span.from.at]
  spec head = first.part(span.from.into, first.length())
  spec middle = run.stretches[span.from.at + 1..span.to.at]

  require stretches
    == [head]
      + middle
      + if span.to.into > 0 { [run.stretches[span.to.at].part(0, span.to.into)] } else { [] }

  claim span.to.steps(run) == span.from.steps(run) + steps_of(stretches)

  prove first.steps() == first.steps()[..span.from.into] + head.steps()
  prove steps_of(run.stretches[..span.from.at + 1]) == span.from.steps(run) + steps_of([head])
  steps_join([head], middle)
  steps_join(run.stretches[..span.from.at + 1], middle)
  prove steps_of(run.stretches[..span.to.at]) == span.from.steps(run) + steps_of([head] + middle)
}

// `moved` has the loops of the next run, which begin further along the whole ride.
pub proof fn joins(
  kept: [Stretch],
  whole: [Stretch],
  loops: [Loop],
  next: Run,
  shortened: Shortened,
  moved: [Loop],
) {
  require is_left_of(steps_of(kept), steps_of(whole), loops)
  require is_left_of(steps_of(shortened.run.stretches), steps_of(next.stretches), shortened.loops)
  require are_moved(moved, shortened.loops, length_of(whole))
  claim is_left_of(
    steps_of(kept + shortened.run.stretches),
    steps_of(whole + next.stretches),
    loops + moved,
  )

  steps_join(kept, shortened.run.stretches)
  joins_steps(
    steps_of(kept),
    steps_of(whole),
    loops,
    steps_of(shortened.run.stretches),
    steps_of(next.stretches),
    shortened.loops,
    moved,
  )
}

spec fn are_moved(moved: [Loop], loops: [Loop], distance: Int) -> Bool {
  moved.size == loops.size and every at, found in loops {
    moved[at].begins == distance + found.begins and moved[at].stretches == found.stretches
  }
}

proof fn joins_steps(
  kept: [Step],
  whole: [Step],
  loops: [Loop],
  next_kept: [Step],
  next: [Step],
  later: [Loop],
  moved: [Loop],
) {
  require is_left_of(kept, whole, loops) and is_left_of(next_kept, next, later)
  require are_moved(moved, later, whole.size)
  decreases later.size
  claim is_left_of(kept + next_kept, whole + next, loops + moved)

  if later.last() is some(last) {
    after = next.size - last.begins - length_of(last.stretches)
    joins_steps(
      kept,
      whole,
      loops,
      next_kept[..next_kept.size - after],
      next[..last.begins],
      later[..later.size - 1],
      moved[..later.size - 1],
    )
  }
}
