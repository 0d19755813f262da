// The terms and the lemma that prove the claims of `along`.
part of leg_ends

spec fn LegEnd.is_on(self, network: Network, stretches: [Stretch]) -> Bool {
  @at <= stretches.size
    and @distance == length_of(stretches[..@at])
    and (if stretches.get(@at - 1) is some(before) {
      @landmark.names(network, before.lane, before.to)
    })
    and (if stretches.get(@at) is some(after) { @landmark.names(network, after.lane, after.from) })
}

// Any junction just before the stretch with index `passed` is this end's.
spec fn LegEnd.stands_for(self, passed: Int, network: Network, stretches: [Stretch]) -> Bool {
  if stretches.get(passed - 1) is some(before)
      and junction_on(network, before.end()) is some(junction) {
    junction == @landmark and (length_of(stretches[..passed]) - @distance).abs() <= 250 * meter
  }
}

spec fn LegEnd.leads_to(self, next: LegEnd, network: Network, stretches: [Stretch]) -> Bool {
  @at < next.at and every passed in @at + 1..next.at {
    @stands_for(passed, network, stretches) or next.stands_for(passed, network, stretches)
  }
}

proof fn names_a_leg(network: Network, stretches: [Stretch], from: LegEnd, to: LegEnd) {
  require from.is_on(network, stretches), to.is_on(network, stretches)
  require from.leads_to(to, network, stretches)
  claim is_named_right(network, from.landmark, to.landmark, stretches[from.at..to.at])
}
