// The junction card: a ride's legs and gaps, with distances that add up.
import ./geo { Centimeters }
import ./lanes { Place }
import ./leg_ends { Landmark }
import ./network { Network }
import ./rides { Gap, Ride, gaps_in, stretches_in }
import ./runs { Run, Stretch, is_connected, length_of, total_length }

// A distance as it's printed. Its unit is 10 m.
pub type Kilometers = Decimal(2)

pub fn rounded(distance: Centimeters) -> Kilometers {
  require distance >= 0
  claim distance - 500 < result.units * 1000 <= distance + 500

  Kilometers.units((distance + 500) / 1000)
}

pub data Leg { from: Landmark, to: Landmark, stretches: List<Stretch>, distance: Kilometers }
  where stretches.size > 0

pub type Row = leg(Leg) | gap(Gap)

pub type Card {
  pub readonly rows: List<Row> = [],
  pub readonly total: Kilometers = 0,
  ridden: Centimeters = 0,
}
  // Consecutive paths connect, within a leg and from one leg to the next.
  claim every row in @rows { is_connected(row.stretches()) }
  claim every at in 1..@rows.size { leads_to(@rows[at - 1], @rows[at]) }

  // The legs' distances add up exactly to the total.
  claim @total.units == @rows.sum(row => row.printed_units())

  // That isn't done by fudging: the total is within 5 m of the paths' length, and a leg within 10.
  claim @ridden == @rows.sum(row => length_of(row.stretches()))
  claim @ridden - 500 < @total.units * 1000 <= @ridden + 500
  claim every row in @rows {
    (row.printed_units() * 1000 - length_of(row.stretches())).abs() < 1000
  }

spec fn Row.stretches(self) -> [Stretch] {
  if self is :leg(leg) { leg.stretches } else { [] }
}

spec fn Row.printed_units(self) -> Int {
  if self is :leg(leg) { leg.distance.units } else { 0 }
}

spec fn leads_to(before: Row, after: Row) -> Bool {
  :leg(first) = before else return true
  :leg(second) = after else return true
  first.stretches[first.stretches.size - 1].end() == second.stretches[0].start()
}

// Where the next leg has to begin. After a gap, it may begin anywhere.
spec fn Card.end(self) -> Place? {
  :leg(leg) = try @rows.last() else return none
  leg.stretches[leg.stretches.size - 1].end()
}

spec fn Card.stretches(self) -> [Stretch] { @rows.flat_map(row => row.stretches()) }

pub spec fn Card.is_on(self, network: Network) -> Bool {
  every stretch in @stretches() { network.has(stretch.lane.path) }
}

// Every junction that's ridden through is on the card, and every one on the card is on the ride.
pub spec fn Card.has_its_junctions(self, network: Network) -> Bool {
  every row in @rows {
    if row is :leg(leg) {
      leg_ends.is_named_right(network, leg.from, leg.to, leg.stretches)
    }
  }
}

spec fn Card.gaps(self) -> [Gap] {
  @rows.flat_map(row => if row is :gap(gap) { [gap] } else { [] })
}

pub fn Card.new(network: Network, ride: Ride) -> Card {
  // The card has all of the ride's paths and all of its gaps, in order, and nothing else.
  claim result.stretches() == stretches_in(ride.sections)
  claim result.gaps() == gaps_in(ride.sections)
  claim if ride.is_on(network) { result.is_on(network) }
  claim result.has_its_junctions(network)

  var card = Card {}
  for at, section in ride.sections {
    match section {
      :gap(gap) => card.rows.push(:gap(gap))
      :run(run) => {
        first: Landmark = if at == 0 { :start } else { :gap }
        last: Landmark = if at == ride.sections.size - 1 { :finish } else { :gap }
        card.add_run(network, run, first, last)
      }
    }
  }

  card
}

fn Card.add_run(edit self, network: Network, run: Run, first: Landmark, last: Landmark) {
  proved require @end() is none and first is not :junction(_) and last is not :junction(_)
  claim if (old self).has_its_junctions(network) { @has_its_junctions(network) }
  claim @stretches() == (old self).stretches() + run.stretches
  claim @gaps() == (old self).gaps()

  ends = leg_ends.along(network, run.stretches, first, last)
  for at in 1..ends.size {
    // The card has the run as far as the previous leg goes, and ends there.
    invariant @stretches() == (old self).stretches() + run.stretches[..ends[at - 1].at]
    invariant if @end() is some(end) {
      ends[at - 1].at > 0 and end == run.stretches[ends[at - 1].at - 1].end()
    }

    (from, to) = (ends[at - 1], ends[at])
    stretches = run.stretches[from.at..to.at]
    @add_leg(from.landmark, to.landmark, stretches)
  }
}

// A leg's distance is the difference of two rounded running totals, so no rounding error builds up.
fn Card.add_leg(edit self, from: Landmark, to: Landmark, stretches: [Stretch]) {
  require stretches.size > 0
  proved require is_connected(stretches)
  proved require if @end() is some(end) and stretches.first() is some(next) { end == next.start() }
  claim @end() == stretches[stretches.size - 1].end()
  claim @stretches() == (old self).stretches() + stretches
  claim @gaps() == (old self).gaps()

  @ridden += total_length(stretches)
  total = rounded(@ridden)
  @rows.push(:leg(Leg { from, to, stretches, distance: total - @total }))
  @total = total
}
