// The ways to get from where the guide was at one point to where they may be at a later one.
import ./costs
import ./geo { Centimeters, meter }
import ./lanes { Lane, Place, Position }
import ./network { Network }
import ./routes { Routes }
import ./runs { Run, Stretch }
import ./samples { search_radius }
import ./viterbi { Cost, close_call }

// A route between points that are further apart than this would only be a guess.
const longest_silence = 1000 * meter

// A route may set off straight ahead, or turn back first, and `cost` is the charge for that.
data Departure { routes: Routes, cost: Cost }

pub type Hop { pub readonly start: Position, straight: Centimeters, departures: List<Departure> }
  claim every departure in @departures { departure.routes.start.place() == @start.place() }

pub spec fn Hop.is_on(self, network: Network) -> Bool {
  every departure in @departures { departure.routes.is_on(network) }
}

// `straight` is the distance between the two recorded points. No route enters `closed`.
pub fn Hop.new(
  network: Network,
  start: Position,
  straight: Centimeters,
  closed: Lane? = none,
) -> Hop {
  claim result.start == start
  claim if network.has(start.lane.path) { result.is_on(network) }

  if straight > longest_silence { return Hop { start, straight, departures: [] } }
  limit = 2 * straight + 2 * search_radius
  var departures: List<Departure> = [
    Departure { routes: Routes(network, start, limit, closed), cost: 0 },
  ]
  if start.turned_around() is some(turned) {
    departures.push(Departure {
      routes: Routes(network, turned, limit, closed),
      cost: costs.turning_back,
    })
  }

  Hop { start, straight, departures }
}

fn Departure.cost_to(self, target: Position, straight: Centimeters) -> Cost? {
  @cost + costs.of_route(try @routes.distance_to(target), straight)
}

// Returns none if there's no route, or if a gap is likelier than any.
pub fn Hop.cost_to(self, target: Position) -> Cost? {
  claim if result is some(least) { least <= costs.gap }

  cost = try @departures.filter_map(departure => departure.cost_to(target, @straight)).min()
  if cost <= costs.gap { cost } else { none }
}

// Adds the cheapest route to the run.
pub fn Hop.follow(self, target: Position, edit run: Run) {
  proved require run.end == @start.place()
  claim run.end == target.place()
  claim every network: Network {
    if @is_on(network) and (old run).is_on(network) { run.is_on(network) }
  }

  claim every place: Place {
    if (old run).has_been_at(place) { run.has_been_at(place) }
  }

  cost = @cost_to(target) else panic("the caller found a route")
  departure = @departures.first_where(departure => departure.cost_to(target, @straight) == cost)
    else panic("the cost is that of a departure")
  departure.routes.follow(target, none, edit run)
}

// Whether a second route is almost as likely as the cheapest. The search has no runner-up for it,
// since both join the same two positions.
pub fn Hop.has_second_route(self, network: Network, target: Position) -> Bool {
  cost = @cost_to(target) else panic("the caller found a route")
  @stretches_to(target).any(stretch => {
    stretch.lane.path != @start.lane.path
      and Hop(network, @start, @straight, closed: stretch.lane).cost_to(target) is some(other)
      and other < cost + close_call
  })
}

pub fn Hop.stretches_to(self, target: Position) -> List<Stretch> {
  var run = Run(@start.place())
  @follow(target, edit run)
  run.stretches
}
