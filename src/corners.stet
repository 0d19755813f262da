// Finds the junctions whose corner a ride cuts, as by a slip path.
import ./geo { Centimeters, Point, meter }
import ./lanes { Path }
import ./near_junctions {
  NearJunction, junction_reach, junction_width, junctions_around, leads_to, shortest_ways,
}
import ./network { Network }
import ./runs { Stretch }

// The most that's ridden between a corner's two crossings.
const longest_cut = 100 * meter

// The nearest junction whose corner begins at the start of the stretch with index `at`.
pub fn cut_at(network: Network, stretches: [Stretch], at: Size) -> NearJunction? {
  claim if result is some(near) {
    stretches[at].start() is :node(crossing)
      and near.distance <= 30 * meter
      and leads_to(network, crossing, near)
  }

  :node(first) = stretches[at].start() else return none
  if not is_crossing(network, first) { return none }
  var nearest: NearJunction? = none
  for junction in junctions_around(network, first) {
    number = network.junction_at(junction) else panic("it's a junction")
    if is_on_the_ride(junction, stretches, at) { continue }
    cut = paths_of_cut(network, first, junction, stretches[at..]) else continue
    distance =
      shortest_ways(network, [junction], cut).get(first)?.length else panic("a way links them")
    if nearest is some(other) and (other.distance, other.number[..]) <= (distance, number) {
      continue
    }

    nearest = NearJunction { number, distance }
  }

  nearest
}

// A place where the map only cuts a road into two lines isn't one.
fn is_crossing(network: Network, point: Point) -> Bool { network.paths_at(point).size > 2 }

// Whether the ride goes through the junction itself, near enough to the stretch with index `at` to
// end the same leg. One that it goes through at another time still has its corner cut here.
fn is_on_the_ride(junction: Point, stretches: [Stretch], at: Size) -> Bool {
  var behind = 0, ahead = 0
  for stretch in reverse stretches[..at] {
    behind += stretch.length()
    if behind > junction_width { break }
    if stretch.start() == :node(junction) { return true }
  }

  for stretch in stretches[at..] {
    ahead += stretch.length()
    if ahead > junction_width { break }
    if stretch.end() == :node(junction) { return true }
  }

  false
}

// The paths that `onward` takes from `first` to the next crossing that a way through the junction
// links it to. Returns none if there's no such crossing.
fn paths_of_cut(network: Network, first: Point, junction: Point, onward: [Stretch]) -> List<Path>? {
  var paths = List<Path>(), ridden = 0
  for stretch in onward {
    ridden += stretch.length()
    if ridden > longest_cut { break }
    paths.push(stretch.lane.path)
    :node(second) = stretch.end() else continue
    if second == first or not is_crossing(network, second) { continue }
    if Corner { first, junction, second }.is_linked(network, junction, junction_reach, paths) {
      return paths
    }
  }

  none
}

data Corner { first: Point, junction: Point, second: Point }

// Whether a way from the junction that has got to `point` can reach the first crossing within
// `left`, and leave a way to the second. The shortest way to one may block the other, so this tries
// them all, but drops each as soon as it blocks either.
fn Corner.is_linked(self, network: Network, point: Point, left: Centimeters, used: [Path]) -> Bool {
  if not shortest_ways(network, [@junction], used).has(@second) { return false }
  way = shortest_ways(network, [point], used).get(@first) else return false
  if way.length > left { return false }
  point == @first or network.paths_at(point).any(path => {
    not used.has(path)
      and @is_linked(network, path.other_end(point), left - path.length, used + [path])
  })
}
