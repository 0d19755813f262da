// Picks the points of a trace that are worth matching, and asks the old module what's near each.
import tasks
import ./geo { Centimeters, Point, meter }
import ./lanes { Path }
import ./network { Network }
import ./old_matcher { Candidate, Nearby, OldMatcher }
import ./thinning { thinned }

pub const search_radius = 50 * meter

// Noise may put this many samples in a row on another path, just as a real ride there would.
pub const few_samples = 3

// A place on a path where the guide may have been.
pub data Spot { path: Path, along: Centimeters, point: Point } where 0 <= along <= path.length

// A recorded point, the spots near it, and the one of them that the old module chose.
pub data Sample { point: Point, spots: List<Spot>, snapped: Spot? }

// The old module named a place that isn't on the map, snapped to one that isn't a candidate, or
// didn't answer for every point.
pub data WrongAnswer {}

pub spec fn Sample.is_on(self, network: Network) -> Bool {
  every spot in @spots { network.has(spot.path) }
}

pub fn of_trace(network: Network, trace: [Point]) -> List<Sample> {
  claim if succeeds {
    every sample in result { sample.is_on(network) }
  }

  points = thinned(trace)
  answers = look_up(network, points)
  if answers.size != points.size { fail WrongAnswer {} }
  List.filled_by(points.size, at => {
    Nearby { candidates, snapped } = answers[at]
    if snapped is some(closest) and not candidates.has(closest) { fail WrongAnswer {} }
    Sample {
      point: points[at],
      spots: candidates.map(candidate => spot_of(network, candidate)),
      snapped: snapped.map(candidate => spot_of(network, candidate)),
    }
  })
}

// The call panics if Python raises an exception, dies, or returns a value of the wrong type.
fn look_up(network: Network, points: [Point]) -> List<Nearby> {
  paths = network.shapes.map(shape => coordinates(shape.points))
  tasks.isolated(() => {
    :ok(answers) = OldMatcher.look_up(paths, coordinates(points), F64(search_radius / meter))
      else fail NoAnswer {}
    answers
  }) catch tasks.StopReport(_) {
    fail NoAnswer {}
  }
}

fn coordinates(points: [Point]) -> List<F64> {
  points.flat_map(point => [F64(point.latitude), F64(point.longitude)])
}

fn spot_of(network: Network, candidate: Candidate) -> Spot {
  claim if succeeds { network.has(result.path) }

  Candidate { path, segment, fraction } = candidate
  shape = network.shapes.get(path) else fail WrongAnswer {}
  if not (0 <= segment < shape.points.size - 1 and 0.0 <= fraction <= 1.0) { fail WrongAnswer {} }
  length = shape.offsets[segment + 1] - shape.offsets[segment]
  beyond = (fraction * F64(length)).round().to_int() else panic("it's a part of a length")
  Spot {
    path: shape.path,
    along: shape.offsets[segment] + beyond,
    point: shape.points[segment].toward(shape.points[segment + 1], fraction),
  }
}
