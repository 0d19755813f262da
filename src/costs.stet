// The model of a ride and its recording: how unlikely each explanation of a point is. It follows
// Newson and Krumm, "Hidden Markov Map Matching Through Noise and Sparseness" (2009).
import ./geo { Centimeters, meter }
import ./samples { search_radius }
import ./viterbi { Cost }

pub const unit: Cost = 1000

// The standard deviation of a recorded point from the true one.
const noise = 10 * meter

// For each gap, and for each point in one. A point in a gap has to cost less than a stray one, or a
// long gap would be cheaper as many short ones with bits of path between them.
pub const gap: Cost = 25 * unit
pub const off_map: Cost = 6 * unit

// This keeps noise from adding a trip into a side road, or trips to and fro during a stop.
pub const turning_back: Cost = 15 * unit

// For a point that's this far from where the guide was. A stray point, beyond the search radius,
// says nothing about where that was, so its distance makes no difference.
pub fn of_error(distance: Centimeters) -> Cost {
  counted = min(distance, search_radius)
  unit * counted * counted / (2 * noise * noise)
}

// For a route between two points that are `straight` apart. Long routes have room for more bends.
pub fn of_route(length: Centimeters, straight: Centimeters) -> Cost {
  unit * (length - straight).abs() / (5 * meter + straight / 10)
}
