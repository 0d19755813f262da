// Makes the guests' ride from the guide's, and lists what's left out of it.
import ./geo { Centimeters, meter }
import ./loops
import ./rides { Ride, Section }
import ./runs { Stretch }

// A loop stays if less than this would be left of its piece.
const least_left = 100 * meter

// `at` is the guests' distance where it began.
pub data LeftOut { at: Centimeters, stretches: List<Stretch> }

// `left_out` is in the order in which the parts began on the guide's ride.
pub data Trimmed { ride: Ride, left_out: List<LeftOut> }

pub fn Trimmed.new(ride: Ride, limit: Centimeters) -> Trimmed {
  var sections = List<Section>(), left_out = List<LeftOut>(), ridden = 0, gone = 0
  for section in ride.sections {
    :run(run) = section else {
      sections.push(section)
      continue
    }

    shortened = loops.leave_out(run, limit, least_left)
    sections.push(:run(shortened.run))
    for found in shortened.loops {
      left_out.push(LeftOut { at: ridden + found.begins - gone, stretches: found.stretches })
      gone += found.stretches.sum(stretch => stretch.length())
    }

    ridden += run.length()
  }

  Trimmed { ride: Ride.of(sections), left_out }
}
