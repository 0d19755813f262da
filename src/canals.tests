// Canals to generate, with a ride along the south bank. Where the north bank fits almost as well is
// worked out in whole meters from README.md and NOTES.md, and shares no logic with the program.
import random
import ./geo { Point }
import ./network { Line, Network }
import ./sketch { at, network_of, one_way, two_way }

pub type Traffic = both_ways | eastward | westward

// The ride goes east from 0. Both banks go on beyond its ends, and are drawn in lines of `drawn`
// meters or less. A bridge is midway between two points.
pub data Canal { width: Int, traffic: Traffic, bridges: List<Int>, drawn: Int, norths: List<Int> }

const spacing = 30

pub fn Canal.new(seed: u32) -> Canal {
  var rng = random.new(seed), bridges = List<Int>(), norths = List<Int>()
  width = rng.between(6, 56)
  nearer = (width - 1) / 2
  var north = nearer
  for step in 0..rng.between(3, 40) {
    if step > 0 and rng.below(5) == 0 {
      bridges.push(spacing * step - spacing / 2)
      north = rng.between(if rng.below(3) == 0 { 0 } else { nearer - 2 }, nearer)
    }

    norths.push(north - rng.below(2))
  }

  // At just 50 m, a centimeter's rounding would decide.
  Canal {
    width: if width == 50 { 51 } else { width },
    traffic: Traffic.all[rng.below(3)],
    bridges,
    drawn: [20, 70, 2000][rng.below(3)],
    norths,
  }
}

fn Canal.length(self) -> Int { spacing * (@norths.size - 1) }

pub fn Canal.trace(self) -> List<Point> {
  List.filled_by(@norths.size, step => at(spacing * step, @norths[step]))
}

pub fn Canal.network(self) -> Network {
  var joints = @bridges + [@length() + 99], lines = List<Line>()
  for east in -99..@length() by @drawn { joints.push_unique(east) }
  joints.sort()
  for next in 1..joints.size {
    (west, east) = (joints[next - 1], joints[next])
    lines.push(two_way("Zuid", [(west, 0), (east, 0)]))
    lines.push(match @traffic {
      :both_ways => two_way("Noord", [(east, @width), (west, @width)])
      :eastward => one_way("Noord", [(west, @width), (east, @width)])
      :westward => one_way("Noord", [(east, @width), (west, @width)])
    })
  }

  network_of(lines + @bridges.map(east => two_way("Brug", [(east, 0), (east, @width)])))
}

// Whether the ride has to be marked so many meters along. `slack` is added to each stretch's sum.
pub fn Canal.is_doubtful(self, along: Int, slack: Int) -> Bool {
  if @width > 50 or @traffic is :westward { return false }
  links = [0] + @bridges[..] + [@length()]
  links.any(west => links.any(east => {
    crossed = [west, east].filter(link => @bridges.has(link))
    var leads = List<Int>()
    for step, north in @norths {
      if not (west <= spacing * step <= east) { continue }
      to_bridges = crossed.map(bridge => (spacing * step - bridge).abs())
      leads.push(((to_bridges + [@width - north]).min() else panic("it has one")) - north.abs())
    }

    west <= along < east and east - west >= 100 and leads.sum() + slack < 4 * leads.size
  }))
}
