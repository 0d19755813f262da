// Turns a ride round, so that it goes from its finish to its start.
import ./geo { Centimeters }
import ./network { Network }
import ./rides { Gap, Ride, Section }
import ./runs { Run, Stretch }
import ./trimming { LeftOut, Trimmed }

// An unbroken part of a ride that may only be ridden as it was. `begins` is how far along it began.
pub data OneWayPart { begins: Centimeters, stretches: List<Stretch> } where stretches.size > 0

pub data NoWayBack { parts: List<OneWayPart> }

// Fails if that would go against a one-way restriction.
pub fn of_ride(network: Network, ride: Ride) -> Ride {
  var sections = List<Section>()
  for section in reverse ride.sections {
    sections.push(match section {
      :gap(gap) => :gap(Gap { ..gap, trace: gap.trace.reversed() })
      :run(run) =>
        :run(of_run(network, run) else fail NoWayBack { parts: one_way_parts(network, ride) })
    })
  }

  Ride.of(sections)
}

// The list stays as the guide rode it, but its places are counted from the new start.
pub fn of_trimmed(network: Network, trimmed: Trimmed) -> Trimmed {
  total = trimmed.ride.sections.sum(section => if section is :run(run) { run.length() } else { 0 })
  left_out = trimmed.left_out.map(row => LeftOut { ..row, at: total - row.at })
  Trimmed { ride: of_ride(network, trimmed.ride), left_out }
}

fn of_run(network: Network, run: Run) -> Run? {
  // If it ends inside a one-way path, the way back starts inside another.
  last = run.stretches.last() else return run
  var back = Run((try of_stretch(network, last)).start())
  for stretch in reverse run.stretches { back.ride(try of_stretch(network, stretch)) }
  back
}

fn of_stretch(network: Network, stretch: Stretch) -> Stretch? {
  Stretch { lane, from, to, doubt } = stretch
  length = lane.path.length
  Stretch { lane: try network.way_back(lane), from: length - to, to: length - from, doubt }
}

fn one_way_parts(network: Network, ride: Ride) -> List<OneWayPart> {
  var parts = List<OneWayPart>(), ridden = 0
  for section in ride.sections {
    :run(run) = section else continue
    for stretches in run.stretches.chunks_by(stretch => network.way_back(stretch.lane) is none) {
      if network.way_back(stretches[0].lane) is none {
        parts.push(OneWayPart { begins: ridden, stretches })
      }

      ridden += stretches.sum(stretch => stretch.length())
    }
  }

  parts
}
