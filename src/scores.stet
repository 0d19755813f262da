// Measures the old match and the new one in the same way.
import ./geo { Centimeters }
import ./matcher { Method }
import ./network { Network }
import ./rides { Ride }
import ./samples { Sample }
import ./viterbi { Cost }

pub data Score {
  samples: Size,
  on_path: Size,
  mean_offset: Centimeters?,  // from each of those samples to its path
  gaps: Size,
  ridden: Centimeters,
  cost: Cost,
}

pub data Match { ride: Ride, score: Score }

pub fn Match.new(method: Method, network: Network, samples: [Sample]) -> Match {
  proved require every sample in samples { sample.is_on(network) }
  claim result.ride.is_on(network)

  choices = method.match_samples(network, samples)
  ride = Ride(network, samples, choices)
  var offsets = List<Centimeters>()
  for at, sample in samples {
    :on_path(fix) = choices[at].state else continue
    offsets.push(fix.offset_of(sample) else continue)
  }

  score = Score {
    samples: samples.size,
    on_path: offsets.size,
    mean_offset: offsets.sum().checked_div(offsets.size),
    gaps: ride.sections.count(section => section is :gap(_)),
    ridden: ride.length(),
    cost: choices.last()?.total else 0,
  }

  Match { ride, score }
}
