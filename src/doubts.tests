import ./geo { Point }
import ./sketch { at, canal, network_of, ride_of, trace_through, two_way }

// The ride's parts, each with its doubt and its length in meters.
fn marked(network: Network, trace: [Point]) -> Text {
  [:run(run)] = ride_of(network, trace).sections else panic("the ride has no gap")
  parts = run.stretches.chunks_by(stretch => stretch.doubt).map(stretches => {
    meters = (stretches.sum(stretch => stretch.length()) + 50) / meter
    "{stretches[0].doubt?.name else "sure"} {meters}"
  })

  parts.join(", ")
}

fn dike_with(middle: List<Point>, resuming_at: Int) -> List<Point> {
  trace_through([(0, 0), (300, 0)]) + middle + trace_through([(resuming_at, 0), (900, 0)])
}

test "a clean ride has no doubts, even on a map of many short paths" {
  expect marked(canal(), trace_through([(0, 0), (900, 0)])) == "sure 900"
  pieces = List.filled_by(100, piece => two_way("", [(9 * piece, 0), (9 * piece + 9, 0)]))
  expect marked(network_of(pieces), trace_through([(0, 3), (900, 3)])) == "sure 900"
}

test "a trace down the middle of the canal could be on either bank" {
  expect marked(canal(), trace_through([(300, 15), (600, 15)])) == "rival 300"
  expect marked(canal(), trace_through([(300, 10), (600, 10)])) == "sure 300"
}

test "a loss of signal, a stray point and a far one are marked" {
  expect marked(canal(), dike_with([], 600)) == "sure 300, no_signal 300, sure 300"
  expect marked(canal(), dike_with([at(330, -120)], 360)) == "sure 300, stray_points 60, sure 540"
  expect marked(canal(), dike_with([at(360, -30)], 420)) == "sure 300, far_off 120, sure 480"
}

test "a route round something that the trace goes through is marked" {
  bend = network_of([two_way("", [(0, 0), (340, 0), (340, 70), (380, 70), (380, 0), (900, 0)])])
  expect marked(bend, dike_with([], 420)) == "sure 300, detour 260, sure 480"
}
