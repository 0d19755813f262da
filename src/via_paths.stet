// Which of a leg's paths its `Via` names.
import ./geo { meter }
import ./lanes { Path }
import ./runs { Stretch, length_of, total_length }

// It always names one, even if the leg only has slivers.
pub fn named_paths(leg: [Stretch]) -> List<Path> {
  visits = leg.chunks_by(stretch => stretch.lane)
  paths = visits.filter(visit => not is_sliver(visit)).map(visit => visit[0].lane.path)
  if paths.is_empty() { [leg[leg.size - 1].lane.path] } else { paths }
}

// A ride that starts, ends or turns back at a crossing may seem to do so a few meters into any of
// its paths. Naming that path would only confuse a guest.
pub fn is_sliver(visit: [Stretch]) -> Bool {
  claim if result { length_of(visit) < 15 * meter }

  is_partial = visit[0].start() is :within(_, _) or visit[visit.size - 1].end() is :within(_, _)
  is_partial and total_length(visit) < 15 * meter
}
