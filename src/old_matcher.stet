// Calls the old Python module, legacy/nearest_path.py. old_matcher.py answers the port.

// A place on a path: `fraction` of the way from its point number `segment` to the next.
pub data Candidate { path: Int, segment: Int, fraction: F64 }

// The places near one point, and the one that the old module snaps it to.
pub data Nearby { candidates: List<Candidate>, snapped: Candidate? }

pub port OldMatcher {
  // Answers for each point. A list of coordinates has latitudes and longitudes in turn, in degrees,
  // since flat lists reach Python much faster than records do. The radius is in meters.
  look_up(paths: [List<F64>], points: [F64], radius: F64) readonly within forever -> List<Nearby>
}
