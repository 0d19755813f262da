"""The Python side of old_matcher.stet."""
import nearest_path

from stet import Candidate, Nearby


def _pairs(coordinates):
    return list(zip(coordinates[::2], coordinates[1::2]))


def _for_stet(candidate):
    return Candidate(candidate.path, candidate.segment, candidate.fraction)


def look_up(paths, points, radius):
    index = nearest_path.PathIndex([_pairs(path) for path in paths])
    answers = []
    for point in _pairs(points):
        candidates = index.candidates(point, radius)
        snapped = nearest_path.snap(candidates)
        answers.append(Nearby([_for_stet(c) for c in candidates], snapped and _for_stet(snapped)))
    return answers
