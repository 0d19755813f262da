"""The organizer's old matcher. It snaps each recorded point to the closest path.

It looks at one point at a time, so a noisy point may land on the far side of a canal.
Points are (latitude, longitude) in degrees, and distances are in meters.
"""
import math
from collections import defaultdict, namedtuple

METERS_PER_DEGREE = math.radians(6_371_008.8)
CELL_DEGREES = 0.002

# A place on a path: `fraction` of the way from its point number `segment` to the next.
Candidate = namedtuple("Candidate", "distance path segment fraction")


class PathIndex:
    """Finds the paths near a point. Each path is a list of points."""

    def __init__(self, paths):
        self._paths = paths
        self._cells = defaultdict(list)
        for path, points in enumerate(paths):
            for segment, (start, end) in enumerate(zip(points, points[1:])):
                for cell in _cells_along(start, end):
                    self._cells[cell].append((path, segment))

    def candidates(self, point, radius):
        """Returns the closest place of each pass that a path makes within `radius`, nearest first.

        A path that doubles back, as at a hairpin, passes the point more than once.
        """
        segments = {key for cell in _cells_around(point, radius) for key in self._cells.get(cell, ())}
        places = {key: self._closest_place(point, *key) for key in segments}
        return sorted(
            place
            for (path, segment), place in places.items()
            if place.distance <= radius and _is_closest_of_its_pass(place, places.get((path, segment + 1)))
        )

    def _closest_place(self, point, path, segment):
        start, end = self._paths[path][segment : segment + 2]
        (x0, y0), (x1, y1) = _meters_from(point, start), _meters_from(point, end)
        dx, dy = x1 - x0, y1 - y0
        squared_length = dx * dx + dy * dy
        fraction = min(max(-(x0 * dx + y0 * dy) / squared_length, 0.0), 1.0) if squared_length else 0.0
        return Candidate(math.hypot(x0 + fraction * dx, y0 + fraction * dy), path, segment, fraction)


def snap(candidates):
    """Returns the closest of a point's candidates, or None if it has none."""
    return min(candidates, default=None)


def _is_closest_of_its_pass(place, next_place):
    """Whether the path leads away from the point on both sides. A corner counts for the segment before it."""
    if place.fraction == 0:
        return place.segment == 0
    return place.fraction < 1 or next_place is None or next_place.fraction == 0


def _meters_from(origin, point):
    east = (point[1] - origin[1]) * math.cos(math.radians(origin[0]))
    return east * METERS_PER_DEGREE, (point[0] - origin[0]) * METERS_PER_DEGREE


def _cells_in_box(corner, opposite):
    rows, columns = (
        range(math.floor(min(a, b) / CELL_DEGREES), math.floor(max(a, b) / CELL_DEGREES) + 1)
        for a, b in zip(corner, opposite)
    )
    return [(row, column) for row in rows for column in columns]


def _cells_along(start, end):
    """Covers a segment with small boxes, since the box around a long diagonal has too many cells."""
    north, east = end[0] - start[0], end[1] - start[1]
    steps = math.ceil(max(abs(north), abs(east)) / CELL_DEGREES)
    if steps <= 1:
        return _cells_in_box(start, end)
    stops = [(start[0] + north * i / steps, start[1] + east * i / steps) for i in range(steps + 1)]
    return {cell for a, b in zip(stops, stops[1:]) for cell in _cells_in_box(a, b)}


def _cells_around(point, radius):
    latitude, longitude = point
    north = radius / METERS_PER_DEGREE
    east = min(north / math.cos(math.radians(latitude)), 360.0)
    return _cells_in_box((latitude - north, longitude - east), (latitude + north, longitude + east))
