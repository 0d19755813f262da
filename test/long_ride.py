#!/usr/bin/env python3
"""Matches a noisy 200 km ride on a map of 60 by 60 km, and compares the card with the true ride.

The map is a grid of roads, 400 m apart. Every road that runs east has a canal beside it, with a
towpath 30 m away on the far bank. Every third road that runs north is one-way.
"""
import math
import os
import random
from decimal import Decimal

from sketch import degrees, line, run, sign, write_map, write_trace

SIZE, BLOCK, CANAL, BLOCKS_RIDDEN = 150, 400, 30, 500
rng = random.Random(int(os.environ.get("SEED", "1")))


def junction(column, row):
    return f"{(column * 7 + row * 31) % 99 + 1:02}" if (column + row) % 3 == 0 else None


def grid():
    features = []
    for index in range(SIZE):
        across = range(0, (SIZE - 1) * BLOCK + 1, 100)
        up = [row * BLOCK + bank for row in range(SIZE) for bank in (0, CANAL)]
        features += [
            line([(east, index * BLOCK) for east in across], name="Weg"),
            line([(east, index * BLOCK + CANAL) for east in across], name="Jaagpad"),
            line([(index * BLOCK, north) for north in up], name="Laan", oneway=index % 3 == 0),
        ]
        for row in range(SIZE):
            if number := junction(index, row):
                features.append(sign((index * BLOCK, row * BLOCK), number))
    return features


def true_ride():
    """A legal walk over the crossings, which keeps off the towpaths and never turns back."""
    nodes = [(74, 75), (75, 75)]
    while len(nodes) <= BLOCKS_RIDDEN:
        column, row = nodes[-1]
        ways = [(column + 1, row), (column - 1, row), (column, row + 1)] + [(column, row - 1)] * (column % 3 != 0)
        nodes.append(rng.choice([way for way in ways if way != nodes[-2] and 0 <= min(way) and max(way) < SIZE]))
    return nodes


def recorded(nodes):
    """A point each second at 18 km/h, with an hour's lunch. The error both drifts and jitters."""
    places = [
        ((x0 + (x1 - x0) * step / 80) * BLOCK, (y0 + (y1 - y0) * step / 80) * BLOCK)
        for (x0, y0), (x1, y1) in zip(nodes, nodes[1:])
        for step in range(80)
    ]
    places[20_030:20_030] = [places[20_030]] * 3600
    drift = (0, 0)
    for place in places:
        drift = [0.9 * error + rng.gauss(0, 2.5) for error in drift]
        yield [true + error + rng.gauss(0, 4) for true, error in zip(place, drift)]


def kilometers(nodes):
    points = [degrees(column * BLOCK, row * BLOCK) for column, row in nodes]
    return sum(
        111.195 * math.hypot((x1 - x0) * math.cos(math.radians(y0)), y1 - y0)
        for (x0, y0), (x1, y1) in zip(points, points[1:])
    )


nodes = true_ride()
write_map(grid())
write_trace(recorded(nodes))
output, _ = run()
print(output)
heading, table, scores = output.split("\n\n")

passed = [number for node in nodes if (number := junction(*node))]
assert [word for word in heading.split()[1:] if word not in ("-", "start", "finish")] == passed

*legs, total = [line.split() for line in table.splitlines()[1:] if not line.startswith(" ")]
assert sum(Decimal(leg[2]) for leg in legs) == Decimal(total[1])
assert abs(float(total[1]) - kilometers(nodes)) < 0.05
assert "Jaagpad" not in table

old_gaps, new_gaps = [int(line.split()[-3]) for line in scores.splitlines()[1:]]
assert old_gaps > 10 and new_gaps == 0
