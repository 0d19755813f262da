#!/usr/bin/env python3
"""Matches a noisy 200 km ride on a map of 60 by 60 km, and compares the card with the true ride.

The map is a grid of roads, 400 m apart. Every road that runs east has a canal beside it, with a
towpath 30 m away on the far bank. Every third road that runs north is one-way.
"""
import json
import math
import os
import random
import subprocess
from decimal import Decimal

SIZE, BLOCK, CANAL, BLOCKS_RIDDEN = 150, 400, 30, 500
rng = random.Random(int(os.environ.get("SEED", "1")))


def degrees(east, north):
    return round(5 + east / 68_458, 7), round(52 + north / 111_195, 7)


def junction(column, row):
    return f"{(column * 7 + row * 31) % 99 + 1:02}" if (column + row) % 3 == 0 else None


def feature(kind, coordinates, **properties):
    return {"type": "Feature", "properties": properties, "geometry": {"type": kind, "coordinates": coordinates}}


def write_map():
    features = []
    for index in range(SIZE):
        across = range(0, (SIZE - 1) * BLOCK + 1, 100)
        up = [row * BLOCK + bank for row in range(SIZE) for bank in (0, CANAL)]
        features += [
            feature("LineString", [degrees(east, index * BLOCK) for east in across], name="Weg"),
            feature("LineString", [degrees(east, index * BLOCK + CANAL) for east in across], name="Jaagpad"),
            feature("LineString", [degrees(index * BLOCK, north) for north in up], name="Laan", oneway=index % 3 == 0),
        ]
        for row in range(SIZE):
            if number := junction(index, row):
                features.append(feature("Point", degrees(index * BLOCK, row * BLOCK), rcn_ref=number))
    with open("map.geojson", "w") as file:
        json.dump({"type": "FeatureCollection", "features": features}, file)


def true_ride():
    """A legal walk over the crossings, which keeps off the towpaths and never turns back."""
    nodes = [(74, 75), (75, 75)]
    while len(nodes) <= BLOCKS_RIDDEN:
        column, row = nodes[-1]
        ways = [(column + 1, row), (column - 1, row), (column, row + 1)] + [(column, row - 1)] * (column % 3 != 0)
        nodes.append(rng.choice([way for way in ways if way != nodes[-2] and 0 <= min(way) and max(way) < SIZE]))
    return nodes


def write_trace(nodes):
    """A point each second at 18 km/h, with an hour's lunch. The error both drifts and jitters."""
    places = [
        ((x0 + (x1 - x0) * step / 80) * BLOCK, (y0 + (y1 - y0) * step / 80) * BLOCK)
        for (x0, y0), (x1, y1) in zip(nodes, nodes[1:])
        for step in range(80)
    ]
    places[20_030:20_030] = [places[20_030]] * 3600
    drift = (0, 0)
    with open("ride.gpx", "w") as file:
        file.write("<gpx><trk><trkseg>\n")
        for place in places:
            drift = [0.9 * error + rng.gauss(0, 2.5) for error in drift]
            longitude, latitude = degrees(*(true + error + rng.gauss(0, 4) for true, error in zip(place, drift)))
            file.write(f'<trkpt lat="{latitude}" lon="{longitude}"/>\n')
        file.write("</trkseg></trk></gpx>\n")


def kilometers(nodes):
    points = [degrees(column * BLOCK, row * BLOCK) for column, row in nodes]
    return sum(
        111.195 * math.hypot((x1 - x0) * math.cos(math.radians(y0)), y1 - y0)
        for (x0, y0), (x1, y1) in zip(points, points[1:])
    )


nodes = true_ride()
write_map()
write_trace(nodes)
output = subprocess.run([os.environ["PROGRAM"], "map.geojson", "ride.gpx"], check=True, stdout=subprocess.PIPE, text=True)
print(output.stdout)
heading, table, scores = output.stdout.split("\n\n")

passed = [number for node in nodes if (number := junction(*node))]
assert [word for word in heading.split()[1:] if word not in ("-", "start", "finish")] == passed

*legs, total = [line.split() for line in table.splitlines()[1:] if not line.startswith(" ")]
assert sum(Decimal(leg[2]) for leg in legs) == Decimal(total[1])
assert abs(float(total[1]) - kilometers(nodes)) < 0.05
assert "Jaagpad" not in table

old_gaps, new_gaps = [int(line.split()[-3]) for line in scores.splitlines()[1:]]
assert old_gaps > 10 and new_gaps == 0
