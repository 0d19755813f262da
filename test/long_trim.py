#!/usr/bin/env python3
"""Trims three awkward rides of 200 km. The option has to add under a second, whatever METERS is."""
import json
import os
import subprocess
import time


def degrees(east, north):
    return round(5 + east / 68_458, 7), round(52 + north / 111_195.08, 7)


def write_ride(joints, places):
    """The map is one road that runs north, with a line from each joint to the next."""
    features = [
        {"type": "Feature", "properties": {}, "geometry": {"type": "LineString", "coordinates": [degrees(0, a), degrees(0, b)]}}
        for a, b in zip(joints, joints[1:])
    ]
    with open("map.geojson", "w") as file:
        json.dump({"type": "FeatureCollection", "features": features}, file)
    points = "".join('<trkpt lon="{}" lat="{}"/>\n'.format(*degrees(*place)) for place in places)
    with open("ride.gpx", "w") as file:
        file.write(f"<gpx><trk><trkseg>\n{points}</trkseg></trk></gpx>\n")


def to_and_fro(turns):
    legs = [range(a, b, 30 if a < b else -30) for a, b in zip(turns, turns[1:])]
    return [(0, north) for leg in legs for north in leg] + [(0, turns[-1])]


def run(*options):
    began = time.monotonic()
    output = subprocess.check_output([os.environ["PROGRAM"], *options, "map.geojson", "ride.gpx"], text=True)
    return output, time.monotonic() - began


def check(meters, total, rows):
    # Other scripts run beside this one and may hold up either run, so a slow pair is timed again.
    for _ in range(3):
        (mine, plain), (theirs, trimmed) = run(), run("--trim", str(meters))
        print(f"--trim {meters}: {trimmed:.2f} s, and {plain:.2f} s without it")
        if trimmed - plain < 1:
            break
    assert trimmed - plain < 1

    _, card, left_out, scores = theirs.split("\n\n")
    found = card.splitlines()[-1].split(), len(left_out.splitlines()) - 1
    assert found == (["Total", total], rows), found
    assert mine.endswith(scores)


# One short path, ridden 833 times. At most 20 trips there and back fit in a loop.
write_ride([0, 240], to_and_fro([0, 240] * 417))
check(479, "199.92", 0)
check(480, "0.24", 416)
check(10_000, "0.24", 21)

# A road in lines of 10 m, on which every loop that's short enough would make guests turn back. It's
# ridden 33 times, and comes to 2 m over 6 km since each line's length is rounded.
write_ride(range(0, 6001, 10), to_and_fro([0, 6000] * 17))
check(10_000, "198.06", 0)

# A walk off the path every 300 m.
walks = [
    to_and_fro([north - 300, north]) + [(60, north), (120, north), (60, north)]
    for north in range(300, 200_101, 300)
]
write_ride(range(0, 201_001, 1000), sum(walks, [])[:-3])
check(10_000, "200.10", 666)
