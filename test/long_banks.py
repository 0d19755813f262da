#!/usr/bin/env python3
"""Rides 200 km between two banks, with and without bridges. Each ride has to take a few seconds."""
import json
import os
import subprocess
import time

LENGTH, WIDTH = 200_000, 30


def degrees(east, north):
    return round(5 + east / 68_458, 7), round(52 + north / 111_195.08, 7)


def line(name, places):
    coordinates = [degrees(*place) for place in places]
    return {"type": "Feature", "properties": {"name": name}, "geometry": {"type": "LineString", "coordinates": coordinates}}


def check(bends, bridges, east, is_doubtful):
    """The canal runs north. Its banks have a point every `bends` meters, and a bridge every `bridges`."""
    norths = range(0, LENGTH + 1, bends)
    features = [line("West", [(0, north) for north in norths]), line("Oost", [(WIDTH, north) for north in norths])]
    features += [line("Brug", [(0, north), (WIDTH, north)]) for north in range(bridges, LENGTH, bridges)]
    with open("map.geojson", "w") as file:
        json.dump({"type": "FeatureCollection", "features": features}, file)
    points = "".join('<trkpt lon="{}" lat="{}"/>\n'.format(*degrees(east, north)) for north in range(0, LENGTH + 1, 5))
    with open("ride.gpx", "w") as file:
        file.write(f"<gpx><trk><trkseg>\n{points}</trkseg></trk></gpx>\n")

    began = time.monotonic()
    output = subprocess.check_output([os.environ["PROGRAM"], "map.geojson", "ride.gpx"], text=True)
    seconds = time.monotonic() - began
    print(f"a point every {bends} m, a bridge every {bridges} m, {east} m from the bank: {seconds:.2f} s")
    found = [row.strip() for row in output.splitlines() if "?" in row]
    total = output.split("Total")[1].split()[0]
    assert abs(float(total) - LENGTH / 1000) < 0.05, total
    assert found == [f"? km 0.00 to {total}: another path fits almost as well"] * is_doubtful, found[:3]

    # This allows for a slow machine, but not for a search in the square of the number of bridges.
    assert seconds < 30


check(1000, LENGTH, 14, is_doubtful=True)
check(100, 400, 14, is_doubtful=True)
check(100, 400, 2, is_doubtful=False)
check(50, 50, 14, is_doubtful=True)
