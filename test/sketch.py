"""Helpers for the long scripts: they write a map and a trace in meters, and run the program."""
import json
import os
import subprocess
import time


def degrees(east, north):
    """The longitude and latitude of the place that's so many meters from 52 N, 5 E."""
    return round(5 + east / 68_458, 7), round(52 + north / 111_195.08, 7)


def feature(kind, coordinates, properties):
    return {"type": "Feature", "properties": properties, "geometry": {"type": kind, "coordinates": coordinates}}


def line(places, **properties):
    return feature("LineString", [degrees(*place) for place in places], properties)


def sign(place, number):
    return feature("Point", degrees(*place), {"rcn_ref": number})


def write_map(features):
    with open("map.geojson", "w") as file:
        json.dump({"type": "FeatureCollection", "features": features}, file)


def write_trace(places):
    points = "".join('<trkpt lon="{}" lat="{}"/>\n'.format(*degrees(*place)) for place in places)
    with open("ride.gpx", "w") as file:
        file.write(f"<gpx><trk><trkseg>\n{points}</trkseg></trk></gpx>\n")


def run(*options):
    """Returns what the program prints for those two files, and how many seconds it takes."""
    began = time.monotonic()
    output = subprocess.check_output([os.environ["PROGRAM"], *options, "map.geojson", "ride.gpx"], text=True)
    return output, time.monotonic() - began
