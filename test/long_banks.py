#!/usr/bin/env python3
"""Rides 200 km between two banks, with and without bridges. Each ride has to take a few seconds."""
from sketch import line, run, write_map, write_trace

LENGTH, WIDTH = 200_000, 30


def check(bends, bridges, east, is_doubtful):
    """The canal runs north. Its banks have a point every `bends` meters, and a bridge every `bridges`."""
    norths = range(0, LENGTH + 1, bends)
    banks = [line([(0, north) for north in norths], name="West"), line([(WIDTH, north) for north in norths], name="Oost")]
    write_map(banks + [line([(0, north), (WIDTH, north)], name="Brug") for north in range(bridges, LENGTH, bridges)])
    write_trace((east, north) for north in range(0, LENGTH + 1, 5))

    output, seconds = run()
    print(f"a point every {bends} m, a bridge every {bridges} m, {east} m from the bank: {seconds:.2f} s")
    found = [row.strip() for row in output.splitlines() if "?" in row]
    total = output.split("Total")[1].split()[0]
    assert abs(float(total) - LENGTH / 1000) < 0.05, total
    assert found == [f"? km 0.00 to {total}: another path fits almost as well"] * is_doubtful, found[:3]

    # This allows for a slow machine, but not for a search in the square of the number of bridges.
    assert seconds < 30


check(1000, LENGTH, 14, is_doubtful=True)
check(100, 400, 14, is_doubtful=True)
check(100, 400, 2, is_doubtful=False)
check(50, 50, 14, is_doubtful=True)
