#!/usr/bin/env python3
"""Trims and reverses awkward rides of 200 km. Each option has to add under a second."""
from sketch import line, run, write_map, write_trace


def write_ride(joints, places, **properties):
    """The map is one road that runs north, with a line from each joint to the next."""
    write_map([line([(0, a), (0, b)], **properties) for a, b in zip(joints, joints[1:])])
    write_trace(places)


def to_and_fro(turns):
    legs = [range(a, b, 30 if a < b else -30) for a, b in zip(turns, turns[1:])]
    return [(0, north) for leg in legs for north in leg] + [(0, turns[-1])]


def with_and_without(added, *others):
    # Other scripts run beside this one and may hold up either run, so a slow pair is timed again.
    for _ in range(3):
        (mine, plain), (theirs, longer) = run(*others), run(*added, *others)
        print(f"{' '.join(added)}: {longer:.2f} s, and {plain:.2f} s without it")
        if longer - plain < 1:
            break
    assert longer - plain < 1
    return theirs, mine


def check(meters, total, rows):
    theirs, mine = with_and_without(["--trim", str(meters)])
    _, card, left_out, scores = theirs.split("\n\n")
    found = card.splitlines()[-1].split(), len(left_out.splitlines()) - 1
    assert found == (["Total", total], rows), found
    assert mine.endswith(scores)


def check_reversed(*others):
    """Every ride here has the same junction list from both ends."""
    theirs, mine = [output.split("\n\n") for output in with_and_without(["--reverse"], *others)]
    assert theirs[0] == mine[0] and theirs[-1] == mine[-1]
    assert theirs[1].splitlines()[-1] == mine[1].splitlines()[-1]


# One short path, ridden 833 times. At most 20 trips there and back fit in a loop.
write_ride([0, 240], to_and_fro([0, 240] * 417))
check(479, "199.92", 0)
check(480, "0.24", 416)
check(10_000, "0.24", 21)
check_reversed()

# A road in lines of 10 m, on which every loop that's short enough would make guests turn back. It's
# ridden 33 times, and comes to 2 m over 6 km since each line's length is rounded.
write_ride(range(0, 6001, 10), to_and_fro([0, 6000] * 17))
check(10_000, "198.06", 0)
check_reversed()

# A walk off the path every 300 m.
walks = [
    to_and_fro([north - 300, north]) + [(60, north), (120, north), (60, north)]
    for north in range(300, 200_101, 300)
]
write_ride(range(0, 201_001, 1000), sum(walks, [])[:-3])
check(10_000, "200.10", 666)
check_reversed()
check_reversed("--trim", "10000")

# A road that's mapped as one-way in both directions, so that each way back has to be looked up.
joints = list(range(0, 200_101, 50))
write_ride(joints + joints[-2::-1], to_and_fro([0, 200_100]), oneway="yes")
check_reversed()
