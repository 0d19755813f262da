#!/usr/bin/env python3
"""Tests the old Python module by itself."""
import math
import random
import sys
import unittest
from pathlib import Path

sys.dont_write_bytecode = True
sys.path.insert(0, str(Path(__file__).resolve().parent.parent / "legacy"))
from nearest_path import PathIndex, snap


def at(east, north):
    """The point that's so many meters from 52 N, 5 E."""
    return 52 + north / 111_195, 5 + east / 68_458


class NearestPathTest(unittest.TestCase):
    canal = PathIndex([[at(0, 0), at(1000, 0)], [at(0, 30), at(1000, 30)]])

    def test_finds_both_banks_nearest_first(self):
        found = self.canal.candidates(at(250, 20), 50)
        rounded = [(c.path, round(c.distance), round(c.fraction, 3)) for c in found]
        self.assertEqual(rounded, [(1, 10, 0.25), (0, 20, 0.25)])

    def test_a_noisy_point_hops_across_the_canal(self):
        trace = [at(100, 2), at(130, 17), at(160, -3)]
        self.assertEqual([snap(self.canal.candidates(p, 50)).path for p in trace], [0, 1, 0])

    def test_a_point_far_from_every_path_is_not_snapped(self):
        self.assertIsNone(snap(self.canal.candidates(at(500, 81), 50)))
        self.assertIsNone(snap(self.canal.candidates((90.0, 0.0), 50)))

    def test_a_bend_gives_one_candidate_and_a_hairpin_two(self):
        hairpin = PathIndex([[at(0, 0), at(100, 0), at(200, 0), at(200, 20), at(0, 20)]])
        self.assertEqual(len(hairpin.candidates(at(100, -40), 50)), 1)
        self.assertEqual([c.segment for c in hairpin.candidates(at(50, 5), 50)], [0, 3])

    def test_a_hairpin_with_a_single_corner_gives_two_candidates(self):
        hairpin = PathIndex([[at(0, 0), at(600, 0), at(0, 40)]])
        self.assertEqual([c.segment for c in hairpin.candidates(at(270, 14), 50)], [1, 0])

    def test_every_pass_of_a_winding_path_is_a_candidate(self):
        rng = random.Random(1)
        for _ in range(100):
            corners = [(rng.uniform(-80, 80), rng.uniform(-80, 80)) for _ in range(5)]
            walk = [
                math.hypot(x0 + (x1 - x0) * i / 1000, y0 + (y1 - y0) * i / 1000)
                for (x0, y0), (x1, y1) in zip(corners, corners[1:])
                for i in range(1000)
            ]
            walk = [math.inf, *walk, math.hypot(*corners[-1]), math.inf]
            passes = sorted(b for a, b, c in zip(walk, walk[1:], walk[2:]) if a > b <= c and b <= 50)
            found = PathIndex([[at(*corner) for corner in corners]]).candidates(at(0, 0), 50)
            self.assertEqual(len(found), len(passes), corners)
            for candidate, distance in zip(found, passes):
                self.assertAlmostEqual(candidate.distance, distance, delta=0.12)  # half a step of the walk

    def test_the_grid_misses_no_path(self):
        rng = random.Random(1)
        spot = lambda: (rng.uniform(-1500, 1500), rng.uniform(-1500, 1500))
        lines = [(spot(), spot()) for _ in range(20)]
        index = PathIndex([[at(*start), at(*end)] for start, end in lines])
        walks = [
            [(x0 + (x1 - x0) * i / 1000, y0 + (y1 - y0) * i / 1000) for i in range(1001)]
            for (x0, y0), (x1, y1) in lines
        ]
        for point in [spot() for _ in range(200)]:
            found = {c.path for c in index.candidates(at(*point), 50)}
            for path, walk in enumerate(walks):
                distance = min(math.dist(point, step) for step in walk)
                if abs(distance - 50) > 0.5:  # The walk has steps of up to 4 m.
                    self.assertEqual(path in found, distance < 50)


unittest.main()
