#!/usr/bin/env python3
"""Compares all of $PROGRAM's results under --scale with the exactly scaled solid.

It writes its meshes in the working folder. An argument sets how many it tries.
"""
import collections
import math
import sys
from fractions import Fraction

from blocks import ANGLES, UNITS, rng, run, small_block
from figures import check_figures, measure
from meshes import obj_groups, volume


def compare_scaled(points, tetrahedra, triangles, factor, *options):
    solid = points, tetrahedra, triangles
    code, printed, without = run(*solid, *options)
    scaled_code, scaled_printed, saved = run(*solid, *options, "--scale", repr(factor))
    if any(math.isinf(x * factor) for point in points for x in point):
        assert (scaled_code, scaled_printed, saved) == (2, [], without)
        return
    assert (scaled_code, scaled_printed, set(saved)) == (code, printed, set(without))
    assert saved["defects.txt"] == without["defects.txt"] and (factor != 1 or saved == without)

    exact = [[Fraction(x) * Fraction(factor) for x in point] for point in points]
    order = [0, 1, 2] if factor > 0 else [0, 2, 1]
    patches = collections.defaultdict(list)
    for name in "outer", "boundaries":
        assert saved[f"{name}.csv"][0] == without[f"{name}.csv"][0]
        for lines in zip(saved[f"{name}.csv"][1:], without[f"{name}.csv"][1:], strict=True):
            row, old = [list(map(int, line.split(","))) for line in lines]
            assert row == [old[k] for k in order] + old[3:]
            [apex] = set(tetrahedra[row[3] - 1][:4]) - set(row[:3])
            assert volume(*[exact[corner - 1] for corner in row[:3] + [apex]]) <= 0
            if options and name == "outer":
                patches[row[5]].append([exact[corner - 1] for corner in row[:3]])
        assert obj_groups(saved[f"{name}.obj"]) == [
            (group, [[[x * factor for x in face[k]] for k in order] for face in faces])
            for group, faces in obj_groups(without[f"{name}.obj"])
        ]

    if options:
        lines = saved["patches.csv"][1:], without["patches.csv"][1:]
        for faces, line, old in zip(patches.values(), *lines, strict=True):
            assert line.split(",")[:3] == old.split(",")[:3]
            check_figures(line.split(",")[3:], list(map(measure, faces)), sum(faces, []))


FACTORS = UNITS + [0.001, 25.4, 1e-200, 1e160, sys.float_info.max]
TRIES = int(sys.argv[1]) if len(sys.argv) > 1 else 300

for _ in range(TRIES):
    options = rng.choice([[], ["--patches", str(rng.choice(ANGLES))]])
    compare_scaled(*small_block(), rng.choice(FACTORS) * rng.choice([1, -1]), *options)
