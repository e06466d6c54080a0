#!/usr/bin/env python3
"""Compares $PROGRAM's patches with a plain version's, which has no limit on its numbers' range.

It writes its meshes in the working folder. An argument sets how many small ones it tries.
"""
import collections
import itertools
import math
import sys

from blocks import ANGLES, SHAPES, block, rng, run, small_block
from figures import check_figures, measure
from meshes import cross, joined, obj_groups


def degrees_between(u, v):
    return math.degrees(math.atan2(math.hypot(*cross(u, v)), sum(x * y for x, y in zip(u, v))))


def plain_patches(faces, labels, measures, angle):
    """Returns each patch's faces, by their rows."""
    faces_on, joins = collections.defaultdict(list), collections.defaultdict(list)
    for row, face in enumerate(faces):
        for edge in itertools.combinations(sorted(face), 2):
            faces_on[edge].append(row)
    for one, other in (rows for rows in faces_on.values() if len(rows) == 2):
        if labels[one] == labels[other] and measures[one][0] and measures[other][0]:
            if degrees_between(measures[one][2], measures[other][2]) <= angle + 0.001:
                joins[one].append(other)
                joins[other].append(one)

    patches, seen = [], set()
    for first in range(len(faces)):
        patch, waiting = [], [first]
        while waiting:
            row = waiting.pop()
            if row not in seen:
                seen.add(row)
                patch.append(row)
                waiting += joins[row]
        if patch:
            patches.append(sorted(patch))
    return patches


def counted(count, noun, ending="s"):
    return f"{count:,} {noun}{'' if count == 1 else ending}"


def compare(points, tetrahedra, triangles, angle):
    code, printed, saved = run(points, tetrahedra, triangles, "--patches", str(angle))
    _, [summary], without = run(points, tetrahedra, triangles)
    assert set(saved) - set(without) == {"patches.csv"}
    assert [line.rsplit(",", 1)[0] for line in saved["outer.csv"]] == without["outer.csv"]
    assert all(saved[name] == without[name] for name in ["boundaries.csv", "boundaries.obj"])

    rows = [list(map(int, line.split(","))) for line in saved["outer.csv"][1:]]
    faces = [row[:3] for row in rows]
    given, unused = {tuple(sorted(face)): set() for face in faces}, 0
    for *corners, label in triangles:
        unused += tuple(sorted(corners)) not in given
        given.get(tuple(sorted(corners)), set()).add(label)
    defects = without["defects.txt"] + [
        f"label-clash: face {joined(key)} has labels {joined(sorted(labels))}"
        for key, labels in sorted(given.items())
        if len(labels) > 1
    ]
    assert saved["defects.txt"] == defects and code == bool(defects)

    labels = [min(labels, default=0) for labels in given.values()]
    places = [[points[corner - 1] for corner in face] for face in faces]
    measures = list(map(measure, places))
    patches = plain_patches(faces, labels, measures, angle)
    labeled = sum(map(bool, given.values()))
    assert printed == [
        f"{summary.rsplit(', ', 1)[0]}, {counted(len(defects), 'defect')}",
        f"{counted(len(patches), 'patch', 'es')}, {counted(labeled, 'labeled face')}, "
        + counted(unused, "unused triangle"),
    ]
    results = zip(patches, saved["patches.csv"][1:], obj_groups(saved["outer.obj"]), strict=True)
    for number, (patch, line, group) in enumerate(results, 1):
        assert all(rows[row][5] == number for row in patch)
        assert group == (f"patch_{number}", [places[row] for row in patch])
        assert line.startswith(f"{number},{labels[patch[0]]},{len(patch)},")
        corners = [corner for row in patch for corner in places[row]]
        check_figures(line.split(",")[3:], [measures[row] for row in patch], corners)

    reordered = [rng.sample(records, len(records)) for records in (tetrahedra, triangles)]
    _, _, again = run(points, *reordered, "--patches", str(angle))
    assert again["patches.csv"] == saved["patches.csv"] and again["outer.obj"] == saved["outer.obj"]
    assert [int(line.split(",")[5]) for line in again["outer.csv"][1:]] == [row[5] for row in rows]


TRIES = int(sys.argv[1]) if len(sys.argv) > 1 else 150

for _ in range(TRIES):
    compare(*small_block(), rng.choice(ANGLES))

# This has enough faces and patches for several jobs.
compare(*block(16, 0.6, SHAPES[1]), 30)
