#!/usr/bin/env python3
"""Compares $PROGRAM's patches with a plain version's, which has no limit on its numbers' range.
Does the same for all of its results with --scale.

It writes its meshes in the working folder. An argument sets how many small ones it tries.
"""
import collections
import itertools
import math
import os
import random
import subprocess
import sys
from decimal import Decimal
from fractions import Fraction

from meshes import cross, joined, normal, obj_groups, volume, write_mesh

rng = random.Random(1)


def decimal(fraction):
    return Decimal(fraction.numerator) / fraction.denominator


def measure(corners):
    """Returns a face's area, centroid and unit normal."""
    a, b, c = [[Fraction(x) for x in corner] for corner in corners]
    product = normal(a, b, c)
    length = decimal(sum(x * x for x in product)).sqrt()
    centroid = [decimal(sum(xs) / 3) for xs in zip(a, b, c)]
    return length / 2, centroid, [decimal(x) / (length or 1) for x in product]


def degrees_between(u, v):
    return math.degrees(math.atan2(math.hypot(*cross(u, v)), sum(x * y for x, y in zip(u, v))))


def plain_patches(faces, labels, measures, angle):
    """Returns each patch's faces, by their rows."""
    faces_on, joins = collections.defaultdict(list), collections.defaultdict(list)
    for row, face in enumerate(faces):
        for edge in itertools.combinations(sorted(face), 2):
            faces_on[edge].append(row)
    for one, other in (rows for rows in faces_on.values() if len(rows) == 2):
        if labels[one] == labels[other] and measures[one][0] and measures[other][0]:
            if degrees_between(measures[one][2], measures[other][2]) <= angle + 0.001:
                joins[one].append(other)
                joins[other].append(one)

    patches, seen = [], set()
    for first in range(len(faces)):
        patch, waiting = [], [first]
        while waiting:
            row = waiting.pop()
            if row not in seen:
                seen.add(row)
                patch.append(row)
                waiting += joins[row]
        if patch:
            patches.append(sorted(patch))
    return patches


def check_figures(written, measures, corners):
    area = sum(face[0] for face in measures)
    shares = [face[0] / area for face in measures] if area else [1]
    columns = zip(*[centroid + direction for _, centroid, direction in measures])
    means = [sum(share * x for share, x in zip(shares, column)) for column in columns]
    scales = [area] + [decimal(Fraction(max(map(abs, xs)))) for xs in zip(*corners)] + [1, 1, 1]
    for text, figure, scale in zip(written, [area] + means, scales, strict=True):
        if float(figure) == math.inf:
            assert text == "inf"
        else:
            assert abs(Decimal(text) - figure) <= scale * Decimal(2e-14) + Decimal(5e-324), text


def run(points, tetrahedra, triangles, *options):
    """Returns the exit code, the printed lines, and each result's lines."""
    sections = [("Tetrahedra", tetrahedra), ("Triangles", triangles)]
    write_mesh("part.mesh", points, rng.sample(sections, 2))
    command = [os.environ["PROGRAM"], "part.mesh", "out", *options]
    ran = subprocess.run(command, stdout=subprocess.PIPE, text=True)
    saved = {name: open(f"out/{name}").read().splitlines() for name in os.listdir("out")}
    return ran.returncode, ran.stdout.splitlines(), saved


def counted(count, noun, ending="s"):
    return f"{count:,} {noun}{'' if count == 1 else ending}"


def compare(points, tetrahedra, triangles, angle):
    code, printed, saved = run(points, tetrahedra, triangles, "--patches", str(angle))
    _, [summary], without = run(points, tetrahedra, triangles)
    assert set(saved) - set(without) == {"patches.csv"}
    assert [line.rsplit(",", 1)[0] for line in saved["outer.csv"]] == without["outer.csv"]
    assert all(saved[name] == without[name] for name in ["boundaries.csv", "boundaries.obj"])

    rows = [list(map(int, line.split(","))) for line in saved["outer.csv"][1:]]
    faces = [row[:3] for row in rows]
    given, unused = {tuple(sorted(face)): set() for face in faces}, 0
    for *corners, label in triangles:
        unused += tuple(sorted(corners)) not in given
        given.get(tuple(sorted(corners)), set()).add(label)
    defects = without["defects.txt"] + [
        f"label-clash: face {joined(key)} has labels {joined(sorted(labels))}"
        for key, labels in sorted(given.items())
        if len(labels) > 1
    ]
    assert saved["defects.txt"] == defects and code == bool(defects)

    labels = [min(labels, default=0) for labels in given.values()]
    places = [[points[corner - 1] for corner in face] for face in faces]
    measures = list(map(measure, places))
    patches = plain_patches(faces, labels, measures, angle)
    labeled = sum(map(bool, given.values()))
    assert printed == [
        f"{summary.rsplit(', ', 1)[0]}, {counted(len(defects), 'defect')}",
        f"{counted(len(patches), 'patch', 'es')}, {counted(labeled, 'labeled face')}, "
        + counted(unused, "unused triangle"),
    ]
    results = zip(patches, saved["patches.csv"][1:], obj_groups(saved["outer.obj"]), strict=True)
    for number, (patch, line, group) in enumerate(results, 1):
        assert all(rows[row][5] == number for row in patch)
        assert group == (f"patch_{number}", [places[row] for row in patch])
        assert line.startswith(f"{number},{labels[patch[0]]},{len(patch)},")
        corners = [corner for row in patch for corner in places[row]]
        check_figures(line.split(",")[3:], [measures[row] for row in patch], corners)

    reordered = [rng.sample(records, len(records)) for records in (tetrahedra, triangles)]
    _, _, again = run(points, *reordered, "--patches", str(angle))
    assert again["patches.csv"] == saved["patches.csv"] and again["outer.obj"] == saved["outer.obj"]
    assert [int(line.split(",")[5]) for line in again["outer.csv"][1:]] == [row[5] for row in rows]


def compare_scaled(points, tetrahedra, triangles, factor, *options):
    solid = points, tetrahedra, triangles
    code, printed, without = run(*solid, *options)
    scaled_code, scaled_printed, saved = run(*solid, *options, "--scale", repr(factor))
    if any(math.isinf(x * factor) for point in points for x in point):
        assert (scaled_code, scaled_printed, saved) == (2, [], without)
        return
    assert (scaled_code, scaled_printed, set(saved)) == (code, printed, set(without))
    assert saved["defects.txt"] == without["defects.txt"] and (factor != 1 or saved == without)

    exact = [[Fraction(x) * Fraction(factor) for x in point] for point in points]
    order = [0, 1, 2] if factor > 0 else [0, 2, 1]
    patches = collections.defaultdict(list)
    for name in "outer", "boundaries":
        assert saved[f"{name}.csv"][0] == without[f"{name}.csv"][0]
        for lines in zip(saved[f"{name}.csv"][1:], without[f"{name}.csv"][1:], strict=True):
            row, old = [list(map(int, line.split(","))) for line in lines]
            assert row == [old[k] for k in order] + old[3:]
            [apex] = set(tetrahedra[row[3] - 1][:4]) - set(row[:3])
            assert volume(*[exact[corner - 1] for corner in row[:3] + [apex]]) <= 0
            if options and name == "outer":
                patches[row[5]].append([exact[corner - 1] for corner in row[:3]])
        assert obj_groups(saved[f"{name}.obj"]) == [
            (group, [[[x * factor for x in face[k]] for k in order] for face in faces])
            for group, faces in obj_groups(without[f"{name}.obj"])
        ]

    if options:
        lines = saved["patches.csv"][1:], without["patches.csv"][1:]
        for faces, line, old in zip(patches.values(), *lines, strict=True):
            assert line.split(",")[:3] == old.split(",")[:3]
            check_figures(line.split(",")[3:], list(map(measure, faces)), sum(faces, []))


def block(side, fullness, place):
    """Returns a block of cubes that has lost some tetrahedra, with triangles on some faces."""
    row = side + 1
    points = [place(x, y, z) for z, y, x in itertools.product(range(row), repeat=3)]
    tetrahedra, triangles = [], []
    for z, y, x in itertools.product(range(side), repeat=3):
        a = 1 + x + row * y + row**2 * z
        for i, j, k in itertools.permutations([1, row, row**2]):
            corners = [a, a + i, a + i + j, a + i + j + k]
            if rng.random() < fullness:
                tetrahedra.append(corners + [rng.randrange(2)])
            for _ in range(rng.choice([0, 0, 0, 4])):
                triangles.append(rng.sample(corners, 3) + [rng.choice([0, 7, 7, 7, 10, -(2**31)])])
    return points, tetrahedra, triangles


SHAPES = [
    lambda x, y, z: [x, y, z],
    lambda x, y, z: [at - 2 + rng.random() / 3 for at in (x, y, z)],
    lambda x, y, z: [x + y * 1e-13, x + z * 1e-13, x * 0.7],  # slanted needles
    lambda x, y, z: [rng.randrange(-1, 2) for _ in range(3)],  # a tangle, with faces of no area
]
UNITS = [1.0, 0.1, 5e-324, 1e-310, 1e-160, 1e-145, 1e154, 1e200, 5e307]
ANGLES = [0, 22.5, 45, 60, 90, 135, 179.5, 180]
FACTORS = UNITS + [0.001, 25.4, 1e-200, 1e160, sys.float_info.max]
TRIES = int(sys.argv[1]) if len(sys.argv) > 1 else 150


def small_block():
    shape = rng.choice(SHAPES)
    units = rng.choice([[1.0] * 3, [rng.choice(UNITS)] * 3, rng.choices(UNITS, k=3)])
    place = lambda *at: [x * unit for x, unit in zip(shape(*at), units)]
    return block(rng.randint(1, 3), rng.choice([0.3, 0.9, 1]), place)


for _ in range(TRIES):
    compare(*small_block(), rng.choice(ANGLES))

# This has enough faces and patches for several jobs.
compare(*block(16, 0.6, SHAPES[1]), 30)

for _ in range(2 * TRIES):
    options = rng.choice([[], ["--patches", str(rng.choice(ANGLES))]])
    compare_scaled(*small_block(), rng.choice(FACTORS) * rng.choice([1, -1]), *options)
