#!/usr/bin/env python3
"""Runs $PROGRAM on a hollow block of two million tetrahedra, in order and then shuffled, and
on a helix with two million outer faces.

It writes its meshes in the working folder. An argument sets how many cubes are on a side.
"""
import csv
import filecmp
import itertools
import math
import os
import random
import subprocess
import sys

from meshes import normal, obj_groups, write_mesh

SIDE = int(sys.argv[1]) if len(sys.argv) > 1 else 72
HOLLOW = range(SIDE // 3, 2 * SIDE // 3)
SEAM = SIDE // 2  # Material 1 is below this height, and material 2 is above it.
ROW = SIDE + 1


def place(corner):
    return (corner - 1) % ROW, (corner - 1) // ROW % ROW, (corner - 1) // ROW**2


def tetrahedra():
    """Cuts each cube into six, half of which are left-handed."""
    paths = list(itertools.permutations([1, ROW, ROW**2]))
    for z, y, x in itertools.product(range(SIDE), repeat=3):
        if x in HOLLOW and y in HOLLOW and z in HOLLOW:
            continue
        a = 1 + x + ROW * y + ROW**2 * z
        for i, j, k in paths:
            yield a, a + i, a + i + j, a + i + j + k, 1 + (z >= SEAM)


def run(name, points, records):
    write_mesh(f"{name}.mesh", points, [("Tetrahedra", records)], is_terse=False)
    subprocess.run([os.environ["PROGRAM"], f"{name}.mesh", name], check=True)


def csv_triangles(path):
    return [tuple(place(int(row[k])) for k in "abc") for row in csv.DictReader(open(path))]


def obj_triangles(path):
    return [tuple(map(tuple, face)) for _, faces in obj_groups(open(path)) for face in faces]


def is_solid(point):
    return all(0 < x < SIDE for x in point) and not all(int(x) in HOLLOW for x in point)


def beside(triangle, distance):
    """Returns a point in front of the triangle's middle, or behind it if distance is negative."""
    return [sum(xs) / 3 + distance * n for xs, n in zip(zip(*triangle), normal(*triangle))]


def scaled(point):
    """Gives coordinates as many digits as real ones have."""
    return tuple(x / 7 for x in point)


points = [scaled(place(corner)) for corner in range(1, ROW**3 + 1)]
records = list(tetrahedra())
run("ordered", points, records)
random.Random(1).shuffle(records)
run("shuffled", points, records)

outer = csv_triangles("ordered/outer.csv")
assert len(outer) == len(set(outer)) == 12 * (SIDE**2 + len(HOLLOW) ** 2)
assert all(is_solid(beside(face, -0.1)) and not is_solid(beside(face, 0.1)) for face in outer)

seam = csv_triangles("ordered/boundaries.csv")
assert len(seam) == len(set(seam)) == 2 * (SIDE**2 - len(HOLLOW) ** 2)
assert all(face[0][2] == SEAM and normal(*face) == [0, 0, 1] for face in seam)

for name, faces in ("outer", outer), ("boundaries", seam):
    drawn = obj_triangles(f"ordered/{name}.obj")
    assert sorted(drawn) == sorted(tuple(map(scaled, face)) for face in faces)
    assert filecmp.cmp(f"ordered/{name}.obj", f"shuffled/{name}.obj", shallow=False)
    assert csv_triangles(f"shuffled/{name}.csv") == faces
    for row in csv.DictReader(open(f"shuffled/{name}.csv")):
        *corners, material = map(str, records[int(row["tetrahedron"]) - 1])
        assert {row[k] for k in "abc"} < set(corners) and row["material"] == material

# In a mirror, each face is turned, so that it still points out of the solid.
subprocess.run([os.environ["PROGRAM"], "shuffled.mesh", "mirrored", "--scale", "-25.4"], check=True)
for name, faces in ("outer", outer), ("boundaries", seam):
    assert csv_triangles(f"mirrored/{name}.csv") == [(a, c, b) for a, b, c in faces]
    assert obj_triangles(f"mirrored/{name}.obj") == [
        tuple(tuple(x * -25.4 for x in point) for point in (a, c, b))
        for a, b, c in obj_triangles(f"ordered/{name}.obj")
    ]


def patches(name, angle):
    command = [os.environ["PROGRAM"], f"{name}.mesh", name, "--patches", angle]
    subprocess.run(command, check=True)
    return open(f"{name}/patches.csv").read().splitlines()[1:]


# The block and its hollow each have six square sides.
sides = patches("ordered", "0")
assert len(sides) == 12 and patches("shuffled", "0") == sides
for side in sides:
    _, _, count, area, *figures = map(float, side.split(","))
    start, width, way = (0, SIDE, 1) if count == 2 * SIDE**2 else (HOLLOW[0], len(HOLLOW), -1)
    assert count == 2 * width**2 and math.isclose(area, (width / 7) ** 2, rel_tol=1e-14)
    assert sorted(map(abs, figures[3:])) == [0, 0, 1]
    for x, n in zip(figures[:3], figures[3:]):
        assert math.isclose(x, (start + width * (1 + way * n) / 2) / 7, rel_tol=1e-14)

# A helix of regular tetrahedra has a crease at every edge.
LENGTH = 1_000_000
TWIST = math.acos(-2 / 3)
points = [(math.cos(n * TWIST), math.sin(n * TWIST), n * 0.61) for n in range(LENGTH + 3)]
run("helix", points, [(n + 1, n + 2, n + 3, n + 4, 1) for n in range(LENGTH)])
assert len(patches("helix", "0")) == 2 * LENGTH + 2

# Even pressure on a closed surface gives no force.
[whole] = patches("helix", "180")
assert whole.startswith(f"1,0,{2 * LENGTH + 2},")
assert all(abs(float(n)) < 1e-14 for n in whole.split(",")[7:])
