#!/usr/bin/env python3
"""Compares $PROGRAM with a plain version, on defective meshes that fill several pieces and jobs.

It writes its meshes in the working folder.
"""
import collections
import os
import random
import subprocess

from meshes import joined, volume, write_mesh

rng = random.Random(1)


def volume_of(points, corners):
    return volume(*[points[corner - 1] for corner in corners])


def plain_results(points, tetrahedra):
    """Returns the lines of outer.csv, boundaries.csv and defects.txt, without their headings."""
    volumes = [volume_of(points, corners) for corners, _ in tetrahedra]
    lean = sum((size > 0) - (size < 0) for size in volumes)
    repeated, flat, sides_of = [], [], collections.defaultdict(list)
    for owner, ((corners, material), size) in enumerate(zip(tetrahedra, volumes), 1):
        described = f"tetrahedron {owner} has corners {joined(corners)}"
        if len(set(corners)) < 4:
            repeated.append(f"repeated-corner: {described}")
            continue
        if size == 0:
            flat.append(f"flat: {described}")
        a, b, c, d = corners
        for face in [b, c, d], [a, d, c], [a, b, d], [a, c, b]:
            if (size or lean) < 0:
                face.reverse()
            first = face.index(min(face))
            sides_of[tuple(sorted(face))].append((material, owner, face[first:] + face[:first]))

    outer, boundaries, bad = [], [], []
    for key, sides in sorted(sides_of.items()):
        described = f"face {joined(key)} has owners {joined(side[1] for side in sides)}"
        (material, owner, face), *others = sorted(sides)
        if not others:
            outer.append(joined(face + [owner, material], ","))
        elif len(others) > 1:
            bad.append(f"crowded: {described}")
        else:
            other_material, neighbor, other_face = others[0]
            if other_material != material:
                boundaries.append(joined(face + [owner, material, neighbor, other_material], ","))
            if other_face == face:
                bad.append(f"overlap: {described}")
    return outer, boundaries, repeated + flat + bad


def compare(name, points, tetrahedra):
    records = [corners + [material] for corners, material in tetrahedra]
    write_mesh(f"{name}.mesh", points, [("Tetrahedra", records)])
    assert subprocess.run([os.environ["PROGRAM"], f"{name}.mesh", name]).returncode == 1
    outer, boundaries, defects = plain_results(points, tetrahedra)
    assert open(f"{name}/defects.txt").read().splitlines() == defects
    assert open(f"{name}/outer.csv").read().splitlines()[1:] == outer
    assert open(f"{name}/boundaries.csv").read().splitlines()[1:] == boundaries


def some_points(count, side):
    return [[rng.randrange(side) for _ in range(3)] for _ in range(count)]


def handed(points, choices, sign):
    """Returns a tetrahedron whose volume has this sign."""
    while True:
        corners = rng.sample(choices, 4)
        if volume_of(points, corners) * sign > 0:
            return corners, 1


# One bucket of two jobs. The second has the flat tetrahedron, and leans against the whole mesh.
points = some_points(2000, 10**6) + [[0, 0, 0], [1, 0, 0], [0, 1, 0], [1, 1, 0]]
left = [handed(points, range(1, 1001), -1) for _ in range(45_000)]
right = [handed(points, range(1001, 2001), 1) for _ in range(25_000)]
compare("two_jobs", points, left + right + [([2001, 2002, 2003, 2004], 1)])

# Several pieces and shelves, with every kind of defect in each. Corners that are near each other
# often repeat or share a face, and points on a small lattice are often in one plane.
points = some_points(40_000, 6)
firsts = [rng.randint(1, len(points) - 11) for _ in range(200_000)]
materials = [7] * 300 + [8] * 100 + [-(2**31), 2**31 - 1]
tangle = [(rng.choices(range(first, first + 12), k=4), rng.choice(materials)) for first in firsts]
compare("tangle", points, tangle)
