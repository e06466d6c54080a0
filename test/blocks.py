"""Makes random blocks of tetrahedra in awkward shapes and units, and runs $PROGRAM on them."""
import itertools
import os
import random
import subprocess

from meshes import write_mesh

rng = random.Random(1)


def run(points, tetrahedra, triangles, *options):
    """Returns the exit code, the printed lines, and each result's lines."""
    sections = [("Tetrahedra", tetrahedra), ("Triangles", triangles)]
    write_mesh("part.mesh", points, rng.sample(sections, 2))
    command = [os.environ["PROGRAM"], "part.mesh", "out", *options]
    ran = subprocess.run(command, stdout=subprocess.PIPE, text=True)
    saved = {name: open(f"out/{name}").read().splitlines() for name in os.listdir("out")}
    return ran.returncode, ran.stdout.splitlines(), saved


def block(side, fullness, place):
    """Returns a block of cubes that has lost some tetrahedra, with triangles on some faces."""
    row = side + 1
    points = [place(x, y, z) for z, y, x in itertools.product(range(row), repeat=3)]
    tetrahedra, triangles = [], []
    for z, y, x in itertools.product(range(side), repeat=3):
        a = 1 + x + row * y + row**2 * z
        for i, j, k in itertools.permutations([1, row, row**2]):
            corners = [a, a + i, a + i + j, a + i + j + k]
            if rng.random() < fullness:
                tetrahedra.append(corners + [rng.randrange(2)])
            for _ in range(rng.choice([0, 0, 0, 4])):
                triangles.append(rng.sample(corners, 3) + [rng.choice([0, 7, 7, 7, 10, -(2**31)])])
    return points, tetrahedra, triangles


SHAPES = [
    lambda x, y, z: [x, y, z],
    lambda x, y, z: [at - 2 + rng.random() / 3 for at in (x, y, z)],
    lambda x, y, z: [x + y * 1e-13, x + z * 1e-13, x * 0.7],  # slanted needles
    lambda x, y, z: [rng.randrange(-1, 2) for _ in range(3)],  # a tangle, with faces of no area
]
UNITS = [1.0, 0.1, 5e-324, 1e-310, 1e-160, 1e-145, 1e154, 1e200, 5e307]
ANGLES = [0, 22.5, 45, 60, 90, 135, 179.5, 180]


def small_block():
    shape = rng.choice(SHAPES)
    units = rng.choice([[1.0] * 3, [rng.choice(UNITS)] * 3, rng.choices(UNITS, k=3)])
    place = lambda *at: [x * unit for x, unit in zip(shape(*at), units)]
    return block(rng.randint(1, 3), rng.choice([0.3, 0.9, 1]), place)
