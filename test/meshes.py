"""What the scripts share: writing a mesh, reading a drawing, and some plain geometry."""

# These are much quicker than `joined`, which matters for millions of records.
LINES = {"Tetrahedra": "%d %d %d %d %d\n", "Triangles": "%d %d %d %d\n"}


def joined(numbers, separator=" "):
    return separator.join(map(str, numbers))


def write_mesh(path, points, sections, is_terse=True):
    """`sections` has a keyword and its records for each section after Vertices.

    A terse file has no Dimension, and has each count on its keyword's line.
    """
    dimension, gap = ("", " ") if is_terse else ("Dimension 3\n", "\n")
    with open(path, "w") as mesh:
        mesh.write(f"MeshVersionFormatted 2\n{dimension}Vertices{gap}{len(points)}\n")
        mesh.writelines("%s %s %s 0\n" % tuple(point) for point in points)
        for keyword, records in sections:
            mesh.write(f"{keyword}{gap}{len(records)}\n")
            line = LINES[keyword]
            mesh.writelines(line % tuple(record) for record in records)
        mesh.write("End\n")


def obj_groups(lines):
    """Returns each group's name and triangles, with a point for each corner."""
    points, groups = [], []
    for kind, *words in map(str.split, lines):
        if kind == "v":
            points.append(list(map(float, words)))
        elif kind == "g":
            groups.append((words[0], []))
        else:
            assert kind == "f"
            groups[-1][1].append([points[int(word) - 1] for word in words])
    return groups


def cross(u, v):
    return [u[k - 2] * v[k - 1] - u[k - 1] * v[k - 2] for k in range(3)]


def normal(a, b, c):
    """Its length is twice the triangle's area."""
    return cross(*[[q[k] - a[k] for k in range(3)] for q in (b, c)])


def volume(a, b, c, d):
    """This is negative if the triangle a, b, c has its back to d."""
    return sum(n * (x - start) for n, x, start in zip(normal(a, b, c), d, a))
