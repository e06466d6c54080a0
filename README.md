# Solid Mesh Skin Finder

`skin` finds the outer surface of a tetrahedral mesh, the boundaries between its materials, and its
defects.

    $ stet build -o tmp/skin
    $ tmp/skin examples/bracket.mesh tmp/bracket
    18 tetrahedra, 28 outer faces, 2 boundary faces, 0 defects
    $ head -3 tmp/bracket/outer.csv
    a,b,c,tetrahedron,material
    1,3,2,1,1
    1,2,5,2,1

The input is a Medit text file (.mesh), or `-` for standard input. Each vertex is a line
`x y z label`, and each tetrahedron is a line `a b c d material`, with its corners in any order.
examples/bracket.mesh shows a whole file. The output folder gets these files:

| File | Contents |
|-|-|
| outer.csv | Each outer face, with its owner and material. The numbers are the input's, which count from 1. |
| boundaries.csv | Each face between two materials, with both owners. It points out of the lower-numbered material. |
| outer.obj, boundaries.obj | The same faces for drawing, grouped by material. |
| defects.txt | A line for each defect. |

A face's corners run counterclockwise when you look at it from outside its owner.

| Defect | Meaning |
|-|-|
| `repeated-corner` | A tetrahedron names a corner twice. It owns no faces. |
| `flat` | A tetrahedron's four corners are in one plane. |
| `crowded` | A face has more than two owners. It's in neither surface. |
| `overlap` | A face's two owners are on the same side of it. |

The exit code is 0 for a sound mesh, 1 if there are defects (the results are still saved), 2 for bad
input or arguments, and 3 if the results can't be saved.

## How it works

1. The file is parsed in parallel pieces (src/medit.stet, src/records.stet).
2. An exact sign of each tetrahedron's volume says which way is out (src/geometry.stet).
3. Three SIMD shuffles turn two tetrahedra into eight faces. A three-value sorting network gives
   each its key, and flips a bit at each exchange to remember its direction (src/faces.stet).
4. Faces are dealt into cache-sized buckets and matched by key (src/matching.stet), and each is filed
   by its owners (src/surfaces.stet).

These times are for whole runs on four cores of a Xeon. A mesh whose faces are mostly outer ones takes
longer, at 2 to 4 s for 2 million tetrahedra.

| Tetrahedra | File | Time | Memory |
|-|-|-|-|
| 10 million | 0.4 GB | 0.65 s, or 0.8 s in random order | 1 GB |
| 100 million | 4.4 GB | 8 to 10 s | 9.5 GB |

## What's proved and what's tested

Proved:
- Two faces get the same key exactly when they have the same corners, and sorting keeps each one's
  owner and direction.
- Given the right handedness of a tetrahedron that isn't flat, each face that the shuffles make points
  away from its fourth corner. This is proved for whole-number coordinates.
- Given a face's owners, it's filed as outer exactly when there's one, as a boundary exactly when
  there are two of different materials, and as crowded whenever there are more than two.
- The list of tetrahedra with a repeated corner has every such tetrahedron, and no others.

Only tested:
- Finding each face's owners, and joining the steps above. They're compared with a plain version on
  generated meshes, and with the known shape of a hollow block of two million tetrahedra.
- That reordering the tetrahedra changes nothing in the surfaces but their owners' numbers.
- Finding a tetrahedron's handedness, including slivers and extreme scales.
- Reading and writing the files, and that a power cut or a second run can't mix two runs' results.

Indexes and arithmetic that the compiler can't prove safe are checked at run time.
