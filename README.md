# Solid Mesh Skin Finder

`skin` finds the outer surface of a tetrahedral mesh, the boundaries between its materials, and its
defects.

    $ stet build -o tmp/skin
    $ tmp/skin examples/bracket.mesh tmp/bracket
    18 tetrahedra, 28 outer faces, 2 boundary faces, 0 defects
    $ head -3 tmp/bracket/outer.csv
    a,b,c,tetrahedron,material
    1,3,2,1,1
    1,2,5,2,1

The input is a Medit text file (.mesh), or `-` for standard input. Each vertex is a line
`x y z label`, and each tetrahedron is a line `a b c d material`, with its corners in any order.
examples/bracket.mesh shows a whole file. The output folder gets these files:

| File | Contents |
|-|-|
| outer.csv | Each outer face, with its owner and material. The numbers are the input's, which count from 1. |
| boundaries.csv | Each face between two materials, with both owners. It points out of the lower-numbered material. |
| outer.obj, boundaries.obj | The same faces for drawing, grouped by material. |
| defects.txt | A line for each defect. |

A face's corners run counterclockwise when you look at it from outside its owner.

| Defect | Meaning |
|-|-|
| `repeated-corner` | A tetrahedron names a corner twice. It owns no faces. |
| `flat` | A tetrahedron's four corners are in one plane. |
| `crowded` | A face has more than two owners. It's in neither surface. |
| `overlap` | A face's two owners are on the same side of it. |

The exit code is 0 for a sound mesh, 1 if there are defects (the results are still saved), 2 for bad
input or arguments, and 3 if the results can't be saved.

## How it works

1. The file is read in pieces on all cores (src/input.stet). Vectors scan the usual lines, and plain
   code takes the rest (src/records.stet).
2. Each tetrahedron is packed, and filed in a bucket by its lowest corner (src/tetrahedra.stet,
   src/store.stet). The steps below take eight buckets at a time, and then free them (src/skin.stet).
3. The sign of each tetrahedron's volume says which way is out. A rough copy of the points settles
   most (src/grid.stet), and exact arithmetic settles the rest (src/geometry.stet).
4. Three SIMD shuffles turn four tetrahedra into sixteen faces. A three-value sorting network gives
   each its key, and flips a bit at each exchange to remember its direction (src/faces.stet).
5. A sieve takes out most of the faces that are inside one material (src/sieve.stet). The rest are
   sorted by key (src/matching.stet), and each is filed by its owners (src/surfaces.stet).
6. The results go to the disk while the search goes on (src/report.stet, src/results.stet).

These times are for whole runs on four cores of a Xeon with AVX-512, from a file in the system's cache
to results that are synced to the disk. bench/make_mesh.stet makes the meshes, which each have about
30 million tetrahedra. A mesh from a pipe takes longer, at 2.3 s for the part.

| Mesh | Order | File | Results | Time | Memory |
|-|-|-|-|-|-|
| A solid part of three materials | random | 1.3 GB | 45 MB | 1.4 s | 680 MB |
| A metal of 10,000 grains | random | 1.4 GB | 400 MB | 1.9 s | 770 MB |
| A foam of struts | its grid's | 1.4 GB | 920 MB | 1.7 s | 600 MB |

## What's proved and what's tested

Proved:
- Two faces get the same key exactly when they have the same corners, and sorting keeps each one's
  owner and direction.
- Given the right handedness of a tetrahedron that isn't flat, each face that the shuffles make points
  away from its fourth corner. So does a face that's made alone. This is proved for whole-number
  coordinates.
- Given a face's owners, it's filed as outer exactly when there's one, as a boundary exactly when
  there are two of different materials, and as crowded whenever there are more than two.
- Within one piece of the file, a tetrahedron is listed as having a repeated corner exactly when it
  has one. Joining the pieces' lists is only tested.

Only tested:
- Finding each face's owners, and joining the steps above. That includes packing the tetrahedra, and
  that the sieve takes out no face that matters. They're compared with a plain version on generated
  meshes, and with the known shape of a hollow block of two million tetrahedra.
- That reordering the tetrahedra changes nothing in the surfaces but their owners' numbers.
- Finding a tetrahedron's handedness, including slivers and extreme scales.
- Reading and writing the files. The vector code for numbers is compared with plain versions.
- That a crash, a power cut, a disk error or a second run can't mix two runs' results.

Indexes and arithmetic that the compiler can't prove safe are checked at run time.
