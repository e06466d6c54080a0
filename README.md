# Solid Mesh Skin Finder

`skin` finds the outer surface of a tetrahedral mesh, the boundaries between its materials, and its
defects.

    $ stet build -o tmp/skin
    $ tmp/skin examples/bracket.mesh tmp/bracket
    18 tetrahedra, 28 outer faces, 2 boundary faces, 0 defects
    $ head -3 tmp/bracket/outer.csv
    a,b,c,tetrahedron,material
    1,3,2,1,1
    1,2,5,2,1

The input is a Medit text file (.mesh), or `-` for standard input. Each vertex is a line
`x y z label`, and each tetrahedron is a line `a b c d material`, with its corners in any order.
examples/bracket.mesh shows a whole file. One UTF-8 byte order mark at the very start is ignored. The
output folder gets these files:

| File | Contents |
|-|-|
| outer.csv | Each outer face, with its owner and material. The numbers are the input's, which count from 1. |
| boundaries.csv | Each face between two materials, with both owners. It points out of the lower-numbered material. |
| outer.obj, boundaries.obj | The same faces for drawing, grouped by material. |
| defects.txt | A line for each defect. |

A face's corners run counterclockwise when you look at it from outside its owner.

| Defect | Meaning |
|-|-|
| `repeated-corner` | A tetrahedron names a corner twice. It owns no faces. |
| `flat` | A tetrahedron's four corners are in one plane. Its faces' direction is a guess, so they may point into the solid. |
| `crowded` | A face has more than two owners. It's in neither surface. |
| `overlap` | A face's two owners are on the same side of it, or one is flat and that guess disagrees with the other. |
| `label-clash` | With `--patches`, an outer face is given different labels. It takes the lowest. |

The exit code is 0 for a sound mesh, 1 if there are defects (the results are still saved), 2 for bad
input or arguments, and 3 if the results can't be saved. If they're saved but the summary can't be
printed, it's 101, or 141 for a closed pipe.

A run keeps to the output folder that it began with. If that's moved, or a link to it is repointed, the
results still go there, and a new folder of the same name is left alone. If it's removed, the run exits
with 3.

If the results would replace the mesh itself, the run exits with 2. That covers a mesh that's named, or
given by `<` or `<>`. It can't protect one that comes through a pipe, or on standard input that another
program has partly read.

A mesh can't be read through a link that's inside the output folder and leads out of it, whether the link
is the mesh itself or a folder on the way to it. So if `meshes` is a link to a folder elsewhere,
`skin meshes/part.mesh .` exits with 2. Ignore its first line, about package.stet, and do as its last one
says: give the mesh on standard input, as in `skin - . < meshes/part.mesh`, or choose another output folder.

## Sections that are skipped

A section is skipped if its keyword begins, in either case, with Edge, Triangles, Quadrilaterals,
Polygons, Corners, Ridges, Required, Normal, Tangent, Parallel, Periodic, SolAt, SubDomain, VertexOn,
VerticesOn, AngleOf, BoundingBox, Identifier, Geometry, Time or Iterations. With `--patches`, Triangles
itself is read. A mesh with other solids, such as prisms, is refused. An unknown keyword is bad input
too, since it may be a damaged heading, and the message gives it and its line. So is a zero byte
anywhere, even in a comment.

Skipped sections' counts aren't checked. So a heading that's wholly lost after a skipped section goes
unnoticed, and its records are skipped too.

## Patches for loads

`--patches ANGLE` splits the outer surface at its creases, and where your mesher's labels change. ANGLE
is in degrees, from 0 to 180.

    $ tmp/skin examples/bracket.mesh tmp/bracket --patches 22.5
    18 tetrahedra, 28 outer faces, 2 boundary faces, 0 defects
    8 patches, 0 labeled faces, 0 unused triangles
    $ head -2 tmp/bracket/patches.csv
    patch,label,faces,area,x,y,z,nx,ny,nz
    1,0,4,2,1,0.5,0,0,0,-1

Labels come from the mesh's Triangles section, whose lines are `a b c label`. It's only read and checked
with this option. An outer face that no triangle names has the label 0, and a triangle that names no
outer face is unused.

Two outer faces join if they share an edge that no other has, they have the same label, neither has its
corners exactly in one line, and their normals differ by at most ANGLE plus 0.001 degrees. Faces that a
chain of joins links form a patch. Patches count from 1, in the order of their first rows in outer.csv.

outer.csv gains a last column, `patch`, and outer.obj is grouped by patch. patches.csv has each patch's
label, number of faces, area, center and mean outward normal. Both means are weighted by area, so the
normal times the area and a pressure gives the total force. An area that's too large for a 64-bit float
is `inf`. A run without the option removes an old patches.csv.

## Other units

`--scale FACTOR` gives the results for the solid with every coordinate multiplied by FACTOR, which may
be any finite number but 0. It works with or without `--patches`. This goes from millimeters to meters:

    $ tmp/skin examples/bracket.mesh tmp/bracket --patches 22.5 --scale 0.001
    18 tetrahedra, 28 outer faces, 2 boundary faces, 0 defects
    8 patches, 0 labeled faces, 0 unused triangles
    $ head -2 tmp/bracket/patches.csv
    patch,label,faces,area,x,y,z,nx,ny,nz
    1,0,4,0.000002,0.001,0.0005,0,0,0,-1

The drawings' coordinates and the patches' centers are multiplied by FACTOR, and the areas by its
square. Faces, patches and defects are still found from the coordinates as they were read, so they're
the same in any units. If any vertex would get a coordinate that's too large for a 64-bit float, that's
bad input.

A negative FACTOR mirrors the solid. So that faces still point outward, each one's last two corners are
exchanged, in the CSV files and the drawings, and the patches' normals change sign.

## How it works

1. The file is read in pieces on all cores (src/input.stet). Vectors scan the usual lines, and plain
   code takes the rest (src/records.stet).
2. Each tetrahedron is packed, and filed in a bucket by its lowest corner (src/tetrahedra.stet,
   src/store.stet). The steps below take eight buckets at a time, and then free them (src/skin.stet).
3. The sign of each tetrahedron's volume says which way is out. A rough copy of the points settles
   most (src/grid.stet), and exact arithmetic settles the rest (src/geometry.stet).
4. Three SIMD shuffles turn four tetrahedra into sixteen faces. A three-value sorting network gives
   each its key, and flips a bit at each exchange to remember its direction (src/faces.stet).
5. A sieve takes out most of the faces that are inside one material (src/sieve.stet). The rest are
   sorted by key (src/matching.stet), and each is filed by its owners (src/surfaces.stet).
6. The results go to the disk while the search goes on (src/report.stet, src/results.stet).
7. With `--patches`, the outer faces wait until the search ends (src/patches.stet). They're labeled
   (src/labels.stet), paired by their edges (src/neighbors.stet), merged (src/chains.stet) and measured
   (src/figures.stet).
8. `--scale` applies only to what's written (src/units.stet).

These times are for whole runs on four cores of a Xeon with AVX-512, from a file in the system's cache
to results that are synced to the disk. bench/make_mesh.stet makes the meshes, which each have about
30 million tetrahedra. A mesh from a pipe takes longer, at 2.3 s for the part.

| Mesh | Order | File | Results | Time | Memory |
|-|-|-|-|-|-|
| A solid part of three materials | random | 1.3 GB | 45 MB | 1.4 s | 680 MB |
| A metal of 10,000 grains | random | 1.4 GB | 400 MB | 1.9 s | 770 MB |
| A foam of struts | its grid's | 1.4 GB | 920 MB | 1.7 s | 600 MB |

With `--patches`, the foam's 10 million outer faces take about 4 s and 1.1 GB as one patch, or 6 s and
2.1 GB as 10 million.

## What's proved and what's tested

The proofs cover the middle of a run: from the tetrahedra that were read to the faces and defects that
are found. Three things around that are only tested, for every rule below:

- **Reading the file,** including all coordinates and triangles, and which files are refused.
- **Putting the search together.** It's split into jobs, which each take a range of faces. Each job's
  answer is proved right for the whole mesh, and the search can't stop early. That each range gets its
  own job, and that the answers are joined in order, is tested.
- **Writing** what was found into the result files and the summary.

| Proved | Only tested |
|-|-|
| A face is outer exactly when one tetrahedron owns it, and a boundary exactly when it has two owners, of different materials. It's listed once. | |
| A face is crowded exactly when it has more than two owners, and an overlap exactly when it has two whose faces point the same way. All of its owners are listed. | |
| A tetrahedron is listed as repeating a corner exactly when it does, once and in order, with its number and its corners. | That the right tetrahedra are listed as flat. |
| Each face points away from its owner, in whatever order that lists its corners, if the sign of the owner's volume is found correctly. A flat owner is taken to list its corners the same way round as most of the mesh, which may be wrong. | Finding those signs, including for slivers and in extreme units. |
| Reordering the tetrahedra changes nothing about a face but its owners' numbers. | That the rows keep their order too. |
| Each outer face has the lowest label of the triangles with its corners, or none if there are none. | Finding label clashes, and counting unused triangles. |
| Each outer face is in exactly one patch, and patches are in the order of their first faces. Two faces share a patch exactly when a chain of joins links them. They join exactly when they share an edge that no other has, have the same label and pass the angle check. | The angle check: finding the normals, comparing them with ANGLE, and noticing corners in one line. A patch's area, center and normal. That reordering the tetrahedra or the triangles changes no patch, and that asking for patches changes no face. |
| A scaled face keeps its corners, and is turned exactly when FACTOR is negative. If it pointed outward, it still does in the exactly scaled solid. The drawings are rounded, which may flatten or invert a sliver. | The scaled coordinates, areas, centers and normals. That scaling changes nothing that's found, and that `--scale 1` changes no byte. |
| The overflow check names a vertex exactly when one would be too large after scaling. Nothing is saved until it has passed. | That it's given the whole mesh, and the same FACTOR as the results. Which factors are refused. |
| Nothing is saved until the mesh has been read, and the reader only finishes after End. | |
| Nothing is saved until the check that no result would replace the mesh has passed. | That check itself, which has the limits given above for pipes and partly read input. |
| Results are written as drafts. None gets its real name until all are synced to the disk, or if removing an old result fails. If a rename fails, the run exits with 3. | That every old result is removed, every draft is renamed, and no failed write is ignored. That a crash, a power cut, a disk error or a second run can't mix two runs' results, or leave half a file, even if the folder is moved, relinked or removed. A crash can leave some files missing, so a folder is only complete if it has defects.txt. |

Some shortcuts for speed have proofs of their own:

| Proved | Only tested |
|-|-|
| The rough copy of the points is never sure of a wrong sign for a volume, in a whole-number model of its arithmetic. | That the real floats match that model, and that the rough points are as near the true ones as the proof supposes. |
| The vector code finds the ends of lines correctly. When it accepts whole lines of tetrahedra, each is read as exactly its five numbers, and its corners name vertices. The shortcut for short whole numbers reads the same value as the plain code. | That it accepts the usual lines, and so is fast. |

The proofs about which way faces point use whole-number coordinates of up to 64 bits, both before and
after scaling. No proof says that a run ends, or that it can't panic. Indexes, arithmetic and `require`
lines that the compiler can't prove safe are checked at run time. Those include that the search never
reads tetrahedra that it has freed, and that each corner is in range. For patches, they include that the
outer faces are in order, that there are at most 2^32 of them, and that there are under 2^31 patches.

To read the claims, start with src/rules.stet, `Entries.suit` in src/surfaces.stet, `Bench.match_job` in
src/skin.stet and `Patches.of` in src/patches.stet. The steps are in src/proofs/, and
`stet doc FILE --code` prints a file without its proofs.

Tests also compare the whole search with a plain version on generated meshes. test/defects.py does
that for the built program, on defective meshes of up to 200,000 tetrahedra, and test/large.py checks
the known shape of a hollow block of two million. test/patches.py compares patches and their figures
with a plain version in exact and 28-digit arithmetic, in units from 5e-324 to 5e307. It checks scaled
results against the exactly scaled solid, for factors of either sign and from the smallest float to the
largest.
