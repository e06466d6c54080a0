# Solid Mesh Skin Finder

Simulation engineers describe a solid as millions of tetrahedra. To draw it or to apply loads, they need
the faces on its outside. The command `skin` reads such a mesh, and writes its outer surface, the
boundaries between its materials, and a list of its defects.

## Finding a surface

Build the program, and then give it a mesh and a folder for the results. Run these from the top of the
project:

    $ stet build -o tmp/skin
    $ tmp/skin examples/bracket.mesh tmp/bracket
    18 tetrahedra, 28 outer faces, 2 boundary faces, 0 defects
    $ head -3 tmp/bracket/outer.csv
    a,b,c,tetrahedron,material
    1,3,2,1,1
    1,2,5,2,1

The first row says that the face with corners 1, 3 and 2 is on the outside. Its *owner*, the tetrahedron
that has it, is number 1, which is of material 1. The numbers are the input's, and count from 1. A face's
corners run counterclockwise when you look at it from outside its owner.

The mesh is a Medit text file (.mesh), or `-` for standard input. Each vertex is a line `x y z label`, and
each tetrahedron is a line `a b c d material`, with its corners in any order. examples/bracket.mesh shows
a whole file. The output folder gets these files:

- **outer.csv** lists each outer face, with its owner and material.
- **boundaries.csv** lists each face between two materials, with both owners. The face points out of the
  lower-numbered material.
- **outer.obj** and **boundaries.obj** have the same faces for drawing, grouped by material.
- **defects.txt** has a line for each defect, and is empty if the mesh is sound.

| Defect | Meaning |
|-|-|
| `repeated-corner` | A tetrahedron names a corner twice. It owns no faces. |
| `flat` | A tetrahedron's four corners are in one plane, so its faces' direction is a guess. |
| `crowded` | A face has more than two owners. It's in neither surface. |
| `overlap` | A face's two owners are on the same side of it, or one is flat and that guess disagrees with the other. |
| `label-clash` | With `--patches`, an outer face is given different labels. It takes the lowest. |

The exit code is 0 for a sound mesh, and 1 if there are defects, in which case the results are still
saved. It's 2 for bad input or arguments, and 3 if the results can't be saved.

## Patches for loads

A load usually acts on one part of a surface, such as a side or a bore. `--patches ANGLE` splits the outer
surface into such parts, at its creases and where your mesher's labels change. ANGLE is in degrees, from
0 to 180.

    $ tmp/skin examples/bracket.mesh tmp/bracket --patches 22.5
    18 tetrahedra, 28 outer faces, 2 boundary faces, 0 defects
    8 patches, 0 labeled faces, 0 unused triangles
    $ head -2 tmp/bracket/patches.csv
    patch,label,faces,area,x,y,z,nx,ny,nz
    1,0,4,2,1,0.5,0,0,0,-1

Labels come from the mesh's Triangles section, whose lines are `a b c label`. It's only read and checked
with this option. An outer face that no triangle names has the label 0, and a triangle that names no
outer face is unused.

Two outer faces join if they share an edge that no other has, they have the same label, neither has its
corners exactly in one line, and their normals differ by at most ANGLE plus 0.001 degrees. Faces that a
chain of joins links form a patch. Patches count from 1, in the order of their first rows in outer.csv.

outer.csv gains a last column, `patch`, and outer.obj is grouped by patch. patches.csv has each patch's
label, number of faces, area, center and mean outward normal. Both means are weighted by area, so the
normal times the area and a pressure gives the total force. A run without the option removes an old
patches.csv.

## Other units

`--scale FACTOR` gives the results for the solid with every coordinate multiplied by FACTOR, which may
be any finite number but 0. It works with or without `--patches`. This goes from millimeters to meters:

    $ tmp/skin examples/bracket.mesh tmp/bracket --patches 22.5 --scale 0.001
    18 tetrahedra, 28 outer faces, 2 boundary faces, 0 defects
    8 patches, 0 labeled faces, 0 unused triangles
    $ head -2 tmp/bracket/patches.csv
    patch,label,faces,area,x,y,z,nx,ny,nz
    1,0,4,0.000002,0.001,0.0005,0,0,0,-1

The drawings' coordinates and the patches' centers are multiplied by FACTOR, and the areas by its
square. Faces, patches and defects are still found from the coordinates as they were read, so they're
the same in any units.

A negative FACTOR mirrors the solid. So that faces still point outward, each one's last two corners are
exchanged, in the CSV files and the drawings, and the patches' normals change sign.

## Limits

### What can be read

A mesh with other solids, such as prisms, is refused. An unknown keyword is bad input too, since it may be
a damaged heading, and the message gives it and its line. So is a zero byte anywhere, even in a comment.
One UTF-8 byte order mark at the very start is ignored.

A section is skipped if its keyword begins, in either case, with Edge, Triangles, Quadrilaterals,
Polygons, Corners, Ridges, Required, Normal, Tangent, Parallel, Periodic, SolAt, SubDomain, VertexOn,
VerticesOn, AngleOf, BoundingBox, Identifier, Geometry, Time or Iterations. With `--patches`, Triangles
itself is read. Skipped sections' counts aren't checked. So a heading that's wholly lost after a skipped
section goes unnoticed, and its records are skipped too.

A mesh can't be read through a link that's inside the output folder and leads out of it, whether the link
is the mesh itself or a folder on the way to it. So if `meshes` is a link to a folder elsewhere,
`skin meshes/part.mesh .` exits with 2. Ignore its first line, about package.stet, and do as its last one
says: give the mesh on standard input, as in `skin - . < meshes/part.mesh`, or choose another output folder.

### Shapes and numbers

A flat tetrahedron is taken to list its corners the same way round as most of the mesh. If it doesn't, its
faces may point into the solid.

An area that's too large for a 64-bit float is written as `inf`. If `--scale` would give any vertex a
coordinate that's too large for one, that's bad input. Scaled drawings are rounded, which may flatten or
invert a sliver, and that isn't reported as a defect.

With `--patches`, there can be at most 2^32 outer faces, and there have to be under 2^31 patches.

### Saving

A crash can leave some files missing, so a folder is only complete if it has defects.txt.

A run keeps to the output folder that it began with. If that's moved, or a link to it is repointed, the
results still go there, and a new folder of the same name is left alone. If it's removed, the run exits
with 3.

If the results would replace the mesh itself, the run exits with 2. That covers a mesh that's named, or
given by `<` or `<>`. It can't protect one that comes through a pipe, or on standard input that another
program has partly read.

If the results are saved but the summary can't be printed, the exit code is 101, or 141 for a closed pipe.

## What's proved and what's tested

A proof holds for every input, while a test only tries some. The proofs cover the middle of a run, from the
tetrahedra that were read to the faces and defects that are found. For every rule below, three things
around that are only tested:

- **Reading the file** is tested. That includes all coordinates and triangles, and which files are refused.
- **Putting the search together** is tested. The search is split into jobs, which each take a range of
  faces. Each job's answer is proved right for the whole mesh, and it's proved that the search can't stop
  early. That each range gets its own job, and that the answers are joined in order, is only tested.
- **Writing** what was found into the result files and the summary is tested.

### Faces and defects

These rules are proved:

- A face is outer exactly when one tetrahedron owns it. It's a boundary exactly when it has two owners, of
  different materials. Either way, it's listed once.
- A face is crowded exactly when it has more than two owners, and an overlap exactly when it has two whose
  faces point the same way. All of its owners are listed.
- A tetrahedron is listed as repeating a corner exactly when it does. Those are listed once each and in
  order, with their numbers and corners.
- Each face points away from its owner, in whatever order that lists its corners, provided that the owner
  isn't flat and the sign of its volume is found correctly.
- Reordering the tetrahedra changes nothing about a face but its owners' numbers.

Finding the volumes' signs is only tested, including for slivers and in extreme units. It's also only tested
that the right tetrahedra are listed as flat, and that reordering the tetrahedra keeps the rows in order.

### Patches

These rules are proved:

- Each outer face has the lowest label of the triangles with its corners, or no label if there are none.
- Each outer face is in exactly one patch, and patches are in the order of their first faces.
- Two faces share a patch exactly when a chain of joins links them. They join exactly when they share an
  edge that no other has, have the same label and pass the angle check.

The angle check itself is only tested. It finds the normals, compares them with ANGLE, and notices corners
that are in one line. Label clashes, the count of unused triangles, and a patch's area, center and normal
are only tested too. So are the rules that reordering the tetrahedra or the triangles changes no patch, and
that asking for patches changes no face.

### Scaling

These rules are proved:

- A scaled face keeps its corners, and is turned exactly when FACTOR is negative. If it pointed outward, it
  still does in the exactly scaled solid, before the drawings are rounded.
- The overflow check names a vertex exactly when one would be too large after scaling. Nothing is saved
  until that check has passed.

It's only tested that the check is given the whole mesh, and the same FACTOR as the results. The scaled
coordinates, areas, centers and normals are only tested, and so is which factors are refused. So are the
rules that scaling changes nothing that's found, and that `--scale 1` changes no byte.

### Saving

These rules are proved:

- Nothing is saved until the mesh has been read, and the reader only finishes after End.
- Nothing is saved until the check that no result would replace the mesh has passed.
- Results are written as drafts. No draft gets its real name until all of them are synced to the disk, and
  none does if removing an old result fails. If a rename fails, the run exits with 3.

The check that no result would replace the mesh is itself only tested. It's also only tested that every old
result is removed, that every draft is renamed, and that no failed write is ignored. Tests alone show that
a crash, a power cut, a disk error or a second run can't mix two runs' results or leave half a file, even
if the folder is moved, relinked or removed.

### Shortcuts for speed

These rules are proved:

- A rough copy of the points settles most volumes' signs. In a whole-number model of its arithmetic, it's
  never sure of a wrong sign.
- The vector code finds the ends of lines correctly. When it accepts whole lines of tetrahedra, each is read
  as exactly its five numbers, and its corners name vertices.
- The shortcut for short whole numbers reads the same value as the plain code.

It's only tested that the real floats match that model, and that the rough points are as near the true ones
as the proof supposes. It's also only tested that the vector code accepts the usual lines, and so is fast.

### What the proofs leave out

The proofs about which way faces point use whole-number coordinates of up to 64 bits, both before and
after scaling. No proof says that a run ends, or that it can't panic. Indexes, arithmetic and `require`
lines that the compiler can't prove safe are checked at run time. Those include that the search never
reads tetrahedra that it has freed, and that each corner is in range. For patches, they include that the
outer faces are in order, and the limits above on the numbers of faces and patches.

### Running the checks

`stet prove` checks the proofs, and `stet test --scripts` runs the tests.

To read the claims, start with src/rules.stet, `Entries.suit` in src/surfaces.stet, `Bench.match_job` in
src/skin.stet and `Patches.of` in src/patches.stet. The steps are in src/proofs/, and
`stet doc FILE --code` prints a file without its proofs.

The tests in src/ compare the whole search with a plain version on generated meshes, and those in
src/command/ run the command on a simulated machine. These scripts try the built program:

- test/defects.py compares it with a plain version, on defective meshes of up to 200,000 tetrahedra.
- test/large.py checks the known shape of a hollow block of two million tetrahedra.
- test/patches.py compares patches and their figures with a plain version in exact and 28-digit arithmetic,
  in units from 5e-324 to 5e307.
- test/scale.py checks scaled results against the exactly scaled solid, for factors of either sign and from
  the smallest float to the largest.
- test/run.sh checks the exit codes, and what happens with real links, pipes and moved folders.

## How it works

1. The file is read in pieces on all cores (src/input.stet). Vectors scan the usual lines, and plain
   code takes the rest (src/records.stet). The sections are followed by their keywords (src/medit.stet,
   src/keywords.stet).
2. Each tetrahedron is packed, and filed in a bucket by its lowest corner (src/tetrahedra.stet,
   src/store.stet). The steps below take eight buckets at a time, and then free them (src/skin.stet).
3. The sign of each tetrahedron's volume says which way is out. A rough copy of the points settles
   most (src/grid.stet), and exact arithmetic settles the rest (src/geometry.stet).
4. Three SIMD shuffles turn four tetrahedra into sixteen faces. A three-value sorting network gives
   each its key, and flips a bit at each exchange to remember its direction (src/faces.stet).
5. A sieve takes out most of the faces that are inside one material (src/sieve.stet). The rest are
   sorted by key (src/matching.stet), and each is filed by its owners (src/surfaces.stet).
6. The results go to the disk while the search goes on (src/report.stet, src/tables.stet,
   src/results.stet).
7. With `--patches`, the outer faces wait until the search ends (src/patches.stet). They're labeled
   (src/labels.stet), paired by their edges (src/neighbors.stet), merged (src/chains.stet) and measured
   (src/figures.stet).
8. `--scale` applies only to what's written (src/units.stet).

These times are for whole runs on four cores of a Xeon with AVX-512, from a file in the system's cache
to results that are synced to the disk. bench/make_mesh.stet makes the meshes, which each have about
30 million tetrahedra. A mesh from a pipe takes longer, at 2.3 s for the part.

| Mesh | Order | File | Results | Time | Memory |
|-|-|-|-|-|-|
| A solid part of three materials | random | 1.3 GB | 45 MB | 1.4 s | 680 MB |
| A metal of 10,000 grains | random | 1.4 GB | 400 MB | 1.9 s | 770 MB |
| A foam of struts | its grid's | 1.4 GB | 920 MB | 1.7 s | 600 MB |

With `--patches`, the foam's 10 million outer faces take about 4 s and 1.1 GB as one patch, or 6 s and
2.1 GB as 10 million.
