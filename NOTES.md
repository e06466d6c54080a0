# Notes

## Rules that must always hold
1. A face is on the outside exactly when one tetrahedron owns it.
2. An outer face points away from its owner, in whatever order the owner lists its corners.
3. A face is a boundary exactly when it has two owners, of different materials.
4. Every face with more than two owners, and every tetrahedron with a repeated corner, is reported.
5. Reordering the tetrahedra or the triangles never changes the surface found, a face's patch, or a digit
   of patches.csv.
6. A damaged file or a failed run never leaves results that look complete and aren't. A file with an
   unknown keyword or a zero byte gives no results, a folder with defects.txt holds one run's whole
   results, and a run that exits with 0 or 1 has saved its own.
7. Every outer face is in exactly one patch, and two faces share a patch exactly when a chain of joins
   links them.
8. Asking for patches never adds, drops or turns a face.
9. Scaling never changes which faces, patches or defects are found, and `--scale 1` changes no byte of any
   result.

## Other rules
These are the ones that neither SPEC.md nor README.md gives.

### Reading a mesh
- A mesh file begins with MeshVersionFormatted, has Vertices before Tetrahedra, and finishes with End.
  Without End it may have been cut short, so it's refused.
- Each record has its own line, `#` begins a comment, and keywords can be in either case.
- Counts, materials and labels are signed 32-bit numbers. Coordinates are rounded to 64-bit floats.
- A corner that names no vertex, a coordinate that isn't finite or a wrong count is bad input, and not a
  defect. So is a mesh file whose size or time changes while it's being read. Bad input leaves the output
  folder as it was.
- The other solids that get a mesh refused are hexahedra, prisms, pyramids, polyhedra and higher-order
  tetrahedra. Their keywords, and Tetrahedra, are refused in the middle of any line, unless they're in
  quotes or a comment.
- In a skipped section, any line that begins with a letter is a heading, unless it begins with `nan` or
  `inf`. Later in a line, a word with two letters in a row is a keyword too, and is refused if it's
  unknown, as in `1 2 0 sharp`. That leaves out `nan`, `inf`, what's in quotes, and a name that's on a
  heading's line in place of its count, as in `Geometry part.geo`.

### Faces and defects
- Faces match by their corners' numbers. Two vertices at the same place aren't merged.
- "Flat" means exactly flat once the coordinates are rounded, with no tolerance. A flat tetrahedron owns
  its faces, and is taken to be right-handed if the mesh has as many of each hand.
- An overlap between two materials is both a defect and a boundary.
- The CSV rows are in the order of their sorted corners, and each face starts at its lowest corner.

### Saving
- If there's no output folder when a run begins, it uses whichever has that name once the mesh has been
  read, or else makes one.
- A run removes the folder's old results before it saves its own, and saves defects.txt last. Other files
  there are left alone. A run that fails before it can remove anything leaves the last run's whole results.
- Until it's saved, each result is a hidden draft, such as `.outer.csv.unfinished`. A run that's killed
  may leave these behind, and the next run into that folder removes them.
- A result gets the permissions of any new file, so to keep results private, restrict their folder.
- The check that the results won't replace the mesh covers patches.csv even without `--patches`. It exits
  with 3 if an old result is a link that leads out of the folder.
- If standard input is a pipe or comes from `<>`, a mesh that has a result's name is taken to be the
  run's own while any program has it open for writing, or if the system can't say, as on a network disk.

### With `--patches ANGLE`
- ANGLE is written as a coordinate is, so `.5` and `1e1` are accepted.
- Triangles is optional, and is checked as Tetrahedra is. It comes once, after Vertices, its keyword
  begins a line, its count is right, and its corners name vertices.
- A triangle names the face that has its corners, in any order. That face counts as labeled, even if
  the label is 0.
- Each triangle that names no outer face counts as unused, even if it repeats a corner or a line. So
  different labels on an inner face are no clash.
- An outer face with different labels is one `label-clash`. Those follow all other defects, in the order
  of their corners.
- A face with its corners in one line still counts as having its edges. Its row of patches.csv has its
  corners' mean, and zeros for its area and normal.
- Normals that differ by exactly ANGLE plus 0.001 degrees join, as a cube's sides do at 89.999. So that
  rounding can't part them, angles within 1e-11 degrees of that limit count as on it.
- An area that's too small for a 64-bit float is 0. Neither that nor `inf` affects the patch's center or
  normal.

### With `--scale FACTOR`
- FACTOR is written and rounded as a coordinate is. So `1e-400` is 0, and is refused.
- Each drawn coordinate is the one that was read times FACTOR, rounded once. One that's too small
  becomes 0. One that's too large is bad input even if no tetrahedron uses its vertex.
- A patch's figures are those of the exactly scaled solid, and don't come from the drawn coordinates. An
  area is `inf` or 0 only if it's out of range in the new units.
- A negative FACTOR turns a flat tetrahedron's faces along with the others.
