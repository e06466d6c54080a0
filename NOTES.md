# Notes

## Open questions about the spec
- **Is a word in the middle of a skipped line a keyword?** Here it is, so `1 2 0 Wedges 1` and `?risms 1`
  are refused, since skipping them would drop a solid. But so is a stray word, as in `1 2 0 sharp`.

## Rules that must always hold
1. A face is on the outside exactly when one tetrahedron owns it.
2. An outer face points away from its owner, in whatever order the owner lists its corners.
3. A face is a boundary exactly when it has two owners, of different materials.
4. Every face with more than two owners, and every tetrahedron with a repeated corner, is reported.
5. Reordering the tetrahedra never changes the surface found.
6. A damaged file or a failed run never leaves results that look complete and aren't.
7. Every outer face is in exactly one patch, and two faces share a patch exactly when a chain of joins
   links them.
8. Reordering the tetrahedra or the triangles changes no face's patch, and no digit of patches.csv.
9. Asking for patches never adds, drops or turns a face.
10. Scaling never changes which faces, patches or defects are found.
11. `--scale 1` gives the same bytes in every result as leaving it out.
12. A folder with defects.txt holds one run's whole results, and a run that exits with 0 or 1 has saved
    its own.
13. A file with an unknown keyword or a zero byte never gives results.

## Other rules
- The input is Medit's text format (.mesh). Surfaces are written as OBJ to draw, and as CSV for loads.
- A tetrahedron with a repeated corner owns no faces.
- A flat tetrahedron is reported, owns its faces, and is taken to have the handedness of most of the
  mesh (right, in a tie). If it lists its corners the other way round, its outer faces point into the
  solid, and the faces that it shares are reported as overlaps.
- A mesh file begins with MeshVersionFormatted, has Vertices before Tetrahedra, and finishes with End.
  Without End it may have been cut short, so it's refused.
- Each record has its own line, `#` begins a comment, and keywords can be in either case.
- A corner that names no vertex, a coordinate that isn't finite or a wrong count is bad input, and
  not a defect. Bad input leaves the output folder as it was.
- A mesh file whose size or time changes while it's being read is bad input too.
- A mesh that also has hexahedra, prisms, pyramids, polyhedra or higher-order tetrahedra is refused,
  since its surface would be wrong. So is one with a solid's keyword in the middle of a line, unless
  that's in quotes or a comment.
- In a skipped section, any line that begins with a letter is a heading, unless it begins with `nan` or
  `inf`. Later in a line, a word with two letters in a row is a keyword too, and is refused if it's
  unknown. That leaves out `nan`, `inf`, what's in quotes, and a name that's on a heading's line in place
  of its count, as in `Geometry part.geo`.
- Counts and materials are signed 32-bit numbers. Coordinates are rounded to 64-bit floats, and
  "flat" means exactly flat after that, with no tolerance.
- Faces match by their corners' numbers. Two vertices at the same place aren't merged.
- An overlap between two materials is both a defect and a boundary.
- The CSV rows are in the order of their sorted corners, and each face starts at its lowest corner.
- A run whose results would replace its own mesh file exits with 2. That check exits with 3 if an old
  result is a link that leads out of the folder.
- If standard input is a pipe or comes from `<>`, a mesh that has a result's name is taken to be the
  run's own while any program has it open for writing, or if the system can't say, as on a network disk.
- A result gets the permissions of any new file, so to keep results private, restrict their folder.
- A run removes the folder's old results before it saves its own, and saves defects.txt last. So a
  folder without defects.txt is incomplete. Other files there are left alone. A run that fails before
  it can remove anything leaves the last run's whole results.
- If there's no output folder when a run begins, it uses whichever has that name once the mesh has been
  read, or else makes one.
- An old patches.csv counts as a result even without `--patches`. So it's removed, and the run exits
  with 2 if that file is its mesh.
- Until it's saved, each result is a hidden draft, such as `.outer.csv.unfinished`. A run that's killed
  may leave these behind, and the next run into that folder removes them.

### With `--patches ANGLE`
- ANGLE is written as a coordinate is, so `.5` and `1e1` are accepted.
- Triangles is optional, and is checked as Tetrahedra is. It comes once, after Vertices, its keyword
  begins a line, its count is right, and its corners name vertices. Labels are signed 32-bit numbers.
- A triangle names the face that has its corners, in any order. That face counts as labeled, even if
  the label is 0.
- Each triangle that names no outer face counts as unused, even if it repeats a corner or a line.
- Different labels on an inner face are unused lines, and no clash.
- An outer face with different labels is one `label-clash`. Those follow all other defects, in the order
  of their corners.
- A face with its corners in one line joins nothing, but still counts as having its edges. Its row of
  patches.csv has its corners' mean, and zeros for its area and normal.
- Normals that differ by exactly ANGLE plus 0.001 degrees join, as a cube's sides do at 89.999. So that
  rounding can't part them, angles within 1e-11 degrees of that limit count as on it.
- An area that's too large for a 64-bit float is `inf`, and one that's too small is 0. Neither affects
  the patch's center or normal.

### With `--scale FACTOR`
- FACTOR is written and rounded as a coordinate is. So `1e-400` is 0, and is refused.
- Each drawn coordinate is the one that was read times FACTOR, rounded once. One that's too small
  becomes 0. One that's too large is bad input, even if no tetrahedron uses its vertex.
- Flatness, joins and which way is out are judged on the coordinates as they were read. So rounding may
  flatten or invert a sliver in the drawings, and that's no defect.
- A patch's figures are those of the exactly scaled solid, and don't come from the drawn coordinates. An
  area is `inf` or 0 only if it's out of range in the new units.
- A negative FACTOR exchanges each face's last two corners, in the CSV files too, so that rule 2 still
  holds. That includes a flat tetrahedron's faces. It changes no line of defects.txt.
