# Notes

## Open questions about the spec
- **Which file formats?** The spec names none. The input is Medit's text format (.mesh), which has
  corners and materials in one file. Surfaces are written as OBJ to draw, and as CSV to apply loads.
- **Does a tetrahedron with a repeated corner own faces?** Here it owns none. If it did, `1 1 2 3`
  would own the face 1 2 3 twice, and cut a hole in its neighbor's surface.
- **Which way is "away" from a tetrahedron with no volume?** There is no such way, so it's reported.
  It still owns its faces, and is taken to have the handedness of most of the mesh (right, in a tie).
  If it lists its corners the other way round, its outer faces point into the solid, and the faces
  that it shares are reported as overlaps. The alternative is to take its direction from its neighbors.
- **May the mesh be a link inside the output folder?** If it leads out of the folder, as it can in
  `skin linked.mesh .`, the limits in package.stet refuse it. `skin - . < linked.mesh` works. The
  alternative is to let the program read any file.
- **Should a result keep the old one's permissions?** Here it gets those of any new file, so to keep
  results private, restrict their folder.

## Rules that must always hold
1. A face is on the outside exactly when one tetrahedron owns it.
2. An outer face points away from its owner, in whatever order the owner lists its corners.
3. A face is a boundary exactly when it has two owners, of different materials.
4. Every face with more than two owners, and every tetrahedron with a repeated corner, is reported.
5. Reordering the tetrahedra never changes the surface found.
6. A damaged file or a failed run never leaves results that look complete and aren't.

## Other rules
- A mesh file begins with MeshVersionFormatted, has Vertices before Tetrahedra, and finishes with End.
  Without End it may have been cut short, so it's refused.
- Each record has its own line, `#` begins a comment, and keywords can be in either case.
- A corner that names no vertex, a coordinate that isn't finite or a wrong count is bad input, and
  not a defect. Bad input leaves the output folder as it was.
- A mesh file whose size or time changes while it's being read is bad input too.
- A mesh that also has hexahedra, prisms, pyramids, polyhedra or higher-order tetrahedra is refused,
  since its surface would be wrong. So is one with a solid's keyword in the middle of a line, unless
  that's in quotes or a comment. Other sections, such as Triangles, Edges and any with an unknown
  keyword, are skipped, and their counts aren't checked.
- Counts and materials are signed 32-bit numbers. Coordinates are rounded to 64-bit floats, and
  "flat" means exactly flat after that, with no tolerance.
- Faces match by their corners' numbers. Two vertices at the same place aren't merged.
- An overlap between two materials is both a defect and a boundary.
- The CSV rows are in the order of their sorted corners, and each face starts at its lowest corner.
- A run whose results would replace its own mesh file exits with 2. It can't tell through a pipe.
  That check exits with 3 if an old result is a link that leads out of the folder.
- A run removes the folder's old results before it saves its own, and saves defects.txt last. So a
  folder without defects.txt is incomplete. Other files there are left alone. A run that fails before
  it can remove anything leaves the last run's whole results.
- Until it's saved, each result is a hidden draft, such as `.outer.csv.unfinished`. A run that's killed
  may leave these behind, and the next run into that folder removes them.
