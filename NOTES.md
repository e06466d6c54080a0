# Notes

## Open questions about the spec
- **Which file formats?** The spec names none. The input is Medit's text format (.mesh), which has
  corners and materials in one file. Surfaces are written as OBJ to draw, and as CSV to apply loads.
- **Does a tetrahedron with a repeated corner own faces?** Here it owns none. If it did, `1 1 2 3`
  would own the face 1 2 3 twice, and cut a hole in its neighbor's surface.
- **Which way is "away" from a tetrahedron with no volume?** There is no such way, so it's reported.
  It still owns its faces, and is taken to have the handedness of most of the mesh (right, in a tie).

## Rules that must always hold
1. A face is on the outside exactly when one tetrahedron owns it.
2. An outer face points away from its owner, in whatever order the owner lists its corners.
3. A face is a boundary exactly when it has two owners, of different materials.
4. Every face with more than two owners, and every tetrahedron with a repeated corner, is reported.
5. Reordering the tetrahedra never changes the surface found.
6. A damaged file or a failed run never leaves results that look complete and aren't.
