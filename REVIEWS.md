# Reviews

## 2027-01-08, at 487be3f: no bug found

### What was tried, on the built program
- 1,000 random meshes of up to 70,000 vertices, against a new version in exact arithmetic. They had every
  defect but label clashes, coordinates from 5e-324 to 1.7e308 in nine spellings, CR LF, comments, 5 MB
  lines and factors of either sign, from a file or a pipe. Every face, owner, defect and drawn coordinate
  agreed. test/patches.py also passed with another seed and four times the cases.
- A file cut at every byte, doubled, nested, or with keywords in quotes and comments, and 4,000 damaged
  copies of the bracket. Nothing panicked. Some 40 ways to write `--scale`, good and bad.
- Links, named pipes, closed streams, two runs at once, kills at ten moments, a limit on file size, one
  core, and a mesh that's touched or replaced while it's read.
- Two of the 30-million bench meshes, and eleven odd ones of 6 million: all flat, all the same, one corner
  in every tetrahedron, a material for each, and so on. The slowest run took 10 s.

### For the owner to decide
NOTES.md names each of these gaps. They could still hurt a user, and the worst is first.

1. **A solid's section whose keyword is misspelled or damaged is dropped, with exit 0.** Take a tetrahedron
   `1 2 3 4 1` on a prism, with the later lines `Edges 1`, `1 2 0`, `Prisms 1`, `5 6 7 1 2 3 1` and `End`.
   That's refused. With `Prism 1`, `Wedges 1` or eight zero bytes in place of `Prisms 1`, it reports 0
   defects, and lists the inner face 1 3 2 as outer. Likewise `Triangle` for `Triangles` loses every label,
   and only "0 labeled faces" shows it. Unknown sections and skipped counts are meant to go unchecked, but
   rule 6 says that a damaged file never leaves results that look complete. Which should give way?
2. **A flat tetrahedron can reverse a patch's load.** Take the vertices (0,0,0), (1,0,0), (1,1,0), (0,1,0)
   and (0,0,1), the tetrahedra `1 2 3 5`, `1 3 4 5` and `1 2 3 4`, and `--patches 30`. The pyramid's base
   gets the normal 0,0,1, into the solid. With the last one as `2 1 3 4`, it gets 0,0,-1. Both runs exit
   with 1 and report the flat one, but nothing marks the patch. Should its neighbors settle the direction?
3. **A failed save loses the last good results.** With too little room (tried by `ulimit -f 1000`), the run
   exits with 3, and leaves neither the old results nor new ones.
4. **Files with a result's name are lost without a word.** A run without `--patches` removes patches.csv,
   even one that the user wrote. `cat out/outer.obj | skin - out` replaces a mesh that's kept under that
   name, and so does `skin - out <> out/outer.obj`.
5. **Private results become readable again.** After `chmod 600 out/*`, the next run leaves them at 644.
6. **Parts that touch but don't share vertex numbers get outer faces between them,** with 0 defects. Two
   tetrahedra with their own copies of one face's vertices have 8 outer faces, and not 6.
7. **A mesh in a linked folder can't be read if the results go above it.** If `meshes` is a link to a folder
   elsewhere, `skin meshes/part.mesh .` exits with 2, and tells the user to edit package.stet. NOTES.md only
   mentions a mesh that's a link itself. `skin meshes/part.mesh out` works.
8. **Scaling can flatten a sliver in the drawing,** with exit 0. With the vertices (0,0,1001), (10,0,1001),
   (0,10,1001) and (3,3,1001.0000000000001), `--scale 1e-3` draws all four at one height. The ticket asks
   for this rounding, but it matters if a solver reads outer.obj.
