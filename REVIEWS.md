# Reviews

## 2027-01-08, at 487be3f: no bug found

### What was tried, on the built program
- 1,000 random meshes of up to 70,000 vertices, against a new version in exact arithmetic. They had every
  defect but label clashes, coordinates from 5e-324 to 1.7e308 in nine spellings, CR LF, comments, 5 MB
  lines and factors of either sign, from a file or a pipe. Every face, owner, defect and drawn coordinate
  agreed. test/patches.py also passed with another seed and four times the cases.
- A file cut at every byte, doubled, nested, or with keywords in quotes and comments, and 4,000 damaged
  copies of the bracket. Nothing panicked. Some 40 ways to write `--scale`, good and bad.
- Links, named pipes, closed streams, two runs at once, kills at ten moments, a limit on file size, one
  core, and a mesh that's touched or replaced while it's read.
- Two of the 30-million bench meshes, and eleven odd ones of 6 million: all flat, all the same, one corner
  in every tetrahedron, a material for each, and so on. The slowest run took 10 s.

### For the owner to decide
NOTES.md names each of these gaps. They could still hurt a user, and the worst is first.

1. **A solid's section whose keyword is misspelled or damaged is dropped, with exit 0.** Take a tetrahedron
   `1 2 3 4 1` on a prism, with the later lines `Edges 1`, `1 2 0`, `Prisms 1`, `5 6 7 1 2 3 1` and `End`.
   That's refused. With `Prism 1`, `Wedges 1` or eight zero bytes in place of `Prisms 1`, it reports 0
   defects, and lists the inner face 1 3 2 as outer. Likewise `Triangle` for `Triangles` loses every label,
   and only "0 labeled faces" shows it. Unknown sections and skipped counts are meant to go unchecked, but
   rule 6 says that a damaged file never leaves results that look complete. Which should give way?
2. **A flat tetrahedron can reverse a patch's load.** Take the vertices (0,0,0), (1,0,0), (1,1,0), (0,1,0)
   and (0,0,1), the tetrahedra `1 2 3 5`, `1 3 4 5` and `1 2 3 4`, and `--patches 30`. The pyramid's base
   gets the normal 0,0,1, into the solid. With the last one as `2 1 3 4`, it gets 0,0,-1. Both runs exit
   with 1 and report the flat one, but nothing marks the patch. Should its neighbors settle the direction?
3. **A failed save loses the last good results.** With too little room (tried by `ulimit -f 1000`), the run
   exits with 3, and leaves neither the old results nor new ones.
4. **Files with a result's name are lost without a word.** A run without `--patches` removes patches.csv,
   even one that the user wrote. `cat out/outer.obj | skin - out` replaces a mesh that's kept under that
   name, and so does `skin - out <> out/outer.obj`.
5. **Private results become readable again.** After `chmod 600 out/*`, the next run leaves them at 644.
6. **Parts that touch but don't share vertex numbers get outer faces between them,** with 0 defects. Two
   tetrahedra with their own copies of one face's vertices have 8 outer faces, and not 6.
7. **A mesh in a linked folder can't be read if the results go above it.** If `meshes` is a link to a folder
   elsewhere, `skin meshes/part.mesh .` exits with 2, and tells the user to edit package.stet. NOTES.md only
   mentions a mesh that's a link itself. `skin meshes/part.mesh out` works.
8. **Scaling can flatten a sliver in the drawing,** with exit 0. With the vertices (0,0,1001), (10,0,1001),
   (0,10,1001) and (3,3,1001.0000000000001), `--scale 1e-3` draws all four at one height. The ticket asks
   for this rounding, but it matters if a solver reads outer.obj.

## 2027-01-08, at e8af2ff: one bug

### Bug: if the output folder is replaced during a run, it saves another run's unfinished files as its own
**Input.** A user starts a run, sees that the units are wrong, moves the folder aside and starts again.
foam.mesh is the foam from bench/make_mesh.stet, for which a run takes about 5 s. The `mv` has to come
while the first run's hidden drafts are in `out`, and the second run has to make its own before the first ends.

    skin foam.mesh out --patches 30 & first=$!
    sleep 2; mv out out.old
    skin foam.mesh out --patches 30 --scale 0.001 & second=$!
    wait $first; echo $?
    kill $second

**The right answer.** The first run either saves its own whole results, or exits with 3, as it does after
the `mv` alone. `out` has no defects.txt unless its results are whole, and a second run that's left alone
saves its own. Rule 6 in NOTES.md says that a failed run never leaves results that look complete and aren't.
README.md says that a second run can't mix two runs' results, or leave half a file.

**What it did.** The first run printed "10,467,468 outer faces" and "456,869 patches", and exited with 0.
`out` then had all six results, including defects.txt, so it looked complete. But outer.csv had only its
heading, and outer.obj, boundaries.obj and patches.csv were empty. The first run's real results stayed in
out.old, as hidden drafts. That happened three times out of three. With other timing, the files stop partway.
- Without the `kill`, the first run still exits with 0 while the files are unfinished. They end up in the
  second run's units, a thousandth of what the first asked for. The second run exits with 3, and says that
  its results weren't saved, though they're the ones in `out`.
- If the folder is a link, `ln -sfn run2 latest` in place of the `mv` also leaves unfinished files that
  look complete, with exit 0.
- With `rm -r out` in place of the `mv`, and no `kill`, both runs exit with 3 and `out` is left empty,
  though the second run began after the removal.
- If the folder is left in place, the two runs take turns, and the results are right.

### What else was tried, on the built program, with nothing found
- A build with `--no-avx512`, which gave the same bytes for the foam and the part.
- One defective, labeled mesh spread over 2 to 140 million vertex numbers, in files of up to 4.8 GB, from a
  file and a pipe. Every result matched the small mesh's, once renumbered.
- 378 runs with an error injected into a system call: reads, writes, syncs, closes, renames, removals,
  locks and starting threads. No folder looked complete and wasn't.
- Waits of five and a half minutes: a stalled pipe, a named pipe with no writer, a held lock, a stopped run.
- 3.6 million coordinates, in both builds: halfway between floats, beside powers of two and ten, and others.
  Each was drawn exactly. 1,500 odd words meant the same to the vector scanner and the plain one.
- The line numbers in the messages for bad records all through a 20 MB file.
- Some 50 ways to name the mesh and the folder, with `..`, links, names that aren't UTF-8, and standard
  input that's partly read.
- With `--patches`: 2 million tetrahedra around one edge, in a rod or sharing no vertex, 2 million labels
  on one face, 5 million skipped lines of `nan`, and a number of 10 million digits. The slowest took 9 s.

The eight gaps in the review above are still for the owner to decide.
