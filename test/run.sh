#!/bin/sh
# Tests the files and exit codes of the built program, $PROGRAM. It runs in an empty folder.
set -eu

expect_exit() {
  expected_code=$1
  shift
  code=0
  "$PROGRAM" "$@" > printed 2>&1 || code=$?
  if [ "$code" != "$expected_code" ]; then
    echo "$*: expected exit code $expected_code, but got $code: $(cat printed)"
    exit 1
  fi
}

mesh() {
  printf 'MeshVersionFormatted 2\nVertices 4\n0 0 0 0\n1 0 0 0\n0 1 0 0\n0 0 1 0\n'
  printf 'Tetrahedra 1\n%s 5\nEnd\n' "$1"
}

mesh '2 1 3 4' > sound.mesh
expect_exit 0 sound.mesh out
printf 'a,b,c,tetrahedron,material\n1,3,2,1,5\n1,2,4,1,5\n1,4,3,1,5\n2,3,4,1,5\n' | diff - out/outer.csv
expect_exit 0 sound.mesh .
expect_exit 0 sound.mesh new/nested/folder

mesh '1 1 3 4' | expect_exit 1 - out
echo 'repeated-corner: tetrahedron 1 has corners 1 1 3 4' | diff - out/defects.txt

mesh '1 2 3 5' | expect_exit 2 - out
expect_exit 2 missing out
expect_exit 3 sound.mesh outer.csv
expect_exit 0 --help

# The mesh is kept under the name of any result or draft, however it's given, except by a pipe.
for result in outer.obj outer.csv boundaries.obj boundaries.csv patches.csv defects.txt; do
  for name in out/$result out/.$result.unfinished; do
    cp sound.mesh $name
    ln $name alias.mesh
    for given in $name alias.mesh; do
      expect_exit 2 $given out
      expect_exit 2 $given out --patches 30
      expect_exit 2 - out < $given
      expect_exit 2 - out <> $given
      expect_exit 2 /dev/stdin out <> $given
      grep -q 'would replace the mesh' printed
    done
    cmp sound.mesh $name
    rm $name alias.mesh
  done
done

# Any other mesh is read, even while an old result is open for writing.
expect_exit 0 - out <> sound.mesh
expect_exit 0 - out <> sound.mesh 3>> out/outer.obj
cp sound.mesh out/outer.obj
mesh '1 1 3 4' | expect_exit 1 - out

mkdir linked
cp sound.mesh linked/part.mesh
ln -s part.mesh linked/outer.obj
expect_exit 2 linked/outer.obj linked

# A run keeps to the folder that it began with. The comments are more than a pipe holds, so it has
# begun by the time that they're written.
interrupted_by() {
  yes '#' | head -n 100000
  sh -c "$1"
  expect_exit 0 sound.mesh kept --scale 2 >&2
  mesh '1 1 3 4'
}

expect_exit 0 sound.mesh second --scale 2
mesh '1 1 3 4' | expect_exit 1 - first
mkdir kept
interrupted_by 'mv kept moved' | expect_exit 1 - kept
diff -r first moved
diff -r second kept

interrupted_by 'rm -r kept' | expect_exit 3 - kept
diff -r second kept

rm -r kept
mkdir earlier later
ln -s earlier kept
interrupted_by 'ln -sfn later kept' | expect_exit 1 - kept
diff -r first earlier
diff -r second later

# The program's limits don't let it follow a link out of the output folder.
mkdir elsewhere project
cp sound.mesh elsewhere/part.mesh
cd project
ln -s ../elsewhere meshes
ln -s ../elsewhere/part.mesh linked.mesh
ln -s linked.mesh twice.mesh
mkdir inner
ln -s "$PWD/../elsewhere" inner/meshes
for name in meshes/part.mesh linked.mesh twice.mesh inner/meshes/part.mesh "$PWD/linked.mesh"; do
  expect_exit 2 "$name" .
  if ! tail -n 1 printed | grep -q 'standard input, or choose another output folder$'; then
    echo "$name: no advice in: $(tail -n 1 printed)"
    exit 1
  fi
  [ ! -e defects.txt ]

  # Both pieces of advice work.
  expect_exit 0 "$name" out
  expect_exit 0 - . < "$name"
  rm defects.txt
done
