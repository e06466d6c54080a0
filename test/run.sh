#!/bin/sh
# Tests the files and exit codes of the built program, $PROGRAM. It runs in an empty folder.
set -eu

expect_exit() {
  expected_code=$1
  shift
  code=0
  "$PROGRAM" "$@" > printed 2>&1 || code=$?
  if [ "$code" != "$expected_code" ]; then
    echo "$*: expected exit code $expected_code, but got $code: $(cat printed)"
    exit 1
  fi
}

mesh() {
  printf 'MeshVersionFormatted 2\nVertices 4\n0 0 0 0\n1 0 0 0\n0 1 0 0\n0 0 1 0\n'
  printf 'Tetrahedra 1\n%s 5\nEnd\n' "$1"
}

# Runs one case in a folder of its own, which begins with only sound.mesh.
check() {
  echo "$1"
  mkdir "$1"
  (
    cd "$1"
    mesh '2 1 3 4' > sound.mesh
    "$1"
  )
}

a_sound_mesh_is_saved_in_any_folder() {
  expect_exit 0 sound.mesh out
  printf 'a,b,c,tetrahedron,material\n1,3,2,1,5\n1,2,4,1,5\n1,4,3,1,5\n2,3,4,1,5\n' | diff - out/outer.csv
  expect_exit 0 sound.mesh .
  expect_exit 0 sound.mesh new/nested/folder
}
check a_sound_mesh_is_saved_in_any_folder

each_outcome_has_its_exit_code() {
  expect_exit 0 sound.mesh out
  mesh '1 1 3 4' | expect_exit 1 - out
  echo 'repeated-corner: tetrahedron 1 has corners 1 1 3 4' | diff - out/defects.txt
  mesh '1 2 3 5' | expect_exit 2 - out
  expect_exit 2 missing out
  echo text > not_a_folder
  expect_exit 3 sound.mesh not_a_folder
  expect_exit 0 --help
}
check each_outcome_has_its_exit_code

# That's under the name of any result or draft, however it's given, except by a pipe.
the_mesh_is_kept() {
  expect_exit 0 sound.mesh out
  for result in outer.obj outer.csv boundaries.obj boundaries.csv patches.csv defects.txt; do
    for name in out/$result out/.$result.unfinished; do
      cp sound.mesh $name
      ln $name alias.mesh
      for given in $name alias.mesh; do
        expect_exit 2 $given out
        expect_exit 2 $given out --patches 30
        expect_exit 2 - out < $given
        expect_exit 2 - out <> $given
        expect_exit 2 /dev/stdin out <> $given
        grep -q 'would replace the mesh' printed
      done
      cmp sound.mesh $name
      rm $name alias.mesh
    done
  done
}
check the_mesh_is_kept

a_link_to_the_mesh_is_kept() {
  mkdir linked
  cp sound.mesh linked/part.mesh
  ln -s part.mesh linked/outer.obj
  expect_exit 2 linked/outer.obj linked
}
check a_link_to_the_mesh_is_kept

# That's even while an old result is open for writing, or is itself a mesh.
any_other_mesh_is_read() {
  mkdir out
  expect_exit 0 - out <> sound.mesh
  expect_exit 0 - out <> sound.mesh 3>> out/outer.obj
  cp sound.mesh out/outer.obj
  mesh '1 1 3 4' | expect_exit 1 - out
}
check any_other_mesh_is_read

# Begins a run into `kept`, and expects exit code $1 from it. While it's reading, the command $2
# frees that name, and a second run saves there. `first` and `second` get the two runs' right results.
interrupt_run() {
  mesh '1 1 3 4' | expect_exit 1 - first
  expect_exit 0 sound.mesh second --scale 2
  {
    # The comments are more than a pipe holds, so the run has begun once they're written.
    yes '#' | head -n 100000
    sh -c "$2"
    expect_exit 0 sound.mesh kept --scale 2 >&2
    mesh '1 1 3 4'
  } | expect_exit "$1" - kept
}

a_run_keeps_to_a_moved_folder() {
  mkdir kept
  interrupt_run 1 'mv kept moved'
  diff -r first moved
  diff -r second kept
}
check a_run_keeps_to_a_moved_folder

a_run_fails_if_its_folder_is_removed() {
  expect_exit 0 sound.mesh kept
  interrupt_run 3 'rm -r kept'
  diff -r second kept
}
check a_run_fails_if_its_folder_is_removed

a_run_keeps_to_a_relinked_folder() {
  mkdir earlier later
  ln -s earlier kept
  interrupt_run 1 'ln -sfn later kept'
  diff -r first earlier
  diff -r second later
}
check a_run_keeps_to_a_relinked_folder

# The program's limits don't let it follow such a link.
a_link_out_of_the_folder_gets_advice() {
  mkdir elsewhere project
  cp sound.mesh elsewhere/part.mesh
  cd project
  ln -s ../elsewhere meshes
  ln -s ../elsewhere/part.mesh linked.mesh
  ln -s linked.mesh twice.mesh
  mkdir inner
  ln -s "$PWD/../elsewhere" inner/meshes
  for name in meshes/part.mesh linked.mesh twice.mesh inner/meshes/part.mesh "$PWD/linked.mesh"; do
    expect_exit 2 "$name" .
    if ! tail -n 1 printed | grep -q 'standard input, or choose another output folder$'; then
      echo "$name: no advice in: $(tail -n 1 printed)"
      exit 1
    fi
    [ ! -e defects.txt ]

    # Both pieces of advice work.
    expect_exit 0 "$name" out
    expect_exit 0 - . < "$name"
    rm defects.txt
  done
}
check a_link_out_of_the_folder_gets_advice
