// Writes a mesh's results, while they're being found. They count corners and tetrahedra from 1, as
// the input does.
import cores
import io
import parallel
import tasks
import ./drawing { Drawing, Group, Marked }
import ./faces { FaceKey, Side }
import ./figures { Figures }
import ./labels { Clash }
import ./mesh { Mesh, Point }
import ./numerals { Form }
import ./outputs { Files }
import ./patches { Degrees, Patches }
import ./skin { Search }
import ./surfaces { BadFace, Surfaces }
import ./tetrahedra { Listed }
import ./units { Scale }

pub data Counts {
  tetrahedra: Size,
  outer: Size,
  boundaries: Size,
  defects: Size,
  patches: PatchCounts? = none,
}

pub data PatchCounts { patches: Size, labeled: Size, unused: Size }

pub fn Counts.summary(self) -> Text {
  first_line = [
    @tetrahedra.with_noun("tetrahedron", "tetrahedra"),
    @outer.with_noun("outer face", "outer faces"),
    @boundaries.with_noun("boundary face", "boundary faces"),
    @defects.with_noun("defect", "defects"),
  ].join(", ")
  if @patches is some(counts) { "{first_line}\n{counts.summary()}" } else { first_line }
}

fn PatchCounts.summary(self) -> Text {
  [
    @patches.with_noun("patch", "patches"),
    @labeled.with_noun("labeled face", "labeled faces"),
    @unused.with_noun("unused triangle", "unused triangles"),
  ].join(", ")
}

// `files` has an empty file for each of `outputs.of_run`. Patches are found if there's an angle.
pub fn write(take solid: Mesh, files: Files, angle: Degrees?, scale: Scale) -> Counts {
  Mesh { points, tetrahedra, triangles } = take solid
  (outer_csv, boundaries_csv) = (files.get(:outer_csv), files.get(:boundaries_csv))
  outer_csv.add("a,b,c,tetrahedron,material{if angle is none { "" } else { ",patch" }}\n")
  boundaries_csv.add("a,b,c,tetrahedron,material,neighbor,neighbor_material\n")

  var search = Search.new(points, tetrahedra), waiting = List<Rendered>()
  var outer = Surface {}, boundaries = Surface {}, bad_faces = List<BadFace>()
  var held_back = List<Side>()
  loop {
    // One shelf's results are written while the next one is searched.
    (_, next) = parallel.both_complete(
      () => for part in waiting {
        outer.add(part.outer, outer_csv)
        boundaries.add(part.boundaries, boundaries_csv)
        bad_faces.extend(part.bad_faces)
        held_back.extend(part.held_back)
      },
      () => search.next_shelf(found => render(found, scale, holds_back_outer: angle is not none)),
    )

    waiting = next else break
    _ = tasks.sleep(0s)
  }

  found = search.finish()
  var counts = Counts {
    tetrahedra: found.count,
    outer: outer.count + held_back.size,
    boundaries: boundaries.count,
    defects: found.repeated.size + found.flat.size + bad_faces.size,
  }

  var clashes = List<Clash>()
  if angle is some(degrees) {
    split = Patches.of(points, held_back, triangles, degrees)
    counts.patches = write_patches(split, held_back, points, scale, files)
    clashes = split.labeling.clashes
    counts.defects += clashes.size
  } else {
    (take outer.drawing).write(points, scale, files.get(:outer_obj))
  }

  (take boundaries.drawing).write(points, scale, files.get(:boundaries_obj))
  files.get(:defects).add(defects(found.repeated, found.flat, bad_faces, clashes))
  counts
}

// Writes outer.csv's rows, outer.obj and patches.csv.
fn write_patches(
  split: Patches,
  outer: [Side],
  points: [Point],
  scale: Scale,
  files: Files,
) -> PatchCounts {
  (patch_of, members) = (split.division.patch_of[..], split.division.members[..])
  add_rows(files.get(:outer_csv), outer.size, (start, end) => {
    outer_lines(outer[start..end], patch_of[start..end], scale)
  })

  groups = parallel.map(members, patch => corners_of(patch, outer, scale))
  outer_obj = files.get(:outer_obj)
  drawing.write_groups(groups, patch => "patch_{patch + 1}", points, scale, outer_obj)

  patches_csv = files.get(:patches_csv)
  patches_csv.add("patch,label,faces,area,x,y,z,nx,ny,nz\n")
  add_rows(patches_csv, members.size, (start, end) => {
    patch_lines(split, start, end, outer, points, scale)
  })

  PatchCounts {
    patches: members.size,
    labeled: split.labeling.labeled_count(),
    unused: split.labeling.unused,
  }
}

const job_rows = 1 << 13

// Makes the rows on all cores, a range at a time.
fn add_rows(file: io.File, count: Size, lines_between: pure fn(Size, Size) -> List<u8>) {
  _ = cores.fold(
    List.filled_by(count.ceil_div(job_rows), job => job * job_rows),
    :in_order,
    0,
    start => lines_between(start, min(start + job_rows, count)),
    (edit _, take lines) => file.add(lines),
  )
}

fn outer_lines(outer: [Side], patch_of: [Size], scale: Scale) -> List<u8> {
  var numbers = List<i32>(), lines = List<u8>()
  for at, side in outer {
    for corner in scale.triangle(side.face) { numbers.push(number(corner)) }
    numbers.extend([number(side.face.owner()), side.material(), i32(patch_of[at] + 1)])
  }

  numerals.add_lines(edit lines, Form { prefix: "", columns: 6, separator: ',' }, numbers)
  lines
}

fn corners_of(members: [Size], outer: [Side], scale: Scale) -> List<i32> {
  List.filled_by(3 * members.size, at => i32(scale.triangle(outer[members[at / 3]].face)[at % 3]))
}

fn patch_lines(
  split: Patches,
  start: Size,
  end: Size,
  outer: [Side],
  points: [Point],
  scale: Scale,
) -> List<u8> {
  var text = ""
  for patch in start..end {
    members = split.division.members[patch]
    text.add("{patch + 1},{split.labeling.label(members[0])},{members.size}")
    Figures { area, center, normal } = Figures.of(members, outer, split.areas, points, scale)
    for figure in [area, center.x, center.y, center.z, normal.x, normal.y, normal.z] {
      if figure == F64.infinity() { text.add(",inf") } else { text.add(",{figure}") }
    }

    text.push('\n')
  }

  text.into_bytes()
}

// Some faces of one surface, as lines of its CSV file and as triangles to draw.
data Rows { lines: List<u8>, triangles: List<Marked> }

data Rendered {
  outer: Rows,
  boundaries: Rows,
  bad_faces: List<BadFace>,
  held_back: List<Side>,  // outer faces that can't be written until their patches are known
}

data Surface { count: Size = 0, drawing: Drawing = Drawing.new() }

fn Surface.add(edit self, rows: Rows, csv: io.File) {
  if rows.triangles.is_empty() { return }
  csv.add(rows.lines)
  @drawing.add(rows.triangles)
  @count += rows.triangles.size
}

fn render(take found: Surfaces, scale: Scale, holds_back_outer: Bool) -> Rendered {
  held_back = if holds_back_outer { found.outer.take() } else { [] }
  Rendered {
    outer: rows_of(found.outer, scale, side => [side]),
    boundaries: rows_of(found.boundaries, scale, boundary => [boundary.lower, boundary.higher]),
    bad_faces: take found.bad_faces,
    held_back,
  }
}

inline fn number(position: u32) -> i32 { i32(position + 1) }

// Each face points the way that its first side does.
fn rows_of<T: Plain, n>(faces: [T], scale: Scale, sides_of: fn(T) -> [Side; n]) -> Rows {
  columns = 3 + 2 * n
  var numbers = List.filled(columns * faces.size, i32(0)), lines = List<u8>()
  triangles = List.filled_by(faces.size, at => {
    sides = sides_of(faces[at])
    triangle = scale.triangle(sides[0].face)
    edit row = numbers.chunk(at, columns)
    for k in 0..3 { row[k] = number(triangle[k]) }
    for k in 0..n {
      (row[3 + 2 * k], row[4 + 2 * k]) = (number(sides[k].face.owner()), sides[k].material())
    }

    Marked {
      triangle,
      group: Group { lower: sides[0].material(), higher: sides[n - 1].material() },
    }
  })

  lines.reserve(8 * numbers.size)
  numerals.add_lines(edit lines, Form { prefix: "", columns, separator: ',' }, numbers)
  Rows { lines, triangles }
}

fn defects(repeated: [Listed], flat: [Listed], bad_faces: [BadFace], clashes: [Clash]) -> Text {
  var text = ""
  for listed in repeated { text.add("repeated-corner: {describe(listed)}\n") }
  for listed in flat { text.add("flat: {describe(listed)}\n") }
  for bad in bad_faces {
    text.add("{bad.fault.name}: face {corner_list(bad.key)} has owners {number_list(bad.owners)}\n")
  }

  for clash in clashes {
    given = clash.labels.map(label => "{label}").join(" ")
    text.add("label-clash: face {corner_list(clash.key)} has labels {given}\n")
  }

  text
}

fn describe(listed: Listed) -> Text {
  "tetrahedron {number(listed.owner)} has corners {number_list(listed.corners)}"
}

fn corner_list(key: FaceKey) -> Text { number_list([key.low, key.middle, key.high]) }

fn number_list(positions: [u32]) -> Text { positions.map(at => "{number(at)}").join(" ") }
