// Writes a mesh's results, while they're being found.
import cores
import io
import parallel
import tasks
import ./drawing { Drawing, Group, Marked }
import ./faces { FaceKey, Side }
import ./labels { Clash }
import ./mesh { Mesh, Point, number_of }
import ./outputs { Files }
import ./patches { Degrees, Patches }
import ./skin { Search }
import ./surfaces { BadFace, Boundary, Surfaces }
import ./tables
import ./tetrahedra { Listed }
import ./units { Scale }

pub data Counts {
  tetrahedra: Size,
  outer: Size,
  boundaries: Size,
  defects: Size,
  patches: PatchCounts? = none,
}

pub data PatchCounts { patches: Size, labeled: Size, unused: Size }

pub fn Counts.summary(self) -> Text {
  first_line = [
    @tetrahedra.with_noun("tetrahedron", "tetrahedra"),
    @outer.with_noun("outer face", "outer faces"),
    @boundaries.with_noun("boundary face", "boundary faces"),
    @defects.with_noun("defect", "defects"),
  ].join(", ")
  if @patches is some(counts) { "{first_line}\n{counts.summary()}" } else { first_line }
}

fn PatchCounts.summary(self) -> Text {
  [
    @patches.with_noun("patch", "patches"),
    @labeled.with_noun("labeled face", "labeled faces"),
    @unused.with_noun("unused triangle", "unused triangles"),
  ].join(", ")
}

// `files` has an empty file for each of `outputs.of_run`. Patches are found if there's an angle.
pub fn write(take solid: Mesh, files: Files, angle: Degrees?, scale: Scale) -> Counts {
  Mesh { points, tetrahedra, triangles } = take solid
  (outer_csv, boundaries_csv) = (files.get(:outer_csv), files.get(:boundaries_csv))
  outer_csv.add(if angle is none { tables.outer_heading } else { tables.patched_outer_heading })
  boundaries_csv.add(tables.boundaries_heading)

  var search = Search.new(points, tetrahedra), waiting = List<Rendered>()
  var outer = Surface {}, boundaries = Surface {}, bad_faces = List<BadFace>()
  var held_back = List<Side>()
  loop {
    // One shelf's results are written while the next one is searched.
    (_, next) = parallel.both_complete(
      () => for part in waiting {
        outer.add(part.outer, outer_csv)
        boundaries.add(part.boundaries, boundaries_csv)
        bad_faces.extend(part.bad_faces)
        held_back.extend(part.held_back)
      },
      () => search.next_shelf(found => render(found, scale, holds_back_outer: angle is not none)),
    )

    waiting = next else break
    _ = tasks.sleep(0s)
  }

  found = search.finish()
  var counts = Counts {
    tetrahedra: found.count,
    outer: outer.count + held_back.size,
    boundaries: boundaries.count,
    defects: found.repeated.size + found.flat.size + bad_faces.size,
  }

  var clashes = List<Clash>()
  if angle is some(degrees) {
    split = Patches.of(points, held_back, triangles, degrees)
    counts.patches = write_patches(split, held_back, points, scale, files)
    clashes = split.labeling.clashes
    counts.defects += clashes.size
  } else {
    (take outer.drawing).write(points, scale, files.get(:outer_obj))
  }

  (take boundaries.drawing).write(points, scale, files.get(:boundaries_obj))
  files.get(:defects).add(defects(found.repeated, found.flat, bad_faces, clashes))
  counts
}

// Writes outer.csv's rows, outer.obj and patches.csv.
fn write_patches(
  split: Patches,
  outer: [Side],
  points: [Point],
  scale: Scale,
  files: Files,
) -> PatchCounts {
  (patch_of, members) = (split.division.patch_of[..], split.division.members[..])
  add_rows(files.get(:outer_csv), outer.size, (start, end) => {
    tables.patched_outer_lines(outer[start..end], patch_of[start..end], scale)
  })

  groups = parallel.map(members, patch => corners_of(patch, outer, scale))
  outer_obj = files.get(:outer_obj)
  drawing.write_groups(groups, patch => "patch_{patch + 1}", points, scale, outer_obj)

  patches_csv = files.get(:patches_csv)
  patches_csv.add(tables.patches_heading)
  add_rows(patches_csv, members.size, (start, end) => {
    tables.patch_lines(split, start, end, outer, points, scale)
  })

  PatchCounts {
    patches: members.size,
    labeled: split.labeling.labeled_count(),
    unused: split.labeling.unused,
  }
}

const job_rows = 1 << 13

// Makes the rows on all cores, a range at a time.
fn add_rows(file: io.File, count: Size, lines_between: pure fn(Size, Size) -> List<u8>) {
  _ = cores.fold(
    List.filled_by(count.ceil_div(job_rows), job => job * job_rows),
    :in_order,
    0,
    start => lines_between(start, min(start + job_rows, count)),
    (edit _, take lines) => file.add(lines),
  )
}

fn corners_of(members: [Size], outer: [Side], scale: Scale) -> List<i32> {
  List.filled_by(3 * members.size, at => i32(scale.triangle(outer[members[at / 3]].face)[at % 3]))
}

// Some faces of one surface, as lines of its CSV file and as triangles to draw.
data Rows { lines: List<u8>, triangles: List<Marked> }

data Rendered {
  outer: Rows,
  boundaries: Rows,
  bad_faces: List<BadFace>,
  held_back: List<Side>,  // outer faces that can't be written until their patches are known
}

data Surface { count: Size = 0, drawing: Drawing = Drawing.new() }

fn Surface.add(edit self, rows: Rows, csv: io.File) {
  if rows.triangles.is_empty() { return }
  csv.add(rows.lines)
  @drawing.add(rows.triangles)
  @count += rows.triangles.size
}

fn render(take found: Surfaces, scale: Scale, holds_back_outer: Bool) -> Rendered {
  held_back = if holds_back_outer { found.outer.take() } else { [] }
  Rendered {
    outer: outer_rows(found.outer, scale),
    boundaries: boundary_rows(found.boundaries, scale),
    bad_faces: take found.bad_faces,
    held_back,
  }
}

fn outer_rows(outer: [Side], scale: Scale) -> Rows {
  Rows {
    lines: tables.outer_lines(outer, scale),
    triangles: List.filled_by(outer.size, at => marked(outer[at], outer[at], scale)),
  }
}

fn boundary_rows(boundaries: [Boundary], scale: Scale) -> Rows {
  Rows {
    lines: tables.boundary_lines(boundaries, scale),
    triangles: List.filled_by(boundaries.size, at => {
      marked(boundaries[at].lower, boundaries[at].higher, scale)
    }),
  }
}

// The triangle points the way that `lower` does.
inline fn marked(lower: Side, higher: Side, scale: Scale) -> Marked {
  Marked {
    triangle: scale.triangle(lower.face),
    group: Group { lower: lower.material(), higher: higher.material() },
  }
}

fn defects(repeated: [Listed], flat: [Listed], bad_faces: [BadFace], clashes: [Clash]) -> Text {
  var text = ""
  for listed in repeated { text.add("repeated-corner: {describe(listed)}\n") }
  for listed in flat { text.add("flat: {describe(listed)}\n") }
  for bad in bad_faces {
    text.add("{bad.fault.name}: face {corner_list(bad.key)} has owners {number_list(bad.owners)}\n")
  }

  for clash in clashes {
    given = clash.labels.map(label => "{label}").join(" ")
    text.add("label-clash: face {corner_list(clash.key)} has labels {given}\n")
  }

  text
}

fn describe(listed: Listed) -> Text {
  "tetrahedron {number_of(listed.owner)} has corners {number_list(listed.corners)}"
}

fn corner_list(key: FaceKey) -> Text { number_list([key.low, key.middle, key.high]) }

fn number_list(positions: [u32]) -> Text { positions.map(at => "{number_of(at)}").join(" ") }
