// Writes a mesh's results, while they're being found.
import cores
import io
import parallel
import tasks
import ./drawing { Drawing, Group, Marked }
import ./faces { FaceKey, Side }
import ./labels { Clash }
import ./mesh { Labeled, Mesh, Point, number_of }
import ./outputs { Files }
import ./patches { Degrees, Patches }
import ./skin { Search, Survey }
import ./surfaces { BadFace, Boundary }
import ./tables
import ./tetrahedra { Listed, Tetrahedra }
import ./units { Scale }

pub data Counts {
  tetrahedra: Size,
  outer: Size,
  boundaries: Size,
  defects: Size,
  patches: PatchCounts? = none,
}

pub data PatchCounts { patches: Size, labeled: Size, unused: Size }

pub fn Counts.summary(self) -> Text {
  first_line = [
    @tetrahedra.with_noun("tetrahedron", "tetrahedra"),
    @outer.with_noun("outer face", "outer faces"),
    @boundaries.with_noun("boundary face", "boundary faces"),
    @defects.with_noun("defect", "defects"),
  ].join(", ")
  if @patches is some(counts) { "{first_line}\n{counts.summary()}" } else { first_line }
}

fn PatchCounts.summary(self) -> Text {
  [
    @patches.with_noun("patch", "patches"),
    @labeled.with_noun("labeled face", "labeled faces"),
    @unused.with_noun("unused triangle", "unused triangles"),
  ].join(", ")
}

// `files` has an empty file for each of `outputs.of_run`. Patches are found if there's an angle.
pub fn write(take solid: Mesh, files: Files, angle: Degrees?, scale: Scale) -> Counts {
  Mesh { points, tetrahedra, triangles } = take solid
  writer = Writer { files, points, scale }
  (outer, rest) = match angle {
    none => writer.by_material(tetrahedra)
    some(degrees) => writer.by_patch(tetrahedra, triangles, degrees)
  }

  counts = Counts.of(outer, rest)
  (take rest.boundaries.drawing).write(points, scale, files.get(:boundaries_obj))
  files.get(:defects).add(defects(rest.survey, rest.bad_faces, outer.clashes))
  counts
}

type Writer { files: Files, points: [Point], scale: Scale }

// What's left to report about the outer surface, once its own files are written.
data Outer { count: Size, clashes: List<Clash> = [], patches: PatchCounts? = none }

// All that a search finds apart from the outer faces.
data Rest { survey: Survey, boundaries: Surface, bad_faces: List<BadFace> }

fn Counts.of(outer: Outer, rest: Rest) -> Counts {
  Survey { count, repeated, flat } = rest.survey
  Counts {
    tetrahedra: count,
    outer: outer.count,
    boundaries: rest.boundaries.count,
    defects: repeated.size + flat.size + rest.bad_faces.size + outer.clashes.size,
    patches: outer.patches,
  }
}

// Without patches, the outer faces' rows are written as they're found.
fn Writer.by_material(self, take tetrahedra: Tetrahedra) -> (Outer, Rest) {
  (csv, scale) = (@files.get(:outer_csv), @scale)
  csv.add(tables.outer_heading)
  var outer = Surface {}
  rest = @search(tetrahedra, (take sides) => outer_rows(sides, scale), rows => outer.add(rows, csv))
  (take outer.drawing).write(@points, scale, @files.get(:outer_obj))
  (Outer { count: outer.count }, rest)
}

// A face's patch isn't known until the search ends, so the outer faces are held back until then.
fn Writer.by_patch(
  self,
  take tetrahedra: Tetrahedra,
  triangles: [Labeled],
  angle: Degrees,
) -> (Outer, Rest) {
  @files.get(:outer_csv).add(tables.patched_outer_heading)
  var outer = List<Side>()
  rest = @search(tetrahedra, (take sides) => sides, sides => outer.extend(sides))
  split = Patches.of(@points, outer, triangles, angle)
  @write_patches(split, outer)
  patches = PatchCounts {
    patches: split.division.members.size,
    labeled: split.labeling.labeled_count(),
    unused: split.labeling.unused,
  }

  (Outer { count: outer.size, clashes: split.labeling.clashes, patches }, rest)
}

// What one job of the search found, ready to be written.
data Prepared<T> { outer: T, boundaries: Rows, bad_faces: List<BadFace> }

// Runs the search, and writes boundaries.csv. Each job's outer faces go to `prepare` on that job's
// core, and what it makes of them goes to `keep`, in order.
fn Writer.search<T: Owned>(
  self,
  take tetrahedra: Tetrahedra,
  prepare: pure fn(take List<Side>) -> T,
  keep: nonblocking fn(T) fails io.Error,
) -> Rest {
  (csv, scale) = (@files.get(:boundaries_csv), @scale)
  csv.add(tables.boundaries_heading)
  var search = Search.new(@points, tetrahedra), waiting = List<Prepared<T>>()
  var boundaries = Surface {}, bad_faces = List<BadFace>()
  loop {
    // One shelf's results are written while the next one is searched.
    (_, next) = parallel.both_complete(
      () => for job in waiting {
        keep(job.outer)
        boundaries.add(job.boundaries, csv)
        bad_faces.extend(job.bad_faces)
      },
      () => search.next_shelf((take found) => Prepared {
        outer: prepare(take found.outer),
        boundaries: boundary_rows(found.boundaries, scale),
        bad_faces: take found.bad_faces,
      }),
    )

    waiting = next else break

    // Nothing above waits, so without this the tasks that sync the files would get no turn, and the
    // disk would be idle until the search ended. See `keep_syncing` in results.stet.
    _ = tasks.sleep(0s)
  }

  Rest { survey: search.finish(), boundaries, bad_faces }
}

// Writes outer.csv's rows, outer.obj and patches.csv.
fn Writer.write_patches(self, split: Patches, outer: [Side]) {
  (points, scale) = (@points, @scale)
  (patch_of, members) = (split.division.patch_of[..], split.division.members[..])
  add_rows(@files.get(:outer_csv), outer.size, (start, end) => {
    tables.patched_outer_lines(outer[start..end], patch_of[start..end], scale)
  })

  groups = parallel.map(members, patch => corners_of(patch, outer, scale))
  drawing.write_groups(groups, patch => "patch_{patch + 1}", points, scale, @files.get(:outer_obj))

  patches_csv = @files.get(:patches_csv)
  patches_csv.add(tables.patches_heading)
  add_rows(patches_csv, members.size, (start, end) => {
    tables.patch_lines(split, start, end, outer, points, scale)
  })
}

const job_rows = 1 << 13

// Makes the rows on all cores, a range at a time.
fn add_rows(file: io.File, count: Size, lines_between: pure fn(Size, Size) -> List<u8>) {
  _ = cores.fold(
    List.filled_by(count.ceil_div(job_rows), job => job * job_rows),
    :in_order,
    0,
    start => lines_between(start, min(start + job_rows, count)),
    (edit _, take lines) => file.add(lines),
  )
}

fn corners_of(members: [Size], outer: [Side], scale: Scale) -> List<i32> {
  List.filled_by(3 * members.size, at => i32(scale.triangle(outer[members[at / 3]].face)[at % 3]))
}

// Some faces of one surface, as lines of its CSV file and as triangles to draw.
data Rows { lines: List<u8>, triangles: List<Marked> }

data Surface { count: Size = 0, drawing: Drawing = Drawing.new() }

fn Surface.add(edit self, rows: Rows, csv: io.File) {
  if rows.triangles.is_empty() { return }
  csv.add(rows.lines)
  @drawing.add(rows.triangles)
  @count += rows.triangles.size
}

fn outer_rows(outer: [Side], scale: Scale) -> Rows {
  Rows {
    lines: tables.outer_lines(outer, scale),
    triangles: List.filled_by(outer.size, at => marked(outer[at], outer[at], scale)),
  }
}

fn boundary_rows(boundaries: [Boundary], scale: Scale) -> Rows {
  Rows {
    lines: tables.boundary_lines(boundaries, scale),
    triangles: List.filled_by(boundaries.size, at => {
      marked(boundaries[at].lower, boundaries[at].higher, scale)
    }),
  }
}

// The triangle points the way that `lower` does.
inline fn marked(lower: Side, higher: Side, scale: Scale) -> Marked {
  Marked {
    triangle: scale.triangle(lower.face),
    group: Group { lower: lower.material(), higher: higher.material() },
  }
}

fn defects(survey: Survey, bad_faces: [BadFace], clashes: [Clash]) -> Text {
  var text = ""
  for listed in survey.repeated { text.add("repeated-corner: {describe(listed)}\n") }
  for listed in survey.flat { text.add("flat: {describe(listed)}\n") }
  for bad in bad_faces {
    text.add("{bad.fault.name}: face {corner_list(bad.key)} has owners {number_list(bad.owners)}\n")
  }

  for clash in clashes {
    given = clash.labels.map(label => "{label}").join(" ")
    text.add("label-clash: face {corner_list(clash.key)} has labels {given}\n")
  }

  text
}

fn describe(listed: Listed) -> Text {
  "tetrahedron {number_of(listed.owner)} has corners {number_list(listed.corners)}"
}

fn corner_list(key: FaceKey) -> Text { number_list([key.low, key.middle, key.high]) }

fn number_list(positions: [u32]) -> Text { positions.map(at => "{number_of(at)}").join(" ") }
