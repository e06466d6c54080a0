// Writes a mesh's results, while they're being found. They count corners and tetrahedra from 1, as
// the input does.
import io
import parallel
import tasks
import ./drawing { Drawing, Group, Marked }
import ./faces { Side }
import ./mesh { Mesh }
import ./numerals { Form }
import ./skin { Search }
import ./surfaces { BadFace, Surfaces }
import ./tetrahedra { Listed }

// They're saved in this order, so a folder that has the last one is complete.
pub table Output | file_name: Str {
  outer_obj      | "outer.obj"
  outer_csv      | "outer.csv"
  boundaries_obj | "boundaries.obj"
  boundaries_csv | "boundaries.csv"
  patches_csv    | "patches.csv"
  defects        | "defects.txt"
}

// Returns those that a run writes.
pub fn outputs(has_patches: Bool) -> List<Output> {
  Output.all.filter(output => has_patches or output != :patches_csv)
}

pub data Counts { tetrahedra: Size, outer: Size, boundaries: Size, defects: Size }

pub fn Counts.summary(self) -> Text {
  [
    @tetrahedra.with_noun("tetrahedron", "tetrahedra"),
    @outer.with_noun("outer face", "outer faces"),
    @boundaries.with_noun("boundary face", "boundary faces"),
    @defects.with_noun("defect", "defects"),
  ].join(", ")
}

// `files` has an empty file for each of `outputs`.
pub fn write(take solid: Mesh, files: [io.File]) -> Counts {
  Mesh { points, tetrahedra, .. } = take solid
  (outer_csv, boundaries_csv) = (files[Int(Output.outer_csv)], files[Int(Output.boundaries_csv)])
  outer_csv.add("a,b,c,tetrahedron,material\n")
  boundaries_csv.add("a,b,c,tetrahedron,material,neighbor,neighbor_material\n")

  var search = Search.new(points, tetrahedra), waiting = List<Rendered>()
  var outer = Surface {}, boundaries = Surface {}, bad_faces = List<BadFace>()
  loop {
    // One shelf's results are written while the next one is searched.
    (_, next) = parallel.both_complete(
      () => for part in waiting {
        outer.add(part.outer, outer_csv)
        boundaries.add(part.boundaries, boundaries_csv)
        bad_faces.extend(part.bad_faces)
      },
      () => search.next_shelf(found => render(found)),
    )

    waiting = next else break
    _ = tasks.sleep(0s)
  }

  found = search.finish()
  counts = Counts {
    tetrahedra: found.count,
    outer: outer.count,
    boundaries: boundaries.count,
    defects: found.repeated.size + found.flat.size + bad_faces.size,
  }

  (take outer.drawing).write(points, files[Int(Output.outer_obj)])
  (take boundaries.drawing).write(points, files[Int(Output.boundaries_obj)])
  files[files.size - 1].add(defects(found.repeated, found.flat, bad_faces))
  counts
}

// Some faces of one surface, as lines of its CSV file and as triangles to draw.
data Rows { lines: List<u8>, triangles: List<Marked> }

data Rendered { outer: Rows, boundaries: Rows, bad_faces: List<BadFace> }

data Surface { count: Size = 0, drawing: Drawing = Drawing.new() }

fn Surface.add(edit self, rows: Rows, csv: io.File) {
  if rows.triangles.is_empty() { return }
  csv.add(rows.lines)
  @drawing.add(rows.triangles)
  @count += rows.triangles.size
}

fn render(take found: Surfaces) -> Rendered {
  Rendered {
    outer: rows_of(found.outer, side => [side]),
    boundaries: rows_of(found.boundaries, boundary => [boundary.lower, boundary.higher]),
    bad_faces: take found.bad_faces,
  }
}

inline fn number(position: u32) -> i32 { i32(position + 1) }

// Each face points the way that its first side does.
fn rows_of<T: Plain, n>(faces: [T], sides_of: fn(T) -> [Side; n]) -> Rows {
  columns = 3 + 2 * n
  var numbers = List.filled(columns * faces.size, i32(0)), lines = List<u8>()
  triangles = List.filled_by(faces.size, at => {
    sides = sides_of(faces[at])
    triangle = sides[0].face.triangle()
    edit row = numbers.chunk(at, columns)
    for k in 0..3 { row[k] = number(triangle[k]) }
    for k in 0..n {
      (row[3 + 2 * k], row[4 + 2 * k]) = (number(sides[k].face.owner()), sides[k].material())
    }

    Marked {
      triangle,
      group: Group { lower: sides[0].material(), higher: sides[n - 1].material() },
    }
  })

  lines.reserve(8 * numbers.size)
  numerals.add_lines(edit lines, Form { prefix: "", columns, separator: ',' }, numbers)
  Rows { lines, triangles }
}

fn defects(repeated: [Listed], flat: [Listed], bad_faces: [BadFace]) -> Text {
  var text = ""
  for listed in repeated { text.add("repeated-corner: {describe(listed)}\n") }
  for listed in flat { text.add("flat: {describe(listed)}\n") }
  for bad in bad_faces {
    corners = number_list([bad.key.low, bad.key.middle, bad.key.high])
    text.add("{bad.fault.name}: face {corners} has owners {number_list(bad.owners)}\n")
  }

  text
}

fn describe(listed: Listed) -> Text {
  "tetrahedron {number(listed.owner)} has corners {number_list(listed.corners)}"
}

fn number_list(positions: [u32]) -> Text { positions.map(at => "{number(at)}").join(" ") }
