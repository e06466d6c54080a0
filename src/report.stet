// Turns a skin into the output files. They count corners and tetrahedra from 1, as the input does.
import ./faces { Side }
import ./mesh { Point, Triangle }
import ./skin { Skin }
import ./tetrahedra { Listed }

// They're saved in this order, so a folder that has the last one is complete.
pub table Output | file_name: Str {
  outer_obj      | "outer.obj"
  outer_csv      | "outer.csv"
  boundaries_obj | "boundaries.obj"
  boundaries_csv | "boundaries.csv"
  defects        | "defects.txt"
}

pub fn render(output: Output, points: [Point], found: Skin) -> Text {
  match output {
    :outer_obj => outer_obj(points, found)
    :outer_csv => outer_csv(found)
    :boundaries_obj => boundaries_obj(points, found)
    :boundaries_csv => boundaries_csv(found)
    :defects => defects(found)
  }
}

pub fn summary(found: Skin) -> Text {
  [
    found.tetrahedron_count.with_noun("tetrahedron", "tetrahedra"),
    found.surfaces.outer.size.with_noun("outer face", "outer faces"),
    found.surfaces.boundaries.size.with_noun("boundary face", "boundary faces"),
    found.defect_count().with_noun("defect", "defects"),
  ].join(", ")
}

fn outer_obj(points: [Point], found: Skin) -> Text {
  var groups = Map<Text, List<Triangle>>()
  for side in found.surfaces.outer {
    groups.get_or_insert("material_{side.material}", []).push(side.face.triangle())
  }

  obj(points, groups)
}

fn boundaries_obj(points: [Point], found: Skin) -> Text {
  var groups = Map<Text, List<Triangle>>()
  for boundary in found.surfaces.boundaries {
    name = "between_{boundary.lower.material}_{boundary.higher.material}"
    groups.get_or_insert(name, []).push(boundary.lower.face.triangle())
  }

  obj(points, groups)
}

// Only the points that are used are written, so they're numbered afresh.
fn obj(points: [Point], groups: Map<Text, List<Triangle>>) -> Text {
  var numbers = List.filled(points.size, u32(0)), count: u32 = 0
  var vertex_lines = "", face_lines = ""
  for name, triangles in groups {
    face_lines.add("g {name}\n")
    for triangle in triangles {
      for corner in triangle {
        if numbers[corner] != 0 { continue }
        count += 1
        numbers[corner] = count
        point = points[corner]
        vertex_lines.add("v {point.x} {point.y} {point.z}\n")
      }

      [a, b, c] = triangle
      face_lines.add("f {numbers[a]} {numbers[b]} {numbers[c]}\n")
    }
  }

  vertex_lines.add(face_lines)
  vertex_lines
}

fn number(position: u32) -> Int { Int(position) + 1 }

fn outer_csv(found: Skin) -> Text {
  var text = "a,b,c,tetrahedron,material\n"
  for side in found.surfaces.outer { add_row(edit text, [side]) }
  text
}

fn boundaries_csv(found: Skin) -> Text {
  var text = "a,b,c,tetrahedron,material,neighbor,neighbor_material\n"
  for boundary in found.surfaces.boundaries {
    add_row(edit text, [boundary.lower, boundary.higher])
  }

  text
}

fn add_row(edit text: Text, sides: [Side]) {
  [a, b, c] = sides[0].face.triangle()
  text.add("{number(a)},{number(b)},{number(c)}")
  for side in sides { text.add(",{number(side.face.owner())},{side.material}") }
  text.push('\n')
}

fn defects(found: Skin) -> Text {
  var text = ""
  for listed in found.repeated { text.add("repeated-corner: {describe(listed)}\n") }
  for listed in found.flat { text.add("flat: {describe(listed)}\n") }
  for bad in found.surfaces.bad_faces {
    corners = number_list([bad.key.low, bad.key.middle, bad.key.high])
    text.add("{bad.fault.name}: face {corners} has owners {number_list(bad.owners)}\n")
  }

  text
}

fn describe(listed: Listed) -> Text {
  "tetrahedron {number(listed.owner)} has corners {number_list(listed.corners)}"
}

fn number_list(positions: [u32]) -> Text { positions.map(at => "{number(at)}").join(" ") }
