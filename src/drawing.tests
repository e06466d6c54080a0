import system { FakeDisk }

// The plain version, which writes one triangle at a time.
fn plain_obj(points: [Point], factor: F64, triangles: [Marked]) -> Text {
  var numbers = Map<u32, Int>(), vertex_lines = "", face_lines = ""
  for group, members in triangles.group_by(marked => marked.group) {
    face_lines.add("g {group.name()}\n")
    for marked in members {
      for corner in marked.triangle {
        if numbers.has(corner) { continue }
        numbers[corner] = numbers.size + 1
        point = points[corner]
        vertex_lines.add("v {point.x * factor} {point.y * factor} {point.z * factor}\n")
      }

      face_lines.add(
        "f {marked.triangle.map(corner => "{numbers.get(corner) else 0}").join(" ")}\n"
      )
    }
  }

  vertex_lines + face_lines
}

type FewCorners = u32 where it < 20
type FewMaterials = i32 where -1 <= it <= 1
type SmallSize = Int where 1 <= it <= 5

test "writes what the plain version does, however the work is divided" (
  samples: List<([FewCorners; 3], FewMaterials, FewMaterials)>,
  added_at_once: SmallSize,
  job_triangles: SmallSize,
) with Fs, Disk, FileInfo, FileControl = FakeDisk.new() {
  points = List.filled_by(20, at => Point { x: F64(at), y: F64(at) / 7.0, z: -0.1 })
  triangles = samples.map((([a, b, c], lower, higher)) => {
    Marked { triangle: [a, b, c], group: Group { lower, higher } }
  })

  factor = each(1.0, -25.4)
  var drawing = Drawing.new()
  for chunk in triangles.chunks(added_at_once) { drawing.add(chunk) }
  drawing.write(points, Scale { factor }, io.open_to_write("obj"), job_triangles)
  expect io.read_text("obj") == plain_obj(points, factor, triangles)
}
