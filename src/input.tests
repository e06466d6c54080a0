import random
import system { FakeDisk }
import ./mesh { Tetrahedron }
import ./plain { PlainMesh }
import ./reader_helpers { outcome, read_whole }

with Fs, Disk, FileInfo, FileControl = FakeDisk.new()

// Has sections whose records look like the ones before them, and lines that are longer than a
// piece.
fn some_file(edit rng: random.Rng) -> (Text, PlainMesh) {
  points = List.filled_by(4 + rng.below(30), at => Point { x: F64(at), y: rng.float(), z: -1.5 })
  listed = List.filled_by(rng.below(30), at => {
    first = u32(rng.below(points.size - 3))
    Tetrahedron { corners: [first + 2, first, first + 3, first + 1], material: i32(at) }
  })

  triangles =
    List.filled_by(9 + rng.below(30), at => Labeled { corners: [0, 1, 2], label: i32(at) })
  var lines: List<Text> = ["MeshVersionFormatted 2", "Vertices", "{points.size}"]
  lines += points.map(point => "{point.x} {point.y} {point.z} 0")
  lines.push("Triangles {triangles.size}")
  lines += triangles.map(one => "1 2 3 {one.label}")
  lines.push("Tetrahedra {listed.size}")
  lines += listed.map(one => "{one.corners.map(at => "{at + 1}").join(" ")} {one.material}")
  lines += ["Quadrilaterals 9"] + List.filled(9, "1 2 3 4 5") + ["End"]
  for filler in ["", "\u{c}", "# {"long ".repeat(rng.below(130))}"] {
    lines.insert(rng.below(lines.size + 1), filler)
  }

  (lines.join("\n"), PlainMesh { points, tetrahedra: listed, triangles })
}

fn some_sizes(edit rng: random.Rng) -> Sizes {
  Sizes { window: 1 + rng.below(50), piece: 1 + rng.below(150), block: 1 + rng.below(500) }
}

test "a file or a stream gives the same mesh, however it's divided" (seed: u32) {
  var rng = random.new(seed)
  (text, whole) = some_file(edit rng)
  reads_triangles = each(false, true)
  expected = if reads_triangles { whole } else { PlainMesh { ..whole, triangles: [] } }
  (one, other) = (some_sizes(edit rng), some_sizes(edit rng))
  io.save("mesh", text)
  expect plain.unfiled(read_mesh(:file(io.open("mesh")), one, reads_triangles)) == expected
  expect plain.unfiled(read_stream(io.reader("mesh"), other, reads_triangles)) == expected
}

test "a damaged file has the same complaint, however it's divided" (seed: u32, is_cut: Bool) {
  var rng = random.new(seed), text = some_file(edit rng).0.into_bytes()
  at = rng.below(text.size)
  if is_cut { text.truncate(at) } else { text[at] = "x 0\n#"[rng.below(5)] }
  io.save("mesh", text)
  reads_triangles = each(false, true)
  whole = outcome(() => read_whole(text, reads_triangles))
  (one, other) = (some_sizes(edit rng), some_sizes(edit rng))
  expect outcome(() => read_mesh(:file(io.open("mesh")), one, reads_triangles)) == whole
  expect outcome(() => read_stream(io.reader("mesh"), other, reads_triangles)) == whole
}

test "a zero byte anywhere is refused with its line, however the file is divided" (seed: u32) {
  var rng = random.new(seed), text = some_file(edit rng).0.into_bytes()
  text =
    text.replace("5\nEnd", "5{"\n1 2 3 4 5".repeat(40)}\nEnd\n# done").replace(" 0\n", " 0 # a\n")
  reads_triangles = each(false, true)
  for sizes in [Sizes {}, some_sizes(edit rng), some_sizes(edit rng)] {
    at = rng.below(text.size + 1)
    io.save("mesh", concat([text[..at], "\0", text[at..]]))
    line = 1 + text[..at].count(byte => byte == '\n')
    expected = "{line}: there is a zero byte, so the file is damaged or isn't text"
    expect outcome(() => read_mesh(:file(io.open("mesh")), sizes, reads_triangles)) == expected
    expect outcome(() => read_stream(io.reader("mesh"), sizes, reads_triangles)) == expected
  }
}

test "one byte order mark at the very start changes nothing, and any other counts" (
  seed: u32,
  is_cut: Bool,
) {
  var rng = random.new(seed), text = some_file(edit rng).0.into_bytes()
  if is_cut { text.truncate(rng.below(text.size)) }
  sizes = some_sizes(edit rng)
  outcomes = [
    text,
    concat(["\u{feff}", text]),
    concat(["\u{feff}\u{feff}", text]),
    concat(["\n\u{feff}", text]),
  ].map(saved => {
    io.save("mesh", saved)
    from_file = outcome(() => read_mesh(:file(io.open("mesh")), sizes))
    expect outcome(() => read_stream(io.reader("mesh"), sizes, reads_triangles: false)) == from_file
    from_file
  })

  expect outcomes[1] == outcomes[0]
  expect outcomes[2].starts_with("1: expected MeshVersionFormatted")
  expect outcomes[3].starts_with("2: expected MeshVersionFormatted")
}
