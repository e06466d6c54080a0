import random
import ./mesh { Tetrahedron }
import ./plain { PlainMesh }
import ./reader_helpers { outcome, pick, read_whole }

const sample = """
  # One tetrahedron.
  MeshVersionFormatted 2
   Dimension
   3
  Vertices 4
  0 0 0 1
  1 0 0 1
  0 1 0 1
  0 0 1E-3 1
  Triangles
  1
  1 2 3 9
  Hexahedra 0
  Tetrahedra
  1
  1 2 3 4 17
  End
  """

fn parse(text: [u8], reads_triangles: Bool = false) -> PlainMesh {
  plain.unfiled(read_whole(text, reads_triangles))
}

// The outcome for the sample, once a part of it is replaced.
fn outcome_with(part: Str, replacement: Str, reads_triangles: Bool = false) -> Text {
  outcome(() => read_whole(sample.replace(part, replacement), reads_triangles))
}

test "a file reads the same with either line ending, wherever its blocks are cut" {
  lines =
    sample.replace("\n", each("\n", "\r\n")).bytes.split_inclusive('\n').map(line => copy line)
  cut = each(0..lines.size)
  var reader = Reader.new()
  reader.feed(lines[..cut].join([]))
  reader.feed(lines[cut..].join([]))
  solid = plain.unfiled(reader.finish())
  expect solid.points.size == 4 and solid.points[3] == Point { x: 0.0, y: 0.0, z: 0.001 }
  expect solid.tetrahedra == [Tetrahedron { corners: [0, 1, 2, 3], material: 17 }]
}

test "each mistake is reported with its line" {
  expect outcome_with(sample, "") == "1: {not_medit}"
  expect outcome_with("MeshVersionFormatted 2", "$MeshFormat") == "2: {not_medit}"
  expect outcome_with(" 3\nV", " 2\nV") == "4: the dimension has to be 3"
  expect outcome_with("Vertices 4", "Vertices -4")
    == "5: expected a whole number from 0 to 2147483647"
  expect outcome_with("Vertices 4", "Vertices 3")
    == "10: the section above has 4 records, but says 3"
  expect outcome_with("Vertices 4", "Vertices 2147483647")
    == "10: expected a vertex: three finite coordinates and a label (number 5 of 2147483647)"
  expect outcome_with("1 0 0 1", "NaN 0 0 1")
    == "7: expected a vertex: three finite coordinates and a label (number 2 of 4)"
  expect outcome_with("Triangles", "Vertices") == "10: the vertices are listed twice"
  expect outcome_with("Triangles", "7") == "10: expected a keyword"
  expect outcome_with("Hexahedra 0", "Hexahedra 1")
    == "13: the mesh has solids other than four-cornered tetrahedra"
  expect outcome_with("Vertices", "Normals") == "14: Vertices has to come before Tetrahedra"
  expect outcome_with("4 17", "5 17")
    == "16: expected a tetrahedron: four corners from 1 to 4 and a material (number 1 of 1)"
  expect outcome_with("Tetrahedra", "Edges") == "17: there is no Tetrahedra section"
  expect outcome_with("End", "End\nTetrahedra") == "18: there is more after End"
}

test "solids aren't skipped along with another section, or for how they're spelled" {
  brick = "1\n1 2 3 4 1 2 3 4 7"
  expect outcome_with("9\nHexahedra 0", "9 Hexahedra {brick}")
    == "12: a keyword has to begin its line"
  expect outcome_with("End", "Edges 0 Tetrahedra 1\n4 3 2 1 7\nEnd")
    == "17: a keyword has to begin its line"
  expect outcome_with("Hexahedra 0", "Hexaedra {brick}")
    == "13: the mesh has solids other than four-cornered tetrahedra"
}

// It has no final line feed, and is often long enough for the vector code.
fn skipped_section(edit rng: random.Rng) -> Text {
  keyword = pick(edit rng, ["Edges 0", "Normals", "RequiredTetrahedra", "SolAtHexahedra 3"])
  numbers = pick(edit rng, ["\n1 2 3 9", "\n-1e-3 .5 2E+0"]).repeat(rng.below(2) * rng.below(40))
  keyword + numbers + pick(edit rng, ["", "", "\n0 -nan inf", "\n\"a mesh of tetrahedra\""])
}

test "more solids get a file refused wherever they are, and other sections don't" (seed: u32) {
  var rng = random.new(seed)
  start = sample.trim_suffix("End") + skipped_section(edit rng)
  gap = pick(edit rng, ["\n", " ", "\t", "\r", "\n\u{b}", "\n\u{feff}", " 7", " # prisms\n"])
  rest = "{"\n1 2 3 4 5".repeat(20)}\nEnd"
  expect parse("{start}{gap}Quadrilaterals 20{rest}") == parse(sample)
  for keyword in [
    "Tetrahedra", "TetrahedraP2", "HEXAHEDRA", "HexahedraQ2", "Hexaedra", "Pentahedra", "prisms",
    "Pyramids", "PolyhedraHeaders",
  ] {
    expect parse("{start}{gap}{keyword} 20{rest}") fails BadFile { .. }
    expect parse("{sample} {keyword} 1 1 2 3 4 5") fails BadFile { .. }
  }

  // It follows a number, since a word in place of a heading's count would be that section's name.
  expect parse("{start} 0{gap}Wedges 20{rest}") fails BadFile { .. }
}

// This is README.md's list. It's kept apart from the reader's own, so that a slip in that one
// shows.
const skippable = "Edge Triangles Quadrilaterals Polygons Corners Ridges Required Normal Tangent "
  + "Parallel Periodic SolAt SubDomain VertexOn VerticesOn AngleOf BoundingBox Identifier Geometry "
  + "Time Iterations"

// It's often one that can be skipped, or nearly so.
fn some_keyword(edit rng: random.Rng) -> Text {
  base = pick(edit rng, skippable.words().list() + ["Wedges", "Prism", "Tetrahedron", "Vertex"])
  word = base.first_bytes(pick_size(edit rng, base.size)) + pick(edit rng, ["", "", "s", "P2"])
  pick(edit rng, [word, word.lower_ascii(), word.upper_ascii()])
}

fn pick_size(edit rng: random.Rng, whole: Size) -> Size {
  [1, whole - 1, whole, whole][rng.below(4)]
}

test "a section is skipped exactly if its keyword is listed, wherever it is" (seed: u32) {
  var rng = random.new(seed)
  for _ in 0..20 {
    keyword = some_keyword(edit rng)
    if keyword.lower_ascii() == "prisms" { continue }
    next = pick(edit rng, ["Vertices", "Triangles", "Hexahedra", "Tetrahedra", "End"])
    (before, some(after)) = sample.cut_text(next) else panic("the sample has it")
    start = before + pick(edit rng, ["", "{skipped_section(edit rng)}\n"])
    records = "\n1 2 3 4 5".repeat(rng.below(2) * 20)
    text = "{start}{keyword}{pick(edit rng, [" ", "\n"])}7{records}\n{next}{after}"
    reads_triangles = rng.below(2) == 1 and keyword.lower_ascii() != "triangles"
    if skippable.lower_ascii().words().any(kind => keyword.lower_ascii().starts_with(kind)) {
      expect parse(text, reads_triangles) == parse(sample, reads_triangles)
    } else {
      expect parse(text, reads_triangles) fails BadFile { line, message }
        and line == start.count("\n") + 1
        and message == "unknown keyword {keyword}"
    }
  }
}

test "no change to one byte of their heading gets other solids skipped" {
  usual = "\n1 2 0".repeat(each(0, 40))
  (start, rest) = ("{sample.trim_suffix("End")}Edges 0{usual}", "\n5 6 7 1 2 3 1{usual}\nEnd")
  heading = each("\nPrisms 1", "\nprisms\n1")
  for at in 0..heading.size {
    for byte in 0..256 {
      // A comment or a quotation that begins there takes the whole heading.
      if at <= 1 and u8(byte) is '#' | '"' { continue }
      damaged = concat([start, heading.bytes[..at], [u8(byte)], heading.bytes[at + 1..], rest])
      expect parse(damaged) fails BadFile { .. }
    }
  }
}

test "in a skipped section, names and numbers that aren't finite aren't keywords" {
  for line in [
    "nan 0 0",
    "NaN nan NAN",
    "inf 0 0",
    "INF",
    "Infinity -Infinity",
    "-nan(ind) 1.#INF",
    "1D-3 x",
    "\"a part\"",
    "Geometry parts/left bracket.geo",
    "Edges many",
  ] {
    expect parse(sample.replace("End", "Normals\n{line}\nEnd")) == parse(sample)
  }

  expect outcome_with("End", "nan 0 0\nEnd") == "17: unknown keyword nan"
  expect outcome_with("End", "Normals\nnan Prisms 1\nEnd") == "18: a keyword has to begin its line"
}

test "a file with a record lost or written twice is refused" {
  whole = sample.replace("1\n1 2 3 4 17", "2\n1 2 3 4 17\n4 3 2 1 18")
  expect parse(whole).tetrahedra.size == 2
  record = each("0 0 0 1\n", "0 0 1E-3 1\n", "1 2 3 4 17\n", "4 3 2 1 18\n")
  expect parse(whole.replace(record, record.repeat(each(0, 2)))) fails BadFile { .. }
}

test "a file that's cut short anywhere is refused" {
  for size in 0..sample.size { expect parse(sample.bytes[..size]) fails BadFile { .. } }
}

test "a damaged file is refused, or has only corners that exist" (changes: List<(u8, u8)>) {
  var text = copy sample.bytes
  for (position, byte) in changes.first_items(3) { text[Int(position) % text.size] = byte }
  solid = parse(text, reads_triangles: each(false, true)) catch _ { return }
  expect solid.triangles.all(found => found.corners.all(corner => corner < solid.points.size))
  expect solid.tetrahedra.all(found => found.corners.all(corner => corner < solid.points.size))
}

test "a block that's long enough to be filed at once keeps its tetrahedra in order" {
  count = tetrahedra.max_part_size / 2 + 1
  rows = List.filled_by(count, at => "1 2 3 4 {at}").join("\n")
  found = parse(sample.replace("1\n1 2 3 4 17", "{count}\n{rows}")).tetrahedra
  expect found
    == List.filled_by(count, at => Tetrahedron { corners: [0, 1, 2, 3], material: i32(at) })
}

const triangle_section = "Triangles\n1\n1 2 3 9\n"

test "triangles are read from either side of the tetrahedra, but only if they're asked for" {
  section = "TRIANGLES 2\n4 2 1 -2147483648 # a bore\n\n1 1 3 2147483647\n"
  without = sample.replace(triangle_section, "")
  text = each(sample.replace(triangle_section, section), without.replace("End", "{section}End"))
  expect parse(text, reads_triangles: true).triangles == [
    Labeled { corners: [3, 1, 0], label: i32.min_value() },
    Labeled { corners: [0, 0, 2], label: i32.max_value() },
  ]

  expect parse(text) == parse(without, reads_triangles: true)
}

test "triangles are checked as strictly as tetrahedra, but only if they're asked for" {
  expected = "expected a triangle: three corners from 1 to 4 and a label"
  bad_lines = ["1 2 5 9", "0 2 3 9", "1 2 3", "1 2 3 9 9", "1 2 3 2147483648", "1 2 3 1.5"]
  var mistakes: List<(Text, Text, Text)> = [
    ("Triangles\n1", "Triangles\n2", "13: {expected} (number 2 of 2)"),
    ("Triangles\n1", "Triangles\n0", "13: the section above has 1 records, but says 0"),
    ("Triangles\n1", "Triangles", "11: expected a whole number from 0 to 2147483647"),
    ("End", "Triangles 0\nEnd", "17: the triangles are listed twice"),
    ("Vertices", "Triangles 0\nVertices", "5: Vertices has to come before Triangles"),
    ("Triangles", "Edges 0 Triangles", "10: a keyword has to begin its line"),
    ("End", "End Triangles 0", "17: a keyword has to begin its line"),
  ]
  for line in bad_lines {
    mistakes.push(("1 2 3 9", line, "12: {expected} (number 1 of 1)"))
  }

  for (part, replacement, complaint) in mistakes {
    expect outcome_with(part, replacement, reads_triangles: true) == complaint
    expect parse(sample.replace(part, replacement)) == parse(sample)
  }

  required = sample.replace("End", "RequiredTriangles 1\n1\nEnd")
  for reads_triangles in [false, true] {
    expect parse(required, reads_triangles) == parse(sample, reads_triangles)
  }
}
