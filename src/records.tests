import random
import ./reader_helpers { pick }

fn rows_of(listing: Listing) -> List<Tetrahedron> {
  List.filled_by(listing.size(), at => {
    [a, b, c, d] = listing.corners
    Tetrahedron { corners: [a[at], b[at], c[at], d[at]], material: listing.materials[at] }
  })
}

test "a run ends at the first line that isn't a record" {
  run = "1 2 3 4 7\r\n\n # note\n\t4  3 2 1 -2 # last\n"
  var listing = Listing {}
  expect scan_tetrahedra("{run}Quadrilaterals\n1 2 3 4 9\n", 4, edit listing)
    == Progress { bytes: run.size, lines: 4 }
  expect rows_of(listing) == [
    Tetrahedron { corners: [0, 1, 2, 3], material: 7 },
    Tetrahedron { corners: [3, 2, 1, 0], material: -2 },
  ]
}

test "a bad tetrahedron isn't read" {
  line = each(
    "0 1 2 3 1",
    "1 2 3 5 1",
    "1 2 3 -4 1",
    "1 2 3 4",
    "1 2 3 4 1 1",
    "1 2 3 4 1.5",
    "1 2 3 4 2147483648",
    "1 2 3 100000001 1",
    "1 2 3 4294967297 1",
    "1 2 3 18446744073709551617 1",
  )
  var listing = Listing {}
  expect scan_tetrahedra(line, 4, edit listing) == Progress {}
  usual = "1 2 3 4 5\n".repeat(20)
  expect scan_tetrahedra("{usual}{line}\n{usual}", 4, edit listing).lines == 20
}

test "a vertex has three finite coordinates and a label" {
  bad = each("nan 0 0 1", "0 inf 0 1", "0 0 1e999 1", "0 0 0", "0 0 0 1 1", "0,5 0 0 1", "0 0 0 x")
  var points = List<Point>()
  expect scan_points("-1.5 2E3 .25 0\n{bad}\n", edit points).lines == 1
  expect points == [Point { x: -1.5, y: 2000.0, z: 0.25 }]
}

test "a number of any length is read whole, and only if a word's end follows it" {
  for size in 0..12 {
    digits = "90817263549".bytes[..size]
    for next in 0..256 {
      word = if word_ends.has(u8(next)) { copy digits } else { digits + [u8(next)] }
      var at: Size = 0
      expect scan_int(concat([digits, [u8(next)], "\n        "]), edit at) == word.to_int()
    }
  }
}

fn some_digits(edit rng: random.Rng, count: Int) -> Text {
  List.filled_by(count, _ => "{rng.below(10)}").join("")
}

fn some_coordinate(edit rng: random.Rng) -> Text {
  whole = some_digits(edit rng, 1 + rng.below(4))
  fraction = match rng.below(8) {
    0 => ""
    1 => "."
    else => ".{"0".repeat(rng.below(3))}{some_digits(edit rng, rng.below(13))}"
  }

  exponent = pick(edit rng, ["", "", "", "e0", "e-05", "E+12", "e290", "e-330"])
  "{pick(edit rng, ["", "-"])}{whole}{fraction}{exponent}"
}

// Makes some kilobytes of lines, each with the words that `words` gives it.
fn some_lines(edit rng: random.Rng, words: fn(edit random.Rng) -> List<Text>) -> List<u8> {
  var text = ""
  for _ in 0..100 {
    line = words(edit rng).join(pick(edit rng, [" ", " ", "  ", "\t"]))
    text.add("{pick(edit rng, ["", "", " "])}{line}{pick(edit rng, ["\n", "\r\n", " \n"])}")
  }

  text.into_bytes()
}

fn some_vertices(edit rng: random.Rng) -> List<u8> {
  some_lines(edit rng, (edit own) => {
    List.filled_by(3, _ => some_coordinate(edit own)) + [pick(edit own, ["0", "-3", "1024"])]
  })
}

fn damage(edit text: List<u8>, edit rng: random.Rng) {
  likely = "0123456789 \n\r\t#+-.eEx/:\0"
  text[rng.below(text.size)] = likely[rng.below(likely.size)]
}

fn expect_same_points(text: [u8]) {
  var quick = List<Point>(), plain = List<Point>()
  expect scan_points(text, edit quick) == plain_scan_points(text, edit plain)
  expect quick == plain
}

test "vertices read as they do in the plain scanner, even after damage" (seed: u32) {
  var rng = random.new(seed), text = some_vertices(edit rng)
  for _ in 0..4 {
    expect_same_points(text)
    damage(edit text, edit rng)
  }
}

test "an unusual coordinate among usual ones reads as it does in the plain scanner" {
  usual = "1.5 2.5 3.5 0\n".repeat(20)
  for word in [
    "9007199254740993", "8999999999999999999", "9000000000000000000", "18446744073709551617",
    "1.7976931348623157e308", "1.7976931348623159e308", "2.4703282292062328e-324", "1e-999",
    "1e0001", "1e", "1e+", "+1", "--1", "-", ".5", ".", "1..5", "1.5.", "1-1", "1 1", "",
  ] {
    expect_same_points("{usual}0 {word} 0 0\n{usual}")
    expect_same_points("{usual}0 0 0 {word}\n{usual}")
  }

  for size in 0..40 {
    zeros = "0".repeat(size)
    expect_same_points("{usual}1{zeros} 0.{zeros}1 {zeros}1.5 1{zeros}\n{usual}")
    expect_same_points("{usual}1{zeros} 1.{zeros} 0 0\n{usual}")
    expect_same_points("{usual}{zeros}7. 0.{zeros}1 {zeros}1 0\n{usual}")
  }
}

test "the quick scanner takes usual vertices" (seed: u32) {
  var rng = random.new(seed), starts: LineStarts = [0; block_bytes + 8], points = List<Point>()
  text = concat([" ".repeat(margin), some_vertices(edit rng), " ".repeat(block_bytes)])
  count = digits.find_lines(text[margin..][..block_bytes], edit starts)
  var scanner = quick_points.Scanner.new()
  expect scanner.read(text, starts, count, edit points) and points.size == count > 0
}

const many_points = 100_000_000

fn some_tetrahedra(edit rng: random.Rng) -> List<u8> {
  some_lines(
    edit rng,
    (edit own) => List.filled_by(5, _ => "{1 + own.below(Int(10).pow(1 + own.below(8)) - 1)}"),
  )
}

fn expect_same_tetrahedra(text: [u8]) {
  var quick = Listing {}, plain = Listing {}
  expect scan_tetrahedra(text, many_points, edit quick)
    == plain_scan_tetrahedra(text, many_points, edit plain)
  expect quick == plain
  expect skip_records(text) == plain_skip_records(text)
}

test "tetrahedra and skipped records read as in the plain scanners, even after damage" (seed: u32) {
  var rng = random.new(seed), text = some_tetrahedra(edit rng)
  for _ in 0..4 {
    expect_same_tetrahedra(text)
    damage(edit text, edit rng)
  }
}

test "any byte, and a line of any length, reads as it does in the plain scanners" {
  usual = "1 2 3 4 5\n".repeat(14)
  for byte in 0..256 {
    expect_same_tetrahedra(concat([usual, "1 2 3", [u8(byte)], "4 5\n", usual]))
    expect_same_tetrahedra(concat([usual, [u8(byte)], "1 2 3 4 5\n", usual]))
  }

  for size in 0..70 {
    expect_same_tetrahedra("{usual}1 2 3 4{" ".repeat(size)}5\n{usual}")
    expect_same_tetrahedra("{usual}1 2 3 4 1{"0".repeat(size)}\n{usual}")
    expect_same_tetrahedra("{usual}{"\n".repeat(40 * size)}{usual}")
  }
}

test "no scanner goes past a zero byte" {
  line = each("1 2 3 4 5\n", "1 2 3 4\n", "1.5 2e3 -3 4\n", "1 2 3 4 5 # a\n", "# a\n", " \n")
  for at in 0..line.size {
    usual = line.repeat(80)
    text = "{usual}{line[..at]}\0{line[at..]}{usual}"
    var points = List<Point>(), listing = Listing {}, triangles = List<Labeled>()
    expect scan_points(text, edit points).bytes <= usual.size
    expect scan_tetrahedra(text, 4, edit listing).bytes <= usual.size
    expect scan_triangles(text, 4, edit triangles).bytes <= usual.size
    expect skip_records(text).bytes <= usual.size
  }
}

test "the quick scanner takes usual tetrahedra" (seed: u32) {
  var rng = random.new(seed), starts: LineStarts = [0; block_bytes + 8], listing = Listing {}
  text = concat([" ".repeat(margin), some_tetrahedra(edit rng), " ".repeat(block_bytes)])
  count = digits.find_lines(text[margin..][..block_bytes], edit starts)
  var scanner = quick_tetrahedra.Scanner.new()
  expect scanner.read(text, starts, count, many_points, edit listing)
    and listing.size() == count > 0
}
