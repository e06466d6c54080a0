import random

fn expect_plain_lines(form: Form, numbers: [i32]) {
  var text = List<u8>(), expected = ""
  add_lines(edit text, form, numbers)
  for line in numbers.chunks(form.columns) {
    expected.add("{form.prefix}{line.map(number => "{number}").join("{Char(form.separator)}")}\n")
  }

  expect text == expected.bytes
}

test "whole numbers are written as interpolation writes them" (seed: u32, lines: u8, odd: i32) {
  var rng = random.new(seed)
  form = Form { prefix: ["", "f "][rng.below(2)], columns: 1 + rng.below(8), separator: ',' }
  var numbers = List.filled_by(form.columns * (Int(lines) + 1), _ => {
    i32(rng.below(Int(10).pow(rng.below(9))))
  })

  expect_plain_lines(form, numbers)
  numbers[rng.below(numbers.size)] = odd
  expect_plain_lines(form, numbers)
}

test "both ends of every ten thousand numbers are spelled right" {
  numbers = List.filled_by(20_000, at => i32(at / 2 * 10_000 + at % 2 * 9999))
  expect_plain_lines(Form { prefix: "abc", columns: 1, separator: ' ' }, numbers)
}

fn expect_plain_vertices(values: [F64]) {
  points = values.map(value => Point { x: value, y: -value, z: 1.0 / 3.0 })
  var text = List<u8>()
  add_vertex_lines(edit text, points)
  expect text.utf8_lossy() == points.map(point => "v {point.x} {point.y} {point.z}\n").join("")
}

test "coordinates are written as interpolation writes them" (seed: u32, odd: F64) {
  var rng = random.new(seed)
  values = List.filled_by(200, _ => {
    size = 1 + rng.below(18)
    F64.from_decimal(rng.below(Int(10).pow(size)), rng.below(32) - 9 - size)
  })

  expect_plain_vertices(if odd.is_finite() { values + [odd] } else { values })
}

test "so are those around each power of ten and of two, and the longest" {
  tens = List.filled_by(64, at => F64.from_decimal(1, at - 32))
  twos = List.filled_by(140, at => F64(1).ldexp(at - 70))
  expect_plain_vertices((tens + twos).flat_map(x => [x.nextafter(0.0), x, x.nextafter(2.0 * x)]))
  expect_plain_vertices([0.0, 5e-324, F64.max_value(), F64.smallest_normal()])
  expect_plain_vertices(List.filled(chunk_lines, 0.0000012345678901234567))
}
