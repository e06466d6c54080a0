// Reads a block of vertices quickly, if they're all written in the usual way.
import masks
import ./decimal
import ./digits { LineStarts, block_bytes, margin }
import ./mesh { Point }

// A block with more vertices than this has a line that's too short to be one.
const max_lines = block_bytes / 8

// A coordinate's digits are lined up at the right of a row, without their decimal point.
const row_size = 32

// A number is its digits, read as a whole number, times `sign` and 10^`exponent`.
data Multiplier { exponent: i16 = 0, sign: i16 = 1 }

// Holds one axis of a block at a time. Each line's words depend on the one before, so the processor
// can overlap more of its work by going down the lines than along them.
pub type Scanner {
  positions: [u16; max_lines] = [0; max_lines],
  rows: [u8; max_lines * row_size] = [0; max_lines * row_size],
  multipliers: [Multiplier; max_lines] = [Multiplier {}; max_lines],
  eights: [u32; 4 * max_lines] = [0; 4 * max_lines],
  coordinates: [[F64; max_lines]; 3] = [[0.0; max_lines]; 3],
}

pub fn Scanner.new() -> Scanner { Scanner {} }

// `text` is a block and its margins. If any line is unusual, this adds nothing and returns false.
pub simd fn Scanner.read(
  edit self,
  text: [u8],
  starts: LineStarts,
  count: Size,
  edit points: List<Point>,
) -> Bool {
  claim points.size == (old points).size + if result { count } else { 0 }
  claim identical(points[..(old points).size], old points)

  if count > max_lines { return false }
  for line in 0..count { @positions[line] = margin + starts[line] }
  for axis in 0..3 {
    if not (@scan_axis(text, count) and @convert_axis(axis, count)) { return false }
  }

  if not @positions[..count].all(at => is_label(text, at)) { return false }
  for line in 0..count {
    points.push(Point {
      x: @coordinates[0][line],
      y: @coordinates[1][line],
      z: @coordinates[2][line],
    })
  }

  true
}

simd fn Scanner.scan_axis(edit self, text: [u8], count: Size) -> Bool {
  require count <= max_lines

  for line in 0..count {
    next = scan_coordinate(
      text,
      @positions[line],
      edit @rows.chunk(line, row_size),
      edit @multipliers[line],
    ) else return false
    @positions[line] = u16(next)
  }

  true
}

// Returns false if a number has more digits than an Int can hold, or is too large for a float.
simd fn Scanner.convert_axis(edit self, axis: Int, count: Size) -> Bool {
  require 0 <= axis < 3, count <= max_lines

  for group in 0..count.ceil_div(4) {
    eights = digits.join_eights(@rows.chunk(group, 128))
    for k in 0..16 { @eights[16 * group + k] = eights[k] }
  }

  for line in 0..count {
    eights = @eights.chunk(line, 4)
    if eights[0] != 0 or eights[1] >= 900 { return false }
    whole = (Int(eights[1]) * 100_000_000 + Int(eights[2])) * 100_000_000 + Int(eights[3])
    size = decimal.nearest_float(whole, @multipliers[line].exponent)
    if size > F64.max_value() { return false }
    @coordinates[axis][line] = size * F64(@multipliers[line].sign)
  }

  true
}

inline fn is_blank(byte: u8) -> Bool { byte is ' ' | '\t' | '\r' }

// Every line ends with a line feed, which stops these two.
inline fn after_blanks(text: [u8], start: Size) -> Size {
  var at = start
  while is_blank(text[at]) { at += 1 }
  at
}

inline fn after_digits(text: [u8], start: Size) -> Size {
  var at = start
  while text[at].is_digit() { at += 1 }
  at
}

// Returns where the next word can start, or none if this one isn't a usual number and a blank.
inline fn scan_coordinate(
  text: [u8],
  from: Size,
  edit row: [u8],
  edit multiplier: Multiplier,
) -> Size? {
  require row.size == row_size

  sign_at = after_blanks(text, from)
  is_negative = text[sign_at] == '-'
  start = sign_at + Int(is_negative)
  window = text[start - 40..start + 40]
  others = ~masks.bitmask_x32(k => window[40 + k] -% '0' < 10)
  whole = others.trailing_zeros()
  var size = whole, places = 0
  if window[40 + whole] == '.' {
    size = (others & (others -% 1)).trailing_zeros()
    places = size - whole - 1
  }

  if whole == 0 or size == 32 { return none }

  // The digits before the point move one place to the right, to close the gap.
  digit_count = whole + places
  first_place = i8.wrap(row_size - places)
  first_digit = i8.wrap(row_size - digit_count)
  var joined = [u8(0); row_size]
  for k in 0..row_size {
    (after_point, before_point) = (window[8 + size + k], window[8 + digit_count + k])
    digit = if i8(k) >= first_place { after_point } else { before_point }
    joined[k] = if i8(k) >= first_digit { digit & 15 } else { 0 }
  }

  for k in 0..row_size { row[k] = joined[k] }

  var end = start + size, exponent = 0
  if text[end] != ' ' {
    if text[end] is 'e' | 'E' { (exponent, end) = try scan_exponent(text, end + 1) }
    if not is_blank(text[end]) { return none }
  }

  multiplier = Multiplier { exponent: i16(exponent - places), sign: 1 - 2 * i16(is_negative) }
  end + 1
}

// Returns its value, and where it ends.
inline fn scan_exponent(text: [u8], from: Size) -> (Int, Size)? {
  is_negative = text[from] == '-'
  start = from + Int(is_negative | (text[from] == '+'))
  end = after_digits(text, start)
  if not (1 <= end - start <= 3) { return none }
  var value = 0
  for digit in text[start..end] { value = 10 * value + (digit & 15) }
  (if is_negative { -value } else { value }, end)
}

// Whether the rest of the line is a short whole number.
inline fn is_label(text: [u8], from: Size) -> Bool {
  sign_at = after_blanks(text, from)
  start = sign_at + Int(text[sign_at] == '-')
  end = after_digits(text, start)
  1 <= end - start <= 18 and text[after_blanks(text, end)] == '\n'
}
