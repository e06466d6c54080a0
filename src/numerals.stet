// Writes lines of numbers as interpolation would, but spells many of them at once with vectors.
import hint
import ./decimal
import ./mesh { Point }

// How many lines are worked on at a time.
const chunk_lines = 64

const max_columns = 8
const max_numbers = chunk_lines * max_columns
const max_values = 3 * chunk_lines

const zeros: u64 = 0x3030_3030_3030_3030

// Writes each number, which has to be below 10^8, as eight digits from 0 to 9.
inline fn spell(numbers: [u32], edit digits: [u8]) {
  require digits.size == 8 * numbers.size

  for at, number in numbers {
    // Each step splits every part in two, and divides by multiplying.
    high = u32.wrap((u64(number) * 109_951_163) >> 40)
    fours = [high, number -% high *% 10_000]
    for half in 0..2 {
      hundreds = (fours[half] *% 5243) >> 19
      twos = hundreds | ((fours[half] -% hundreds *% 100) <<% 16)
      tens = ((twos *% 103) >> 10) & 0x000f_000f
      digits.store_le32(8 * at + 4 * half, tens | ((twos -% tens *% 10) <<% 8))
    }
  }
}

// A line is `prefix` and then `columns` numbers, with `separator` between them.
pub data Form { prefix: Str, columns: Size, separator: u8 }
  where prefix.size <= 8 and 1 <= columns <= max_columns

pub simd fn add_lines(edit text: List<u8>, form: Form, numbers: [i32]) {
  require numbers.size % form.columns == 0

  var unsigned = [u32(0); max_numbers], digits = [u8(0); 8 * max_numbers]
  var lines = [u8(0); 17 * max_numbers]
  prefix = form.prefix.bytes.load_le64_padded()
  for chunk in numbers.chunks(chunk_lines * form.columns) {
    size = chunk.size
    var highest: u32 = 0
    for at in 0..size {
      unsigned[at] = u32.wrap(chunk[at])
      highest = max(highest, unsigned[at])
    }

    if highest >= 100_000_000 {
      plain_add_lines(edit text, form, chunk)
      continue
    }

    spell(unsigned[..size], edit digits[..8 * size])
    var end = 0
    for start in 0..size by form.columns {
      lines.store_le64(end, prefix)
      end += form.prefix.size
      for at in start..start + form.columns {
        word = digits.load_le64(8 * at)
        skipped_bits = (word | (1 << 56)).trailing_zeros() & 56
        edit room = lines[end..end + 9]
        room.store_le64(0, (word | zeros) >> skipped_bits)
        room[8 - skipped_bits / 8] = form.separator
        end += 9 - skipped_bits / 8
      }

      lines[end - 1] = '\n'
    }

    text.extend(lines[..end])
  }
}

fn plain_add_lines(edit text: List<u8>, form: Form, numbers: [i32]) {
  for line in numbers.chunks(form.columns) {
    text.extend(form.prefix)
    for at, number in line {
      text.extend_number(number, 10)
      text.push(if at + 1 < line.size { form.separator } else { '\n' })
    }
  }
}

// A coordinate is spelled as 7 zeros and 17 digits.
const row_size = 24
const first_digit = 7

// The most that writing a coordinate and a space may touch.
const coordinate_bytes = 48

// `whole_digits` is how many of the digits come before the decimal point, and may be negative.
data Shape { whole_digits: i16 = 0, is_usual: Bool = false }

// Adds an OBJ file's line for each point.
pub simd fn add_vertex_lines(edit text: List<u8>, points: [Point]) {
  var values = [0.0; max_values], shapes = [Shape {}; max_values]
  var eights = [u32(0); 3 * max_values], digits = [u8(0); (max_values + 1) * row_size]
  var lines = [u8(0); max_values * coordinate_bytes]
  for chunk in points.chunks(chunk_lines) {
    size = 3 * chunk.size
    for at, point in chunk {
      (values[3 * at], values[3 * at + 1], values[3 * at + 2]) = (point.x, point.y, point.z)
    }

    for at in 0..size { shapes[at] = split(values[at], edit eights.chunk(at, 3)) }
    spell(eights[..3 * size], edit digits[..row_size * size])

    var end = 0
    for start in 0..size by 3 {
      lines[end] = 'v'
      end += 1
      for at in start..start + 3 {
        lines[end] = ' '
        edit room = lines[end + 1..end + coordinate_bytes]
        end += 1
          + if shapes[at].is_usual {
            row = digits[at * row_size..][..2 * row_size]
            put_digits(edit room, row, shapes[at].whole_digits, values[at] < 0.0)
          } else {
            put_plainly(edit room, values[at])
          }
      }

      lines[end] = '\n'
      end += 1
    }

    text.extend(lines[..end])
  }
}

// Cuts a coordinate's digits into groups of eight.
inline fn split(value: F64, edit eights: [u32]) -> Shape {
  require eights.size == 3

  (found, exponent) = decimal.shortest_digits(value) else return Shape {}
  is_short = found < 10_000_000_000_000_000
  all = u64(found) *% (1 + 9 * u64(is_short))
  first_nine = all / 100_000_000
  eights[0] = u32.wrap(first_nine / 100_000_000)
  eights[1] = u32.wrap(first_nine % 100_000_000)
  eights[2] = u32.wrap(all % 100_000_000)

  // Below this range, a number is written with an exponent.
  whole_digits = exponent + 17 - Int(is_short)
  Shape { whole_digits: i16(whole_digits), is_usual: -5 <= whole_digits <= 16 }
}

// Returns the size of what it wrote.
inline fn put_digits(edit room: [u8], row: [u8], whole_digits: Int, is_negative: Bool) -> Int {
  require room.size == coordinate_bytes - 1, row.size == 2 * row_size, -5 <= whole_digits <= 16

  last_zeros = row.load_le64(16).leading_zeros() / 8
  middle_zeros = if last_zeros == 8 { row.load_le64(8).leading_zeros() / 8 } else { 0 }
  places = 17 - last_zeros - middle_zeros - whole_digits

  room[0] = '-'
  (start, point) = (Int(is_negative), first_digit + whole_digits)
  before = max(whole_digits, 1)
  for k in 0..16 by 8 {
    room.store_le64(start + k, row.load_le64(point - before + k) | zeros)
  }

  room[start + before] = '.'
  for k in 0..24 by 8 {
    room.store_le64(start + before + 1 + k, row.load_le64(point + k) | zeros)
  }

  start + before + if places > 0 { places + 1 } else { 0 }
}

fn put_plainly(edit room: [u8], value: F64) -> Int {
  hint.no_inline()
  text = "{value}"
  room[..text.size].copy_from(text)
  text.size
}
