// Writes lines of numbers as interpolation would, but spells many of them at once with vectors.
import masks
import cpu/simd512
import ./mesh { Point }

// How many lines are worked on at a time.
const chunk_lines = 64

const max_columns = 8
const max_values = 3 * chunk_lines

const zeros: u64 = 0x3030_3030_3030_3030

// The most numbers that are spelled at a time, which is a whole number of vectors.
const max_numbers = chunk_lines * max_columns

type Speller {
  fours: [u16; 2 * max_numbers] = [0; 2 * max_numbers],
  twos: [u16; 4 * max_numbers] = [0; 4 * max_numbers],
}

// Writes each number, which has to be below 10^8, as eight digits from 0 to 9. Each step splits
// every part in two, and has a loop of its own so that no multiplication waits for another.
inline fn Speller.spell(
  edit self,
  numbers: [u32; max_numbers],
  count: Size,
  edit digits: [u8; 8 * max_numbers],
) {
  require count <= max_numbers

  padded = count.ceil_div(32) * 32
  for at in 0..padded {
    high = numbers[at] / 10_000
    @fours[2 * at] = u16.wrap(high)
    @fours[2 * at + 1] = u16.wrap(numbers[at] -% high *% 10_000)
  }

  for at in 0..2 * padded {
    @twos[2 * at] = @fours[at] / 100
    @twos[2 * at + 1] = @fours[at] % 100
  }

  for at in 0..4 * padded {
    tens = @twos[at] / 10
    digits.store_le16(2 * at, tens | ((@twos[at] -% tens *% 10) <<% 8))
  }
}

// A line is `prefix` and then `columns` numbers, with `separator` between them.
pub data Form { prefix: Str, columns: Size, separator: u8 }
  where prefix.size <= 3 and 1 <= columns <= max_columns

pub simd fn add_lines(edit text: List<u8>, form: Form, numbers: [i32]) {
  require numbers.size % form.columns == 0

  simd512.enable()
  var speller = Speller {}, unsigned = [u32(0); max_numbers], digits = [u8(0); 8 * max_numbers]
  var words = [u64(0); max_numbers]
  var sizes = [u8(0); max_numbers]
  var lines = [u8(0); 12 * max_numbers + 4]

  // What follows each number of a chunk. The last of a line is followed by the next line's prefix.
  var suffixes = [u32(form.separator); max_numbers], suffix_sizes = [u8(1); max_numbers]
  for at in form.columns - 1..min(numbers.size, max_numbers) by form.columns {
    suffixes[at] = '\n' | u32(form.prefix.bytes.load_le64_padded() << 8)
    suffix_sizes[at] = u8(1 + form.prefix.size)
  }

  for chunk in numbers.chunks(chunk_lines * form.columns) {
    count = chunk.size
    var highest: u32 = 0
    for at in 0..count {
      unsigned[at] = u32.wrap(chunk[at])
      highest = max(highest, unsigned[at])
    }

    if highest >= 100_000_000 {
      plain_add_lines(edit text, form, chunk)
      continue
    }

    speller.spell(unsigned, count, edit digits)
    for at in 0..count {
      size = digit_count(unsigned[at])
      sizes[at] = u8.wrap(size)
      words[at] = (digits.load_le64(8 * at) | zeros) >> Int((64 -% 8 *% size) % 64)
    }

    var end = 0
    for at in 0..count {
      lines.store_le64(end, words[at])
      end += sizes[at]
      lines.store_le32(end, suffixes[at])
      end += suffix_sizes[at]
    }

    text.extend(form.prefix)
    text.extend(lines[..end - form.prefix.size])
  }
}

inline fn digit_count(n: u32) -> u32 {
  1
    + u32(n >= 10)
    + u32(n >= 100)
    + u32(n >= 1000)
    + u32(n >= 10_000)
    + u32(n >= 100_000)
    + u32(n >= 1_000_000)
    + u32(n >= 10_000_000)
}

fn plain_add_lines(edit text: List<u8>, form: Form, numbers: [i32]) {
  for line in numbers.chunks(form.columns) {
    text.extend(form.prefix)
    for at, number in line {
      text.extend_number(number, 10)
      text.push(if at + 1 < line.size { form.separator } else { '\n' })
    }
  }
}

// The powers of ten that a float holds exactly.
const max_places = 22

// For each exponent field of a float, the most decimal places whose last unit is more than the gap
// between such floats. It's -1 where that isn't from 1 to `max_places`.
const places_by_exponent: List<i8> = List.filled_by(2048, field => {
  places = -(((field - 1075) * 78_913) >> 18) - 1  // 78,913 / 2^18 is the logarithm of 2.
  if 1 <= places <= max_places { i8(places) } else { -1 }
})

// The power of ten for each of those, or 0.
const scales_by_exponent: List<F64> =
  places_by_exponent.map(places => if places < 0 { 0.0 } else { F64.from_decimal(1, places) })

inline fn exponent_field(value: F64) -> Int { Int(value.bits() >> 52) % 2048 }

// A scaled coordinate's first 16 digits, and one more. `last` is above 9 if they aren't known.
data Digits { high: u32, low: u32, last: u32 }

// Finds the fewest digits that read back as `size`, and the nearest to it among those.
inline fn shortest_digits(size: F64, scale: F64) -> Digits {
  // The product's rounding error is exact, so `fraction` is off by less than 2^-52.
  product = size * scale
  error = size.mul_add(scale, -product)
  floor = product.floor()
  borrow = if product - floor + error < 0.0 { 1.0 } else { 0.0 }
  fraction = product - floor + error + borrow

  // The numbers that round to this float are within `reach` of it, which is from 0.05 up to 0.5.
  // That doesn't hold below a power of two.
  power_of_two = F64.from_bits(size.bits() & (0x7ff << 52))
  reach = power_of_two * scale * (F64.epsilon() / 2.0)
  tenths = (10.0 * fraction).round_half_even()
  is_in_doubt = (size == power_of_two)
    | (scale == 0.0)
    | ((fraction - reach).abs() < 1e-9)
    | ((1.0 - fraction - reach).abs() < 1e-9)
    | ((10.0 * fraction - tenths).abs() > 0.5 - 1e-9)

  // A whole number is shortest, if one is in reach.
  goes_up = 1.0 - fraction < reach
  whole = floor - borrow + if goes_up { 1.0 } else { 0.0 }
  last = if is_in_doubt { 10.0 } else if goes_up | (fraction < reach) { 0.0 } else { tenths }

  // The guess is the quotient or one more.
  guess = (whole * 1e-8).round_half_even()
  rest = guess.mul_add(-1e8, whole)
  Digits {
    high: to_u32(if rest < 0.0 { guess - 1.0 } else { guess }),
    low: to_u32(if rest < 0.0 { rest + 1e8 } else { rest }),
    last: to_u32(last),
  }
}

// Adding 2^52 puts a small whole number in a float's lowest bits.
inline fn to_u32(whole: F64) -> u32 { u32.wrap((whole + F64(1 << 52)).bits()) }

// A coordinate is spelled as 8 zeros, 17 digits and then more zeros.
const row_size = 32
const last_digit_at = 24

// The most that writing a space and a coordinate may touch.
const coordinate_bytes = 48

// Adds an OBJ file's line for each point.
pub simd fn add_vertex_lines(edit text: List<u8>, points: [Point]) {
  simd512.enable()
  var values = [0.0; max_values], scales = [0.0; max_values], lasts = [u32(0); max_values]
  var speller = Speller {}, eights = [u32(0); max_numbers], digits = [u8(0); 8 * max_numbers]
  var rows = [u8(0); (max_values + 1) * row_size], lines = [u8(0); max_values * coordinate_bytes]
  for chunk in points.chunks(chunk_lines) {
    count = 3 * chunk.size
    for at, point in chunk {
      (values[3 * at], values[3 * at + 1], values[3 * at + 2]) = (point.x, point.y, point.z)
    }

    for at in 0..count { scales[at] = scales_by_exponent[exponent_field(values[at])] }
    for at in 0..count {
      Digits { high, low, last } = shortest_digits(values[at].abs(), scales[at])
      (eights[2 * at], eights[2 * at + 1], lasts[at]) = (high, low, last)
    }

    speller.spell(eights, 2 * count, edit digits)
    for at in 0..count {
      rows[at * row_size + 8..][..16].copy_from(digits[16 * at..][..16])
      rows[at * row_size + last_digit_at] = u8.wrap(lasts[at])
    }

    var end = 0
    for start in 0..count by 3 {
      lines[end] = 'v'
      end += 1
      for at in start..start + 3 {
        edit room = lines[end..end + coordinate_bytes]
        end += put_coordinate(edit room, values[at], rows[at * row_size..][..2 * row_size])
      }

      lines[end] = '\n'
      end += 1
    }

    text.extend(lines[..end])
  }
}

// Writes a space and a coordinate, and returns their size.
inline fn put_coordinate(edit room: [u8], value: F64, row: [u8]) -> Int {
  require room.size == coordinate_bytes, row.size == 2 * row_size

  // A number below 10^-6 is written with an exponent.
  places = Int(places_by_exponent[exponent_field(value)])
  if row[last_digit_at] > 9 or not (1 <= places <= max_places) or value.abs() < 1e-6 {
    return put_plainly(edit room, value)
  }

  nonzero = masks.bitmask_x32(k => row[k] != 0)
  point = last_digit_at - places
  first = min(nonzero.trailing_zeros(), point - 1)
  decimals = nonzero.bit_width() - point

  room.store_le16(0, ' ' | (u16('-') << 8))
  start = 1 + Int(value < 0.0)
  point_at = start + point - first
  for k in 0..16 { room[start + k] = row[first + k] | '0' }
  for k in 0..24 by 8 {
    room.store_le64(point_at + 1 + k, row.load_le64(point + k) | zeros)
  }

  room[point_at] = '.'
  point_at + if decimals > 0 { decimals + 1 } else { 0 }
}

fn put_plainly(edit room: [u8], value: F64) -> Int {
  text = " {value}"
  room[..text.size].copy_from(text)
  text.size
}
