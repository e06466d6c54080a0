// Reads a block of tetrahedra quickly, if they're all written in the usual way.
part proofs/quick_tetrahedra

import masks
import ./digits { LineStarts, block_bytes, byte_of, margin }
import ./mesh { Tetrahedron }
import ./tetrahedra { Listing }

// A block with more lines than this has one that's too short to be a tetrahedron. It's a multiple
// of the 16 numbers that are converted at once.
const max_lines = (block_bytes / 10 + 15) / 16 * 16

pub type Scanner {
  words: [[u64; max_lines]; 5] = [[0; max_lines]; 5],  // the eight bytes that end each number
  digits: [u8; 8 * max_lines] = [0; 8 * max_lines],
  numbers: [[u32; max_lines]; 5] = [[0; max_lines]; 5],
  materials: [i32; max_lines] = [0; max_lines],
}

pub fn Scanner.new() -> Scanner { Scanner {} }

spec fn has_digit(line: [u8], at: Int) -> Bool { line.get(at) is some('0'..='9') }

spec fn is_end(line: [u8], at: Int) -> Bool { has_digit(line, at - 1) and not has_digit(line, at) }

spec fn number_before(line: [u8], end: Int) -> Int {
  decreases max(end, 0)

  if has_digit(line, end - 1) { 10 * number_before(line, end - 1) + line[end - 1] - '0' } else { 0 }
}

// The numbers that end at `from` or later.
spec fn numbers_from(line: [u8], from: Int) -> [Int] {
  decreases max(line.size + 1 - from, 0)

  if from > line.size { return [] }
  later = numbers_from(line, from + 1)
  if is_end(line, from) { [number_before(line, from)] + later } else { later }
}

spec fn has_only_numbers(line: [u8]) -> Bool {
  every byte in line { byte is '0'..='9' | ' ' | '\t' | '\r' }
}

// Whether a line is just this tetrahedron's five numbers, and its corners all name points.
spec fn spells(line: [u8], row: Tetrahedron, point_count: u32) -> Bool {
  opaque

  numbers = numbers_from(line, 0)
  has_only_numbers(line)
    and numbers.size == 5
    and numbers[4] == row.material
    and every k, corner in row.corners { numbers[k] == Int(corner) + 1 and corner < point_count }
}

// A line without its line feed, if it follows one.
spec fn line_at(text: [u8], starts: LineStarts, line: Int) -> [u8]? {
  opaque

  (start, end) = (margin + Int(try starts.get(line)), margin + Int(try starts.get(line + 1)) - 1)
  if start <= end <= text.size and text[start - 1] == '\n' { text[start..end] } else { none }
}

// `text` is a block and its margins. If any line is unusual, this adds nothing and returns false.
pub simd fn Scanner.read(
  edit self,
  text: [u8],
  starts: LineStarts,
  count: Size,
  point_count: u32,
  edit listing: Listing,
) -> Bool {
  spec size = (old listing).size()
  claim result or listing == old listing
  claim if result and (old listing).is_even() {
    listing.is_even()
      and listing.size() == size + count
      and (every at in 0..size { listing.row(at) == (old listing).row(at) })
      and every at in 0..count {
        if line_at(text, starts, at) is some(line) {
          spells(line, listing.row(size + at), point_count)
        }
      }
  }

  if count > max_lines or not @find_words(text, starts, count) { return false }

  // The corner 0 wraps around, so one comparison tests both ends of the range.
  for column in 0..5 {
    convert(@words[column], count, u32(column < 4), edit @digits, edit @numbers[column])
  }

  var highest: u32 = 0
  for line in 0..count {
    invariant every done in 0..line {
      every column in 0..4 { @numbers[column][done] <= highest }
    }

    for column in 0..4 { highest = max(highest, @numbers[column][line]) }
  }

  if highest >= point_count { return false }
  prove every at in 0..count {
    if line_at(text, starts, at) is some(line) { spells(line, row_at(@numbers, at), point_count) }
  } by {
    if line_at(text, starts, at) is some(found) {
      words_give_the_row(words_at(@words, at), found, row_at(@numbers, at), point_count)
    }
  }

  @add_rows(count, edit listing)
  true
}

inline fn Scanner.add_rows(edit self, count: Size, edit listing: Listing) {
  spec size = (old listing).size()
  require count <= max_lines
  claim if (old listing).is_even() {
    listing.is_even()
      and listing.size() == size + count
      and (every at in 0..size { listing.row(at) == (old listing).row(at) })
      and every at in 0..count { listing.row(size + at) == row_at(@numbers, at) }
  }

  for line in 0..count { @materials[line] = i32.wrap(@numbers[4][line]) }
  for column in 0..4 { listing.corners[column].extend(@numbers[column][..count]) }
  listing.materials.extend(@materials[..count])
}

// Returns false unless each line is five numbers of up to eight digits, and fits in a vector.
simd fn Scanner.find_words(edit self, text: [u8], starts: LineStarts, count: Size) -> Bool {
  require count <= max_lines
  claim if result { have_words(@words, text, starts, count) }

  for line in 0..count {
    start = margin + Int(starts[line])
    size = Int(starts[line + 1]) - starts[line] - 1
    if not (0 <= size < 64) { return false }
    words = words_of(text[start - 8..start + 64], size) else return false
    for column in 0..5 { @words[column][line] = words[column] }
  }

  true
}

// `window` has the 8 bytes before a line of this size, and 64 from its start.
inline fn words_of(window: [u8], size: Int) -> [u64; 5]? {
  require window.size == 72, 0 <= size < 64

  spec line = window[8..8 + size]
  claim if result is some(words) and window[7] == '\n' { are_words_of(words, line) }

  inside = (u64(1) << size) - 1
  figures = masks.bitmask_x64(k => window[8 + k] -% '0' < 10) & inside
  blanks = masks.bitmask_x64(k => is_blank(window[8 + k])) & inside
  var ends = (figures <<% 1) & ~figures
  if (figures | blanks) != inside or ends.count_ones() != 5 or has_nine_in_a_row(figures) {
    return none
  }

  proof {
    prove marks_the_digits(figures, line)
    prove has_only_numbers(line)
    each_end_is_a_number(ends, line, 0)
  }

  var words = [u64(0); 5]
  spec var from = 0
  for column in 0..5 {
    invariant marks_the_ends(ends, line, from),
      numbers_from(line, from) == numbers_from(line, 0)[column..]
    invariant if window[7] == '\n' {
      every k in 0..column { last_number(words[k], 8) == numbers_from(line, 0)[k] }
    }

    end = masks.first_set_bit(ends)
    words[column] = window.load_le64(end)
    proof {
      each_end_is_a_number(ends, line, from)
      taking_the_first_end(ends, line, from)
      if window[7] == '\n' { loading_a_number(window, size, figures, end) }
    }

    ends = masks.clear_first_set_bit(ends)
    spec from = end + 1
  }

  words
}

inline fn is_blank(byte: u8) -> Bool {
  claim result == (byte is ' ' | '\t' | '\r')

  byte == blank_like[byte & 15]
}

// The blank, if any, that has each value in its low four bits. The rest match no byte that does.
const blank_like: [u8; 16] = [' ', 0, 0, 0, 0, 0, 0, 0, 0, '\t', 0, 0, 0, '\r', 0, 0]

inline fn has_nine_in_a_row(bits: u64) -> Bool {
  twos = bits & (bits >> 1)
  fours = twos & (twos >> 2)
  (fours & (fours >> 4) & (bits >> 8)) != 0
}

// Turns a word's last digits into 0 to 9, and whatever comes before them into 0.
inline fn last_digits(word: u64) -> u64 {
  // A digit has its bit 4 set, and a blank or a line feed doesn't.
  backward = word.swap_bytes()
  others = (~backward >> 4) & 0x0101_0101_0101_0101
  (backward & (others -% 1) & ~others & 0x0f0f_0f0f_0f0f_0f0f).swap_bytes()
}

// Works out the number that ends each word, and takes `less` from it. `kept` is scratch space.
inline fn convert(
  words: [u64; max_lines],
  count: Size,
  less: u32,
  edit kept: [u8; 8 * max_lines],
  edit numbers: [u32; max_lines],
) {
  require count <= max_lines
  claim are_converted(numbers, words, count, less)

  for group in 0..count.ceil_div(16) {
    for k in 0..16 {
      invariant are_kept(kept, words, 16 * group + k)

      kept.store_le64(128 * group + 8 * k, last_digits(words[16 * group + k]))
    }
  }

  for group in 0..count.ceil_div(16) {
    joined = digits.join_eights(kept.chunk(group, 128))
    prove every k in 0..16 { joined[k] -% less == converted(words[16 * group + k], less) } by {
      prove kept.chunk(group, 128).load_le64(8 * k) == kept.load_le64(8 * (16 * group + k))
      a_word_converts(words[16 * group + k])
    }

    for k in 0..16 { numbers[16 * group + k] = joined[k] -% less }
  }
}
