// Reads a block of tetrahedra quickly, if they're all written in the usual way.
import masks
import ./digits { LineStarts, block_bytes, margin }
import ./tetrahedra { Listing }

// A block with more lines than this has one that's too short to be a tetrahedron. It's a multiple
// of the 16 numbers that are converted at once.
const max_lines = (block_bytes / 10 + 15) / 16 * 16

pub type Scanner {
  words: [[u64; max_lines]; 5] = [[0; max_lines]; 5],  // the eight bytes that end each number
  digits: [u8; 8 * max_lines] = [0; 8 * max_lines],
  numbers: [[u32; max_lines]; 4] = [[0; max_lines]; 4],
  materials: [i32; max_lines] = [0; max_lines],
}

pub fn Scanner.new() -> Scanner { Scanner {} }

// `text` is a block and its margins. If any line is unusual, this adds nothing and returns false.
pub simd fn Scanner.read(
  edit self,
  text: [u8],
  starts: LineStarts,
  count: Size,
  point_count: u32,
  edit listing: Listing,
) -> Bool {
  if count > max_lines or not @find_words(text, starts, count) { return false }
  for column in 0..4 {
    @keep_digits(column, count)
    for group in 0..count.ceil_div(16) {
      numbers = digits.join_eights(@digits.chunk(group, 128))

      // The number 0 wraps around, so one comparison tests both ends of the range.
      for k in 0..16 { @numbers[column][16 * group + k] = numbers[k] -% 1 }
    }
  }

  var highest: u32 = 0
  for line in 0..count {
    for column in 0..4 { highest = max(highest, @numbers[column][line]) }
  }

  if highest >= point_count { return false }
  @keep_digits(4, count)
  for group in 0..count.ceil_div(16) {
    numbers = digits.join_eights(@digits.chunk(group, 128))
    for k in 0..16 { @materials[16 * group + k] = i32.wrap(numbers[k]) }
  }

  for column in 0..4 { listing.corners[column].extend(@numbers[column][..count]) }
  listing.materials.extend(@materials[..count])
  true
}

// Returns false unless each line is five numbers of up to eight digits, and fits in a vector.
simd fn Scanner.find_words(edit self, text: [u8], starts: LineStarts, count: Size) -> Bool {
  require count <= max_lines

  for line in 0..count {
    start = margin + Int(starts[line])
    size = Int(starts[line + 1]) - starts[line] - 1
    if not (0 <= size < 64) { return false }
    window = text[start - 8..start + 64]
    inside = (u64(1) << size) - 1
    figures = masks.bitmask_x64(k => window[8 + k] -% '0' < 10) & inside
    blanks = masks.bitmask_x64(k => window[8 + k] == blank_like[window[8 + k] & 15]) & inside
    var ends = (figures <<% 1) & ~figures
    if (figures | blanks) != inside or ends.count_ones() != 5 or has_nine_in_a_row(figures) {
      return false
    }

    for column in 0..5 {
      @words[column][line] = window.load_le64(masks.first_set_bit(ends))
      ends = masks.clear_first_set_bit(ends)
    }
  }

  true
}

// The blank, if any, that has each value in its low four bits. The rest match no byte that does.
const blank_like: [u8; 16] = [' ', 0, 0, 0, 0, 0, 0, 0, 0, '\t', 0, 0, 0, '\r', 0, 0]

inline fn has_nine_in_a_row(bits: u64) -> Bool {
  twos = bits & (bits >> 1)
  fours = twos & (twos >> 2)
  (fours & (fours >> 4) & (bits >> 8)) != 0
}

// Turns each word's last digits into 0 to 9, and whatever comes before them into 0.
inline fn Scanner.keep_digits(edit self, column: Int, count: Size) {
  require 0 <= column < 5, count <= max_lines

  for group in 0..count.ceil_div(16) {
    for k in 0..16 {
      // A digit has its bit 4 set, and a blank or a line feed doesn't.
      backward = @words[column][16 * group + k].swap_bytes()
      others = (~backward >> 4) & 0x0101_0101_0101_0101
      kept = backward & (others -% 1) & ~others & 0x0f0f_0f0f_0f0f_0f0f
      @digits.store_le64(128 * group + 8 * k, kept.swap_bytes())
    }
  }
}
