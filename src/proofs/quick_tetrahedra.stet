// Why masks find a line's numbers, and eight bytes are enough to read each.
part of quick_tetrahedra

// The number that ends after `count` of a word's bytes, if a digit is any byte with its bit 4 set.
spec fn last_number(word: u64, count: Int) -> Int {
  require 0 <= count <= 8
  decreases count

  if count == 0 or (byte_of(word, count - 1) & 16) == 0 { return 0 }
  10 * last_number(word, count - 1) + (byte_of(word, count - 1) & 15)
}

spec fn ends_in_digits(word: u64, from: Int) -> Bool {
  every at in 0..8 { at < from or (byte_of(word, at) & 16) != 0 }
}

proof fn a_byte_is_kept_or_zero(word: u64, at: Int) {
  require 0 <= at < 8
  claim byte_of(last_digits(word), at)
    == if ends_in_digits(word, at) { byte_of(word, at) & 15 } else { 0 }
}

proof fn kept_digits_spell_the_number(word: u64, count: Int) {
  require 0 <= count <= 8
  claim digits.spelled_by(last_digits(word), count)
    == if ends_in_digits(word, count) { last_number(word, count) } else { 0 }

  if count > 0 {
    kept_digits_spell_the_number(word, count - 1)
    a_byte_is_kept_or_zero(word, count - 1)
  }
}

proof fn a_word_converts(word: u64) {
  claim digits.are_nibbles(last_digits(word))
  claim digits.spelled_by(last_digits(word), 8) == last_number(word, 8)
  claim 0 <= last_number(word, 8) < 1 << 31

  kept_digits_spell_the_number(word, 8)
}

spec fn marks_the_digits(figures: u64, line: [u8]) -> Bool {
  line.size < 64 and every at in 0..64 { has_bit(figures, at) == has_digit(line, at) }
}

proof fn nine_in_a_row_are_seen(figures: u64, from: Int) {
  require 0 <= from < 56, every at in 0..9 { has_bit(figures, from + at) }
  claim has_nine_in_a_row(figures)
}

// Whether `word` is the eight bytes before `end`, as far back as the line feed before the line.
spec fn is_word_before(word: u64, line: [u8], end: Int) -> Bool {
  0 <= end <= line.size and every k in 0..8 {
    at = end - 8 + k
    at < -1 or byte_of(word, k) == if at == -1 { '\n' } else { line[at] }
  }
}

proof fn a_word_has_the_whole_number(word: u64, line: [u8], figures: u64, end: Int, count: Int) {
  spec at = end - 8 + count

  require is_word_before(word, line, end), has_only_numbers(line), 0 <= count <= 8, at >= 0
  require marks_the_digits(figures, line), not has_nine_in_a_row(figures)
  require every later in at..end { has_digit(line, later) }

  claim last_number(word, count) == number_before(line, at)

  if has_digit(line, at - 1) {
    if count == 0 {
      nine_in_a_row_are_seen(figures, at - 1)
    } else {
      a_word_has_the_whole_number(word, line, figures, end, count - 1)
    }
  }
}

proof fn loading_a_number(window: [u8], size: Int, figures: u64, end: Int) {
  require window.size == 72, 0 <= end <= size < 64, window[7] == '\n'

  spec line = window[8..8 + size]

  require has_only_numbers(line), marks_the_digits(figures, line), not has_nine_in_a_row(figures)

  claim last_number(window.load_le64(end), 8) == number_before(line, end)

  a_word_has_the_whole_number(window.load_le64(end), line, figures, end, 8)
}

// Whether a mask has the ends of the numbers from `from` on.
spec fn marks_the_ends(ends: u64, line: [u8], from: Int) -> Bool {
  line.size < 64
    and from >= 0
    and every at in 0..64 { has_bit(ends, at) == (at >= from and is_end(line, at)) }
}

proof fn skipping_to_an_end(line: [u8], from: Int, to: Int) {
  require from <= to, every at in from..to { not is_end(line, at) }
  decreases to - from
  claim numbers_from(line, from) == numbers_from(line, to)

  if from < to { skipping_to_an_end(line, from + 1, to) }
}

proof fn taking_the_first_end(ends: u64, line: [u8], from: Int) {
  require marks_the_ends(ends, line, from), ends != 0

  spec (end, rest) = (masks.first_set_bit(ends), masks.clear_first_set_bit(ends))
  claim end <= line.size, marks_the_ends(rest, line, end + 1)
  claim numbers_from(line, from) == [number_before(line, end)] + numbers_from(line, end + 1)

  skipping_to_an_end(line, from, end)
}

proof fn each_end_is_a_number(ends: u64, line: [u8], from: Int) {
  require marks_the_ends(ends, line, from)
  decreases ends
  claim numbers_from(line, from).size == ends.count_ones()

  if ends == 0 {
    skipping_to_an_end(line, from, max(from, 64))
  } else {
    taking_the_first_end(ends, line, from)
    digits.clearing_a_bit(ends)
    each_end_is_a_number(masks.clear_first_set_bit(ends), line, masks.first_set_bit(ends) + 1)
  }
}

spec fn are_words_of(words: [u64; 5], line: [u8]) -> Bool {
  opaque

  has_only_numbers(line)
    and numbers_from(line, 0).size == 5
    and every k in 0..5 { last_number(words[k], 8) == numbers_from(line, 0)[k] }
}

spec fn words_at(words: [[u64; max_lines]; 5], line: Int) -> [u64; 5] {
  require 0 <= line < max_lines

  [words[0][line], words[1][line], words[2][line], words[3][line], words[4][line]]
}

spec fn are_converted(
  numbers: [u32; max_lines],
  words: [u64; max_lines],
  count: Int,
  less: u32,
) -> Bool {
  count <= max_lines and every line in 0..count { numbers[line] == converted(words[line], less) }
}

spec fn converted(word: u64, less: u32) -> u32 {
  opaque

  u32.wrap(last_number(word, 8)) -% less
}

proof fn words_give_the_row(words: [u64; 5], line: [u8], row: Tetrahedron, point_count: u32) {
  require are_words_of(words, line), row.material == i32.wrap(converted(words[4], 0))
  require every k in 0..4 {
    row.corners[k] == converted(words[k], 1) and row.corners[k] < point_count
  }

  claim spells(line, row, point_count)

  prove every word in words { 0 <= last_number(word, 8) < 1 << 31 }
}

spec fn have_words(
  words: [[u64; max_lines]; 5],
  text: [u8],
  starts: LineStarts,
  count: Int,
) -> Bool {
  count <= max_lines and every at in 0..count {
    if line_at(text, starts, at) is some(line) { are_words_of(words_at(words, at), line) }
  }
}

spec fn are_kept(kept: [u8; 8 * max_lines], words: [u64; max_lines], count: Int) -> Bool {
  count <= max_lines
    and every line in 0..count { kept.load_le64(8 * line) == last_digits(words[line]) }
}

spec fn row_at(numbers: [[u32; max_lines]; 5], line: Int) -> Tetrahedron {
  require 0 <= line < max_lines

  corners = [numbers[0][line], numbers[1][line], numbers[2][line], numbers[3][line]]
  Tetrahedron { corners, material: i32.wrap(numbers[4][line]) }
}
