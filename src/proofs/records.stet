// Why a short number that's read from one load is the one that `to_int` would read.
part of records

spec fn after_blanks(text: [u8], at: Int) -> Int {
  decreases max(text.size - at, 0)
  claim result >= at and (result <= text.size or result == at)
  claim text.get(result) is not some(' ' | '\t' | '\r')

  if text.get(at) is some(' ' | '\t' | '\r') { after_blanks(text, at + 1) } else { at }
}

proof fn digits_spell_their_value(word: [u8], figures: u64) {
  require word.size <= 8,
    every at, byte in word { byte.is_digit() and byte_of(figures, at) == byte - '0' }
  claim value_of_digits(word, 10) == digits.spelled_by(figures, word.size)

  if word.size > 0 { digits_spell_their_value(word[..word.size - 1], figures) }
}

proof fn leading_zeros_add_nothing(figures: u64, size: Int, count: Int) {
  require 0 < size <= 8, 0 <= count <= 8
  claim digits.spelled_by(figures <<% (64 - 8 * size), count)
    == digits.spelled_by(figures, max(count + size - 8, 0))

  if count > 0 {
    leading_zeros_add_nothing(figures, size, count - 1)
    shifting_moves_a_byte(figures, size, count - 1)
  }
}

proof fn shifting_moves_a_byte(figures: u64, size: Int, at: Int) {
  require 0 < size <= 8, 0 <= at < 8
  claim byte_of(figures <<% (64 - 8 * size), at)
    == if at + size < 8 { 0 } else { byte_of(figures, at + size - 8) }
}

proof fn a_short_number_is_a_word(text: [u8], start: Size, size: Int) {
  require start + 8 < text.size, 0 < size <= 8, word_ends.has(text[start + size])

  spec figures = text.load_le64(start) ^ zeros

  require every at in 0..size { byte_of(figures, at) < 10 }

  claim text[start..].find_in_or_end(word_ends) == size
  claim text[start..start + size].to_int() == value_of(figures <<% (64 - 8 * size))

  spec word = text[start..start + size]
  prove every at, byte in word { byte.is_digit() and byte_of(figures, at) == byte - '0' }

  digits_spell_their_value(word, figures)
  leading_zeros_add_nothing(figures, size, 8)
  prove every at in 0..8 { byte_of(figures <<% (64 - 8 * size), at) < 10 } by {
    shifting_moves_a_byte(figures, size, at)
  }

  prove parsed_int(word) == value_of_digits(word, 10)
}
