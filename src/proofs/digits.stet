// Why a mask's bits give a block's lines, and why joining digits in pairs gives their number.
part of digits

// Whether `feeds` has the line feeds that follow the first `count` lines, in the 64 bytes from
// `at`.
spec fn are_left(feeds: u64, at: Int, block: [u8], starts: LineStarts, count: Int) -> Bool {
  are_lines(block, starts, count)
    and starts[count] <= at + 64
    and is_in_a_line(block, starts[count], max(at, starts[count]))
    and every k in 0..64 {
      has_bit(feeds, k) == (at + k >= starts[count] and block.get(at + k) == '\n')
    }
}

pub proof fn clearing_a_bit(mask: u64) {
  claim masks.clear_first_set_bit(mask).count_ones() == max(mask.count_ones() - 1, 0)
  claim (mask == 0) == (mask.count_ones() == 0)
}

proof fn noting_a_feed(
  feeds: u64,
  at: Size,
  block: [u8],
  before: LineStarts,
  starts: LineStarts,
  count: Int,
  written: Int,
) {
  require are_left(feeds, at, block, before, count), count < written < starts.size
  require feeds.count_ones() == 0 or written == count + 1
  require every k, start in starts {
    start == if k == written { at + masks.first_set_bit(feeds) + 1 } else { before[k] }
  }

  spec rest = masks.clear_first_set_bit(feeds)
  claim rest.count_ones() == max(feeds.count_ones() - 1, 0)
  claim are_left(rest, at, block, starts, count + feeds.count_ones() - rest.count_ones())

  clearing_a_bit(feeds)
  if feeds != 0 {
    spec first = masks.first_set_bit(feeds)
    prove has_bit(feeds, first) and every place in at..at + first { not has_bit(feeds, place - at) }
    prove is_line(block, starts[count], starts[count + 1])
  }
}

spec fn joined_at(digits: [u8], at: Int) -> u32 {
  opaque

  require 0 <= at <= digits.size - 8

  join_fours(
    join_twos(join_two(digits.load_le16(at)), join_two(digits.load_le16(at + 2))),
    join_twos(join_two(digits.load_le16(at + 4)), join_two(digits.load_le16(at + 6))),
  )
}

proof fn joining_spells_the_number(digits: [u8], at: Int) {
  require 0 <= at <= digits.size - 8, are_nibbles(digits.load_le64(at))
  claim joined_at(digits, at) == spelled_by(digits.load_le64(at), 8)

  spec word = digits.load_le64(at)
  prove every k in 0..8 { byte_of(word, k) == digits[at + k] and digits[at + k] < 16 }
}
