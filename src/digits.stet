// Vector code that the quick scanners share: finding lines, and turning digits into numbers.
part proofs/digits

import masks

// The scanners take this much text at a time, so that their work stays in the nearest cache.
pub const block_bytes = 2048

// They may load this many bytes before and after a block.
pub const margin = 64

// Where each line of a block starts, and after those, where the last one ends.
pub type LineStarts = [u16; block_bytes + 8]

// Returns how many whole lines there are. Finding them first lets the processor scan several at
// once, since no line has to wait to be told where it starts.
pub inline fn find_lines(block: [u8], edit starts: LineStarts) -> Size {
  require block.size <= block_bytes
  claim are_lines(block, starts, result)

  var count: Size = 0
  starts[0] = 0
  for at in 0..block.size - 63 by 64 {
    feeds = masks.bitmask_x64(k => block[at + k] == '\n')
    note_feeds(feeds, at, count, edit starts, proof_only(block))
    count += feeds.count_ones()
  }

  count
}

// Whether each of the first `count` lines ends with its only line feed, where the next one starts.
spec fn are_lines(block: [u8], starts: LineStarts, count: Int) -> Bool {
  0 <= count < starts.size
    and starts[0] == 0
    and every line in 0..count { is_line(block, starts[line], starts[line + 1]) }
}

spec fn is_line(block: [u8], start: Int, end: Int) -> Bool {
  opaque

  is_in_a_line(block, start, end - 1) and block.get(end - 1) == '\n'
}

spec fn is_in_a_line(block: [u8], start: Int, end: Int) -> Bool {
  start <= end and every at in start..end { block.get(at) != '\n' }
}

// Notes the line that starts after each of the feeds from `at` on, after the `count` earlier lines.
inline fn note_feeds(
  all_feeds: u64,
  at: Size,
  count: Size,
  edit starts: LineStarts,
  block: ProofOnly<List<u8>>,
) {
  spec total = count + all_feeds.count_ones()
  proved require are_left(all_feeds, at, block, starts, count)
  claim are_lines(block, starts, total), is_in_a_line(block, starts[total], at + 64)

  // Three are noted whether or not they're there, which saves a branch that's hard to predict.
  var feeds = all_feeds, noted = count
  loop {
    for k in 0..3 {
      invariant are_left(feeds, at, block, starts, total - feeds.count_ones())
      invariant min(noted + k, total) == total - feeds.count_ones()

      spec before = starts
      starts[noted + k + 1] = u16(at + masks.first_set_bit(feeds) + 1)
      proof noting_a_feed(
        feeds,
        at,
        block,
        before,
        starts,
        total - feeds.count_ones(),
        noted + k + 1,
      )
      feeds = masks.clear_first_set_bit(feeds)
    }

    if feeds == 0 { break }
    noted += 3
  }
}

pub spec fn byte_of(word: u64, at: Int) -> u8 {
  require 0 <= at < 8

  u8.wrap(word >> (8 * at))
}

// The number that a word's first `count` bytes spell, as digits with the most significant first.
pub spec fn spelled_by(word: u64, count: Int) -> Int {
  require 0 <= count <= 8
  decreases count

  if count == 0 { 0 } else { 10 * spelled_by(word, count - 1) + byte_of(word, count - 1) }
}

pub spec fn are_nibbles(word: u64) -> Bool { (word & 0xf0f0_f0f0_f0f0_f0f0) == 0 }

// Takes 128 digits from 0 to 9, and returns the number that each eight of them spell.
pub inline fn join_eights(digits: [u8]) -> [u32; 16] {
  require digits.size == 128
  claim every k in 0..16 {
    if are_nibbles(digits.load_le64(8 * k)) { result[k] == spelled_by(digits.load_le64(8 * k), 8) }
  }

  var twos = [i16(0); 64], fours = [i16(0); 32], eights = [u32(0); 16]
  for k in 0..64 { twos[k] = join_two(digits.load_le16(2 * k)) }
  for k in 0..32 { fours[k] = join_twos(twos[2 * k], twos[2 * k + 1]) }
  for k in 0..16 { eights[k] = join_fours(fours[2 * k], fours[2 * k + 1]) }
  prove every k in 0..16 { eights[k] == joined_at(digits, 8 * k) }
  prove every k in 0..16 {
    if are_nibbles(digits.load_le64(8 * k)) { eights[k] == spelled_by(digits.load_le64(8 * k), 8) }
  } by {
    joining_spells_the_number(digits, 8 * k)
  }

  eights
}

inline fn join_two(pair: u16) -> i16 { i16.wrap((pair *% 0x0a01) >> 8) }

inline fn join_twos(high: i16, low: i16) -> i16 { i16.wrap(i32(high) * 100 + i32(low)) }

inline fn join_fours(high: i16, low: i16) -> u32 { u32.wrap(i32(high) * 10_000 + i32(low)) }
