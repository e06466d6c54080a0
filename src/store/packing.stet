// Packs an item into as few bytes as its batch needs, and unpacks it again.
part of store

// A field is stored as its distance from `least`, in `bits` bits from the item's `first_bit` on.
data Field { least: u32, first_bit: Size, bits: Bits }

type Bits = Int where 0 <= it <= 32

// An item begins with its corner's place in the bucket. Then come its three numbers, its material
// and its note, each in as few bits as its batch needs.
data Layout { fields: [Field; field_count], item_bytes: ItemBytes }

const material_field = 4
const note_field = 5
const field_count = 6

type ItemBytes = Int where 8 <= it <= 24

inline fn extremes<T: Ordered + Plain>(values: [T]) -> (T, T) {
  claim every value in values { result.0 <= value <= result.1 }

  var least = values[0], most = values[0]
  for value in values { (least, most) = (min(least, value), max(most, value)) }
  (least, most)
}

inline fn Field.next(self, least: Int, most: Int) -> Field {
  proved require -(1 << 31) <= least, most < 1 << 32
  claim result.first_bit == @end()
  claim every value in least..most + 1 { result.fits(u32.wrap(value)) }

  Field {
    least: u32.wrap(least),
    first_bit: @first_bit + @bits,
    bits: u32(most - least).bit_width(),
  }
}

inline fn Layout.new(columns: Columns, shift: Shift) -> Layout {
  proved require columns.are_even()
  claim result.suits(columns, shift)

  var fields = [Field { least: 0, first_bit: 0, bits: shift }; field_count]
  for k in 0..3 {
    (least, most) = extremes(columns.numbers[k])
    fields[k + 1] = fields[k].next(least, most)
  }

  (least, most) = extremes(columns.materials)
  fields[material_field] = fields[material_field - 1].next(least, most)
  highest_note = if columns.notes.is_empty() { 0 } else { (4 << tag_bits) - 1 }
  note = fields[material_field].next(0, highest_note)
  fields[note_field] = note
  Layout { fields, item_bytes: max((note.first_bit + note.bits).ceil_div(8), 8) }
}

const chunk_size = 128

// The bits of a chunk of items, with a row for each 64 of them.
type Words = [[u64; chunk_size]; 3]

// Adds one field to each item. The fields have to be added in order.
inline fn Field.pack<T: Plain>(self, values: [T], edit words: Words, bits_of: fn(T) -> u32) {
  require values.size <= chunk_size
  claim every k, value in values {
    lane_of(words, k) == @packed(lane_of(old words, k), bits_of(value) -% @least)
  }

  if @bits == 0 { return }
  (row, bit) = (@first_bit / 64, @first_bit % 64)
  if bit == 0 {
    for k, value in values { words[row][k] = bits_of(value) -% @least }
    return
  }

  for k, value in values { words[row][k] |= u64(bits_of(value) -% @least) <<% bit }
  prove every k, value in values {
    words[row][k] == @packed_word((old words)[row][k], row, bits_of(value) -% @least)
  }

  prove every other in 0..3 { other == row or identical(words[other], (old words)[other]) }
  if bit + @bits > 64 {
    edit next_row = words[row + 1]
    for k, value in values { next_row[k] = u64(bits_of(value) -% @least) >> (64 - bit) }
  }
}

// Packs `count` items from `start` on.
inline fn Layout.pack(
  self,
  columns: Columns,
  shift: Shift,
  start: Size,
  count: Size,
  edit words: Words,
) {
  require count <= chunk_size
  proved require @suits(columns, shift)
  claim @has_chunk(words, columns, shift, start, count, note_field)

  for k, low in columns.lows[start..][..count] { words[0][k] = low & ((u32(1) << shift) - 1) }
  proof starting_a_chunk(self, words, columns, shift, start, count)
  for n in 0..3 {
    spec before = words
    @fields[n + 1].pack(columns.numbers[n][start..][..count], edit words, x => x)
    proof adding_to_a_chunk(self, before, words, columns, shift, start, count, n + 1)
  }

  spec with_numbers = words
  @fields[material_field].pack(columns.materials[start..][..count], edit words, x => u32.wrap(x))
  proof adding_to_a_chunk(self, with_numbers, words, columns, shift, start, count, material_field)
  spec with_materials = words
  if not columns.notes.is_empty() {
    @fields[note_field].pack(columns.notes[start..][..count], edit words, x => x)
  }

  proof adding_to_a_chunk(self, with_materials, words, columns, shift, start, count, note_field)
}

// An item's last 8 bytes are stored by themselves, so that no store reaches the next item.
inline fn tail_of(words: Words, k: Size, item_bytes: ItemBytes) -> u64 {
  require k < chunk_size

  (row, bit) = ((item_bytes - 8) / 8, 8 * ((item_bytes - 8) % 8))
  (words[row][k] >> bit) | ((words[min(row + 1, 2)][k] <<% 1) <<% (63 - bit))
}

inline fn write_item(
  edit shelf: [u8],
  start: Size,
  size: ItemBytes,
  words: Words,
  k: Size,
  tail: u64,
) {
  require k < chunk_size
  proved require tail == tail_of(words, k, size)
  claim is_written(shelf, old shelf, start, size, lane_of(words, k))

  write_words(edit shelf[start..start + size], words, k, tail)
}

inline fn write_words(edit item: [u8], words: Words, k: Size, tail: u64) {
  require 8 <= item.size <= 24, k < chunk_size
  proved require tail == tail_of(words, k, item.size)
  claim has_bytes_of(item, lane_of(words, k))

  item.store_le64(0, words[0][k])
  if item.size > 16 { item.store_le64(8, words[1][k]) }
  item.store_le64(item.size - 8, tail)
  prove every at in 0..item.size {
    item[at] == u8.wrap(lane_of(words, k)[at / 8] >> (8 * (at % 8)))
  } by {
    if at >= item.size - 8 { a_tail_has_the_last_bytes(words, k, item.size, at) }
  }
}

// Items are loaded as whole vectors, so this much has to follow the last one's start.
const vector_bytes = 32

// Where each of an Item's fields is among its bits, and what to add to it.
data Unpacker { first_bits: [u32; 8] = [0; 8], masks: [u32; 8] = [0; 8], bases: [u32; 8] = [0; 8] }

// Each field is unpacked in the lane of the same number, but a note's turn gets a lane of its own.
const low_lane = 0
const tag_lane = note_field
const turn_lane = field_count

fn Layout.unpacker(self) -> Unpacker {
  claim @is_read_by(result)

  var unpacker = Unpacker {}
  for lane, field in @fields {
    unpacker.first_bits[lane] = u32(field.first_bit)
    unpacker.masks[lane] = u32((1 << field.bits) - 1)
    unpacker.bases[lane] = field.least
  }

  unpacker.first_bits[turn_lane] = unpacker.first_bits[tag_lane] + tag_bits
  unpacker.masks[turn_lane] = unpacker.masks[tag_lane] >> tag_bits
  unpacker.masks[tag_lane] &= (1 << tag_bits) - 1
  unpacker
}

// A field may lie across two of the vector's words.
inline fn bits_from(words: [u32; 8], first_bit: u32) -> u32 {
  (word, bit) = (first_bit / 32, Int(first_bit % 32))
  (words[word % 8] >> bit) | ((words[(word +% 1) % 8] <<% 1) <<% (31 - bit))
}

inline fn Unpacker.item(self, bytes: [u8]) -> Item {
  require bytes.size == vector_bytes
  claim every size: ItemBytes {
    every item: Item {
      if @reads(bytes[..size], item) { result == item }
    }
  }

  var words = [u32(0); 8], fields = [u32(0); 8]
  for k in 0..8 { words[k] = bytes.load_le32(4 * k) }
  for k in 0..8 {
    fields[k] = (bits_from(words, @first_bits[k]) & @masks[k]) +% @bases[k]
  }

  proof unpacking(self, words, bytes, fields)
  [low, a, b, c, material_bits, tag, turn, _] = fields
  Item { low, numbers: [a, b, c], material_bits, tag, turn }
}
