// Why an item's bytes unpack to the same item, however wide its fields are.
part of store

// The bits of one item.
type Lane = [u64; 3]

spec fn lane_of(words: Words, k: Int) -> Lane {
  require 0 <= k < chunk_size

  [words[0][k], words[1][k], words[2][k]]
}

spec fn lane_bit(lane: Lane, at: Int) -> Bool {
  opaque

  has_bit(lane[0], at) or has_bit(lane[1], at - 64) or has_bit(lane[2], at - 128)
}

spec fn byte_bit(bytes: [u8], at: Int) -> Bool {
  opaque

  0 <= at < 8 * bytes.size and has_bit(bytes[at / 8], at % 8)
}

spec fn Field.end(self) -> Int { @first_bit + @bits }

spec fn Field.fits(self, value: u32) -> Bool { (u64(value -% @least) >> @bits) == 0 }

spec fn Layout.is_sound(self, shift: Shift) -> Bool {
  @fields[0] == Field { least: 0, first_bit: 0, bits: shift }
    and (every k in 1..field_count { @fields[k].first_bit == @fields[k - 1].end() })
    and @fields[note_field].least == 0
    and (@fields[note_field].bits == 0 or @fields[note_field].bits == tag_bits + 2)
    and @fields[note_field].end() <= 8 * @item_bytes
}

// What goes in each of an item's fields.
spec fn Columns.values(self, at: Int, shift: Shift) -> [u32; field_count] {
  item = @item(at)
  [a, b, c] = item.numbers
  [item.low & ((u32(1) << shift) - 1), a, b, c, item.material_bits, @notes.get(at) else 0]
}

spec fn Layout.fits(self, values: [u32; field_count]) -> Bool {
  every k in 0..field_count { @fields[k].fits(values[k]) }
}

spec fn Layout.suits(self, columns: Columns, shift: Shift) -> Bool {
  columns.are_even()
    and @is_sound(shift)
    and (if columns.notes.is_empty() { @fields[note_field].bits == 0 })
    and every at in 0..columns.lows.size { @fits(columns.values(at, shift)) }
}

// What `Field.pack` does to one lane.
spec fn Field.packed(self, lane: Lane, distance: u32) -> Lane {
  opaque

  [
    @packed_word(lane[0], 0, distance),
    @packed_word(lane[1], 1, distance),
    @packed_word(lane[2], 2, distance),
  ]
}

spec fn Field.packed_word(self, word: u64, row: Int, distance: u32) -> u64 {
  bit = @first_bit % 64
  if @bits == 0 { return word }
  if row == @first_bit / 64 {
    return if bit == 0 { u64(distance) } else { word | (u64(distance) <<% bit) }
  }

  if row == @first_bit / 64 + 1 and bit + @bits > 64 { u64(distance) >> (64 - bit) } else { word }
}

// Whether the word that has been filled up to `end` has nothing after that.
spec fn is_clean(lane: Lane, end: Int) -> Bool {
  every at in end..(end + 63) / 64 * 64 { not lane_bit(lane, at) }
}

proof fn packing_one_bit(field: Field, lane: Lane, distance: u32, at: Int) {
  require field.end() <= 192, (u64(distance) >> field.bits) == 0, is_clean(lane, field.first_bit)
  require 0 <= at < (field.end() + 63) / 64 * 64
  claim lane_bit(field.packed(lane, distance), at)
    == if at < field.first_bit {
      lane_bit(lane, at)
    } else {
      has_bit(distance, at - field.first_bit)
    }

  claim at < field.end() or not has_bit(distance, at - field.first_bit)

  spec (row, bit) = (at / 64, field.first_bit % 64)
  prove lane_bit(lane, at) == has_bit(lane[row], at % 64)
  prove lane_bit(field.packed(lane, distance), at)
    == has_bit(field.packed_word(lane[row], row, distance), at % 64)
  shifted_bits(lane[row], distance, bit, at % 64)
  no_higher_bits(distance, field.bits, at - field.first_bit)
}

proof fn shifted_bits(word: u64, value: u32, bit: Int, at: Int) {
  require 0 <= bit < 64, 0 <= at < 64
  claim has_bit(word | (u64(value) <<% bit), at) == (has_bit(word, at) or has_bit(value, at - bit))
  claim if bit > 0 {
    has_bit(u64(value) >> (64 - bit), at) == has_bit(value, at + 64 - bit)
  }
}

proof fn no_higher_bits(value: u32, bits: Bits, at: Int) {
  require (u64(value) >> bits) == 0
  claim at < bits or not has_bit(value, at)
}

spec fn Field.is_in(self, lane: Lane, value: u32) -> Bool {
  every bit in 0..32 {
    has_bit(value -% @least, bit) == (bit < @bits and lane_bit(lane, @first_bit + bit))
  }
}

// Whether a lane has the fields up to the `last`.
spec fn Layout.has_packed(self, lane: Lane, values: [u32; field_count], last: Int) -> Bool {
  opaque

  0 <= last < field_count
    and is_clean(lane, @fields[last].end())
    and every k in 0..last + 1 { @fields[k].is_in(lane, values[k]) }
}

proof fn packing_a_field(field: Field, lane: Lane, value: u32) {
  require field.end() <= 192, field.fits(value), is_clean(lane, field.first_bit)

  spec distance = value -% field.least
  spec packed = field.packed(lane, distance)
  claim field.is_in(packed, value), is_clean(packed, field.end())
  claim every at in 0..field.first_bit { lane_bit(packed, at) == lane_bit(lane, at) }

  prove every at in 0..(field.end() + 63) / 64 * 64 {
    lane_bit(packed, at)
      == if at < field.first_bit {
        lane_bit(lane, at)
      } else {
        at < field.end() and has_bit(distance, at - field.first_bit)
      }
  } by {
    packing_one_bit(field, lane, distance, at)
  }
}

proof fn packing_the_next(
  layout: Layout,
  shift: Shift,
  lane: Lane,
  values: [u32; field_count],
  k: Int,
) {
  require 1 <= k < field_count,
    layout.is_sound(shift),
    layout.fits(values),
    layout.has_packed(lane, values, k - 1)

  spec field = layout.fields[k]
  claim layout.has_packed(field.packed(lane, values[k] -% field.least), values, k)

  prove field.end() <= 192
    and every earlier in 0..k { layout.fields[earlier].end() <= field.first_bit }

  packing_a_field(field, lane, values[k])
}

spec fn Layout.has_chunk(
  self,
  words: Words,
  columns: Columns,
  shift: Shift,
  start: Int,
  count: Int,
  last: Int,
) -> Bool {
  count <= chunk_size and every k in 0..count {
    @has_packed(lane_of(words, k), columns.values(start + k, shift), last)
  }
}

proof fn starting_a_chunk(
  layout: Layout,
  words: Words,
  columns: Columns,
  shift: Shift,
  start: Size,
  count: Size,
) {
  require layout.suits(columns, shift), count <= chunk_size, start + count <= columns.lows.size
  require every k in 0..count { words[0][k] == columns.values(start + k, shift)[0] }
  claim layout.has_chunk(words, columns, shift, start, count, 0)
}

proof fn adding_to_a_chunk(
  layout: Layout,
  before: Words,
  words: Words,
  columns: Columns,
  shift: Shift,
  start: Size,
  count: Size,
  n: Int,
) {
  require 1 <= n < field_count, layout.suits(columns, shift), start + count <= columns.lows.size
  require layout.has_chunk(before, columns, shift, start, count, n - 1)

  spec field = layout.fields[n]

  require every k in 0..count {
    lane_of(words, k)
      == field.packed(lane_of(before, k), columns.values(start + k, shift)[n] -% field.least)
  }

  claim layout.has_chunk(words, columns, shift, start, count, n)

  prove every k in 0..count {
    layout.has_packed(lane_of(words, k), columns.values(start + k, shift), n)
  } by {
    packing_the_next(layout, shift, lane_of(before, k), columns.values(start + k, shift), n)
  }
}

proof fn a_tail_has_the_last_bytes(words: Words, k: Size, size: ItemBytes, at: Int) {
  require k < chunk_size, size - 8 <= at < size
  claim u8.wrap(tail_of(words, k, size) >> (8 * (at - (size - 8))))
      == u8.wrap(lane_of(words, k)[at / 8] >> (8 * (at % 8))) by {
    cases size
  }
}

spec fn has_bytes_of(bytes: [u8], lane: Lane) -> Bool {
  bytes.size <= 24 and every at, byte in bytes { byte == u8.wrap(lane[at / 8] >> (8 * (at % 8))) }
}

spec fn Item.fields(self) -> [u32; 7] {
  [@low, @numbers[0], @numbers[1], @numbers[2], @material_bits, @tag, @turn]
}

// Whether `distance` is the bits that `mask` picks from `first_bit` on, which are all in `bytes`.
spec fn is_picked(bytes: [u8], first_bit: Int, mask: u32, distance: u32) -> Bool {
  every bit in 0..32 {
    if has_bit(mask, bit) {
      first_bit + bit < 8 * bytes.size
        and has_bit(distance, bit) == byte_bit(bytes, first_bit + bit)
    } else {
      not has_bit(distance, bit)
    }
  }
}

// Whether these bytes unpack to `item`, whatever follows them.
spec fn Unpacker.reads(self, bytes: [u8], item: Item) -> Bool {
  every k in 0..7 {
    is_picked(bytes, @first_bits[k], @masks[k], item.fields()[k] -% @bases[k])
  }
}

spec fn Unpacker.with_base(self, lane: Int, base: u32) -> Unpacker {
  require 0 <= lane < 8

  var changed = self
  changed.bases[lane] = base
  changed
}

spec fn bucket_start(low: Corner, shift: Shift) -> Corner { (low >> shift) <<% shift }

// Whether these are an item's bytes, in its own bucket.
spec fn Unpacker.holds(self, bytes: [u8], item: Item, shift: Shift) -> Bool {
  opaque

  @first_bits[low_lane] == 0
    and @masks[low_lane] == mask_of(shift)
    and @with_base(low_lane, bucket_start(item.low, shift)).reads(bytes, item)
}

spec fn mask_of(bits: Bits) -> u32 {
  claim every bit in 0..32 { has_bit(result, bit) == (bit < bits) }

  u32((1 << bits) - 1)
}

spec fn Layout.is_read_by(self, unpacker: Unpacker) -> Bool {
  note = @fields[note_field]
  (every k in 0..field_count {
    unpacker.first_bits[k] == @fields[k].first_bit and unpacker.bases[k] == @fields[k].least
  })
    and (every k in 0..note_field { unpacker.masks[k] == mask_of(@fields[k].bits) })
    and unpacker.masks[tag_lane] == (mask_of(note.bits) & ((1 << tag_bits) - 1))
    and unpacker.masks[turn_lane] == mask_of(note.bits) >> tag_bits
    and unpacker.first_bits[turn_lane] == note.first_bit + tag_bits
    and unpacker.bases[turn_lane] == 0
}

proof fn a_field_is_picked(field: Field, bytes: [u8], lane: Lane, value: u32) {
  require has_bytes_of(bytes, lane), field.is_in(lane, value), field.end() <= 8 * bytes.size
  claim is_picked(bytes, field.first_bit, mask_of(field.bits), value -% field.least)

  prove every at in 0..8 * bytes.size { byte_bit(bytes, at) == lane_bit(lane, at) }
}

proof fn a_note_splits(bytes: [u8], first_bit: Int, mask: u32, note: u32) {
  require is_picked(bytes, first_bit, mask, note)
  claim is_picked(bytes, first_bit, mask & ((1 << tag_bits) - 1), note & ((1 << tag_bits) - 1))
  claim is_picked(bytes, first_bit + tag_bits, mask >> tag_bits, note >> tag_bits)
}

proof fn packed_bytes_hold_the_item(
  layout: Layout,
  unpacker: Unpacker,
  shift: Shift,
  columns: Columns,
  at: Int,
  lane: Lane,
  bytes: [u8],
) {
  spec values = columns.values(at, shift)

  require layout.is_sound(shift),
    layout.is_read_by(unpacker),
    layout.has_packed(lane, values, note_field)
  require bytes.size == layout.item_bytes, has_bytes_of(bytes, lane)

  claim unpacker.holds(bytes, columns.item(at), shift)

  prove every k, field in layout.fields {
    is_picked(bytes, field.first_bit, mask_of(field.bits), values[k] -% field.least)
  } by {
    a_field_is_picked(field, bytes, lane, values[k])
  }

  a_note_splits(
    bytes,
    layout.fields[note_field].first_bit,
    mask_of(layout.fields[note_field].bits),
    values[note_field],
  )
}

spec fn are_words_of(words: [u32; 8], bytes: [u8]) -> Bool {
  bytes.size == vector_bytes and every k in 0..8 { words[k] == bytes.load_le32(4 * k) }
}

proof fn words_have_the_bits(words: [u32; 8], bytes: [u8], at: Int) {
  require are_words_of(words, bytes), 0 <= at < 256
  claim has_bit(words[at / 32], at % 32) == byte_bit(bytes, at)

  prove bytes[at / 8] == u8.wrap(bytes.load_le32(4 * (at / 32)) >> (8 * (at / 8 % 4)))
}

proof fn same_bits_are_equal(one: u32, other: u32) {
  require every bit in 0..32 { has_bit(one, bit) == has_bit(other, bit) }
  claim one == other
}

proof fn unpacking_a_field(
  words: [u32; 8],
  bytes: [u8],
  size: ItemBytes,
  first_bit: u32,
  mask: u32,
  distance: u32,
) {
  require are_words_of(words, bytes), is_picked(bytes[..size], first_bit, mask, distance)

  spec found = bits_from(words, first_bit) & mask
  claim found == distance

  prove every bit in 0..32 { has_bit(found, bit) == has_bit(distance, bit) } by {
    if has_bit(mask, bit) { words_have_the_bits(words, bytes, first_bit + bit) }
  }

  same_bits_are_equal(found, distance)
}

proof fn unpacking(unpacker: Unpacker, words: [u32; 8], bytes: [u8], fields: [u32; 8]) {
  require are_words_of(words, bytes)
  require every k in 0..8 {
    fields[k] == (bits_from(words, unpacker.first_bits[k]) & unpacker.masks[k]) +% unpacker.bases[k]
  }

  claim every size: ItemBytes {
    every item: Item {
      if unpacker.reads(bytes[..size], item) {
        every k in 0..7 { fields[k] == item.fields()[k] }
      }
    }
  } by {
    prove every k in 0..7 { fields[k] == item.fields()[k] } by {
      unpacking_a_field(
        words,
        bytes,
        size,
        unpacker.first_bits[k],
        unpacker.masks[k],
        item.fields()[k] -% unpacker.bases[k],
      )
    }
  }
}
