// Keeps many millions of small items, packed and filed by their lowest corner.
//
// Each batch of items is dealt into buckets by itself, so any core can make one. A bucket's items
// are later gathered from all the batches, and memory is freed a shelf of buckets at a time.
part proofs/packing, proofs/dealing, proofs/gathering

import cpu/simd512
import ./counting { below, tally }
import ./mesh { Corner, Material }

pub type Shift = Int where 0 <= it <= 13

// Divides the corners into `count` rising ranges, of `1 << shift` each.
pub data Buckets { count: Size, shift: Shift }

// A bucket's items should fit in a core's cache. But with too many buckets, a batch has only a few
// items for each, and gathering them is slow.
pub fn Buckets.new(point_count: Size, shift: Shift? = none) -> Buckets {
  chosen = shift else (u64(point_count).bit_width() - 10).clamp(11, 13)
  Buckets { count: (point_count >> chosen) + 1, shift: chosen }
}

pub fn Buckets.width(self) -> Size { 1 << @shift }

pub fn Buckets.last_corner(self) -> Int {
  min((min(@count, 1 << 32) << @shift) - 1, mesh.max_count)
}

const max_width = 1 << 13

pub const shelf_buckets = 8

// A note is a small tag, and a turn from 0 to 3.
pub const tag_bits = 17

pub type Note = u32 where it < 4 << tag_bits

pub inline fn make_note(tag: u32, turn: u32) -> Note {
  require tag < 1 << tag_bits, turn < 4

  (turn << tag_bits) | tag
}

pub data Item { low: Corner, numbers: [u32; 3], material_bits: u32, tag: u32, turn: u32 }

// Items, with a list for each field. With no notes, every tag and turn is 0.
pub data Columns {
  lows: List<Corner> = [],
  numbers: [List<u32>; 3] = [[], [], []],
  materials: List<Material> = [],
  notes: List<Note> = [],
}

pub spec fn Columns.item(self, at: Int) -> Item {
  [a, b, c] = @numbers
  note: u32 = @notes.get(at) else 0
  Item {
    low: @lows.get(at) else 0,
    numbers: [a.get(at) else 0, b.get(at) else 0, c.get(at) else 0],
    material_bits: u32.wrap(@materials.get(at) else 0),
    tag: note & ((1 << tag_bits) - 1),
    turn: note >> tag_bits,
  }
}

pub spec fn Columns.items(self) -> [Item] { range_list(0, @lows.size).map(at => @item(at)) }

pub spec fn in_bucket(items: [Item], shift: Shift, bucket: Int) -> [Item] {
  items.filter(item => (item.low >> shift) == bucket)
}

pub inline fn Columns.are_even(self) -> Bool {
  size = @lows.size
  @numbers[0].size == size
    and @numbers[1].size == size
    and @numbers[2].size == size
    and @materials.size == size
    and (@notes.size == size or @notes.is_empty())
}

// The positions below `count` that aren't removed.
pub spec fn survivors(removed: [Int], count: Int) -> [Int] {
  decreases max(count, 0)
  claim every at in result { 0 <= at < count }

  if count <= 0 { return [] }
  if removed.has(count - 1) {
    survivors(removed, count - 1)
  } else {
    survivors(removed, count - 1) + [count - 1]
  }
}

pub spec fn are_rising(positions: [Int], end: Int) -> Bool {
  every later, position in positions {
    0 <= position < end and every at in 0..later { positions[at] < position }
  }
}

pub fn Columns.remove(edit self, positions: [Int]) {
  spec size = (old self).lows.size
  proved require are_rising(positions, size), @are_even(), @notes.size == size
  claim @items() == survivors(positions, size).map(at => (old self).item(at))

  remove_from(edit @lows, positions)
  remove_from(edit @numbers[0], positions)
  remove_from(edit @numbers[1], positions)
  remove_from(edit @numbers[2], positions)
  remove_from(edit @materials, positions)
  remove_from(edit @notes, positions)
}

spec fn begins_with<T: Exact>(column: [T], before: [T], positions: [Int]) -> Bool {
  positions.size <= column.size and every at, was in positions {
    0 <= was < before.size and identical(column[at], before[was])
  }
}

proof fn a_gap_survives(removed: [Int], start: Int, end: Int) {
  require 0 <= start <= end, every at in removed { at < start or at >= end }
  claim survivors(removed, end) == survivors(removed, start) + range_list(start, end)

  if start < end { a_gap_survives(removed, start, end - 1) }
}

fn remove_from<T: Plain>(edit column: List<T>, positions: [Int]) {
  spec size = (old column).size
  proved require are_rising(positions, size)
  claim column.size == survivors(positions, size).size
  claim begins_with(column, old column, survivors(positions, size))

  proof a_gap_survives(positions, 0, positions.first() else size)
  for removed, at in positions {
    spec reached = positions.get(removed) else size

    invariant column.size == size, survivors(positions, reached).size == reached - removed
    invariant begins_with(column, old column, survivors(positions, reached))
    invariant every later in reached..size { identical(column[later], (old column)[later]) }

    next = positions.get(removed + 1) else column.size
    proof a_gap_survives(positions, at + 1, next)
    column.copy_items(at + 1, at - removed, next - at - 1)
  }

  column.truncate(column.size - positions.size)
}

// A field is stored as its distance from `least`, in `bits` bits from the item's `first_bit` on.
data Field { least: u32, first_bit: Size, bits: Bits }

type Bits = Int where 0 <= it <= 32

// An item begins with its corner's place in the bucket. Then come its three numbers, its material
// and its note, each in as few bits as its batch needs.
data Layout { fields: [Field; 6], item_bytes: ItemBytes }

type ItemBytes = Int where 8 <= it <= 24

inline fn extremes<T: Ordered + Plain>(values: [T]) -> (T, T) {
  claim every value in values { result.0 <= value <= result.1 }

  var least = values[0], most = values[0]
  for value in values { (least, most) = (min(least, value), max(most, value)) }
  (least, most)
}

inline fn Field.next(self, least: Int, most: Int) -> Field {
  proved require -(1 << 31) <= least, most < 1 << 32
  claim result.first_bit == @end()
  claim every value in least..most + 1 { result.fits(u32.wrap(value)) }

  Field {
    least: u32.wrap(least),
    first_bit: @first_bit + @bits,
    bits: u32(most - least).bit_width(),
  }
}

inline fn Layout.new(columns: Columns, shift: Shift) -> Layout {
  proved require columns.are_even()
  claim result.suits(columns, shift)

  var fields = [Field { least: 0, first_bit: 0, bits: shift }; 6]
  for k in 0..3 {
    (least, most) = extremes(columns.numbers[k])
    fields[k + 1] = fields[k].next(least, most)
  }

  (least, most) = extremes(columns.materials)
  fields[4] = fields[3].next(least, most)
  fields[5] = fields[4].next(0, if columns.notes.is_empty() { 0 } else { (4 << tag_bits) - 1 })
  Layout { fields, item_bytes: max((fields[5].first_bit + fields[5].bits).ceil_div(8), 8) }
}

// Items are loaded as whole vectors, so this much has to follow the last one's start.
const vector_bytes = 32

// Where each of an Item's fields is among its bits, and what to add to it.
data Unpacker { first_bits: [u32; 8] = [0; 8], masks: [u32; 8] = [0; 8], bases: [u32; 8] = [0; 8] }

const low_lane = 0
const tag_lane = 5
const turn_lane = 6

fn Layout.unpacker(self) -> Unpacker {
  claim @is_read_by(result)

  var unpacker = Unpacker {}
  for lane, field in @fields {
    unpacker.first_bits[lane] = u32(field.first_bit)
    unpacker.masks[lane] = u32((1 << field.bits) - 1)
    unpacker.bases[lane] = field.least
  }

  unpacker.first_bits[turn_lane] = unpacker.first_bits[tag_lane] + tag_bits
  unpacker.masks[turn_lane] = unpacker.masks[tag_lane] >> tag_bits
  unpacker.masks[tag_lane] &= (1 << tag_bits) - 1
  unpacker
}

// A field may lie across two of the vector's words.
inline fn bits_from(words: [u32; 8], first_bit: u32) -> u32 {
  (word, bit) = (first_bit / 32, Int(first_bit % 32))
  (words[word % 8] >> bit) | ((words[(word +% 1) % 8] <<% 1) <<% (31 - bit))
}

inline fn Unpacker.item(self, bytes: [u8]) -> Item {
  require bytes.size == vector_bytes
  claim every size: ItemBytes {
    every item: Item {
      if @reads(bytes[..size], item) { result == item }
    }
  }

  var words = [u32(0); 8], fields = [u32(0); 8]
  for k in 0..8 { words[k] = bytes.load_le32(4 * k) }
  for k in 0..8 {
    fields[k] = (bits_from(words, @first_bits[k]) & @masks[k]) +% @bases[k]
  }

  proof unpacking(self, words, bytes, fields)
  [low, a, b, c, material_bits, tag, turn, _] = fields
  Item { low, numbers: [a, b, c], material_bits, tag, turn }
}

// With no more items than this, a place in a shelf fits in a u32.
pub const max_batch_size = 1 << 24

pub type Batch {
  pub readonly shift: Shift,
  pub readonly items: ProofOnly<List<Item>>,
  item_bytes: ItemBytes,
  unpacker: Unpacker,
  first_shelf: Size,
  shelves: List<List<u8>>,
  ends: List<u32>,  // for each bucket from the first shelf on, where its items end in their shelf
}
  claim @ends.size == shelf_buckets * @shelves.size
  claim Format { unpacker: @unpacker, size: @item_bytes, shift: @shift }.has_runs(
    @ends, @shelves, @first_shelf, @items,
  )

pub simd fn Batch.new(columns: Columns, buckets: Buckets) -> Batch {
  require 0 < columns.lows.size <= max_batch_size, columns.are_even()
  claim result.items == columns.items(), result.shift == buckets.shift

  shift = buckets.shift
  layout = Layout.new(columns, shift)
  (lowest, highest) = extremes(columns.lows)
  first_shelf = (Int(lowest) >> shift) / shelf_buckets
  shelf_count = (Int(highest) >> shift) / shelf_buckets + 1 - first_shelf
  first_low = u32((first_shelf * shelf_buckets) << shift)

  // A counting sort. Each entry begins at its bucket's start, and moves on to its end.
  var ends = List.filled(shelf_count * shelf_buckets, u32(0))
  var shelves = make_shelves(columns.lows, first_low, shift, layout.item_bytes, edit ends)
  unpacker = layout.unpacker()
  spec format = Format { unpacker, size: layout.item_bytes, shift }
  deal(columns, layout, first_low, shift, edit ends, edit shelves, proof_only(format))
  proof dealing_makes_the_runs(format, ends, shelves, columns, lowest, first_shelf, first_low)
  Batch {
    shift,
    items: proof_only(columns.items()),
    item_bytes: layout.item_bytes,
    unpacker,
    first_shelf,
    shelves,
    ends,
  }
}

// Returns shelves with room for their items, and notes where each bucket starts in its own.
inline fn make_shelves(
  lows: [Corner],
  first_low: Corner,
  shift: Shift,
  item_bytes: ItemBytes,
  edit starts: [u32],
) -> List<List<u8>> {
  spec bins = bucket_bins(lows, first_low, shift)
  proved require lows.size <= max_batch_size, starts.size % shelf_buckets == 0
  proved require every entry in starts { entry == 0 }
  claim are_ends(starts, bins, 0, item_bytes), starts.size == shelf_buckets * result.size

  for at, low in lows {
    invariant every bin, entry in starts { entry == tally(bins, at, bin) }

    starts[(low -% first_low) >> shift] +%= 1
  }

  var shelves = List<List<u8>>(), records = 0
  for bucket in 0..starts.size {
    invariant shelves.size == bucket / shelf_buckets, records == first_record(bins, bucket)
    invariant every bin in 0..bucket { starts[bin] == next_record(bins, 0, bin) * item_bytes }

    proof counting.bins_adjoin(bins, bucket)
    records += Int(replace(edit starts[bucket], u32(records * item_bytes)))
    if (bucket + 1) % shelf_buckets == 0 {
      shelves.push(
        List.filled(if records > 0 { records * item_bytes + vector_bytes } else { 0 }, u8(0))
      )
      records = 0
    }
  }

  shelves
}

const chunk_size = 128

// The bits of a chunk of items, with a row for each 64 of them.
type Words = [[u64; chunk_size]; 3]

// Adds one field to each item. The fields have to be added in order.
inline fn Field.pack<T: Plain>(self, values: [T], edit words: Words, bits_of: fn(T) -> u32) {
  require values.size <= chunk_size
  claim every k, value in values {
    lane_of(words, k) == @packed(lane_of(old words, k), bits_of(value) -% @least)
  }

  if @bits == 0 { return }
  (row, bit) = (@first_bit / 64, @first_bit % 64)
  if bit == 0 {
    for k, value in values { words[row][k] = bits_of(value) -% @least }
    return
  }

  for k, value in values { words[row][k] |= u64(bits_of(value) -% @least) <<% bit }
  prove every k, value in values {
    words[row][k] == @packed_word((old words)[row][k], row, bits_of(value) -% @least)
  }

  prove every other in 0..3 { other == row or identical(words[other], (old words)[other]) }
  if bit + @bits > 64 {
    edit next_row = words[row + 1]
    for k, value in values { next_row[k] = u64(bits_of(value) -% @least) >> (64 - bit) }
  }
}

// Packs `count` items from `start` on.
inline fn Layout.pack(
  self,
  columns: Columns,
  shift: Shift,
  start: Size,
  count: Size,
  edit words: Words,
) {
  require count <= chunk_size
  proved require @suits(columns, shift)
  claim @has_chunk(words, columns, shift, start, count, 5)

  for k, low in columns.lows[start..][..count] { words[0][k] = low & ((u32(1) << shift) - 1) }
  proof starting_a_chunk(self, words, columns, shift, start, count)
  for n in 0..3 {
    spec before = words
    @fields[n + 1].pack(columns.numbers[n][start..][..count], edit words, x => x)
    proof adding_to_a_chunk(self, before, words, columns, shift, start, count, n + 1)
  }

  spec with_numbers = words
  @fields[4].pack(columns.materials[start..][..count], edit words, x => u32.wrap(x))
  proof adding_to_a_chunk(self, with_numbers, words, columns, shift, start, count, 4)
  spec with_materials = words
  if not columns.notes.is_empty() {
    @fields[5].pack(columns.notes[start..][..count], edit words, x => x)
  }

  proof adding_to_a_chunk(self, with_materials, words, columns, shift, start, count, 5)
}

// An item's last 8 bytes are stored by themselves, so that no store reaches the next item.
inline fn tail_of(words: Words, k: Size, item_bytes: ItemBytes) -> u64 {
  require k < chunk_size

  (row, bit) = ((item_bytes - 8) / 8, 8 * ((item_bytes - 8) % 8))
  (words[row][k] >> bit) | ((words[min(row + 1, 2)][k] <<% 1) <<% (63 - bit))
}

inline fn write_item(
  edit shelf: [u8],
  start: Size,
  size: ItemBytes,
  words: Words,
  k: Size,
  tail: u64,
) {
  require k < chunk_size
  proved require tail == tail_of(words, k, size)
  claim is_written(shelf, old shelf, start, size, lane_of(words, k))

  write_words(edit shelf[start..start + size], words, k, tail)
}

inline fn write_words(edit item: [u8], words: Words, k: Size, tail: u64) {
  require 8 <= item.size <= 24, k < chunk_size
  proved require tail == tail_of(words, k, item.size)
  claim has_bytes_of(item, lane_of(words, k))

  item.store_le64(0, words[0][k])
  if item.size > 16 { item.store_le64(8, words[1][k]) }
  item.store_le64(item.size - 8, tail)
  prove every at in 0..item.size {
    item[at] == u8.wrap(lane_of(words, k)[at / 8] >> (8 * (at % 8)))
  } by {
    if at >= item.size - 8 { a_tail_has_the_last_bytes(words, k, item.size, at) }
  }
}

// Packs a chunk of items with vectors, and then sends each on its way.
simd fn deal(
  columns: Columns,
  layout: Layout,
  first_low: Corner,
  shift: Shift,
  edit ends: [u32],
  edit shelves: [List<u8>],
  format: ProofOnly<Format>,
) {
  spec bins = bucket_bins(columns.lows, first_low, shift)
  proved require layout.suits(columns, shift), layout.has_format(format), format.shift == shift
  proved require bins.size <= max_batch_size, are_ends(ends, bins, 0, format.size)
  claim are_ends(ends, bins, bins.size, format.size)
  claim format.has_dealt_all(shelves, columns, bins, bins.size)

  simd512.enable()
  item_bytes = layout.item_bytes
  var words: Words = [[0; chunk_size]; 3], tails = [u64(0); chunk_size]
  var buckets = [u32(0); chunk_size], places = [u32(0); chunk_size], start: Size = 0
  while start < columns.lows.size {
    lows = columns.lows[start..].first_items(chunk_size)
    count = lows.size
    for k, low in lows { buckets[k] = (low -% first_low) >> shift }
    prove every k in 0..count { buckets[k] == bins[start + k] }

    // A store that misses the cache holds up the ones after it, so each place is asked for first.
    for k in 0..count {
      invariant every j in 0..k {
        places[j] == next_record(bins, start + j, buckets[j]) * item_bytes
      }

      proof moving_an_end(ends, bins, start + k, item_bytes)
      places[k] = ends[buckets[k]]
      ends[buckets[k]] +%= u32(item_bytes)
      shelves[buckets[k] / shelf_buckets].prefetch(Int(places[k]) + item_bytes - 1)
    }

    layout.pack(columns, shift, start, count, edit words)
    for k in 0..count { tails[k] = tail_of(words, k, item_bytes) }
    for k in 0..count {
      spec before = shelves
      write_item(
        edit shelves[buckets[k] / shelf_buckets],
        places[k],
        item_bytes,
        words,
        k,
        tails[k],
      )
      proof dealing_one_more(
        format,
        layout,
        shelves,
        before,
        columns,
        bins,
        start + k,
        lane_of(words, k),
      )
    }

    start += count
  }
}

// One batch's items in one bucket, and then `vector_bytes` more. Earlier batches have `first`
// items.
data Run { batch: Size, bytes: [u8], first: Size, count: Size }

inline fn Batch.run(self, bucket: Size) -> [u8]? {
  claim match result {
    some(bytes) => @format().is_run(bytes, @items_in(bucket))
    none => @items_in(bucket).size == 0
  }

  index = bucket - @first_shelf * shelf_buckets
  end = try @ends.get(index)
  start = if index % shelf_buckets == 0 { 0 } else { @ends[index - 1] }
  if start == end {
    none
  } else {
    @shelves[index / shelf_buckets][start..Int(end) + vector_bytes]
  }
}

pub type Store { pub readonly buckets: Buckets, batches: List<Batch> = [] }
  claim every batch in @batches { batch.shift == @buckets.shift }

spec fn Batch.items_in(self, bucket: Int) -> [Item] { in_bucket(@items, @shift, bucket) }

// The items that have been added to a bucket.
pub spec fn Store.items_in(self, bucket: Int) -> [Item] { items_of(@batches, bucket) }

pub fn Store.new(buckets: Buckets) -> Store { Store { buckets } }

pub spec fn tagged_from(items: [Item], first_tag: u32) -> [Item] {
  items.map(item => Item { ..item, tag: item.tag +% first_tag })
}

// Adds `first_tag` to the tag of each of the batch's items.
pub fn Store.add(edit self, take batch: Batch, first_tag: u32 = 0) {
  require batch.shift == @buckets.shift

  spec added = tagged_from((old batch).items, first_tag)
  claim every bucket: Size {
    @items_in(bucket) == (old self).items_in(bucket) + in_bucket(added, @buckets.shift, bucket)
  }

  proof tagging_the_runs(batch, first_tag)
  batch.unpacker.bases[tag_lane] +%= first_tag
  batch.items = proof_only(added)
  @batches.push(batch)
}

// Frees a shelf. Its buckets and the earlier ones can't be gathered after this.
pub fn Store.free_shelf(edit self, shelf: Size) {
  claim every bucket: Size {
    if bucket / shelf_buckets > shelf { @items_in(bucket) == (old self).items_in(bucket) }
  }

  for edit batch in @batches { batch.free_shelf(shelf) }
  spec emptied = @batches
  @batches.retain(batch => batch.goes_past(shelf))
  prove every bucket: Size {
    if bucket / shelf_buckets > shelf { @items_in(bucket) == (old self).items_in(bucket) }
  } by {
    freeing_keeps_later_buckets(old @batches, emptied, shelf, bucket)
  }
}

fn Batch.goes_past(self, shelf: Size) -> Bool { @first_shelf + @shelves.size > shelf + 1 }

fn Batch.free_shelf(edit self, shelf: Size) {
  claim @items == old @items, @shift == old @shift

  if edit @shelves.get(shelf - @first_shelf) is some(bytes) { bytes = [] }
}

// A bucket's items in order of their lowest corners. Those of its corner k start at `starts[k]`.
pub data Gathered<T> { items: List<T> = [], starts: List<u32> = [] }

// Whether each corner from `base` on starts where `starts` says, among items with these corners.
pub spec fn are_starts(starts: [u32], lows: [Corner], base: Int) -> Bool {
  every k, start in starts {
    start <= lows.size and every at, low in lows { (at < start) == (low < base + k) }
  }
}

const max_prefetch_bytes = 768

// Each run is somewhere else, and most are too short for the processor to notice.
inline fn prefetch_after(runs: [Run], index: Size) {
  later = runs.get(index + 2) else return
  for at in 0..min(later.bytes.size - vector_bytes, max_prefetch_bytes) by 64 {
    later.bytes.prefetch(at)
  }
}

// The items that have been added to a bucket, in the order that `gather` gives them.
pub spec fn Store.sorted_items(self, bucket: Int) -> [Item] {
  by_corner(@items_in(bucket), @buckets.shift, 1 << @buckets.shift)
}

pub proof fn each_item_comes_back_once(store: Store, bucket: Size) {
  spec (items, shift) = (store.items_in(bucket), store.buckets.shift)
  claim is_permutation(store.sorted_items(bucket), items)

  prove every item: Item {
    store.sorted_items(bucket).count_of(item) == items.count_of(item)
  } by {
    sorting_keeps_an_item(items, shift, 1 << shift, item)
  }
}

// Fills `into` with what `make` makes of each item in a bucket, and reuses its memory. `blank` is
// any value of that type.
pub inline fn Store.gather<T: Plain>(
  self,
  bucket: Size,
  blank: T,
  edit into: Gathered<T>,
  make: fn(Item) -> T,
) {
  claim identical(into.items, @sorted_items(bucket).map(make))
  claim are_starts(
    into.starts,
    @sorted_items(bucket).map(item => item.low),
    bucket << @buckets.shift,
  )

  spec items = @items_in(bucket)
  spec bins = corner_bins(items, @buckets.shift)
  (runs, total) = @runs_in(bucket)
  into.items.truncate(total)
  into.items.grow_to(total, blank)

  // A counting sort. Entry k + 1 begins at corner k's start, and moves on to its end.
  var starts = List.filled(max_width + 1, u32(0))
  edit next = starts[1..max_width + 1]
  @find_starts(runs, bucket, edit next)
  for index, run in runs {
    invariant counting.are_placed(into.items, items.map(make), bins, end_of(runs, index))
    invariant are_next(next, bins, end_of(runs, index), @buckets.width())

    prefetch_after(runs, index)
    @place_run(run, bucket, edit next, edit into.items, make)
  }

  prove every corner in 0..@buckets.width() { next[corner] == below(bins, corner + 1) } by {
    counting.bins_adjoin(bins, corner)
  }

  starts.truncate(@buckets.width() + 1)
  prove starts[0] == 0 and below(bins, 0) == 0
  proof counts_are_starts(self, bucket, starts)
  proof placing_sorts(into.items, items, @buckets.shift, @buckets.width(), make)
  into.starts = starts
}

// Also returns how many items they have.
inline fn Store.runs_in(self, bucket: Size) -> (List<Run>, u32) {
  claim @has_runs(result.0, @items_in(bucket))
  claim result.1 == end_of(result.0, result.0.size), result.1 == @items_in(bucket).size

  var runs = List<Run>(), total: u32 = 0
  for index, batch in @batches {
    invariant total == end_of(runs, runs.size), total == items_of(@batches[..index], bucket).size

    proof a_batch_follows_the_earlier_ones(@batches, index, bucket)
    bytes = batch.run(bucket) else continue
    bytes.prefetch(0)
    count = (bytes.size - vector_bytes) / batch.item_bytes
    prove count == batch.items_in(bucket).size
    run = Run { batch: index, bytes, first: total, count }
    runs.push(run)
    total += u32(count)
  }

  (runs, total)
}

inline fn Store.find_starts(self, runs: [Run], bucket: Size, edit next: [u32]) {
  spec bins = corner_bins(@items_in(bucket), @buckets.shift)
  require next.size == max_width
  proved require @has_runs(runs, @items_in(bucket)), end_of(runs, runs.size) == bins.size
  proved require bins.size < 1 << 32, every entry in next { entry == 0 }
  claim are_next(next, bins, 0, @buckets.width())

  place_mask = u16(@buckets.width() - 1)
  for index, run in runs {
    invariant every corner, entry in next { entry == tally(bins, end_of(runs, index), corner) }

    prefetch_after(runs, index)
    size = @batches[run.batch].item_bytes
    proof reading_a_run(self, run, bucket)
    for at in 0..run.count {
      invariant every corner, entry in next { entry == tally(bins, run.first + at, corner) }

      next[run.corner(at, size, place_mask)] +%= 1
    }
  }

  var total: u32 = 0
  for corner in 0..@buckets.width() {
    invariant total == below(bins, corner), are_next(next, bins, 0, corner)

    total += replace(edit next[corner], total)
  }
}

inline fn Run.corner(self, at: Size, size: ItemBytes, place_mask: u16) -> u16 {
  claim result == corner_at(@bytes, at * size, place_mask)

  @bytes.load_le16(at * size) & place_mask
}

inline fn Run.item(self, at: Size, size: ItemBytes, unpacker: Unpacker) -> Item {
  claim every item: Item {
    if is_item_at(@bytes, at * size, size, unpacker, item) { result == item }
  }

  bytes = @bytes[at * size..][..vector_bytes]
  unpacker.item(bytes)
}

inline fn Store.place_run<T: Plain>(
  self,
  run: Run,
  bucket: Size,
  edit next: [u32],
  edit sorted: [T],
  make: fn(Item) -> T,
) {
  spec items = @items_in(bucket)
  spec made = items.map(make)
  spec bins = corner_bins(items, @buckets.shift)
  require next.size == max_width
  proved require @has_run(run, items), sorted.size == items.size, items.size < 1 << 32
  proved require counting.are_placed(sorted, made, bins, run.first)
  proved require are_next(next, bins, run.first, @buckets.width())
  claim counting.are_placed(sorted, made, bins, run.first + run.count)
  claim are_next(next, bins, run.first + run.count, @buckets.width())

  (size, place_mask) = (@batches[run.batch].item_bytes, u16(@buckets.width() - 1))
  var unpacker = @batches[run.batch].unpacker, places = [u32(0); chunk_size], start: Size = 0
  unpacker.bases[low_lane] = u32(bucket << @buckets.shift)
  proof reading_a_run(self, run, bucket)
  while start < run.count {
    count = min(chunk_size, run.count - start)
    spec done = run.first + start
    for k in 0..count {
      invariant are_next(next, bins, done + k, @buckets.width())
      invariant every j in 0..k { places[j] == counting.place(bins, done + j) }

      corner = run.corner(start + k, size, place_mask)
      prove corner == bins[done + k] and corner < @buckets.width()
      proof counting.a_place_is_in_its_bin(bins, done + k)
      places[k] = next[corner]
      sorted.prefetch(places[k])
      next[corner] = places[k] +% 1
    }

    for k in 0..count {
      invariant counting.are_placed(sorted, made, bins, done + k)

      item = run.item(start + k, size, unpacker)
      proof counting.placing_one_more(sorted, made, bins, done + k)
      sorted[places[k]] = make(item)
    }

    start += count
  }
}
