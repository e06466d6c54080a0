// Keeps many millions of small items, packed and filed by their lowest corner.
//
// Each batch of items is dealt into buckets by itself, so any core can make one. A bucket's items
// are later gathered from all the batches, and memory is freed a shelf of buckets at a time.
import arrays
import ./mesh { Corner, Material }

pub type Shift = Int where 0 <= it <= 13

// Divides the corners into `count` rising ranges, of `1 << shift` each.
pub data Buckets { count: Size, shift: Shift }

// A bucket's items should fit in a core's cache. But with too many buckets, a batch has only a few
// items for each, and gathering them is slow.
pub fn Buckets.new(point_count: Size, shift: Shift? = none) -> Buckets {
  chosen = shift else (u64(point_count).bit_width() - 10).clamp(11, 13)
  Buckets { count: (point_count >> chosen) + 1, shift: chosen }
}

pub fn Buckets.width(self) -> Size { 1 << @shift }

const max_width = 1 << 13

pub const shelf_buckets = 8

// A note is a small tag and a turn from 0 to 3. It shares 32 bits with its item's place in the
// bucket.
pub const tag_bits = 17
const note_bits = tag_bits + 2

pub inline fn make_note(tag: u32, turn: u32) -> u32 {
  require tag < 1 << tag_bits, turn < 4

  (turn << tag_bits) | tag
}

pub data Item { low: Corner, numbers: [u32; 3], material_bits: u32, tag: u32, turn: u32 }

// Items, with a list for each field.
pub data Columns {
  lows: List<Corner> = [],
  numbers: [List<u32>; 3] = [[], [], []],
  materials: List<Material> = [],
  notes: List<u32> = [],
}

// `positions` has to rise.
pub fn Columns.remove(edit self, positions: [Int]) {
  remove_from(edit @lows, positions)
  for edit column in @numbers { remove_from(edit column, positions) }
  remove_from(edit @materials, positions)
  remove_from(edit @notes, positions)
}

fn remove_from<T: Plain>(edit column: List<T>, positions: [Int]) {
  for removed, at in positions {
    next = positions.get(removed + 1) else column.size
    column.copy_items(at + 1, at - removed, next - at - 1)
  }

  column.truncate(column.size - positions.size)
}

// A column is stored as its values' distances from `least`, which fit in `bits`.
data Range { least: Int, bits: Bits }

type Bits = Int where 0 <= it <= 32

fn Range.of(least: Int, most: Int) -> Range { Range { least, bits: u32(most - least).bit_width() } }

inline fn Range.pack(self, value: Int) -> u64 { u64.wrap(value -% @least) }

// An item is two words, which hold two fields each and are cut short, and then 32 bits for the
// rest.
data Layout { ranges: [Range; 4], second_at: WordEnd, rest_at: WordEnd }

type WordEnd = Int where 0 <= it <= 16

fn Layout.new(ranges: [Range; 4]) -> Layout {
  second_at = (ranges[0].bits + ranges[1].bits).ceil_div(8)

  // Each word is loaded and stored as 8 bytes, which mustn't reach into the next item.
  rest_at = second_at + max((ranges[2].bits + ranges[3].bits).ceil_div(8), 4)
  Layout { ranges, second_at, rest_at }
}

inline fn Layout.size(self) -> Size { @rest_at + 4 }

// Items are loaded as whole vectors, so this much has to follow the last one's start.
const vector_bytes = 32

// Where each of an Item's fields is among its bits, and what to add to it.
data Unpacker { first_bits: [u32; 8], masks: [u32; 8], bases: [u32; 8] }

const low_lane = 0
const tag_lane = 5

fn Layout.unpacker(self) -> Unpacker {
  [a, b, c, d] = @ranges
  (second, rest) = (8 * @second_at, 8 * @rest_at)
  first_bits = [rest + note_bits, 0, a.bits, second, second + c.bits, rest, rest + tag_bits, 0]
  widths = [32 - note_bits, a.bits, b.bits, c.bits, d.bits, tag_bits, 2, 0]
  Unpacker {
    first_bits: arrays.map(first_bits, bit => u32(bit)),
    masks: arrays.map(widths, width => u32((1 << width) - 1)),
    bases: arrays.map([0, a.least, b.least, c.least, d.least, 0, 0, 0], base => u32.wrap(base)),
  }
}

// A field may lie across two of the vector's words.
inline fn Unpacker.item(self, bytes: [u8]) -> Item {
  require bytes.size == vector_bytes

  var words = [u32(0); 8], fields = [u32(0); 8]
  for k in 0..8 { words[k] = bytes.load_le32(4 * k) }
  for k in 0..8 {
    (word, bit) = (@first_bits[k] / 32, Int(@first_bits[k] % 32))
    joined = (words[word % 8] >> bit) | ((words[(word +% 1) % 8] <<% 1) <<% (31 - bit))
    fields[k] = (joined & @masks[k]) +% @bases[k]
  }

  [low, a, b, c, material_bits, tag, turn, _] = fields
  Item { low, numbers: [a, b, c], material_bits, tag, turn }
}

pub type Batch {
  item_bytes: Size,
  unpacker: Unpacker,
  first_shelf: Size,
  shelves: List<List<u8>>,
  ends: List<u32>,  // for each bucket from the first shelf on, where its items end in their shelf
}

inline fn extremes<T: Ordered + Plain>(values: [T]) -> (T, T) {
  var least = values[0], most = values[0]
  for value in values { (least, most) = (min(least, value), max(most, value)) }
  (least, most)
}

pub simd fn Batch.new(columns: Columns, buckets: Buckets) -> Batch {
  require columns.lows.size > 0

  var ranges = [Range { least: 0, bits: 0 }; 4]
  for k in 0..3 {
    (least, most) = extremes(columns.numbers[k])
    ranges[k] = Range.of(least, most)
  }

  (least_material, most_material) = extremes(columns.materials)
  ranges[3] = Range.of(least_material, most_material)
  layout = Layout.new(ranges)

  (lowest, highest) = extremes(columns.lows)
  first_shelf = (Int(lowest) >> buckets.shift) / shelf_buckets
  shelf_count = (Int(highest) >> buckets.shift) / shelf_buckets + 1 - first_shelf
  first_low = u32((first_shelf * shelf_buckets) << buckets.shift)

  // A counting sort. Each entry begins at its bucket's start, and moves on to its end.
  var ends = List.filled(shelf_count * shelf_buckets, u32(0))
  for low in columns.lows { ends[(low -% first_low) >> buckets.shift] +%= 1 }
  var shelves = List.filled_by(shelf_count, shelf => {
    var bytes = 0
    for edit entry in ends.chunk(shelf, shelf_buckets) {
      bytes += Int(replace(edit entry, u32(bytes))) * layout.size()
    }

    List.filled(if bytes > 0 { bytes + vector_bytes } else { 0 }, u8(0))
  })

  deal(columns, layout, first_low, buckets.shift, edit ends, edit shelves)
  Batch { item_bytes: layout.size(), unpacker: layout.unpacker(), first_shelf, shelves, ends }
}

const chunk_size = 128

// Packs a chunk of items with vectors, and then sends each on its way.
simd fn deal(
  columns: Columns,
  layout: Layout,
  first_low: Corner,
  shift: Shift,
  edit ends: [u32],
  edit shelves: [List<u8>],
) {
  [a, b, c, d] = layout.ranges
  var firsts = [u64(0); chunk_size], seconds = [u64(0); chunk_size]
  var rests = [u32(0); chunk_size], buckets = [u32(0); chunk_size], places = [u32(0); chunk_size]
  for start in 0..columns.lows.size by chunk_size {
    count = min(chunk_size, columns.lows.size - start)
    (lows, notes) = (columns.lows[start..][..count], columns.notes[start..][..count])
    (xs, ys) = (columns.numbers[0][start..][..count], columns.numbers[1][start..][..count])
    (zs, materials) = (columns.numbers[2][start..][..count], columns.materials[start..][..count])
    for k in 0..count {
      firsts[k] = a.pack(xs[k]) | (b.pack(ys[k]) <<% a.bits)
      seconds[k] = c.pack(zs[k]) | (d.pack(materials[k]) <<% c.bits)
      rests[k] = ((lows[k] & ((u32(1) << shift) - 1)) <<% note_bits) | notes[k]
      buckets[k] = (lows[k] -% first_low) >> shift
    }

    // A store that misses the cache holds up the ones after it, so each place is asked for first.
    for k in 0..count {
      places[k] = ends[buckets[k]]
      ends[buckets[k]] +%= u32(layout.size())
      shelves[buckets[k] / shelf_buckets].prefetch(Int(places[k]) + layout.rest_at)
    }

    for k in 0..count {
      at = Int(places[k])
      edit item = shelves[buckets[k] / shelf_buckets][at..at + layout.size()]
      item.store_le64(0, firsts[k])
      item.store_le64(layout.second_at, seconds[k])
      item.store_le32(layout.rest_at, rests[k])
    }
  }
}

// One batch's items in one bucket, and then `vector_bytes` more.
data Run { batch: Size, bytes: [u8] }

inline fn Batch.run(self, bucket: Size) -> [u8]? {
  index = bucket - @first_shelf * shelf_buckets
  end = try @ends.get(index)
  start = if index % shelf_buckets == 0 { 0 } else { @ends[index - 1] }
  if start == end {
    none
  } else {
    @shelves[index / shelf_buckets][start..Int(end) + vector_bytes]
  }
}

pub type Store { pub readonly buckets: Buckets, batches: List<Batch> = [] }

pub fn Store.new(buckets: Buckets) -> Store { Store { buckets } }

// Adds `first_tag` to the tag of each of the batch's items.
pub fn Store.add(edit self, take batch: Batch, first_tag: u32 = 0) {
  batch.unpacker.bases[tag_lane] = first_tag
  @batches.push(batch)
}

// Frees a shelf. Its buckets and the earlier ones can't be gathered after this.
pub fn Store.free_shelf(edit self, shelf: Size) {
  for edit batch in @batches {
    if edit batch.shelves.get(shelf - batch.first_shelf) is some(bytes) { bytes = [] }
  }

  @batches.retain(batch => batch.first_shelf + batch.shelves.size > shelf + 1)
}

// A bucket's items in order of their lowest corners. Those of its corner k start at `starts[k]`.
pub data Gathered<T> { items: List<T> = [], starts: List<u32> = [] }

const max_prefetch_bytes = 2048

// Each run is somewhere else, and most are too short for the processor to notice.
inline fn prefetch_after(runs: [Run], index: Size) {
  later = runs.get(index + 2) else return
  for at in 0..min(later.bytes.size - vector_bytes, max_prefetch_bytes) by 64 {
    later.bytes.prefetch(at)
  }
}

// Fills `into` with what `make` makes of each item in a bucket, and reuses its memory. `blank` is
// any value of that type.
pub inline fn Store.gather<T: Plain>(
  self,
  bucket: Size,
  blank: T,
  edit into: Gathered<T>,
  make: fn(Item) -> T,
) {
  var runs = List<Run>()
  for index, batch in @batches {
    bytes = batch.run(bucket) else continue
    bytes.prefetch(0)
    runs.push(Run { batch: index, bytes })
  }

  // A counting sort. Entry k + 1 begins at corner k's start, and moves on to its end.
  var starts = List.filled(max_width + 1, u32(0))
  edit next = starts[1..max_width + 1]
  for index, run in runs {
    prefetch_after(runs, index)
    size = @batches[run.batch].item_bytes
    for at in size - 4..run.bytes.size - vector_bytes by size {
      next[run.bytes.load_le32(at) >> note_bits] +%= 1
    }
  }

  var total: u32 = 0
  for edit entry in next[..@buckets.width()] { total += replace(edit entry, total) }
  into.items.truncate(total)
  into.items.grow_to(total, blank)

  edit items = into.items[..]
  var places = [u32(0); chunk_size]
  for index, run in runs {
    prefetch_after(runs, index)
    size = @batches[run.batch].item_bytes
    var unpacker = @batches[run.batch].unpacker, bytes = run.bytes
    unpacker.bases[low_lane] = u32(bucket << @buckets.shift)
    while bytes.size > vector_bytes {
      count = min(chunk_size, (bytes.size - vector_bytes) / size)
      for k in 0..count {
        edit place = next[bytes.load_le32((k + 1) * size - 4) >> note_bits]
        places[k] = place
        items.prefetch(place)
        place +%= 1
      }

      for k in 0..count {
        items[places[k]] = make(unpacker.item(bytes[k * size..][..vector_bytes]))
      }

      bytes = bytes[count * size..]
    }
  }

  starts.truncate(@buckets.width() + 1)
  into.starts = starts
}
