// Keeps many millions of small items, packed and filed by their lowest corner.
//
// Each batch of items is dealt into buckets by itself, so any core can make one. A bucket's items
// are later gathered from all the batches, and memory is freed a shelf of buckets at a time.
import ./mesh { Corner, Material }

pub type Shift = Int where 0 <= it <= 14

// Divides the corners into `count` rising ranges, of `1 << shift` each.
pub data Buckets { count: Size, shift: Shift }

// A bucket's items should fit in a core's cache. But with too many buckets, a batch has only a few
// items for each, and gathering them is slow.
pub fn Buckets.new(point_count: Size, shift: Shift? = none) -> Buckets {
  chosen = shift else (u64(point_count).bit_width() - 11).clamp(12, 14)
  Buckets { count: (point_count >> chosen) + 1, shift: chosen }
}

pub fn Buckets.width(self) -> Size { 1 << @shift }

pub const shelf_buckets = 16

// A note shares 32 bits with its item's place in the bucket.
pub const note_bits = 18

pub data Item { low: Corner, numbers: [u32; 3], material: Material, note: Int }

// Items, with a list for each field.
pub data Columns {
  lows: List<Corner> = [],
  numbers: [List<u32>; 3] = [[], [], []],
  materials: List<Material> = [],
  notes: List<u32> = [],
}

// `positions` has to rise.
pub fn Columns.remove(edit self, positions: [Int]) {
  remove_from(edit @lows, positions)
  for edit column in @numbers { remove_from(edit column, positions) }
  remove_from(edit @materials, positions)
  remove_from(edit @notes, positions)
}

fn remove_from<T: Plain>(edit column: List<T>, positions: [Int]) {
  for removed, at in positions {
    next = positions.get(removed + 1) else column.size
    column.copy_items(at + 1, at - removed, next - at - 1)
  }

  column.truncate(column.size - positions.size)
}

// A column is stored as its values' distances from `least`, which fit in `bits`.
data Range { least: Int, bits: Bits }

type Bits = Int where 0 <= it <= 32

fn Range.of(least: Int, most: Int) -> Range { Range { least, bits: u32(most - least).bit_width() } }

inline fn Range.pack(self, value: Int) -> u64 { u64.wrap(value -% @least) }

inline fn Range.unpack(self, word: u64) -> Int { @least +% Int(word & ((u64(1) << @bits) - 1)) }

// An item is two words, which hold two fields each and are cut short, and then 32 bits for the
// rest.
data Layout { ranges: [Range; 4], second_at: WordEnd, rest_at: WordEnd }

type WordEnd = Int where 0 <= it <= 16

fn Layout.new(ranges: [Range; 4]) -> Layout {
  second_at = (ranges[0].bits + ranges[1].bits).ceil_div(8)

  // Each word is loaded and stored as 8 bytes, which mustn't reach into the next item.
  rest_at = second_at + max((ranges[2].bits + ranges[3].bits).ceil_div(8), 4)
  Layout { ranges, second_at, rest_at }
}

inline fn Layout.size(self) -> Size { @rest_at + 4 }

pub type Batch {
  layout: Layout,
  first_shelf: Size,
  shelves: List<List<u8>>,
  ends: List<u32>,  // for each bucket from the first shelf on, where its items end in their shelf
  note_base: Int = 0,  // what to add to each note
}

inline fn extremes<T: Ordered + Plain>(values: [T]) -> (T, T) {
  var least = values[0], most = values[0]
  for value in values { (least, most) = (min(least, value), max(most, value)) }
  (least, most)
}

pub simd fn Batch.new(columns: Columns, buckets: Buckets) -> Batch {
  require columns.lows.size > 0

  var ranges = [Range { least: 0, bits: 0 }; 4]
  for k in 0..3 {
    (least, most) = extremes(columns.numbers[k])
    ranges[k] = Range.of(least, most)
  }

  (least_material, most_material) = extremes(columns.materials)
  ranges[3] = Range.of(least_material, most_material)
  layout = Layout.new(ranges)

  (lowest, highest) = extremes(columns.lows)
  first_shelf = (Int(lowest) >> buckets.shift) / shelf_buckets
  shelf_count = (Int(highest) >> buckets.shift) / shelf_buckets + 1 - first_shelf
  first_low = u32((first_shelf * shelf_buckets) << buckets.shift)

  // A counting sort. Each entry begins at its bucket's start, and moves on to its end.
  var ends = List.filled(shelf_count * shelf_buckets, u32(0))
  for low in columns.lows { ends[(low - first_low) >> buckets.shift] += 1 }
  var shelves = List.filled_by(shelf_count, shelf => {
    var bytes = 0
    for edit entry in ends.chunk(shelf, shelf_buckets) {
      bytes += Int(replace(edit entry, u32(bytes))) * layout.size()
    }

    List.filled(bytes, u8(0))
  })

  deal(columns, layout, first_low, buckets.shift, edit ends, edit shelves)
  Batch { layout, first_shelf, shelves, ends }
}

const chunk_size = 256

// Packs a chunk of items with vectors, and then sends each on its way.
simd fn deal(
  columns: Columns,
  layout: Layout,
  first_low: Corner,
  shift: Shift,
  edit ends: [u32],
  edit shelves: [List<u8>],
) {
  [a, b, c, d] = layout.ranges
  var firsts = [u64(0); chunk_size], seconds = [u64(0); chunk_size]
  var rests = [u32(0); chunk_size], buckets = [u32(0); chunk_size]
  for start in 0..columns.lows.size by chunk_size {
    count = min(chunk_size, columns.lows.size - start)
    (lows, notes) = (columns.lows[start..][..count], columns.notes[start..][..count])
    (xs, ys) = (columns.numbers[0][start..][..count], columns.numbers[1][start..][..count])
    (zs, materials) = (columns.numbers[2][start..][..count], columns.materials[start..][..count])
    for k in 0..count {
      firsts[k] = a.pack(xs[k]) | (b.pack(ys[k]) <<% a.bits)
      seconds[k] = c.pack(zs[k]) | (d.pack(materials[k]) <<% c.bits)
      rests[k] = ((lows[k] & ((u32(1) << shift) - 1)) <<% note_bits) | notes[k]
      buckets[k] = (lows[k] -% first_low) >> shift
    }

    for k in 0..count {
      at = Int(ends[buckets[k]])
      edit item = shelves[buckets[k] / shelf_buckets][at..at + layout.size()]
      ends[buckets[k]] = u32.wrap(at + layout.size())
      item.store_le64(0, firsts[k])
      item.store_le64(layout.second_at, seconds[k])
      item.store_le32(layout.rest_at, rests[k])
    }
  }
}

// Returns the bytes of this batch's items in a bucket.
inline fn Batch.run(self, bucket: Size) -> [u8] {
  index = bucket - @first_shelf * shelf_buckets
  if not (0 <= index < @ends.size) { return [] }
  start = if index % shelf_buckets == 0 { 0 } else { @ends[index - 1] }
  @shelves[index / shelf_buckets][start..@ends[index]]
}

pub type Store { pub readonly buckets: Buckets, batches: List<Batch> = [] }

pub fn Store.new(buckets: Buckets) -> Store { Store { buckets } }

pub fn Store.add(edit self, take batch: Batch, note_base: Int = 0) {
  batch.note_base = note_base
  @batches.push(batch)
}

// Frees a shelf. Its buckets and the earlier ones can't be gathered after this.
pub fn Store.free_shelf(edit self, shelf: Size) {
  for edit batch in @batches {
    if edit batch.shelves.get(shelf - batch.first_shelf) is some(bytes) { bytes = [] }
  }

  @batches.retain(batch => batch.first_shelf + batch.shelves.size > shelf + 1)
}

// A bucket's items in order of their lowest corners. Those of its corner k start at `starts[k]`.
pub data Gathered<T> { items: List<T>, starts: List<u32> }

// How many runs ahead to ask for, since each is too short for the processor to notice.
const prefetch_runs = 2

const max_prefetch_bytes = 2048

// Returns what `make` makes of each item in a bucket. `blank` is any value of that type.
pub inline fn Store.gather<T: Plain>(
  self,
  bucket: Size,
  blank: T,
  make: fn(Item) -> T,
) -> Gathered<T> {
  runs = @batches.map(batch => batch.run(bucket))

  // A counting sort. Entry k + 1 begins at corner k's start, and moves on to its end.
  var starts = List.filled(@buckets.width() + 1, u32(0))
  edit next = starts[1..]
  for index, run in runs {
    if runs.get(index + prefetch_runs) is some(later) {
      for at in 0..min(later.size, max_prefetch_bytes) by 64 { later.prefetch(at) }
    }

    size = @batches[index].layout.size()
    var at = size - 4
    while at + 4 <= run.size {
      next[run.load_le32(at) >> note_bits] += 1
      at += size
    }
  }

  var total: u32 = 0
  for edit entry in next { total += replace(edit entry, total) }

  first_low = u32(bucket << @buckets.shift)
  var items = List.filled(total, blank)
  for index, run in runs {
    (layout, note_base) = (@batches[index].layout, @batches[index].note_base)
    [a, b, c, d] = layout.ranges
    var at = 0
    while at + layout.size() <= run.size {
      bytes = run[at..at + layout.size()]
      (first, second) = (bytes.load_le64(0), bytes.load_le64(layout.second_at))
      rest = bytes.load_le32(layout.rest_at)
      edit place = next[rest >> note_bits]
      items[place] = make(Item {
        low: first_low +% (rest >> note_bits),
        numbers: [
          u32.wrap(a.unpack(first)),
          u32.wrap(b.unpack(first >> a.bits)),
          u32.wrap(c.unpack(second)),
        ],
        material: i32.wrap(d.unpack(second >> c.bits)),
        note: note_base +% Int(rest & ((1 << note_bits) - 1)),
      })

      place +%= 1
      at += layout.size()
    }
  }

  Gathered { items, starts }
}
