// Why a batch has each item's bytes once, in its bucket's run.
part of store

// How a batch's items are written.
spec data Format { unpacker: Unpacker, size: ItemBytes, shift: Shift }

spec fn Format.holds(self, bytes: [u8], record: Int, item: Item) -> Bool {
  opaque

  at = record * @size
  record >= 0
    and 0 <= at <= bytes.size - @size
    and @unpacker.holds(bytes[at..at + @size], item, @shift)
}

spec fn Format.is_run(self, bytes: [u8], items: [Item]) -> Bool {
  bytes.size == items.size * @size + vector_bytes
    and every at, item in items { @holds(bytes, at, item) }
}

spec fn run_start(ends: [u32], index: Int) -> Int {
  if index % shelf_buckets == 0 { 0 } else { ends.get(index - 1) else 0 }
}

// Whether a bucket's run has just these items, unless it has been freed.
spec fn Format.has_run(self, ends: [u32], shelves: [List<u8>], index: Int, items: [Item]) -> Bool {
  opaque

  start = run_start(ends, index)
  end = ends.get(index) else return items.size == 0
  if start == end { return items.size == 0 }
  shelf = shelves.get(index / shelf_buckets) else return false
  start < end
    and (shelf.size < end + vector_bytes or @is_run(shelf[start..end + vector_bytes], items))
}

spec fn Format.has_runs(
  self,
  ends: [u32],
  shelves: [List<u8>],
  first_shelf: Int,
  items: [Item],
) -> Bool {
  every bucket: Size {
    @has_run(ends, shelves, bucket - first_shelf * shelf_buckets, in_bucket(items, @shift, bucket))
  }
}

spec fn bucket_bins(lows: [Corner], first_low: Corner, shift: Shift) -> [Int] {
  lows.map(low => Int((low -% first_low) >> shift))
}

// How many items come before a bucket's in its shelf.
spec fn first_record(bins: [Int], bin: Int) -> Int {
  below(bins, bin) - below(bins, bin / shelf_buckets * shelf_buckets)
}

// Where a bucket's next item goes, after `done` items have been dealt.
spec fn next_record(bins: [Int], done: Int, bin: Int) -> Int {
  first_record(bins, bin) + tally(bins, done, bin)
}

spec fn are_ends(ends: [u32], bins: [Int], done: Int, size: ItemBytes) -> Bool {
  every bin, end in ends { end == next_record(bins, done, bin) * size }
}

proof fn moving_an_end(ends: [u32], bins: [Int], at: Int, size: ItemBytes) {
  require 0 <= at < bins.size <= max_batch_size, bins[at] >= 0, are_ends(ends, bins, at, size)
  claim if ends.get(bins[at]) is some(end) {
    are_ends(ends.with_item_at(bins[at], end +% u32(size)), bins, at + 1, size)
  }
}

spec fn Layout.has_format(self, format: Format) -> Bool {
  @item_bytes == format.size and @is_read_by(format.unpacker)
}

spec fn Format.has_dealt(
  self,
  shelves: [List<u8>],
  columns: Columns,
  bins: [Int],
  at: Int,
) -> Bool {
  bins.get(at) is some(bin)
    and bin >= 0
    and shelves.get(bin / shelf_buckets) is some(shelf)
    and @holds(shelf, next_record(bins, at, bin), columns.item(at))
}

spec fn Format.has_dealt_all(
  self,
  shelves: [List<u8>],
  columns: Columns,
  bins: [Int],
  done: Int,
) -> Bool {
  opaque

  every at in 0..done { @has_dealt(shelves, columns, bins, at) }
}

spec fn differs_only_in(bytes: [u8], before: [u8], start: Int, end: Int) -> Bool {
  bytes.size == before.size
    and every at in 0..bytes.size { start <= at < end or bytes[at] == before[at] }
}

proof fn other_records_stay(
  format: Format,
  bytes: [u8],
  before: [u8],
  written: Int,
  record: Int,
  item: Item,
) {
  require differs_only_in(bytes, before, written * format.size, written * format.size + format.size)
  require written != record, format.holds(before, record, item)
  claim format.holds(bytes, record, item)
}

spec fn is_written(bytes: [u8], before: [u8], start: Int, size: ItemBytes, lane: Lane) -> Bool {
  opaque

  0 <= start <= bytes.size - size
    and has_bytes_of(bytes[start..start + size], lane)
    and differs_only_in(bytes, before, start, start + size)
}

proof fn dealing_one_more(
  format: Format,
  layout: Layout,
  shelves: [List<u8>],
  before: [List<u8>],
  columns: Columns,
  bins: [Int],
  at: Int,
  lane: Lane,
) {
  require 0 <= at < bins.size, bins[at] >= 0, format.has_dealt_all(before, columns, bins, at)
  require layout.is_sound(format.shift), layout.has_format(format)
  require layout.has_packed(lane, columns.values(at, format.shift), note_field)

  spec (shelf, record) = (bins[at] / shelf_buckets, next_record(bins, at, bins[at]))
  spec start = record * format.size

  require shelf < shelves.size, shelves.size == before.size
  require every other in 0..shelves.size { other == shelf or shelves[other] == before[other] }
  require is_written(shelves[shelf], before[shelf], start, format.size, lane)

  claim format.has_dealt_all(shelves, columns, bins, at + 1)

  packed_bytes_hold_the_item(
    layout,
    format.unpacker,
    format.shift,
    columns,
    at,
    lane,
    shelves[shelf][start..start + format.size],
  )
  prove every earlier in 0..at { format.has_dealt(shelves, columns, bins, earlier) } by {
    if bins[earlier] / shelf_buckets == shelf {
      counting.places_differ(bins, earlier, at)
      other_records_stay(
        format,
        shelves[shelf],
        before[shelf],
        record,
        next_record(bins, earlier, bins[earlier]),
        columns.item(earlier),
      )
    }
  }
}

spec fn are_bucket_bins(bins: [Int], items: [Item], shift: Shift, first_bucket: Int) -> Bool {
  bins.size == items.size
    and every at, item in items { bins[at] == Int(item.low >> shift) - first_bucket }
}

proof fn a_run_fills_in_order(
  format: Format,
  shelves: [List<u8>],
  columns: Columns,
  bins: [Int],
  first_bucket: Int,
  bin: Int,
  done: Int,
) {
  require are_bucket_bins(bins, columns.items(), format.shift, first_bucket)
  require format.has_dealt_all(shelves, columns, bins, bins.size), 0 <= done <= bins.size

  spec members = in_bucket(columns.items()[..done], format.shift, first_bucket + bin)
  claim members.size == tally(bins, done, bin)
  claim every at, item in members {
    bin >= 0
      and shelves.get(bin / shelf_buckets) is some(shelf)
      and format.holds(shelf, first_record(bins, bin) + at, item)
  }

  if done > 0 {
    a_run_fills_in_order(format, shelves, columns, bins, first_bucket, bin, done - 1)
  }
}

proof fn records_make_a_run(format: Format, shelf: [u8], first: Int, items: [Item]) {
  spec (start, end) = (first * format.size, (first + items.size) * format.size)

  require first >= 0, end + vector_bytes <= shelf.size
  require every at, item in items { format.holds(shelf, first + at, item) }

  claim 0 <= start <= end and format.is_run(shelf[start..end + vector_bytes], items)
}

proof fn dealing_makes_a_run(
  format: Format,
  ends: [u32],
  shelves: [List<u8>],
  columns: Columns,
  bins: [Int],
  first_bucket: Int,
  bin: Int,
) {
  require are_bucket_bins(bins, columns.items(), format.shift, first_bucket)
  require format.has_dealt_all(shelves, columns, bins, bins.size)
  require are_ends(ends, bins, bins.size, format.size), ends.size == shelf_buckets * shelves.size

  spec members = in_bucket(columns.items(), format.shift, first_bucket + bin)
  claim format.has_run(ends, shelves, bin, members)

  a_run_fills_in_order(format, shelves, columns, bins, first_bucket, bin, bins.size)
  prove columns.items()[..bins.size] == columns.items()
  if members.first() is some(item) {
    prove 0 <= bin < ends.size
      and format.holds(shelves[bin / shelf_buckets], first_record(bins, bin), item)
  }

  if 0 <= bin < ends.size {
    spec (shelf, first) = (shelves[bin / shelf_buckets], first_record(bins, bin))
    counting.bins_adjoin(bins, bin - 1)
    counting.starts_rise(bins, bin / shelf_buckets * shelf_buckets, bin)
    prove run_start(ends, bin) == first * format.size
    prove ends[bin] == (first + members.size) * format.size
    prove (members.size > 0) == (run_start(ends, bin) < ends[bin])
    if ends[bin] + vector_bytes <= shelf.size { records_make_a_run(format, shelf, first, members) }
  }
}

proof fn dealing_makes_the_runs(
  format: Format,
  ends: [u32],
  shelves: [List<u8>],
  columns: Columns,
  lowest: Corner,
  first_shelf: Size,
  first_low: Corner,
) {
  spec (shift, first_bucket) = (format.shift, first_shelf * shelf_buckets)
  spec bins = bucket_bins(columns.lows, first_low, shift)

  require first_bucket <= Int(lowest) >> shift, first_low == first_bucket << shift
  require every low in columns.lows { lowest <= low }
  require format.has_dealt_all(shelves, columns, bins, bins.size)
  require are_ends(ends, bins, bins.size, format.size), ends.size == shelf_buckets * shelves.size

  claim format.has_runs(ends, shelves, first_shelf, columns.items())

  prove every at, low in columns.lows { bins[at] == Int(low >> shift) - first_bucket }

  prove every bucket: Size {
    format.has_run(ends, shelves, bucket - first_bucket, in_bucket(columns.items(), shift, bucket))
  } by {
    dealing_makes_a_run(format, ends, shelves, columns, bins, first_bucket, bucket - first_bucket)
  }
}

spec fn Batch.format(self) -> Format {
  Format { unpacker: @unpacker, size: @item_bytes, shift: @shift }
}

spec fn Format.tagged_from(self, first_tag: u32) -> Format {
  Format { ..self, unpacker: @unpacker.with_base(tag_lane, @unpacker.bases[tag_lane] +% first_tag) }
}

proof fn tagging_a_run(format: Format, bytes: [u8], items: [Item], first_tag: u32) {
  require format.is_run(bytes, items)
  claim format.tagged_from(first_tag).is_run(bytes, tagged_from(items, first_tag))
}

proof fn tagging_keeps_the_bucket(items: [Item], shift: Shift, bucket: Int, first_tag: u32) {
  claim in_bucket(tagged_from(items, first_tag), shift, bucket)
    == tagged_from(in_bucket(items, shift, bucket), first_tag)
}

proof fn tagging_the_runs(batch: Batch, first_tag: u32) {
  spec (format, items) =
    (batch.format().tagged_from(first_tag), tagged_from(batch.items, first_tag))
  claim format.has_runs(batch.ends, batch.shelves, batch.first_shelf, items)

  spec first = batch.first_shelf * shelf_buckets
  prove every bucket: Size {
    format.has_run(batch.ends, batch.shelves, bucket - first, in_bucket(items, batch.shift, bucket))
  } by {
    spec index = bucket - first
    prove batch.format().has_run(batch.ends, batch.shelves, index, batch.items_in(bucket))
    tagging_keeps_the_bucket(batch.items, batch.shift, bucket, first_tag)
    if batch.ends.get(index) is some(end) {
      spec (start, shelf) = (run_start(batch.ends, index), batch.shelves[index / shelf_buckets])
      if start < end and end + vector_bytes <= shelf.size {
        tagging_a_run(
          batch.format(),
          shelf[start..end + vector_bytes],
          batch.items_in(bucket),
          first_tag,
        )
      }
    }
  }
}

proof fn freeing_keeps_later_buckets(
  batches: [Batch],
  emptied: [Batch],
  shelf: Size,
  bucket: Size,
) {
  require bucket / shelf_buckets > shelf, emptied.size == batches.size
  require every at, batch in emptied { batch.items_in(bucket) == batches[at].items_in(bucket) }
  claim emptied.filter(batch => batch.goes_past(shelf)).flat_map(batch => batch.items_in(bucket))
    == batches.flat_map(batch => batch.items_in(bucket))

  filter_flat_map(emptied, batch => batch.goes_past(shelf), batch => batch.items_in(bucket))
  flat_map_same(emptied, batch => batch.items_in(bucket), batches, batch => batch.items_in(bucket))
}
