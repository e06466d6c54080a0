// Why gathering a bucket gives each of its items once, in order of their lowest corners.
part of store

// Each item's corner within its bucket.
spec fn corner_bins(items: [Item], shift: Shift) -> [Int] {
  items.map(item => Int(item.low & mask_of(shift)))
}

spec fn at_corner(items: [Item], shift: Shift, corner: Int) -> [Item] {
  items.filter(item => (item.low & mask_of(shift)) == corner)
}

// The items of a bucket's first `count` corners, a corner at a time.
spec fn by_corner(items: [Item], shift: Shift, count: Int) -> [Item] {
  decreases max(count, 0)

  if count <= 0 {
    []
  } else {
    by_corner(items, shift, count - 1) + at_corner(items, shift, count - 1)
  }
}

spec fn Store.has_run(self, run: Run, items: [Item]) -> Bool {
  opaque

  @batches.get(run.batch) is some(batch)
    and run.first + run.count <= items.size
    and batch.format().is_run(run.bytes, items[run.first..run.first + run.count])
}

spec fn end_of(runs: [Run], count: Int) -> Int {
  if runs.get(count - 1) is some(run) { run.first + run.count } else { 0 }
}

spec fn Store.has_runs(self, runs: [Run], items: [Item]) -> Bool {
  every at, run in runs { run.first == end_of(runs, at) and @has_run(run, items) }
}

spec fn items_of(batches: [Batch], bucket: Int) -> [Item] {
  batches.flat_map(batch => batch.items_in(bucket))
}

proof fn a_batch_follows_the_earlier_ones(batches: [Batch], at: Int, bucket: Int) {
  require 0 <= at < batches.size

  spec (start, end) =
    (items_of(batches[..at], bucket).size, items_of(batches[..at + 1], bucket).size)
  claim end == start + batches[at].items_in(bucket).size
  claim end <= items_of(batches, bucket).size
    and items_of(batches, bucket)[start..end] == batches[at].items_in(bucket)
}

proof fn an_item_begins_with_its_corner(bytes: [u8], shift: Shift, corner: u32) {
  require bytes.size >= 8, is_picked(bytes, 0, mask_of(shift), corner)

  spec found = u32(bytes.load_le16(0)) & mask_of(shift)
  claim found == corner

  prove every bit in 0..16 { has_bit(bytes.load_le16(0), bit) == byte_bit(bytes, bit) }
}

proof fn a_corner_is_in_its_bucket(low: Corner, shift: Shift) {
  claim bucket_start(low, shift) == Int(low >> shift) << shift
  claim low == bucket_start(low, shift) + (low & mask_of(shift))
  claim (low & mask_of(shift)) < 1 << shift
}

// Whether a run's bytes give these corners and items.
spec fn Run.has_corners(self, size: ItemBytes, mask: u16, bins: [Int]) -> Bool {
  @first + @count <= bins.size
    and every at in 0..@count { corner_at(@bytes, at * size, mask) == bins[@first + at] }
}

spec fn corner_at(bytes: [u8], at: Int, mask: u16) -> Int {
  if 0 <= at <= bytes.size - 2 { Int(bytes.load_le16(at) & mask) } else { -1 }
}

spec fn Run.has_items(self, size: ItemBytes, unpacker: Unpacker, items: [Item]) -> Bool {
  @first + @count <= items.size and every at in 0..@count {
    is_item_at(@bytes, at * size, size, unpacker, items[@first + at])
  }
}

spec fn is_item_at(bytes: [u8], at: Int, size: ItemBytes, unpacker: Unpacker, item: Item) -> Bool {
  opaque

  0 <= at <= bytes.size - size and unpacker.reads(bytes[at..at + size], item)
}

proof fn reading_a_record(format: Format, bytes: [u8], record: Int, item: Item) {
  require format.holds(bytes, record, item)

  spec (shift, at) = (format.shift, record * format.size)
  claim corner_at(bytes, at, u16((1 << shift) - 1)) == (item.low & mask_of(shift))
  claim is_item_at(
    bytes,
    at,
    format.size,
    format.unpacker.with_base(low_lane, bucket_start(item.low, shift)),
    item,
  )

  spec own = bytes[at..at + format.size]
  a_corner_is_in_its_bucket(item.low, shift)
  an_item_begins_with_its_corner(own, shift, item.low & mask_of(shift))
}

spec fn are_in_bucket(items: [Item], shift: Shift, bucket: Int) -> Bool {
  every item in items { (item.low >> shift) == bucket }
}

pub proof fn a_bucket_has_its_own_items(store: Store, bucket: Int) {
  claim are_in_bucket(store.items_in(bucket), store.buckets.shift, bucket)
}

proof fn reading_a_run(store: Store, run: Run, bucket: Size) {
  spec (items, shift) = (store.items_in(bucket), store.buckets.shift)

  require run.batch < store.batches.size, store.has_run(run, items)

  spec batch = store.batches[run.batch]
  spec unpacker = batch.unpacker.with_base(low_lane, u32.wrap(bucket << shift))
  spec (size, mask) = (batch.item_bytes, u16((1 << shift) - 1))
  claim run.has_corners(size, mask, corner_bins(items, shift)), run.has_items(size, unpacker, items)

  a_bucket_has_its_own_items(store, bucket)
  prove every at in 0..run.count {
    corner_at(run.bytes, at * size, mask) == corner_bins(items, shift)[run.first + at]
      and is_item_at(run.bytes, at * size, size, unpacker, items[run.first + at])
  } by {
    spec item = items[run.first..run.first + run.count][at]
    reading_a_record(batch.format(), run.bytes, at, item)
  }
}

proof fn a_bin_is_a_corner<T: Exact>(
  items: [Item],
  shift: Shift,
  count: Int,
  corner: Int,
  make: fn(Item) -> T,
) {
  require 0 <= count <= items.size
  claim identical(
    counting.members(items.map(make), corner_bins(items, shift), count, corner),
    at_corner(items[..count], shift, corner).map(make),
  )

  if count > 0 { a_bin_is_a_corner(items, shift, count - 1, corner, make) }
}

proof fn placing_sorts<T: Exact>(
  sorted: [T],
  items: [Item],
  shift: Shift,
  count: Int,
  make: fn(Item) -> T,
) {
  spec bins = corner_bins(items, shift)

  require count >= 0,
    sorted.size == items.size,
    counting.are_placed(sorted, items.map(make), bins, items.size)

  claim identical(sorted[..below(bins, count)], by_corner(items, shift, count).map(make))

  if count > 0 {
    placing_sorts(sorted, items, shift, count - 1, make)
    counting.a_bin_has_its_members(sorted, items.map(make), bins, count - 1)
    a_bin_is_a_corner(items, shift, items.size, count - 1, make)
  }
}

proof fn sorting_keeps_an_item(items: [Item], shift: Shift, count: Int, item: Item) {
  claim by_corner(items, shift, count).count_of(item)
    == if (item.low & mask_of(shift)) < count { items.count_of(item) } else { 0 }

  if count > 0 { sorting_keeps_an_item(items, shift, count - 1, item) }
}

pub proof fn each_item_comes_back_once(store: Store, bucket: Size) {
  spec (items, shift) = (store.items_in(bucket), store.buckets.shift)
  claim is_permutation(store.sorted_items(bucket), items)

  prove every item: Item {
    store.sorted_items(bucket).count_of(item) == items.count_of(item)
  } by {
    sorting_keeps_an_item(items, shift, 1 << shift, item)
  }
}

proof fn corners_start_in_order(items: [Item], shift: Shift, count: Int, corner: Int) {
  require count >= 0, corner >= 0

  spec (sorted, bins) = (by_corner(items, shift, count), corner_bins(items, shift))
  claim sorted.size == below(bins, count)
  claim every at, item in sorted {
    (at < below(bins, corner)) == ((item.low & mask_of(shift)) < corner)
  }

  if count > 0 {
    corners_start_in_order(items, shift, count - 1, corner)
    a_bin_is_a_corner(items, shift, items.size, count - 1, item => item)
  }
}

// Whether `next` has where each corner's next item goes, after `done` items have been placed.
spec fn are_next(next: [u32], bins: [Int], done: Int, width: Int) -> Bool {
  width <= next.size and every corner in 0..width {
    next[corner] == below(bins, corner) + tally(bins, done, corner)
  }
}

proof fn counts_are_starts(store: Store, bucket: Size, starts: [u32]) {
  spec (items, shift, sorted) =
    (store.items_in(bucket), store.buckets.shift, store.sorted_items(bucket))

  require every corner, start in starts { start == below(corner_bins(items, shift), corner) }

  claim are_starts(starts, sorted.map(item => item.low), bucket << shift)

  each_item_comes_back_once(store, bucket)
  prove every item in sorted { item.low == (bucket << shift) + (item.low & mask_of(shift)) } by {
    a_corner_is_in_its_bucket(item.low, shift)
  }

  prove every corner, start in starts {
    start <= sorted.size
      and every at, item in sorted { (at < start) == (item.low < (bucket << shift) + corner) }
  } by {
    corners_start_in_order(items, shift, 1 << shift, corner)
  }
}
