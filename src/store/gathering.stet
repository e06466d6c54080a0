// Gathers a bucket's items from all the batches, in order of their lowest corners.
part of store

// A bucket's items in order of their lowest corners. Those of its corner k start at `starts[k]`.
pub data Gathered<T> { items: List<T> = [], starts: List<u32> = [] }

// Whether each corner from `base` on starts where `starts` says, among items with these corners.
pub spec fn are_starts(starts: [u32], lows: [Corner], base: Int) -> Bool {
  every k, start in starts {
    start <= lows.size and every at, low in lows { (at < start) == (low < base + k) }
  }
}

// One batch's items in one bucket, and then `vector_bytes` more. Earlier batches have `first`
// items.
data Run { batch: Size, bytes: [u8], first: Size, count: Size }

inline fn Batch.run(self, bucket: Size) -> [u8]? {
  claim match result {
    some(bytes) => @format().is_run(bytes, @items_in(bucket))
    none => @items_in(bucket).size == 0
  }

  index = bucket - @first_shelf * shelf_buckets
  end = try @ends.get(index)
  start = if index % shelf_buckets == 0 { 0 } else { @ends[index - 1] }
  if start == end {
    none
  } else {
    @shelves[index / shelf_buckets][start..Int(end) + vector_bytes]
  }
}

const max_prefetch_bytes = 768

// Each run is somewhere else, and most are too short for the processor to notice.
inline fn prefetch_after(runs: [Run], index: Size) {
  later = runs.get(index + 2) else return
  for at in 0..min(later.bytes.size - vector_bytes, max_prefetch_bytes) by 64 {
    later.bytes.prefetch(at)
  }
}

const max_width = 1 << 13

// The items that have been added to a bucket, in the order that `gather` gives them.
pub spec fn Store.sorted_items(self, bucket: Int) -> [Item] {
  by_corner(@items_in(bucket), @buckets.shift, 1 << @buckets.shift)
}

// Fills `into` with what `make` makes of each item in a bucket, and reuses its memory. `blank` is
// any value of that type.
pub inline fn Store.gather<T: Plain>(
  self,
  bucket: Size,
  blank: T,
  edit into: Gathered<T>,
  make: fn(Item) -> T,
) {
  claim identical(into.items, @sorted_items(bucket).map(make))
  claim are_starts(
    into.starts,
    @sorted_items(bucket).map(item => item.low),
    bucket << @buckets.shift,
  )

  spec items = @items_in(bucket)
  spec bins = corner_bins(items, @buckets.shift)
  (runs, total) = @runs_in(bucket)
  into.items.truncate(total)
  into.items.grow_to(total, blank)

  // A counting sort. Entry k + 1 begins at corner k's start, and moves on to its end.
  var starts = List.filled(max_width + 1, u32(0))
  edit next = starts[1..max_width + 1]
  @find_starts(runs, bucket, edit next)
  for index, run in runs {
    invariant counting.are_placed(into.items, items.map(make), bins, end_of(runs, index))
    invariant are_next(next, bins, end_of(runs, index), @buckets.width())

    prefetch_after(runs, index)
    @place_run(run, bucket, edit next, edit into.items, make)
  }

  prove every corner in 0..@buckets.width() { next[corner] == below(bins, corner + 1) } by {
    counting.bins_adjoin(bins, corner)
  }

  starts.truncate(@buckets.width() + 1)
  prove starts[0] == 0 and below(bins, 0) == 0
  proof counts_are_starts(self, bucket, starts)
  proof placing_sorts(into.items, items, @buckets.shift, @buckets.width(), make)
  into.starts = starts
}

// Also returns how many items they have.
inline fn Store.runs_in(self, bucket: Size) -> (List<Run>, u32) {
  claim @has_runs(result.0, @items_in(bucket))
  claim result.1 == end_of(result.0, result.0.size), result.1 == @items_in(bucket).size

  var runs = List<Run>(), total: u32 = 0
  for index, batch in @batches {
    invariant total == end_of(runs, runs.size), total == items_of(@batches[..index], bucket).size

    proof a_batch_follows_the_earlier_ones(@batches, index, bucket)
    bytes = batch.run(bucket) else continue
    bytes.prefetch(0)
    count = (bytes.size - vector_bytes) / batch.item_bytes
    prove count == batch.items_in(bucket).size
    run = Run { batch: index, bytes, first: total, count }
    runs.push(run)
    total += u32(count)
  }

  (runs, total)
}

inline fn Store.find_starts(self, runs: [Run], bucket: Size, edit next: [u32]) {
  spec bins = corner_bins(@items_in(bucket), @buckets.shift)
  require next.size == max_width
  proved require @has_runs(runs, @items_in(bucket)), end_of(runs, runs.size) == bins.size
  proved require bins.size < 1 << 32, every entry in next { entry == 0 }
  claim are_next(next, bins, 0, @buckets.width())

  place_mask = u16(@buckets.width() - 1)
  for index, run in runs {
    invariant every corner, entry in next { entry == tally(bins, end_of(runs, index), corner) }

    prefetch_after(runs, index)
    size = @batches[run.batch].item_bytes
    proof reading_a_run(self, run, bucket)
    for at in 0..run.count {
      invariant every corner, entry in next { entry == tally(bins, run.first + at, corner) }

      next[run.corner(at, size, place_mask)] +%= 1
    }
  }

  var total: u32 = 0
  for corner in 0..@buckets.width() {
    invariant total == below(bins, corner), are_next(next, bins, 0, corner)

    total += replace(edit next[corner], total)
  }
}

inline fn Run.corner(self, at: Size, size: ItemBytes, place_mask: u16) -> u16 {
  claim result == corner_at(@bytes, at * size, place_mask)

  @bytes.load_le16(at * size) & place_mask
}

inline fn Run.item(self, at: Size, size: ItemBytes, unpacker: Unpacker) -> Item {
  claim every item: Item {
    if is_item_at(@bytes, at * size, size, unpacker, item) { result == item }
  }

  bytes = @bytes[at * size..][..vector_bytes]
  unpacker.item(bytes)
}

inline fn Store.place_run<T: Plain>(
  self,
  run: Run,
  bucket: Size,
  edit next: [u32],
  edit sorted: [T],
  make: fn(Item) -> T,
) {
  spec items = @items_in(bucket)
  spec made = items.map(make)
  spec bins = corner_bins(items, @buckets.shift)
  require next.size == max_width
  proved require @has_run(run, items), sorted.size == items.size, items.size < 1 << 32
  proved require counting.are_placed(sorted, made, bins, run.first)
  proved require are_next(next, bins, run.first, @buckets.width())
  claim counting.are_placed(sorted, made, bins, run.first + run.count)
  claim are_next(next, bins, run.first + run.count, @buckets.width())

  (size, place_mask) = (@batches[run.batch].item_bytes, u16(@buckets.width() - 1))
  var unpacker = @batches[run.batch].unpacker, places = [u32(0); chunk_size], start: Size = 0
  unpacker.bases[low_lane] = u32(bucket << @buckets.shift)
  proof reading_a_run(self, run, bucket)
  while start < run.count {
    count = min(chunk_size, run.count - start)
    spec done = run.first + start
    for k in 0..count {
      invariant are_next(next, bins, done + k, @buckets.width())
      invariant every j in 0..k { places[j] == counting.place(bins, done + j) }

      corner = run.corner(start + k, size, place_mask)
      prove corner == bins[done + k] and corner < @buckets.width()
      proof counting.a_place_is_in_its_bin(bins, done + k)
      places[k] = next[corner]
      sorted.prefetch(places[k])
      next[corner] = places[k] +% 1
    }

    for k in 0..count {
      item = run.item(start + k, size, unpacker)
      proof counting.placing_one_more(sorted, made, bins, done + k)
      sorted[places[k]] = make(item)
    }

    start += count
  }
}
