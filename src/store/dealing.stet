// Makes a batch, by packing its items and dealing them into their buckets.
part of store

pub simd fn Batch.new(columns: Columns, buckets: Buckets) -> Batch {
  require 0 < columns.lows.size <= max_batch_size, columns.are_even()
  claim result.items == columns.items(), result.shift == buckets.shift

  shift = buckets.shift
  layout = Layout.new(columns, shift)
  (lowest, highest) = extremes(columns.lows)
  first_shelf = (Int(lowest) >> shift) / shelf_buckets
  shelf_count = (Int(highest) >> shift) / shelf_buckets + 1 - first_shelf
  first_low = u32((first_shelf * shelf_buckets) << shift)

  // A counting sort. Each entry begins at its bucket's start, and moves on to its end.
  var ends = List.filled(shelf_count * shelf_buckets, u32(0))
  var shelves = make_shelves(columns.lows, first_low, shift, layout.item_bytes, edit ends)
  unpacker = layout.unpacker()
  spec format = Format { unpacker, size: layout.item_bytes, shift }
  deal(columns, layout, first_low, shift, edit ends, edit shelves, proof_only(format))
  proof dealing_makes_the_runs(format, ends, shelves, columns, lowest, first_shelf, first_low)
  Batch {
    shift,
    items: proof_only(columns.items()),
    item_bytes: layout.item_bytes,
    unpacker,
    first_shelf,
    shelves,
    ends,
  }
}

// Returns shelves with room for their items, and notes where each bucket starts in its own.
inline fn make_shelves(
  lows: [Corner],
  first_low: Corner,
  shift: Shift,
  item_bytes: ItemBytes,
  edit starts: [u32],
) -> List<List<u8>> {
  spec bins = bucket_bins(lows, first_low, shift)
  proved require lows.size <= max_batch_size, starts.size % shelf_buckets == 0
  proved require every entry in starts { entry == 0 }
  claim are_ends(starts, bins, 0, item_bytes), starts.size == shelf_buckets * result.size

  for at, low in lows {
    invariant every bin, entry in starts { entry == tally(bins, at, bin) }

    starts[(low -% first_low) >> shift] +%= 1
  }

  var shelves = List<List<u8>>(), records = 0
  for bucket in 0..starts.size {
    invariant shelves.size == bucket / shelf_buckets, records == first_record(bins, bucket)
    invariant every bin in 0..bucket { starts[bin] == next_record(bins, 0, bin) * item_bytes }

    proof counting.bins_adjoin(bins, bucket)
    records += Int(replace(edit starts[bucket], u32(records * item_bytes)))
    if (bucket + 1) % shelf_buckets == 0 {
      shelves.push(
        List.filled(if records > 0 { records * item_bytes + vector_bytes } else { 0 }, u8(0))
      )
      records = 0
    }
  }

  shelves
}

// Packs a chunk of items with vectors, and then sends each on its way.
simd fn deal(
  columns: Columns,
  layout: Layout,
  first_low: Corner,
  shift: Shift,
  edit ends: [u32],
  edit shelves: [List<u8>],
  format: ProofOnly<Format>,
) {
  spec bins = bucket_bins(columns.lows, first_low, shift)
  proved require layout.suits(columns, shift), layout.has_format(format), format.shift == shift
  proved require bins.size <= max_batch_size, are_ends(ends, bins, 0, format.size)
  claim are_ends(ends, bins, bins.size, format.size)
  claim format.has_dealt_all(shelves, columns, bins, bins.size)

  simd512.enable()
  item_bytes = layout.item_bytes
  var words: Words = [[0; chunk_size]; 3], tails = [u64(0); chunk_size]
  var buckets = [u32(0); chunk_size], places = [u32(0); chunk_size], start: Size = 0
  while start < columns.lows.size {
    lows = columns.lows[start..].first_items(chunk_size)
    count = lows.size
    for k, low in lows { buckets[k] = (low -% first_low) >> shift }
    prove every k in 0..count { buckets[k] == bins[start + k] }

    // A store that misses the cache holds up the ones after it, so each place is asked for first.
    for k in 0..count {
      invariant every j in 0..k {
        places[j] == next_record(bins, start + j, buckets[j]) * item_bytes
      }

      proof moving_an_end(ends, bins, start + k, item_bytes)
      places[k] = ends[buckets[k]]
      ends[buckets[k]] +%= u32(item_bytes)
      shelves[buckets[k] / shelf_buckets].prefetch(Int(places[k]) + item_bytes - 1)
    }

    layout.pack(columns, shift, start, count, edit words)
    for k in 0..count { tails[k] = tail_of(words, k, item_bytes) }
    for k in 0..count {
      spec before = shelves
      write_item(
        edit shelves[buckets[k] / shelf_buckets],
        places[k],
        item_bytes,
        words,
        k,
        tails[k],
      )
      proof dealing_one_more(
        format,
        layout,
        shelves,
        before,
        columns,
        bins,
        start + k,
        lane_of(words, k),
      )
    }

    start += count
  }
}
