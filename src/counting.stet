// Words and lemmas for proving counting sorts. `bins` has the bin that each item belongs in.

// How many items are in lower bins, which is where this one starts.
pub spec fn below(bins: [Int], bin: Int) -> Int {
  opaque

  claim 0 <= result <= bins.size

  bins.count(other => other < bin)
}

// How many of the first `count` items are in this bin.
pub spec fn tally(bins: [Int], count: Int, bin: Int) -> Int {
  decreases max(count, 0)
  claim 0 <= result <= max(count, 0)

  if count <= 0 {
    0
  } else {
    tally(bins, count - 1, bin) + Int(bins.get(count - 1) == bin)
  }
}

// Where a stable sort puts an item.
pub spec fn place(bins: [Int], at: Int) -> Int {
  opaque

  require 0 <= at < bins.size

  below(bins, bins[at]) + tally(bins, at, bins[at])
}

// Those of the first `count` items that are in this bin.
pub spec fn members<T: Exact>(items: [T], bins: [Int], count: Int, bin: Int) -> [T] {
  require 0 <= count <= items.size
  decreases count
  claim result.size == tally(bins, count, bin)

  if count == 0 { return [] }
  earlier = members(items, bins, count - 1, bin)
  if bins.get(count - 1) == bin { earlier + [items[count - 1]] } else { earlier }
}

// Whether the first `count` items are in their places.
pub spec fn are_placed<T: Exact>(sorted: [T], items: [T], bins: [Int], count: Int) -> Bool {
  count <= bins.size and items.size == bins.size and every at in 0..count {
    0 <= place(bins, at) < sorted.size and identical(sorted[place(bins, at)], items[at])
  }
}

pub proof fn bins_adjoin(bins: [Int], bin: Int) {
  claim below(bins, bin + 1) == below(bins, bin) + tally(bins, bins.size, bin)
}

pub proof fn starts_rise(bins: [Int], lower: Int, higher: Int) {
  require lower <= higher
  claim below(bins, lower) <= below(bins, higher)
}

pub proof fn tallies_rise(bins: [Int], fewer: Int, more: Int, bin: Int) {
  require 0 <= fewer <= more
  claim tally(bins, fewer, bin) <= tally(bins, more, bin)

  if fewer < more { tallies_rise(bins, fewer, more - 1, bin) }
}

pub proof fn a_place_is_in_its_bin(bins: [Int], at: Int) {
  require 0 <= at < bins.size
  claim place(bins, at) == below(bins, bins[at]) + tally(bins, at, bins[at])
  claim place(bins, at) < below(bins, bins[at] + 1)
}

pub proof fn places_differ(bins: [Int], earlier: Int, later: Int) {
  require 0 <= earlier < later < bins.size
  claim place(bins, earlier) != place(bins, later)

  a_place_is_in_its_bin(bins, earlier)
  a_place_is_in_its_bin(bins, later)
  spec (one, other) = (bins[earlier], bins[later])
  if one == other {
    tallies_rise(bins, earlier + 1, later, one)
  } else {
    starts_rise(bins, min(one, other) + 1, max(one, other))
  }
}

pub proof fn placing_one_more<T: Exact>(sorted: [T], items: [T], bins: [Int], at: Int) {
  require 0 <= at < bins.size <= sorted.size, are_placed(sorted, items, bins, at)
  claim place(bins, at) == below(bins, bins[at]) + tally(bins, at, bins[at]) < bins.size
  claim are_placed(sorted.with_item_at(place(bins, at), items[at]), items, bins, at + 1)

  a_place_is_in_its_bin(bins, at)
  prove every earlier in 0..at { place(bins, earlier) != place(bins, at) } by {
    places_differ(bins, earlier, at)
  }
}

proof fn a_bin_fills_in_order<T: Exact>(
  sorted: [T],
  items: [T],
  bins: [Int],
  count: Int,
  bin: Int,
) {
  require 0 <= count <= bins.size <= sorted.size, are_placed(sorted, items, bins, bins.size)

  spec end = below(bins, bin) + tally(bins, count, bin)
  claim end <= sorted.size
    and identical(sorted[below(bins, bin)..end], members(items, bins, count, bin))

  if count > 0 { a_bin_fills_in_order(sorted, items, bins, count - 1, bin) }
}

pub proof fn a_bin_has_its_members<T: Exact>(sorted: [T], items: [T], bins: [Int], bin: Int) {
  require bins.size <= sorted.size, are_placed(sorted, items, bins, bins.size)

  spec (start, end) = (below(bins, bin), below(bins, bin + 1))
  claim start <= end and identical(sorted[start..end], members(items, bins, bins.size, bin))

  a_bin_fills_in_order(sorted, items, bins, bins.size, bin)
}

// The bin that a place is in, if the bins are from 0 up to `end`.
pub spec fn bin_at(bins: [Int], at: Int, end: Int) -> Int {
  opaque

  require end >= 0, below(bins, 0) <= at < below(bins, end)
  decreases end
  claim 0 <= result < end and below(bins, result) <= at < below(bins, result + 1)

  if below(bins, end - 1) <= at { end - 1 } else { bin_at(bins, at, end - 1) }
}
