// Why sifting and sorting a range of corners leaves each key that matters with all of its faces.
part of matching

spec fn has_sifted(
  left: [Side],
  cells: Gathered<Cell>,
  far: Gathered<Side>,
  start: Int,
  end: Int,
) -> Bool {
  every base: Corner {
    if are_gathered(cells, far, base) {
      sieve.is_sifted(left, faces_between(faces_in(cells, far), base + start, base + end))
    }
  }
}

spec fn has_span<T: Exact>(items: [T], starts: [u32], start: Int, end: Int) -> Bool {
  0 <= start <= end < starts.size and starts[start] <= starts[end] <= items.size
}

spec fn span(cells: Gathered<Cell>, far: Gathered<Side>, start: Int, end: Int) -> [Side] {
  require has_span(cells.items, cells.starts, start, end),
    has_span(far.items, far.starts, start, end)

  sieve.near_faces(cells.items[cells.starts[start]..cells.starts[end]])
    + far.items[far.starts[start]..far.starts[end]]
}

proof fn only_the_middle_is_between(
  lower: [Side],
  middle: [Side],
  higher: [Side],
  start: Int,
  end: Int,
) {
  require sieve.are_in_range(lower, 0, start), sieve.are_in_range(middle, start, end)
  require sieve.are_in_range(higher, end, 1 << 32)
  claim faces_between(lower + middle + higher, start, end) == middle

  prove faces_between(lower, start, end) == [] and faces_between(higher, start, end) == []
}

proof fn a_span_has_its_corners(
  cells: Gathered<Cell>,
  far: Gathered<Side>,
  base: Int,
  start: Int,
  end: Int,
) {
  require has_span(cells.items, cells.starts, start, end),
    has_span(far.items, far.starts, start, end)
  require are_gathered(cells, far, base)

  spec (low, high) = (base + start, base + end)
  claim span(cells, far, start, end) == faces_between(faces_in(cells, far), low, high)
  claim sieve.are_in_range(span(cells, far, start, end), low, high)

  spec (from, to) = (cells.starts[start], cells.starts[end])

  spec (lower, middle, higher) = (cells.items[..from], cells.items[from..to], cells.items[to..])
  sieve.near_faces_have_the_lowest_corner(lower, 0, low)
  prove cells.items == lower + middle + higher
  only_the_middle_is_between(
    sieve.near_faces(lower),
    sieve.near_faces(middle),
    sieve.near_faces(higher),
    low,
    high,
  )

  spec (first, last) = (far.starts[start], far.starts[end])

  only_the_middle_is_between(
    far.items[..first],
    far.items[first..last],
    far.items[last..],
    low,
    high,
  )
}

proof fn a_key_is_between_or_not(sides: [Side], start: Int, end: Int, key: FaceKey) {
  claim with_key(faces_between(sides, start, end), key)
    == if start <= key.low < end { with_key(sides, key) } else { [] }
}

proof fn sifted_ranges_join(
  one: [Side],
  other: [Side],
  sides: [Side],
  start: Int,
  middle: Int,
  end: Int,
) {
  require start <= middle <= end, sieve.is_sifted(one, faces_between(sides, start, middle))
  require sieve.is_sifted(other, faces_between(sides, middle, end))
  claim sieve.is_sifted(one + other, faces_between(sides, start, end))

  prove every key: FaceKey {
    sieve.may_leave(with_key(one + other, key), with_key(faces_between(sides, start, end), key))
  } by {
    a_key_is_between_or_not(sides, start, middle, key)
  }
}

proof fn sifting_more(
  before: [Side],
  left: [Side],
  cells: Gathered<Cell>,
  far: Gathered<Side>,
  first: Int,
  start: Size,
  end: Int,
) {
  require has_span(cells.items, cells.starts, start, end),
    has_span(far.items, far.starts, start, end)
  require first <= start, end - start <= sieve.slot_count
  require has_sifted(before, cells, far, first, start), before.is_prefix_of(left)

  spec (added, sides) = (left[before.size..], span(cells, far, start, end))

  require every low: Int {
    if sieve.are_in_range(sides, low, low + sieve.slot_count) { sieve.is_sifted(added, sides) }
  }

  claim has_sifted(left, cells, far, first, end)

  prove every base: Corner {
    if are_gathered(cells, far, base) {
      sieve.is_sifted(left, faces_between(faces_in(cells, far), base + first, base + end))
    }
  } by {
    a_span_has_its_corners(cells, far, base, start, end)
    sifted_ranges_join(before, added, faces_in(cells, far), base + first, base + start, base + end)
  }
}

proof fn masking_takes_the_base(low: u32, base: Int, width: Int) {
  require is_aligned(base, width), base <= low < base + width
  claim 0 < width <= sieve.slot_count and low == base + (low & u32(width - 1))
}

proof fn sifted_faces_share_a_base(left: [Side], sides: [Side], base: Int, width: Int) {
  require is_aligned(base, width), sieve.is_sifted(left, faces_between(sides, base, base + width))
  claim 0 < width <= sieve.slot_count and share_a_base(left, u32(width - 1), base)

  prove every side in left {
    side.face.key.low == base + (side.face.key.low & u32(width - 1))
  } by {
    masking_takes_the_base(side.face.key.low, base, width)
  }
}

proof fn filing_what_is_left(found: Surfaces, sorted: [Side], left: [Side], sides: [Side]) {
  require found.has_filed(sorted), has_the_same_faces(sorted, left), sieve.is_sifted(left, sides)
  claim found.has_filed(sides)

  prove every key: FaceKey { found.entries(key).suit(with_key(sides, key)) } by {
    surfaces.entries_suit_any_order(found.entries(key), with_key(sorted, key), with_key(left, key))
  }
}

// The sort by key is two counting sorts: one by lowest corner, and one with a bin for every key.

spec fn has_the_same_faces(sorted: [Side], sides: [Side]) -> Bool {
  every key: FaceKey { is_permutation(with_key(sorted, key), with_key(sides, key)) }
}

spec fn key_bins(sides: [Side]) -> [Int] { sides.map(side => side.face.key.number()) }

spec fn corner_bins(sides: [Side], mask: u32) -> [Int] {
  sides.map(side => Int(side.face.key.low & mask))
}

spec fn laters(sides: [Side]) -> [u64] { sides.map(side => later_corners(side)) }

// Whether the mask only takes `base` away from each lowest corner.
spec fn share_a_base(sides: [Side], mask: u32, base: Int) -> Bool {
  every side in sides { side.face.key.low == base + (side.face.key.low & mask) }
}

spec fn is_index_of(starts: [Int], keys: [u64], sides: [Side], mask: u32) -> Bool {
  starts.size == Int(mask) + 2
    and keys.size == sides.size + 16
    and counting.are_placed(keys, laters(sides), corner_bins(sides, mask), sides.size)
    and every corner, start in starts { start == below(corner_bins(sides, mask), corner) }
}

proof fn ranks_add_up(sides: [Side], mask: u32, base: Int, side: Side, count: Int) {
  require share_a_base(sides, mask, base),
    share_a_base([side], mask, base),
    0 <= count <= sides.size

  spec (corners, corner) = (corner_bins(sides, mask), Int(side.face.key.low & mask))
  claim below(key_bins(sides)[..count], side.face.key.number())
    == below(corners[..count], corner)
      + lower_count(counting.members(laters(sides), corners, count, corner), later_corners(side))

  if count > 0 { ranks_add_up(sides, mask, base, side, count - 1) }
}

spec fn lower_count(keys: [u64], key: u64) -> Int { keys.count(other => other < key) }

// Whether `ties` has, at each key's first place, how many of the first `count` faces have that key.
spec fn has_ties(ties: [u16], bins: [Int], count: Int) -> Bool {
  every bin in bins {
    below(bins, bin) < ties.size and ties[below(bins, bin)] == tally(bins, count, bin)
  }
}

proof fn ranks_differ(bins: [Int], one: Int, other: Int) {
  require 0 <= one < bins.size, 0 <= other < bins.size
  claim (below(bins, bins[one]) == below(bins, bins[other])) == (bins[one] == bins[other])
}

proof fn a_bin_is_a_key(sides: [Side], count: Int, key: FaceKey) {
  require 0 <= count <= sides.size
  claim counting.members(sides, key_bins(sides), count, key.number())
    == with_key(sides[..count], key)

  if count > 0 { a_bin_is_a_key(sides, count - 1, key) }
}

proof fn a_bin_has_one_number(sides: [Side], count: Int, bin: Int) {
  require 0 <= count <= sides.size
  claim every side in counting.members(sides, key_bins(sides), count, bin) {
    side.face.key.number() == bin
  }

  if count > 0 { a_bin_has_one_number(sides, count - 1, bin) }
}

spec fn is_ranked(sorted: [Side], sides: [Side]) -> Bool {
  sorted.size == sides.size and counting.are_placed(sorted, sides, key_bins(sides), sides.size)
}

proof fn a_face_is_in_its_bin(sorted: [Side], sides: [Side], at: Int, bin: Int) {
  require is_ranked(sorted, sides), 0 <= at < sorted.size
  claim (at < below(key_bins(sides), bin)) == (sorted[at].face.key.number() < bin)

  spec bins = key_bins(sides)
  spec own = counting.bin_at(bins, at, 1 << 96)
  counting.a_bin_has_its_members(sorted, sides, bins, own)
  a_bin_has_one_number(sides, sides.size, own)
}

proof fn a_key_keeps_its_faces(sorted: [Side], sides: [Side], key: FaceKey) {
  require is_ranked(sorted, sides)
  claim with_key(sorted, key) == with_key(sides, key)

  spec (start, end) =
    (below(key_bins(sides), key.number()), below(key_bins(sides), key.number() + 1))
  counting.a_bin_has_its_members(sorted, sides, key_bins(sides), key.number())
  a_bin_is_a_key(sides, sides.size, key)
  prove every at, side in sorted { (side.face.key == key) == (start <= at < end) } by {
    a_face_is_in_its_bin(sorted, sides, at, key.number())
    a_face_is_in_its_bin(sorted, sides, at, key.number() + 1)
  }

  faces.a_run_has_the_key(sorted, start, end, key)
}

proof fn ranking_sorts(sorted: [Side], sides: [Side]) {
  require is_ranked(sorted, sides)
  claim faces.are_sorted(sorted), has_the_same_faces(sorted, sides)

  prove every key: FaceKey { with_key(sorted, key) == with_key(sides, key) } by {
    a_key_keeps_its_faces(sorted, sides, key)
  }

  prove every at in 1..sorted.size {
    sorted[at - 1].face.key.number() <= sorted[at].face.key.number()
  } by {
    a_face_is_in_its_bin(sorted, sides, at, sorted[at - 1].face.key.number())
    a_face_is_in_its_bin(sorted, sides, at - 1, sorted[at - 1].face.key.number())
  }
}
