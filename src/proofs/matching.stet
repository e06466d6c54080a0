// The sort by key is two counting sorts: one by lowest corner, and one with a bin for every key.
part of matching

spec fn has_the_same_faces(sorted: [Side], sides: [Side]) -> Bool {
  every key: FaceKey { is_permutation(with_key(sorted, key), with_key(sides, key)) }
}

spec fn key_bins(sides: [Side]) -> [Int] { sides.map(side => side.face.key.number()) }

spec fn corner_bins(sides: [Side], mask: u32) -> [Int] {
  sides.map(side => Int(side.face.key.low & mask))
}

spec fn laters(sides: [Side]) -> [u64] { sides.map(side => later_corners(side)) }

// Whether the mask only takes `base` away from each lowest corner.
spec fn share_a_base(sides: [Side], mask: u32, base: Int) -> Bool {
  every side in sides { side.face.key.low == base + (side.face.key.low & mask) }
}

spec fn is_index_of(starts: [Int], keys: [u64], sides: [Side], mask: u32) -> Bool {
  starts.size == Int(mask) + 2
    and keys.size == sides.size + 16
    and counting.are_placed(keys, laters(sides), corner_bins(sides, mask), sides.size)
    and every corner, start in starts { start == below(corner_bins(sides, mask), corner) }
}

proof fn ranks_add_up(sides: [Side], mask: u32, base: Int, side: Side, count: Int) {
  require share_a_base(sides, mask, base),
    share_a_base([side], mask, base),
    0 <= count <= sides.size

  spec (corners, corner) = (corner_bins(sides, mask), Int(side.face.key.low & mask))
  claim below(key_bins(sides)[..count], side.face.key.number())
    == below(corners[..count], corner)
      + lower_count(counting.members(laters(sides), corners, count, corner), later_corners(side))

  if count > 0 { ranks_add_up(sides, mask, base, side, count - 1) }
}

spec fn lower_count(keys: [u64], key: u64) -> Int { keys.count(other => other < key) }

// Whether `ties` has, at each key's first place, how many of the first `count` faces have that key.
spec fn has_ties(ties: [u16], bins: [Int], count: Int) -> Bool {
  every bin in bins {
    below(bins, bin) < ties.size and ties[below(bins, bin)] == tally(bins, count, bin)
  }
}

proof fn ranks_differ(bins: [Int], one: Int, other: Int) {
  require 0 <= one < bins.size, 0 <= other < bins.size
  claim (below(bins, bins[one]) == below(bins, bins[other])) == (bins[one] == bins[other])

  counting.a_place_is_in_its_bin(bins, one)
  counting.a_place_is_in_its_bin(bins, other)
  if bins[one] != bins[other] {
    counting.starts_rise(bins, min(bins[one], bins[other]) + 1, max(bins[one], bins[other]))
  }
}

proof fn a_bin_is_a_key(sides: [Side], count: Int, key: FaceKey) {
  require 0 <= count <= sides.size
  claim counting.members(sides, key_bins(sides), count, key.number())
    == with_key(sides[..count], key)

  if count > 0 { a_bin_is_a_key(sides, count - 1, key) }
}

proof fn a_bin_has_one_number(sides: [Side], count: Int, bin: Int) {
  require 0 <= count <= sides.size
  claim every side in counting.members(sides, key_bins(sides), count, bin) {
    side.face.key.number() == bin
  }

  if count > 0 { a_bin_has_one_number(sides, count - 1, bin) }
}

spec fn is_ranked(sorted: [Side], sides: [Side]) -> Bool {
  sorted.size == sides.size and counting.are_placed(sorted, sides, key_bins(sides), sides.size)
}

proof fn a_face_is_in_its_bin(sorted: [Side], sides: [Side], at: Int, bin: Int) {
  require is_ranked(sorted, sides), 0 <= at < sorted.size
  claim (at < below(key_bins(sides), bin)) == (sorted[at].face.key.number() < bin)

  spec bins = key_bins(sides)
  prove below(bins, 0) == 0 and below(bins, 1 << 96) == sides.size
  spec own = counting.bin_at(bins, at, 1 << 96)
  counting.a_bin_has_its_members(sorted, sides, bins, own)
  a_bin_has_one_number(sides, sides.size, own)
  prove sorted[at] == counting.members(sides, bins, sides.size, own)[at - below(bins, own)]
  if own < bin {
    counting.starts_rise(bins, own + 1, bin)
  } else {
    counting.starts_rise(bins, bin, own)
  }
}

proof fn a_key_keeps_its_faces(sorted: [Side], sides: [Side], key: FaceKey) {
  require is_ranked(sorted, sides)
  claim with_key(sorted, key) == with_key(sides, key)

  spec (start, end) =
    (below(key_bins(sides), key.number()), below(key_bins(sides), key.number() + 1))
  counting.a_bin_has_its_members(sorted, sides, key_bins(sides), key.number())
  a_bin_is_a_key(sides, sides.size, key)
  prove every at, side in sorted { (side.face.key == key) == (start <= at < end) } by {
    a_face_is_in_its_bin(sorted, sides, at, key.number())
    a_face_is_in_its_bin(sorted, sides, at, key.number() + 1)
  }

  faces.a_run_has_the_key(sorted, start, end, key)
}

proof fn ranking_sorts(sorted: [Side], sides: [Side]) {
  require is_ranked(sorted, sides)
  claim faces.are_sorted(sorted), has_the_same_faces(sorted, sides)

  prove every key: FaceKey { with_key(sorted, key) == with_key(sides, key) } by {
    a_key_keeps_its_faces(sorted, sides, key)
  }

  prove every at in 1..sorted.size {
    sorted[at - 1].face.key.number() <= sorted[at].face.key.number()
  } by {
    a_face_is_in_its_bin(sorted, sides, at, sorted[at - 1].face.key.number())
    a_face_is_in_its_bin(sorted, sides, at - 1, sorted[at - 1].face.key.number())
  }
}
