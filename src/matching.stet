// Brings together the faces of one bucket that have the same key.
//
// Three of a tetrahedron's faces have its lowest corner, and are its *near* faces. Its *far* face
// belongs with a higher corner, so it's sent there through a store.
//
// Most faces are inside one material, and are of no interest. A sieve takes out nearly all of those
// with no branches, and only the few faces that are left get sorted.
part proofs/matching

import masks
import cpu/simd512
import ./counting { below, tally }
import ./faces { Cell, Face, FaceKey, Quartet, Side, with_key }
import ./mesh { Corner }
import ./sieve { Sieve }
import ./store { Batch, Buckets, Columns, Gathered, Item, Store }
import ./surfaces { Surfaces }

pub spec fn far_sides(cells: [Cell]) -> [Side] { cells.map(cell => cell.side_opposite(0)) }

pub spec fn sides_in(items: [Item]) -> [Side] { items.map(item => side_of(item)) }

inline fn side_of(item: Item) -> Side {
  [middle, high, tag] = item.numbers
  Side {
    face: Face { key: FaceKey { low: item.low, middle, high }, tag },
    material_bits: item.material_bits,
  }
}

pub simd fn far_faces(cells: [Cell], buckets: Buckets) -> Batch {
  require cells.size > 0
  claim sides_in(result.items) == far_sides(cells)

  size = cells.size
  padded = size.round_up(4)
  var columns = Columns {
    lows: List.filled(padded, 0),
    numbers: [List.filled(padded, 0), List.filled(padded, 0), List.filled(padded, 0)],
    materials: List.filled(padded, 0),
  }

  spec var done = 0
  faces.in_rows<Cell, 4>(cells, size, (start, four) => {
    invariant every at in 0..min(done, size) { side_at(columns, at) == cells[at].side_opposite(0) }

    prove done == start
    put_far_faces(four, start, edit columns)
    spec done += 4
  })

  prove done >= size
  spec whole = columns
  columns.lows.truncate(size)
  for k in 0..3 { columns.numbers[k].truncate(size) }
  columns.materials.truncate(size)
  prove every at in 0..size { side_of(columns.item(at)) == side_at(whole, at) }
  Batch.new(columns, buckets)
}

spec fn side_at(columns: Columns, at: Int) -> Side {
  opaque

  side_of(columns.item(at))
}

inline fn put_far_faces(four: [Cell], start: Size, edit columns: Columns) {
  proved require columns.are_even()
  claim columns.are_even(), columns.lows.size == (old columns).lows.size
  claim every at in 0..start { side_at(columns, at) == side_at(old columns, at) }
  claim every at in start..start + 4 { side_at(columns, at) == four[at - start].side_opposite(0) }

  shuffled = Quartet.of(four).faces()

  put_far_lanes(shuffled.lows, edit columns.lows[start..start + 4])
  put_far_lanes(shuffled.middles, edit columns.numbers[0][start..start + 4])
  put_far_lanes(shuffled.highs, edit columns.numbers[1][start..start + 4])
  put_far_lanes(shuffled.tags, edit columns.numbers[2][start..start + 4])
  for k in 0..4 {
    columns.materials[start + k] = i32.wrap(four[k].material_bits)
  }

  prove every k in 0..4 {
    side_at(columns, start + k)
      == Side { face: shuffled.face(4 * k), material_bits: four[k].material_bits }
  }
}

inline fn put_far_lanes(row: [u32; 16], edit column: [u32]) {
  require column.size == 4
  claim every k in 0..4 { column[k] == row[4 * k] }

  for k in 0..4 { column[k] = row[4 * k] }
}

const blank_side = Side {
  face: Face { key: FaceKey { low: 0, middle: 0, high: 0 }, tag: 0 },
  material_bits: 0,
}

pub simd fn gather_far_faces(far: Store, bucket: Size, edit sides: Gathered<Side>) {
  claim sides.items == sides_in(far.sorted_items(bucket))
  claim store.are_starts(
    sides.starts,
    sides.items.map(side => side.face.key.low),
    bucket << far.buckets.shift,
  )

  far.gather(bucket, blank_side, edit sides, item => side_of(item))
}

// All the faces whose lowest corners are in a bucket.
pub spec fn faces_in(cells: Gathered<Cell>, far: Gathered<Side>) -> [Side] {
  sieve.near_faces(cells.items) + far.items
}

pub spec fn faces_between(sides: [Side], start: Int, end: Int) -> [Side] {
  sides.filter(side => start <= side.face.key.low < end)
}

// Whether these are in order of their lowest corners, which begin at `base`, as a store gives them.
pub spec fn are_gathered(cells: Gathered<Cell>, far: Gathered<Side>, base: Int) -> Bool {
  store.are_starts(cells.starts, cells.items.map(cell => cell.corners[0]), base)
    and store.are_starts(far.starts, far.items.map(side => side.face.key.low), base)
    and (every cell in cells.items { cell.has_lowest_first() })
    and (every side in far.items { side.face.key.low < side.face.key.middle <= mesh.max_count })
}

// Whether `width` is a power of two that divides `start`.
pub spec fn is_aligned(start: Int, width: Int) -> Bool {
  start >= 0 and any shift in 0..13 { width == 1 << shift and start % (1 << shift) == 0 }
}

// Files the faces of `width` of a bucket's corners, from its `first` on.
pub fn match_faces(
  cells: Gathered<Cell>,
  far: Gathered<Side>,
  first: Size,
  width: Size,
) -> Surfaces {
  // Each key in that range is filed by all of its owners, and no other key is filed.
  claim every base: Corner {
    if are_gathered(cells, far, base) and is_aligned(base + first, width) {
      result.has_filed(faces_between(faces_in(cells, far), base + first, base + first + width))
    }
  }

  left = sift(cells, far, first, width)
  sorted = sorted_by_key(left, width)
  found = Surfaces.of(sorted)
  prove every base: Corner {
    if are_gathered(cells, far, base) and is_aligned(base + first, width) {
      found.has_filed(faces_between(faces_in(cells, far), base + first, base + first + width))
    }
  } by {
    sifted_faces_share_a_base(left, faces_in(cells, far), base + first, width)
    filing_what_is_left(
      found,
      sorted,
      left,
      faces_between(faces_in(cells, far), base + first, base + first + width),
    )
  }

  found
}

fn sift(cells: Gathered<Cell>, far: Gathered<Side>, first: Size, width: Size) -> List<Side> {
  require width <= sieve.slot_count
  claim has_sifted(result, cells, far, first, first + width)

  var sifter = Sieve.new(), left = List<Side>(), start: Size = 0
  (cell_starts, far_starts) = (cells.starts[first..], far.starts[first..])
  faces_before = List.filled_by(width + 1, k => 3 * Int(cell_starts[k]) + Int(far_starts[k]))
  while start < width {
    var end = start + 1
    while end < width and faces_before[end + 1] - faces_before[start] <= sieve.usual_faces {
      end += 1
    }

    (first_cell, first_far) = (cell_starts[start], far_starts[start])
    spec before = left
    sifter.sift(
      cells.items[first_cell..],
      cell_starts[end] - first_cell,
      far.items[first_far..],
      far_starts[end] - first_far,
      edit left,
    )

    proof sifting_more(before, left, cells, far, first, first + start, first + end)
    start = end
  }

  left
}

// Ranking takes time in the square of how many faces a corner has.
const max_ranked = 256

inline fn later_corners(side: Side) -> u64 {
  (u64(side.face.key.middle) << 32) | u64(side.face.key.high)
}

// All of the lowest corners are in one range of `width`. A counting sort finds each corner's range.
// A face's place in that is how many lower keys there are, which vectors count.
simd fn sorted_by_key(sides: [Side], width: Size) -> List<Side> {
  require 0 < width <= sieve.slot_count
  claim every base: Int {
    if share_a_base(sides, u32(width - 1), base) {
      faces.are_sorted(result) and has_the_same_faces(result, sides)
    }
  }

  simd512.enable()
  mask = u32(width - 1)
  var starts = List.filled(width + 1, 0)
  most = find_starts(sides, mask, edit starts[1..])
  if most > max_ranked { return plain_sorted(sides) }
  keys = deal_keys(sides, mask, edit starts[1..])

  spec bins = key_bins(sides)
  spec is_in_range = any base: Int { share_a_base(sides, mask, base) }
  prove every at in 0..bins.size { below(bins, bins[at]) < bins.size }

  var sorted = List.filled(sides.size, blank_side), ties = List.filled(sides.size, u16(0))
  for at, side in sides {
    invariant if is_in_range {
      counting.are_placed(sorted, sides, bins, at) and has_ties(ties, bins, at)
    }

    place = rank(side, mask, starts, keys, proof_only(sides))
    proof if is_in_range {
      counting.placing_one_more(sorted, sides, bins, at)
      prove every other in 0..bins.size {
        (below(bins, bins[other]) == place) == (bins[other] == bins[at])
      } by {
        ranks_differ(bins, at, other)
      }
    }

    sorted[place + ties[place]] = side
    ties[place] += 1
  }

  proof if is_in_range { ranking_sorts(sorted, sides) }
  sorted
}

fn plain_sorted(sides: [Side]) -> List<Side> {
  claim faces.are_sorted(result)
  claim every key: FaceKey { is_permutation(with_key(result, key), with_key(sides, key)) }

  sides.sorted_by(side => side.face.key)
}

// Returns the most faces that any corner has.
inline fn find_starts(sides: [Side], mask: u32, edit next: [Int]) -> Int {
  spec bins = corner_bins(sides, mask)
  proved require every entry in next { entry == 0 }
  claim every corner, entry in next { entry == below(bins, corner) }

  for at, side in sides {
    invariant every corner, entry in next { entry == tally(bins, at, corner) }

    next[side.face.key.low & mask] += 1
  }

  var most = 0, total = 0
  for at in 0..next.size {
    invariant total == below(bins, at)

    most = max(most, next[at])
    total += replace(edit next[at], total)
  }

  most
}

// Each entry of `next` begins at its corner's start, and moves on to its end.
inline fn deal_keys(sides: [Side], mask: u32, edit next: [Int]) -> List<u64> {
  spec bins = corner_bins(sides, mask)
  proved require every corner, entry in next { entry == below(bins, corner) }
  claim result.size == sides.size + 16, counting.are_placed(result, laters(sides), bins, sides.size)
  claim every corner, entry in next { entry == below(bins, corner + 1) } by {
    counting.bins_adjoin(bins, corner)
  }

  var keys = List.filled(sides.size + 16, u64(0))
  for at, side in sides {
    invariant every corner, entry in next { entry == below(bins, corner) + tally(bins, at, corner) }
    invariant counting.are_placed(keys, laters(sides), bins, at)

    proof counting.placing_one_more(keys, laters(sides), bins, at)
    edit place = next[side.face.key.low & mask]
    keys[place] = later_corners(side)
    place += 1
  }

  keys
}

// Returns how many of `sides` have a lower key.
inline fn rank(
  side: Side,
  mask: u32,
  starts: [Int],
  keys: [u64],
  sides: ProofOnly<List<Side>>,
) -> Int {
  proved require is_index_of(starts, keys, sides, mask), sides.has(side)
  claim every base: Int {
    if share_a_base(sides, mask, base) { result == below(key_bins(sides), side.face.key.number()) }
  } by {
    ranks_add_up(sides, mask, base, side, sides.size)
  }

  (corner, key) = (Int(side.face.key.low & mask), later_corners(side))
  (start, end) = (starts[corner], starts[corner + 1])
  proof counting.a_bin_has_its_members(keys, laters(sides), corner_bins(sides, mask), corner)
  var place = start, at = start
  while at < end {
    invariant at >= start and place == start + lower_count(keys[start..min(at, end)], key)

    place += count_lower(keys[at..at + 16], min(end - at, 16), key)
    at += 16
  }

  place
}

inline fn count_lower(row: [u64], count: Int, key: u64) -> Int {
  require row.size == 16, 0 <= count <= 16
  claim result == lower_count(row[..count], key)

  lower = u32(masks.bitmask_x16(k => row[k] < key))
  prove every n in 0..17 {
    (lower & ((u32(1) << n) - 1)).count_ones() == lower_count(row[..n], key)
  }

  (lower & ((u32(1) << count) - 1)).count_ones()
}
