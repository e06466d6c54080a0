// Brings together the faces of one bucket that have the same key.
//
// Three of a tetrahedron's faces have its lowest corner, and are its *near* faces. Its *far* face
// belongs with a higher corner, so it's sent there through a store.
//
// Most faces are inside one material, and are of no interest. A sieve takes out nearly all of those
// with no branches, and only the few faces that are left get sorted.
import ./faces { Cell, Face, FaceKey, Pair, PairFaces, Side }
import ./store { Batch, Buckets, Columns, Gathered, Store }

// The last tetrahedron fills both halves if it has no partner.
inline fn pair_at(cells: [Cell], at: Size) -> Pair {
  (first, second) = (cells[at], cells[min(at + 1, cells.size - 1)])
  var pair = Pair {}
  pair.put(0, first.corners, first.tag)
  pair.put(1, second.corners, second.tag)
  pair
}

pub simd fn far_faces(cells: [Cell], buckets: Buckets) -> Batch {
  require cells.size > 0

  size = cells.size
  var lows = List.filled(size + 1, u32(0)), middles = List.filled(size + 1, u32(0))
  var highs = List.filled(size + 1, u32(0)), tags = List.filled(size + 1, u32(0))
  for at in 0..size by 2 {
    shuffled = pair_at(cells, at).faces()
    for half in 0..2 {
      lows[at + half] = shuffled.lows[4 * half]
      middles[at + half] = shuffled.middles[4 * half]
      highs[at + half] = shuffled.highs[4 * half]
      tags[at + half] = shuffled.tags[4 * half]
    }
  }

  lows.truncate(size)
  middles.truncate(size)
  highs.truncate(size)
  tags.truncate(size)
  materials = cells.map(cell => cell.material)
  notes = List.filled(size, u32(0))
  Batch.new(Columns { lows, numbers: [middles, highs, tags], materials, notes }, buckets)
}

const blank_side = Side {
  face: Face { key: FaceKey { low: 0, middle: 0, high: 0 }, tag: 0 },
  material: 0,
}

pub simd fn gather_far_faces(far: Store, bucket: Size) -> Gathered<Side> {
  far.gather(bucket, blank_side, item => {
    [middle, high, tag] = item.numbers
    Side {
      face: Face { key: FaceKey { low: item.low, middle, high }, tag },
      material: item.material,
    }
  })
}

// Calls `visit` once for each key, in rising order, with all of that key's faces. It may leave out
// a key that has just two faces, which point opposite ways and have the same material.
pub inline fn each_group(cells: Gathered<Cell>, far: Gathered<Side>, visit: fn([Side])) {
  left = sift_and_sort(cells, far)
  var start: Size = 0
  for end in 1..=left.size {
    if end < left.size and left[end].face.key == left[start].face.key { continue }
    visit(left[start..end])
    start = end
  }
}

const slot_bits = 13
const slot_count = 1 << slot_bits

// The sieve takes the faces of a few corners at a time, so that two keys seldom share a slot.
const usual_faces = 384

// It's of no use for a corner that has more faces than this.
const max_faces = 4096

// Each face adds its corners and its material to its slot, or subtracts them if it's flipped, and
// counts itself in the low half of `rest`. So a slot with a count of 2 and no other bits has had a
// face's two sides and nothing else. (Two sides that both add can't reach 2^64, and their lowest
// corners are equal too, since the slot and the other corners decide that one.)
data Slot { corners: u64 = 0, rest: u64 = 0 }

type SlotIndex = u32 where it < slot_count

inline fn slot_index(key: FaceKey) -> SlotIndex {
  mixed = ((key.middle *% 0x9e37_79b1) ^ key.high) *% 0x85eb_ca6b
  ((mixed >> (32 - slot_bits)) +% key.low) & (slot_count - 1)
}

inline fn amount_of(face: Face, material: i32) -> Slot {
  flip = 0 -% u64(face.tag & 1)
  corners = u64(face.key.middle) | (u64(face.key.high) << 32)
  Slot {
    corners: (corners ^ flip) -% flip,
    rest: (((u64(u32.wrap(material)) << 32) ^ flip) -% flip) | 1,
  }
}

inline fn Slot.add(edit self, amount: Slot) {
  @corners +%= amount.corners
  @rest +%= amount.rest
}

inline fn Slot.is_of_interest(self) -> Bool { (@corners | (@rest ^ 2)) != 0 }

type Sieve {
  slots: [Slot; slot_count] = [Slot {}; slot_count],
  indexes: [u32; 2 * max_faces] = [0; 2 * max_faces],
  kept: [u16; 2 * max_faces] = [0; 2 * max_faces],
}

// Adds the faces that may be of interest to `left`. Their lowest corners have to be less than
// `slot_count` apart.
simd fn Sieve.sift(edit self, cells: [Cell], far: [Side], edit left: List<Side>) {
  require 3 * cells.size + far.size <= max_faces

  for at in 0..cells.size by 2 {
    shuffled = pair_at(cells, at).faces()
    var indexes = [u32(0); 8]
    for lane in 0..8 { indexes[lane] = slot_index(shuffled.face(lane).key) }
    for lane in 0..8 { @indexes[4 * at + lane] = indexes[lane] }
    for lane in 1..4 {
      @slots[indexes[lane]].add(amount_of(shuffled.face(lane), cells[at].material))
    }

    if at + 1 == cells.size { break }
    for lane in 5..8 {
      @slots[indexes[lane]].add(amount_of(shuffled.face(lane), cells[at + 1].material))
    }
  }

  far_start = 4 * cells.size
  for at, side in far {
    index = slot_index(side.face.key)
    @indexes[far_start + at] = index
    @slots[index].add(amount_of(side.face, side.material))
  }

  var count = 0
  for at in 0..cells.size {
    for lane in 1..4 {
      @kept[count] = u16(4 * at + lane)
      count += Int(@slots[@indexes[4 * at + lane]].is_of_interest())
    }
  }

  for at in @kept[..count] { left.push(side_of(cells[at / 4], at % 4)) }

  count = 0
  for at in 0..far.size {
    @kept[count] = u16(at)
    count += Int(@slots[@indexes[far_start + at]].is_of_interest())
  }

  for at in @kept[..count] { left.push(far[at]) }
  for index in @indexes[..far_start + far.size] { @slots[index] = Slot {} }
}

inline fn side_of(cell: Cell, lane: Int) -> Side {
  Side { face: pair_at([cell], 0).faces().face(lane), material: cell.material }
}

fn sift_and_sort(cells: Gathered<Cell>, far: Gathered<Side>) -> List<Side> {
  var sieve = Sieve {}, left = List<Side>(), start: Size = 0
  width = cells.starts.size - 1
  faces_before = List.filled_by(width + 1, k => 3 * Int(cells.starts[k]) + Int(far.starts[k]))
  while start < width {
    var end = start + 1
    while end < min(width, start + slot_count)
        and faces_before[end + 1] - faces_before[start] <= usual_faces {
      end += 1
    }

    some_cells = cells.items[cells.starts[start]..cells.starts[end]]
    some_far = far.items[far.starts[start]..far.starts[end]]
    if 3 * some_cells.size + some_far.size <= max_faces {
      sieve.sift(some_cells, some_far, edit left)
    } else {
      for cell in some_cells {
        for lane in 1..4 { left.push(side_of(cell, lane)) }
      }

      left.extend(some_far)
    }

    start = end
  }

  sorted_by_key(left, width)
}

const max_insertion_sort = 24

inline fn later_corners(side: Side) -> u64 {
  (u64(side.face.key.middle) << 32) | u64(side.face.key.high)
}

// All of the lowest corners are in one bucket, which has `width` corners.
fn sorted_by_key(sides: [Side], width: Size) -> List<Side> {
  mask = u32(width - 1)
  var ends = List.filled(width, 0), total = 0
  for side in sides { ends[side.face.key.low & mask] += 1 }
  for edit end in ends { total += replace(edit end, total) }

  var sorted = List.filled(sides.size, blank_side)
  for side in sides {
    edit end = ends[side.face.key.low & mask]
    sorted[end] = side
    end += 1
  }

  var start = 0
  for end in ends {
    if end - start > max_insertion_sort { sorted[start..end].sort_by(side => later_corners(side)) }
    start = end
  }

  for at in 1..sorted.size {
    side = sorted[at]
    var to = at
    while to > 0
        and (sorted[to - 1].face.key.low == side.face.key.low)
          & (later_corners(sorted[to - 1]) > later_corners(side)) {
      sorted[to] = sorted[to - 1]
      to -= 1
    }

    sorted[to] = side
  }

  sorted
}
