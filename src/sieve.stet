// Takes out the faces that are inside one material, with no branches and no search.
//
// Each face is hashed to a slot. It adds its two higher corners and its material to that slot, or
// subtracts them if it's flipped, and adds 1 to a count. A slot that ends with three zeros and a
// count of 2 has had one face's two sides, of one material, and nothing else:
// - Two faces that both add or both subtract can't cancel, since a corner is from 1 to 2^31 - 1.
// - Their lowest corners are equal too, since the slot and the other two corners decide that one.
// All the faces in the other slots are kept, so a key's faces always stay or go together.
part proofs/sieve

import masks
import cpu/simd512
import ./faces { Cell, Face, FaceKey, Quartet, Side, with_key }
import ./mesh

const slot_bits = 12
pub const slot_count = 1 << slot_bits
const slot_bytes = 16

// With about this many faces at a time, two keys seldom share a slot.
pub const usual_faces = 256

// With more lanes than this, too few would be taken out to be worth the time.
const max_lanes = 2048

type Slots = [u8; slot_count * slot_bytes + slot_bytes]
type Offsets = [u16; max_lanes]
type Amounts = [u32; 4 * max_lanes]
type Remains = [u64; max_lanes + 64]

// A tetrahedron takes four lanes, of which the first has its far face and is passed over. The far
// faces that were sent here take the lanes after those.
pub type Sieve {
  slots: Slots = [0; slot_count * slot_bytes + slot_bytes],
  offsets: Offsets = [0; max_lanes],  // where each lane's slot is
  amounts: Amounts = [0; 4 * max_lanes],
  remains: Remains = [0; max_lanes + 64],  // 0 for a lane that's taken out
}

pub fn Sieve.new() -> Sieve {
  claim result.is_empty()

  Sieve {}
}

pub spec fn Sieve.is_empty(self) -> Bool { has_added(@slots, []) }

pub spec fn near_faces(cells: [Cell]) -> [Side] {
  cells.flat_map(cell => [cell.side_opposite(1), cell.side_opposite(2), cell.side_opposite(3)])
}

// Whether each face's lowest corner is from `first` up to `end`, and its next is a higher one.
pub spec fn are_in_range(sides: [Side], first: Int, end: Int) -> Bool {
  every side in sides {
    first <= side.face.key.low < end and side.face.key.low < side.face.key.middle <= mesh.max_count
  }
}

// A key still has all of its faces, unless it's inside one material and has none.
pub spec fn may_leave(left: [Side], sides: [Side]) -> Bool {
  left == sides or (left.size == 0 and faces.is_inside_one_material(sides))
}

pub spec fn is_sifted(left: [Side], sides: [Side]) -> Bool {
  every key: FaceKey { may_leave(with_key(left, key), with_key(sides, key)) }
}

// Sifts the near faces of the first `cell_count` cells, and the first `far_count` far faces, and
// adds those that are kept to `kept`. Their lowest corners have to be less than `slot_count` apart.
pub simd fn Sieve.sift(
  edit self,
  cells: [Cell],
  cell_count: Size,
  far: [Side],
  far_count: Size,
  edit kept: List<Side>,
) {
  require cell_count <= cells.size, far_count <= far.size
  proved require @is_empty()
  claim @is_empty()
  claim (old kept).is_prefix_of(kept)

  spec sides = near_faces(cells[..cell_count]) + far[..far_count]
  claim every first: Int {
    if are_in_range(sides, first, first + slot_count) { is_sifted(kept[(old kept).size..], sides) }
  }

  simd512.enable()
  end = 4 * cell_count + far_count
  if end + 16 > max_lanes {
    return keep_all(cells[..cell_count], far[..far_count], edit kept)
  }

  proof lanes_have_the_faces(cells, cell_count, far, far_count)
  lanes = Lanes { cell_count, end, sides: proof_only(sides) }
  @load_all(lanes, cells, far)
  @add_all(lanes)
  @check_all(lanes)
  @take_remains(lanes, cells, far, edit kept)
  prove every first: Int {
    if are_in_range(sides, first, first + slot_count) {
      is_sifted(staying(sides, sides.size), sides)
    }
  } by {
    only_inner_faces_go(sides, first)
  }
}

// The lanes that are in use, and their faces.
type Lanes { cell_count: Size, end: Size, sides: ProofOnly<List<Side>> }
  claim 4 * @cell_count <= @end <= max_lanes - 16
  claim @sides.size == @end - @cell_count

inline fn Lanes.far_start(self) -> Int { 4 * @cell_count }

inline fn Sieve.load_all(edit self, lanes: Lanes, cells: [Cell], far: [Side]) {
  proved require lanes.are_from(cells, far)
  claim lanes.are_loaded(@offsets, @amounts)

  spec var loaded = 0
  faces.in_rows<Cell, 4>(cells, lanes.cell_count, (start, four) => {
    invariant every lane in 0..min(4 * loaded, lanes.far_start()) {
      is_loaded(@offsets, @amounts, lane, cells[lane / 4].side_opposite(lane % 4))
    }

    prove loaded == start
    @load_four(start, four)
    spec loaded += 4
  })

  // Going on to a multiple of 16 is quicker than doing the last few singly.
  far_start = lanes.far_start()
  for at, side in far.first_items((lanes.end - far_start).round_up(16)) {
    invariant every lane in 0..far_start + at {
      is_loaded(@offsets, @amounts, lane, side_in(lane, far_start, cells, far))
    }

    @load_lane(far_start + at, side.face, side.material_bits)
  }
}

inline fn Sieve.load_four(edit self, start: Size, four: [Cell]) {
  proved require 4 * start + 16 <= max_lanes
  claim every lane in 4 * start..4 * start + 16 {
    is_loaded(@offsets, @amounts, lane, four[lane / 4 - start].side_opposite(lane % 4))
  }

  claim @has_the_lanes_of(old self, 4 * start)

  var materials = [u32(0); 16]
  for at in 0..4 {
    for k in 0..4 { materials[4 * at + k] = four[at].material_bits }
  }

  row = Quartet.of(four).faces()

  for k in 0..16 {
    invariant every lane in 4 * start..4 * start + k {
      is_loaded(@offsets, @amounts, lane, four[lane / 4 - start].side_opposite(lane % 4))
    }

    @load_lane(4 * start + k, row.face(k), materials[k])
  }
}

inline fn Sieve.add_all(edit self, lanes: Lanes) {
  proved require @is_empty(), lanes.are_loaded(@offsets, @amounts)
  claim has_added(@slots, lanes.sides)

  for cell in 0..lanes.cell_count {
    invariant has_added(@slots, lanes.sides[..3 * cell])

    for k in 1..4 { @add(lanes, 4 * cell + k) }
  }

  for lane in lanes.far_start()..lanes.end { @add(lanes, lane) }
}

inline fn Sieve.check_all(edit self, lanes: Lanes) {
  proved require has_added(@slots, lanes.sides), lanes.are_loaded(@offsets, @amounts)
  claim has_checked(@slots, lanes.sides, lanes.sides.size), lanes.are_marked(@remains, lanes.end)

  for cell in 0..lanes.cell_count {
    invariant has_checked(@slots, lanes.sides, 3 * cell), lanes.are_marked(@remains, 4 * cell)

    @remains[4 * cell] = 0
    for k in 1..4 { @check(lanes, 4 * cell + k) }
  }

  for lane in lanes.far_start()..lanes.end { @check(lanes, lane) }
}

inline fn Sieve.take_remains(
  edit self,
  lanes: Lanes,
  cells: [Cell],
  far: [Side],
  edit kept: List<Side>,
) {
  spec sides = lanes.sides
  proved require lanes.are_from(cells, far), lanes.are_loaded(@offsets, @amounts)
  proved require has_checked(@slots, sides, sides.size), lanes.are_marked(@remains, lanes.end)
  claim @is_empty(), kept == old kept + staying(sides, sides.size)

  spec var next = 0
  for start in 0..lanes.end by 64 {
    invariant 0 <= next <= min(start, lanes.end),
      every lane in next..min(start, lanes.end) { @remains[lane] == 0 }
    invariant kept == old kept + staying(sides, lanes.faces_before(next))
    invariant has_cleared(@slots, sides, staying(sides, lanes.faces_before(next)))

    var marked = masks.bitmask_x64(k => @remains[start + k] != 0)
    if lanes.end - start < 64 { marked &= (u64(1) << (lanes.end - start)) - 1 }
    while marked != 0 {
      invariant 0 <= next <= min(start + 64, lanes.end),
        every lane in next..start { @remains[lane] == 0 }
      invariant every k in 0..64 {
        has_bit(marked, k) == (next <= start + k < lanes.end and @remains[start + k] != 0)
      }

      invariant kept == old kept + staying(sides, lanes.faces_before(next))
      invariant has_cleared(@slots, sides, staying(sides, lanes.faces_before(next)))

      lane = start + masks.first_set_bit(marked)
      marked = masks.clear_first_set_bit(marked)
      proof unmarked_lanes_add_nothing(lanes, @remains, next, lane)
      @clear(lanes, lane)
      kept.push(side_in(lane, lanes.far_start(), cells, far))
      spec next = lane + 1
    }
  }

  proof unmarked_lanes_add_nothing(lanes, @remains, next, lanes.end)
  proof ends_empty(@slots, sides)
}

inline fn slot_of(key: FaceKey) -> u32 {
  mixed = key.middle *% 0x9e37_79b1 +% key.high *% 0x85eb_ca6b
  ((mixed >> (32 - slot_bits)) +% key.low) % slot_count
}

// Works out a face's slot, and what it adds there.
inline fn Sieve.load_lane(edit self, lane: Size, face: Face, material_bits: u32) {
  require lane < max_lanes
  claim is_loaded(@offsets, @amounts, lane, Side { face, material_bits })
  claim @has_the_lanes_of(old self, lane)

  FaceKey { middle, high, .. } = face.key
  @offsets[lane] = u16(slot_of(face.key) * slot_bytes)
  is_flipped = face.is_flipped()
  @amounts[4 * lane] = if is_flipped { 0 -% middle } else { middle }
  @amounts[4 * lane + 1] = if is_flipped { 0 -% high } else { high }
  @amounts[4 * lane + 2] = 1
  @amounts[4 * lane + 3] = if is_flipped { 0 -% material_bits } else { material_bits }
}

inline fn Sieve.add(edit self, lanes: Lanes, lane: Size) {
  require lane < max_lanes
  proved require lanes.is_used(lane), lanes.are_loaded(@offsets, @amounts)
  proved require has_added(@slots, lanes.sides[..lanes.faces_before(lane)])
  claim has_added(@slots, lanes.sides[..lanes.faces_before(lane) + 1])

  add_to_slot(edit @slots, @offsets[lane], @amounts, lane)
}

inline fn add_to_slot(edit slots: Slots, offset: u16, amounts: Amounts, lane: Size) {
  require lane < max_lanes
  proved require offset % slot_bytes == 0
  claim is_set(
    slots,
    old slots,
    offset / slot_bytes,
    sums_in(old slots, offset / slot_bytes).plus(amount_in(amounts, lane)),
  )

  at = Int(offset)
  var sums = [u32(0); 4]
  for k in 0..4 {
    sums[k] = slots.load_le32(at + 4 * k) +% amounts[4 * lane + k]
  }

  for k in 0..4 { slots.store_le32(at + 4 * k, sums[k]) }
}

inline fn Sieve.check(edit self, lanes: Lanes, lane: Size) {
  require lane < max_lanes
  proved require lanes.is_used(lane), lanes.are_loaded(@offsets, @amounts)
  proved require has_checked(@slots, lanes.sides, lanes.faces_before(lane)),
    lanes.are_marked(@remains, lane)
  claim has_checked(@slots, lanes.sides, lanes.faces_before(lane) + 1),
    lanes.are_marked(@remains, lane + 1)

  @remains[lane] = drop_pair(edit @slots, @offsets[lane])
}

// Dropping the count's 2 bit empties a slot whose faces go, ready for the next call. It can't empty
// any other, so the answer is the same for each face that looks.
inline fn drop_pair(edit slots: Slots, offset: u16) -> u64 {
  proved require offset % slot_bytes == 0

  spec left = sums_in(old slots, offset / slot_bytes).without_pair()
  claim is_set(slots, old slots, offset / slot_bytes, left), (result == 0) == (left == Sums {})

  at = Int(offset)
  rest = slots.load_le64(at + 8) & ~u64(2)
  slots.store_le64(at + 8, rest)
  rest | slots.load_le64(at)
}

inline fn Sieve.clear(edit self, lanes: Lanes, lane: Size) {
  proved require lanes.is_used(lane), lanes.are_loaded(@offsets, @amounts)
  proved require stays(lanes.sides[lanes.faces_before(lane)], lanes.sides)
  proved require has_cleared(@slots, lanes.sides, staying(lanes.sides, lanes.faces_before(lane)))
  claim has_cleared(@slots, lanes.sides, staying(lanes.sides, lanes.faces_before(lane) + 1))

  empty_slot(edit @slots, @offsets[lane])
}

inline fn empty_slot(edit slots: Slots, offset: u16) {
  proved require offset % slot_bytes == 0
  claim is_set(slots, old slots, offset / slot_bytes, Sums {})

  slots.store_le64(offset, 0)
  slots.store_le64(Int(offset) + 8, 0)
}

inline fn side_in(lane: Size, far_start: Int, cells: [Cell], far: [Side]) -> Side {
  if lane < far_start { cells[lane / 4].side_opposite(lane % 4) } else { far[lane - far_start] }
}

fn keep_all(cells: [Cell], far: [Side], edit kept: List<Side>) {
  claim kept == old kept + near_faces(cells) + far

  for cell in cells {
    for opposite in 1..4 { kept.push(cell.side_opposite(opposite)) }
  }

  kept.extend(far)
}
