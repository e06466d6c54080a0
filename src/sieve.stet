// Takes out the faces that are inside one material, with no branches and no search.
//
// Each face is hashed to a slot. It adds its two higher corners and its material to that slot, or
// subtracts them if it's flipped, and adds 1 to a count. A slot that ends with three zeros and a
// count of 2 has had one face's two sides, of one material, and nothing else:
// - Two faces that both add or both subtract can't cancel, since a corner is from 1 to 2^31 - 1.
// - Their lowest corners are equal too, since the slot and the other two corners decide that one.
// All the faces in the other slots are kept, so a key's faces always stay or go together.
import masks
import cpu/simd512
import ./faces { Cell, Face, FaceKey, Quartet, Side }

const slot_bits = 12
pub const slot_count = 1 << slot_bits
const slot_bytes = 16

// With about this many faces at a time, two keys seldom share a slot.
pub const usual_faces = 256

// With more lanes than this, too few would be taken out to be worth the time.
const max_lanes = 2048

// A tetrahedron takes four lanes, of which the first has its far face and is passed over. The far
// faces that were sent here take the lanes after those.
pub type Sieve {
  slots: [u8; slot_count * slot_bytes + slot_bytes] = [0; slot_count * slot_bytes + slot_bytes],
  offsets: [u16; max_lanes] = [0; max_lanes],  // where each lane's slot is
  amounts: [u32; 4 * max_lanes] = [0; 4 * max_lanes],
  remains: [u64; max_lanes + 64] = [0; max_lanes + 64],  // 0 for a lane that's taken out
}

pub fn Sieve.new() -> Sieve { Sieve {} }

// Sifts the near faces of the first `cell_count` cells, and the first `far_count` far faces, and
// adds those that are kept to `kept`. Their lowest corners have to be less than `slot_count` apart.
pub simd fn Sieve.sift(
  edit self,
  cells: [Cell],
  cell_count: Size,
  far: [Side],
  far_count: Size,
  edit kept: List<Side>,
) {
  require cell_count <= cells.size, far_count <= far.size

  simd512.enable()
  far_start = 4 * cell_count
  end = far_start + far_count
  if end + 16 > max_lanes {
    return keep_all(cells[..cell_count], far[..far_count], edit kept)
  }

  faces.in_rows<Cell, 4>(cells, cell_count, (start, four) => {
    var materials = [u32(0); 16]
    for at in 0..4 {
      for k in 0..4 { materials[4 * at + k] = four[at].material_bits }
    }

    row = Quartet.of(four).faces()
    for k in 0..16 { @load_lane(4 * start + k, row.face(k), materials[k]) }
  })

  // Going on to a multiple of 16 is quicker than doing the last few singly.
  for at, side in far.first_items(far_count.round_up(16)) {
    @load_lane(far_start + at, side.face, side.material_bits)
  }

  for cell in 0..cell_count {
    for k in 1..4 { @add(4 * cell + k) }
  }

  for lane in far_start..end { @add(lane) }

  for cell in 0..cell_count {
    @remains[4 * cell] = 0
    for k in 1..4 { @check(4 * cell + k) }
  }

  for lane in far_start..end { @check(lane) }

  for start in 0..end by 64 {
    var lanes = masks.bitmask_x64(k => @remains[start + k] != 0)
    if end - start < 64 { lanes &= (u64(1) << (end - start)) - 1 }
    while lanes != 0 {
      lane = start + masks.first_set_bit(lanes)
      lanes = masks.clear_first_set_bit(lanes)
      @clear(lane)
      kept.push(
        if lane < far_start { side_of(cells[lane / 4], lane % 4) } else { far[lane - far_start] }
      )
    }
  }
}

// Works out a face's slot, and what it adds there.
inline fn Sieve.load_lane(edit self, lane: Size, face: Face, material_bits: u32) {
  require lane < max_lanes

  FaceKey { low, middle, high } = face.key
  mixed = middle *% 0x9e37_79b1 +% high *% 0x85eb_ca6b
  @offsets[lane] = u16((((mixed >> (32 - slot_bits)) +% low) % slot_count) * slot_bytes)
  is_flipped = face.is_flipped()
  @amounts[4 * lane] = if is_flipped { 0 -% middle } else { middle }
  @amounts[4 * lane + 1] = if is_flipped { 0 -% high } else { high }
  @amounts[4 * lane + 2] = 1
  @amounts[4 * lane + 3] = if is_flipped { 0 -% material_bits } else { material_bits }
}

inline fn Sieve.add(edit self, lane: Size) {
  require lane < max_lanes

  at = Int(@offsets[lane])
  var sums = [u32(0); 4]
  for k in 0..4 {
    sums[k] = @slots.load_le32(at + 4 * k) +% @amounts[4 * lane + k]
  }

  for k in 0..4 { @slots.store_le32(at + 4 * k, sums[k]) }
}

// Dropping the count's 2 bit empties a slot whose faces go, ready for the next call. It can't empty
// any other, so the answer is the same for each face that looks.
inline fn Sieve.check(edit self, lane: Size) {
  require lane < max_lanes

  at = Int(@offsets[lane])
  rest = @slots.load_le64(at + 8) & ~u64(2)
  @slots.store_le64(at + 8, rest)
  @remains[lane] = rest | @slots.load_le64(at)
}

inline fn Sieve.clear(edit self, lane: Size) {
  at = Int(@offsets[lane])
  @slots.store_le64(at, 0)
  @slots.store_le64(at + 8, 0)
}

inline fn side_of(cell: Cell, opposite: Int) -> Side {
  Side { face: cell.face_opposite(opposite), material_bits: cell.material_bits }
}

fn keep_all(cells: [Cell], far: [Side], edit kept: List<Side>) {
  for cell in cells {
    for opposite in 1..4 { kept.push(side_of(cell, opposite)) }
  }

  kept.extend(far)
}
