// What the sieve holds at each stage, and why only the faces that are inside one material go.
part of sieve

// A slot's four words.
spec data Sums { middle: u32 = 0, high: u32 = 0, count: u32 = 0, material: u32 = 0 }

spec fn Sums.plus(self, more: Sums) -> Sums {
  Sums {
    middle: @middle +% more.middle,
    high: @high +% more.high,
    count: @count +% more.count,
    material: @material +% more.material,
  }
}

spec fn Sums.without_pair(self) -> Sums { Sums { ..self, count: @count & ~u32(2) } }

spec fn amount_of(side: Side) -> Sums {
  (middle, high, material) = (side.face.key.middle, side.face.key.high, side.material_bits)
  if not side.face.is_flipped() { return Sums { middle, high, count: 1, material } }
  Sums { middle: 0 -% middle, high: 0 -% high, count: 1, material: 0 -% material }
}

spec fn total(sides: [Side]) -> Sums {
  claim if sides.size <= max_lanes { result.count == sides.size }

  last = sides.last() else return Sums {}
  total(sides[..sides.size - 1]).plus(amount_of(last))
}

spec fn in_slot(sides: [Side], slot: Int) -> [Side] {
  sides.filter(side => slot_of(side.face.key) == slot)
}

spec fn left_in(sides: [Side], slot: Int) -> Sums { total(in_slot(sides, slot)).without_pair() }

spec fn stays(side: Side, sides: [Side]) -> Bool {
  left_in(sides, slot_of(side.face.key)) != Sums {}
}

// Those of the first `count` faces that are kept.
spec fn staying(sides: [Side], count: Int) -> [Side] {
  require 0 <= count <= sides.size

  sides[..count].filter(side => stays(side, sides))
}

proof fn only_a_pair_cancels(sides: [Side]) {
  require 0 < sides.size <= max_lanes, total(sides).without_pair() == Sums {}
  require every side in sides { 0 < side.face.key.middle <= mesh.max_count }
  claim faces.is_inside_one_material(sides)
  claim sides[0].face.key.middle == sides[1].face.key.middle
  claim sides[0].face.key.high == sides[1].face.key.high
}

proof fn the_slot_decides_the_lowest_corner(one: FaceKey, other: FaceKey) {
  require one.middle == other.middle, one.high == other.high, slot_of(one) == slot_of(other)
  require -slot_count < Int(one.low) - other.low < slot_count
  claim one == other
}

proof fn a_key_stays_or_goes_whole(sides: [Side], count: Int, key: FaceKey) {
  require 0 <= count <= sides.size
  claim with_key(staying(sides, count), key)
    == if left_in(sides, slot_of(key)) == Sums {} { [] } else { with_key(sides[..count], key) }

  if count > 0 { a_key_stays_or_goes_whole(sides, count - 1, key) }
}

proof fn a_key_has_one_slot(sides: [Side], key: FaceKey) {
  claim with_key(sides, key) == with_key(in_slot(sides, slot_of(key)), key)
}

proof fn a_key_that_goes_is_inner(sides: [Side], first: Int, key: FaceKey) {
  require sides.size <= max_lanes, are_in_range(sides, first, first + slot_count)
  require left_in(sides, slot_of(key)) == Sums {}, with_key(sides, key).size > 0
  claim faces.is_inside_one_material(with_key(sides, key))

  a_key_has_one_slot(sides, key)
  spec pair = in_slot(sides, slot_of(key))
  only_a_pair_cancels(pair)
  the_slot_decides_the_lowest_corner(pair[0].face.key, pair[1].face.key)
  prove with_key(pair, key) == pair
}

proof fn only_inner_faces_go(sides: [Side], first: Int) {
  require sides.size <= max_lanes, are_in_range(sides, first, first + slot_count)
  claim is_sifted(staying(sides, sides.size), sides)

  spec left = staying(sides, sides.size)
  prove every key: FaceKey { may_leave(with_key(left, key), with_key(sides, key)) } by {
    a_key_stays_or_goes_whole(sides, sides.size, key)
    a_key_that_goes_is_inner(sides, first, key)
  }
}

// The lanes.

spec fn Lanes.is_used(self, lane: Int) -> Bool {
  0 <= lane < @end and (lane >= @far_start() or lane % 4 != 0)
}

spec fn Lanes.faces_before(self, lane: Int) -> Int { lane - min((lane + 3) / 4, @cell_count) }

spec fn Lanes.are_from(self, cells: [Cell], far: [Side]) -> Bool {
  @cell_count <= cells.size and @end - @far_start() <= far.size and every lane in 0..@end {
    if @is_used(lane) {
      @sides[@faces_before(lane)] == side_in(lane, @far_start(), cells, far)
    }
  }
}

proof fn near_faces_by_index(cells: [Cell]) {
  claim near_faces(cells).size == 3 * cells.size
  claim every at in 0..3 * cells.size {
    near_faces(cells)[at] == cells[at / 3].side_opposite(at % 3 + 1)
  }

  if cells.size > 0 { near_faces_by_index(cells[..cells.size - 1]) }
}

pub proof fn near_faces_have_the_lowest_corner(cells: [Cell], start: Int, end: Int) {
  require every cell in cells { cell.has_lowest_first() and start <= cell.corners[0] < end }
  claim are_in_range(near_faces(cells), start, end)
}

proof fn lanes_have_the_faces(cells: [Cell], cell_count: Size, far: [Side], far_count: Size) {
  require cell_count <= cells.size,
    far_count <= far.size,
    4 * cell_count + far_count <= max_lanes - 16

  spec sides = near_faces(cells[..cell_count]) + far[..far_count]
  claim sides.size == 3 * cell_count + far_count
  claim Lanes { cell_count, end: 4 * cell_count + far_count, sides: proof_only(sides) }.are_from(
    cells, far,
  )

  near_faces_by_index(cells[..cell_count])
}

spec fn amount_in(amounts: Amounts, lane: Int) -> Sums {
  require 0 <= lane < max_lanes

  at = 4 * lane
  Sums {
    middle: amounts[at],
    high: amounts[at + 1],
    count: amounts[at + 2],
    material: amounts[at + 3],
  }
}

spec fn load_in(offsets: Offsets, amounts: Amounts, lane: Int) -> (Int, Sums) {
  opaque

  require 0 <= lane < max_lanes

  (Int(offsets[lane]), amount_in(amounts, lane))
}

spec fn load_of(side: Side) -> (Int, Sums) {
  opaque

  (slot_bytes * Int(slot_of(side.face.key)), amount_of(side))
}

spec fn is_loaded(offsets: Offsets, amounts: Amounts, lane: Int, side: Side) -> Bool {
  0 <= lane < max_lanes and load_in(offsets, amounts, lane) == load_of(side)
}

spec fn Sieve.has_the_lanes_of(self, other: Sieve, count: Int) -> Bool {
  count <= max_lanes and every lane in 0..count {
    load_in(@offsets, @amounts, lane) == load_in(other.offsets, other.amounts, lane)
  }
}

spec fn Lanes.are_loaded(self, offsets: Offsets, amounts: Amounts) -> Bool {
  every lane in 0..@end {
    if @is_used(lane) {
      is_loaded(offsets, amounts, lane, @sides[@faces_before(lane)])
    }
  }
}

spec fn Lanes.are_marked(self, remains: Remains, count: Int) -> Bool {
  count <= @end and every lane in 0..count {
    (remains[lane] != 0) == (@is_used(lane) and stays(@sides[@faces_before(lane)], @sides))
  }
}

proof fn unmarked_lanes_add_nothing(lanes: Lanes, remains: Remains, from: Int, to: Int) {
  require 0 <= from <= to <= lanes.end, lanes.are_marked(remains, lanes.end)
  require every lane in from..to { remains[lane] == 0 }
  claim staying(lanes.sides, lanes.faces_before(to))
    == staying(lanes.sides, lanes.faces_before(from))

  if from < to { unmarked_lanes_add_nothing(lanes, remains, from, to - 1) }
}

// The slots.

spec fn sums_in(slots: Slots, slot: Int) -> Sums {
  opaque

  require 0 <= slot < slot_count

  at = slot_bytes * slot
  Sums {
    middle: slots.load_le32(at),
    high: slots.load_le32(at + 4),
    count: slots.load_le32(at + 8),
    material: slots.load_le32(at + 12),
  }
}

// Whether one slot now has these sums, and the others are as they were.
spec fn is_set(slots: Slots, before: Slots, changed: Int, sums: Sums) -> Bool {
  every slot in 0..slot_count {
    sums_in(slots, slot) == if slot == changed { sums } else { sums_in(before, slot) }
  }
}

spec fn has_added(slots: Slots, sides: [Side]) -> Bool {
  every slot in 0..slot_count { sums_in(slots, slot) == total(in_slot(sides, slot)) }
}

spec fn has_checked(slots: Slots, sides: [Side], count: Int) -> Bool {
  0 <= count <= sides.size and every slot in 0..slot_count {
    sums_in(slots, slot)
      == if in_slot(sides[..count], slot).size > 0 {
        left_in(sides, slot)
      } else {
        total(in_slot(sides, slot))
      }
  }
}

spec fn has_cleared(slots: Slots, sides: [Side], cleared: [Side]) -> Bool {
  every slot in 0..slot_count {
    sums_in(slots, slot)
      == if in_slot(cleared, slot).size > 0 { Sums {} } else { left_in(sides, slot) }
  }
}

proof fn a_slot_stays_whole(sides: [Side], count: Int, slot: Int) {
  require 0 <= count <= sides.size, left_in(sides, slot) != Sums {}
  claim in_slot(staying(sides, count), slot) == in_slot(sides[..count], slot)

  if count > 0 { a_slot_stays_whole(sides, count - 1, slot) }
}

proof fn ends_empty(slots: Slots, sides: [Side]) {
  require has_cleared(slots, sides, staying(sides, sides.size))
  claim has_added(slots, [])

  prove every slot in 0..slot_count { sums_in(slots, slot) == Sums {} } by {
    a_slot_stays_whole(sides, sides.size, slot)
  }
}
