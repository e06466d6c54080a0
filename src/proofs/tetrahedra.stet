// Why the store ends up with each tetrahedron that has four different corners, under its number.
part of tetrahedra

spec fn lowest_position(corners: [Corner; 4]) -> u32 {
  claim result < 4

  [a, b, c, d] = corners
  lowest = min(min(a, b), min(c, d))
  if a == lowest { 0 } else if b == lowest { 1 } else if c == lowest { 2 } else { 3 }
}

spec fn item_of(row: Tetrahedron, owner: Int) -> Item {
  opaque

  Cell { corners, material_bits, tag } = as_cell(row, owner)
  [low, b, c, d] = corners
  Item { low, numbers: [b, c, d], material_bits, tag, turn: lowest_position(row.corners) }
}

// The items for the first `count` rows.
spec fn stored(rows: [Tetrahedron], count: Int) -> [Item] {
  require 0 <= count <= rows.size
  decreases count

  if count == 0 { return [] }
  (earlier, row) = (stored(rows, count - 1), rows[count - 1])
  if repeats_a_corner(row) { earlier } else { earlier + [item_of(row, count - 1)] }
}

spec fn is_turned(listed: [Corner; 4], corners: [Corner; 4], note: u32, owner: Int) -> Bool {
  opaque

  corners == turned(listed)
    and (note & ((1 << store.tag_bits) - 1)) == 2 * owner
    and (note >> store.tag_bits) == lowest_position(listed)
}

spec fn has_rows(columns: Columns, rows: [Tetrahedron]) -> Bool {
  columns.are_even()
    and columns.lows.size == rows.size
    and columns.notes.size == rows.size
    and every at, row in rows { columns.item(at) == item_of(row, at) }
}

proof fn the_survivors_are_stored(
  columns: Columns,
  rows: [Tetrahedron],
  positions: [Int],
  count: Int,
) {
  require has_rows(columns, rows), 0 <= count <= rows.size
  require every at, row in rows { positions.has(at) == repeats_a_corner(row) }
  claim store.survivors(positions, count).map(at => columns.item(at)) == stored(rows, count)

  if count > 0 {
    the_survivors_are_stored(columns, rows, positions, count - 1)
  }
}

proof fn a_part_is_numbered_on(rows: [Tetrahedron], more: [Tetrahedron], count: Int) {
  require 0 <= count <= more.size, rows.size + more.size <= mesh.max_count
  claim stored(rows + more, rows.size + count)
    == stored(rows, rows.size) + store.tagged_from(stored(more, count), u32(2 * rows.size))

  if count == 0 {} else { a_part_is_numbered_on(rows, more, count - 1) }
}

proof fn stored_items_are_the_cells(rows: [Tetrahedron], count: Int) {
  require 0 <= count <= rows.size
  claim stored(rows, count).map(item => cell_of(item)) == cells_of(rows, count)

  if count > 0 { stored_items_are_the_cells(rows, count - 1) }
}

proof fn a_cell_is_in_its_items_bucket(items: [Item], buckets: Buckets, bucket: Int) {
  claim store.in_bucket(items, buckets.shift, bucket).map(item => cell_of(item))
    == in_bucket(items.map(item => cell_of(item)), buckets, bucket)
}

pub proof fn cells_are_sound(tetrahedra: Tetrahedra) {
  spec buckets = tetrahedra.buckets()
  claim every cell in tetrahedra.cells() {
    cell.is_sound() and (cell.corners[0] >> buckets.shift) < buckets.count
  }
}
