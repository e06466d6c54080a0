// Each rule is proved for one tetrahedron, and then for a mesh by adding a row at a time.
part of rules

spec fn sides_so_far(rows: [Tetrahedron], count: Int, grid: Grid, flips_flat: Bool) -> [Side] {
  opaque

  require 0 <= count <= rows.size

  all_sides(all_oriented(cells_of(rows, count), grid, flips_flat))
}

spec fn row_sides(row: Tetrahedron, owner: Int, grid: Grid, flips_flat: Bool) -> [Side] {
  opaque

  if repeats_a_corner(row) { [] } else { sides_of(oriented(as_cell(row, owner), grid, flips_flat)) }
}

proof fn one_more_row(rows: [Tetrahedron], at: Int, grid: Grid, flips_flat: Bool) {
  require 0 <= at < rows.size
  claim sides_so_far(rows, at + 1, grid, flips_flat)
    == sides_so_far(rows, at, grid, flips_flat) + row_sides(rows[at], at, grid, flips_flat)
}

proof fn a_cell_has_each_of_its_keys_once(cell: Cell, key: FaceKey) {
  require not repeats_a_corner(Tetrahedron { corners: cell.corners, material: 0 })
  claim with_key(sides_of(cell), key).size == Int(is_among(key, cell.corners))

  prove every k in 0..4 {
    (cell.face_opposite(k).key == key)
      == (is_among(key, cell.corners) and not [key.low, key.middle, key.high].has(cell.corners[k]))
  } by {
    cases k
  }
}

proof fn a_face_has_its_cells_owner(cell: Cell, corner: Int) {
  require 0 <= corner < 4
  claim cell.face_opposite(corner).owner() == cell.tag >> 1
}

proof fn a_row_owns_its_sides(row: Tetrahedron, owner: Owner, grid: Grid, flips_flat: Bool) {
  claim every side in row_sides(row, owner, grid, flips_flat) {
    side.face.owner() == owner and side.material() == row.material
  }

  spec cell = oriented(as_cell(row, owner), grid, flips_flat)
  prove cell.tag >> 1 == owner
  prove every k in 0..4 { cell.face_opposite(k).owner() == owner } by {
    a_face_has_its_cells_owner(cell, k)
  }
}

proof fn turning_keeps_the_corners(row: Tetrahedron) {
  claim every corner: Corner { turned(row.corners).has(corner) == row.corners.has(corner) }
  claim repeats_a_corner(Tetrahedron { corners: turned(row.corners), material: 0 })
    == repeats_a_corner(row)
}

proof fn a_row_adds_one_owner(
  row: Tetrahedron,
  owner: Owner,
  grid: Grid,
  flips_flat: Bool,
  key: FaceKey,
) {
  spec sides = with_key(row_sides(row, owner, grid, flips_flat), key)
  claim sides.map(side => Int(side.face.owner())) == if owns(row, key) { [Int(owner)] } else { [] }

  a_row_owns_its_sides(row, owner, grid, flips_flat)
  turning_keeps_the_corners(row)
  if not repeats_a_corner(row) {
    a_cell_has_each_of_its_keys_once(oriented(as_cell(row, owner), grid, flips_flat), key)
  }
}

proof fn owners_so_far(
  rows: [Tetrahedron],
  count: Int,
  grid: Grid,
  flips_flat: Bool,
  key: FaceKey,
) {
  require 0 <= count <= rows.size <= mesh.max_count

  spec sides = with_key(sides_so_far(rows, count, grid, flips_flat), key)
  claim sides.map(side => Int(side.face.owner())) == owners_of(key, rows, count)
  claim every side in sides { rows.get(side.face.owner())?.material == side.material() }

  if count > 0 {
    spec last = count - 1
    owners_so_far(rows, last, grid, flips_flat, key)
    one_more_row(rows, last, grid, flips_flat)
    a_row_adds_one_owner(rows[last], u32(last), grid, flips_flat, key)
    prove sides
      == with_key(sides_so_far(rows, last, grid, flips_flat), key)
        + with_key(row_sides(rows[last], last, grid, flips_flat), key)
  }
}

proof fn turning_keeps_the_volume(corners: [Corner; 4], places: [[Int; 3]]) {
  claim volume_of(turned(corners), places) == volume_of(corners, places)
}

proof fn a_cells_face_points_away(cell: Cell, corner: Int, places: [[Int; 3]]) {
  spec volume = volume_of(cell.corners, places)

  require 0 <= corner < 4, volume != 0, (volume < 0) == (cell.tag % 2 == 1)

  spec triangle = cell.face_opposite(corner).triangle()
  claim volume_of([triangle[0], triangle[1], triangle[2], cell.corners[corner]], places) < 0

  spec four = [cell, cell, cell, cell]
  faces.a_face_made_alone_is_the_same(four, corner)
  faces.faces_point_away_from_their_owner(faces.Quartet.of(four), corner, places)
}

proof fn a_rows_sides_point_away(
  row: Tetrahedron,
  owner: Owner,
  grid: Grid,
  flips_flat: Bool,
  places: [[Int; 3]],
) {
  require has_true_sign(row, grid, places), volume_of(row.corners, places) != 0
  claim every side in row_sides(row, owner, grid, flips_flat) { points_away(side, row, places) }

  turning_keeps_the_volume(row.corners, places)
  turning_keeps_the_corners(row)
  spec cell = oriented(as_cell(row, owner), grid, flips_flat)
  prove every corner in 0..4 { points_away(cell.side_opposite(corner), row, places) } by {
    a_cells_face_points_away(cell, corner, places)
    prove row.corners.has(cell.corners[corner])
  }
}

proof fn sides_so_far_point_away(
  rows: [Tetrahedron],
  count: Int,
  grid: Grid,
  flips_flat: Bool,
  places: [[Int; 3]],
) {
  require 0 <= count <= rows.size <= mesh.max_count,
    every row in rows { has_true_sign(row, grid, places) }
  claim every side in sides_so_far(rows, count, grid, flips_flat) { faces_out(side, rows, places) }

  if count > 0 {
    spec last = count - 1
    sides_so_far_point_away(rows, last, grid, flips_flat, places)
    one_more_row(rows, last, grid, flips_flat)
    a_row_owns_its_sides(rows[last], u32(last), grid, flips_flat)
    if volume_of(rows[last].corners, places) != 0 {
      a_rows_sides_point_away(rows[last], u32(last), grid, flips_flat, places)
    }
  }
}

spec fn row_sign(row: Tetrahedron, grid: Grid) -> Int {
  if repeats_a_corner(row) { 0 } else { grid.sign(turned(row.corners)) }
}

proof fn the_lean_is_a_sum(rows: [Tetrahedron], count: Int, grid: Grid) {
  require 0 <= count <= rows.size
  claim lean_of(cells_of(rows, count), grid) == rows[..count].sum(row => row_sign(row, grid))

  if count > 0 { the_lean_is_a_sum(rows, count - 1, grid) }
}

// How many of `sides` are this one, but for their owners' numbers.
spec fn copies(sides: [Side], wanted: Side) -> Int {
  sides.count(side => unnumbered(side) == wanted)
}

proof fn a_number_changes_nothing_else(
  row: Tetrahedron,
  owner: Size,
  grid: Grid,
  flips_flat: Bool,
  wanted: Side,
) {
  claim copies(row_sides(row, owner, grid, flips_flat), wanted)
    == copies(row_sides(row, 0, grid, flips_flat), wanted)

  spec (one, other) =
    (oriented(as_cell(row, owner), grid, flips_flat), oriented(as_cell(row, 0), grid, flips_flat))
  prove (one.tag & 1) == (other.tag & 1)
  prove every k in 0..4 {
    unnumbered(one.side_opposite(k)) == unnumbered(other.side_opposite(k))
  }
}

proof fn copies_are_a_sum(
  rows: [Tetrahedron],
  count: Size,
  grid: Grid,
  flips_flat: Bool,
  wanted: Side,
) {
  require count <= rows.size
  claim copies(sides_so_far(rows, count, grid, flips_flat), wanted)
    == rows[..count].sum(row => copies(row_sides(row, 0, grid, flips_flat), wanted))

  if count > 0 {
    copies_are_a_sum(rows, count - 1, grid, flips_flat, wanted)
    one_more_row(rows, count - 1, grid, flips_flat)
    a_number_changes_nothing_else(rows[count - 1], count - 1, grid, flips_flat, wanted)
  }
}

proof fn copies_have_one_key(sides: [Side], key: FaceKey, wanted: Side) {
  claim copies(with_key(sides, key), wanted)
    == if wanted.face.key == key { copies(sides, wanted) } else { 0 }
}

proof fn sides_are_only_reordered(
  rows: [Tetrahedron],
  reordered: [Tetrahedron],
  grid: Grid,
  key: FaceKey,
) {
  require is_permutation(rows, reordered), rows.size <= mesh.max_count

  spec (one, other) = (mesh_sides(rows, grid), mesh_sides(reordered, grid))
  claim every wanted: Side {
    copies(with_key(one, key), wanted) == copies(with_key(other, key), wanted)
  } by {
    the_lean_is_a_sum(rows, rows.size, grid)
    spec flips_flat = is_mostly_left(rows, grid)

    // The majority is a sum over the rows too, so flat tetrahedra point the same way in both.
    prove flips_flat == is_mostly_left(reordered, grid)
    copies_are_a_sum(rows, rows.size, grid, flips_flat, wanted)
    copies_are_a_sum(reordered, reordered.size, grid, flips_flat, wanted)
    copies_have_one_key(one, key, wanted)
  }
}

proof fn alike_sides_suit_alike_entries(
  sides: [Side],
  others: [Side],
  one: Entries,
  other: Entries,
) {
  require every wanted: Side { copies(sides, wanted) == copies(others, wanted) }
  require one.suit(sides), other.suit(others)
  claim are_alike(one, other)

  spec (first, second) = (sides.map(side => unnumbered(side)), others.map(side => unnumbered(side)))
  prove every wanted: Side { first.count_of(wanted) == second.count_of(wanted) } by {
    prove first.count_of(wanted) == copies(sides, wanted)
  }

  faces.orders_of_a_few(first, second)
}
