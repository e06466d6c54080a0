// The faces of a whole mesh, worked out plainly, and what follows for surfaces that have filed
// them.
part proofs/rules

import ./faces { Cell, FaceKey, Side, with_key }
import ./grid { Grid }
import ./mesh { Corner, Owner, Tetrahedron }
import ./surfaces { Entries }
import ./tetrahedra { as_cell, cells_of, repeats_a_corner, turned }

// How many more are right-handed than left-handed.
pub spec fn lean_of(cells: [Cell], grid: Grid) -> Int { cells.sum(cell => grid.sign(cell.corners)) }

pub spec fn oriented(cell: Cell, grid: Grid, flips_flat: Bool) -> Cell {
  sign = grid.sign(cell.corners)
  cell.flipped_if(sign < 0 or (sign == 0 and flips_flat))
}

pub spec fn all_oriented(cells: [Cell], grid: Grid, flips_flat: Bool) -> [Cell] {
  cells.map(cell => oriented(cell, grid, flips_flat))
}

pub spec fn is_mostly_left(rows: [Tetrahedron], grid: Grid) -> Bool {
  lean_of(cells_of(rows, rows.size), grid) < 0
}

pub spec fn mesh_cells(rows: [Tetrahedron], grid: Grid) -> [Cell] {
  all_oriented(cells_of(rows, rows.size), grid, is_mostly_left(rows, grid))
}

pub spec fn sides_of(cell: Cell) -> [Side] {
  [cell.side_opposite(0), cell.side_opposite(1), cell.side_opposite(2), cell.side_opposite(3)]
}

pub spec fn all_sides(cells: [Cell]) -> [Side] { cells.flat_map(cell => sides_of(cell)) }

pub spec fn mesh_sides(rows: [Tetrahedron], grid: Grid) -> [Side] {
  all_sides(mesh_cells(rows, grid))
}

pub spec fn owns(row: Tetrahedron, key: FaceKey) -> Bool {
  not repeats_a_corner(row) and is_among(key, row.corners)
}

spec fn is_among(key: FaceKey, corners: [Corner; 4]) -> Bool {
  key.low < key.middle < key.high
    and corners.has(key.low)
    and corners.has(key.middle)
    and corners.has(key.high)
}

// Rules 1, 3 and 4: a face has a side for each tetrahedron that owns it, with that one's material.
pub proof fn a_face_has_a_side_for_each_owner(rows: [Tetrahedron], grid: Grid, key: FaceKey) {
  require rows.size <= mesh.max_count

  spec sides = with_key(mesh_sides(rows, grid), key)
  claim sides.map(side => Int(side.face.owner())) == owners_of(key, rows, rows.size)
  claim every side in sides { rows.get(side.face.owner())?.material == side.material() }

  owners_so_far(rows, rows.size, grid, is_mostly_left(rows, grid), key)
}

// Which of the first `count` rows own a face.
pub spec fn owners_of(key: FaceKey, rows: [Tetrahedron], count: Int) -> [Int] {
  range_list(0, count).filter(at => rows.get(at) is some(row) and owns(row, key))
}

pub spec fn volume_of(corners: [Corner; 4], places: [[Int; 3]]) -> Int {
  opaque

  [a, b, c, d] = corners
  if max(max(a, b), max(c, d)) >= places.size { return 0 }
  faces.volume(places[a], places[b], places[c], places[d])
}

pub spec fn points_away(side: Side, row: Tetrahedron, places: [[Int; 3]]) -> Bool {
  [a, b, c] = side.face.triangle()
  any apex in row.corners { volume_of([a, b, c, apex], places) < 0 }
}

// Whether the sign that's found for a tetrahedron is that of its volume.
pub spec fn has_true_sign(row: Tetrahedron, grid: Grid, places: [[Int; 3]]) -> Bool {
  (volume, sign) = (volume_of(turned(row.corners), places), grid.sign(turned(row.corners)))
  (volume < 0) == (sign < 0) and (volume > 0) == (sign > 0)
}

// Rule 2: each side points away from its owner, in whatever order that lists its corners.
pub proof fn each_side_points_away(rows: [Tetrahedron], grid: Grid, places: [[Int; 3]]) {
  require rows.size <= mesh.max_count, every row in rows { has_true_sign(row, grid, places) }
  claim every side in mesh_sides(rows, grid) { faces_out(side, rows, places) }

  sides_so_far_point_away(rows, rows.size, grid, is_mostly_left(rows, grid), places)
}

pub spec fn faces_out(side: Side, rows: [Tetrahedron], places: [[Int; 3]]) -> Bool {
  opaque

  rows.get(side.face.owner()) is some(row)
    and (volume_of(row.corners, places) == 0 or points_away(side, row, places))
}

// A side's corners, direction and material, without its owner's number.
pub spec fn unnumbered(side: Side) -> Side {
  Side { ..side, face: faces.Face { ..side.face, tag: side.face.tag & 1 } }
}

// Rule 5: reordering the tetrahedra changes only the owners' numbers.
pub proof fn order_changes_no_surface(
  rows: [Tetrahedron],
  reordered: [Tetrahedron],
  grid: Grid,
  key: FaceKey,
  one: Entries,
  other: Entries,
) {
  require is_permutation(rows, reordered), rows.size <= mesh.max_count
  require one.suit(with_key(mesh_sides(rows, grid), key))
  require other.suit(with_key(mesh_sides(reordered, grid), key))
  claim are_alike(one, other)

  sides_are_only_reordered(rows, reordered, grid, key)
  alike_sides_suit_alike_entries(
    with_key(mesh_sides(rows, grid), key),
    with_key(mesh_sides(reordered, grid), key),
    one,
    other,
  )
}

pub spec fn are_alike(one: Entries, other: Entries) -> Bool {
  one.outer.map(side => unnumbered(side)) == other.outer.map(side => unnumbered(side))
    and one.boundaries.map(pair => [unnumbered(pair.lower), unnumbered(pair.higher)])
      == other.boundaries.map(pair => [unnumbered(pair.lower), unnumbered(pair.higher)])
    and one.bad_faces.map(bad => bad.fault) == other.bad_faces.map(bad => bad.fault)
}
