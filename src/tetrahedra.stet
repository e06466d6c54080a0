// A mesh's tetrahedra, packed and filed by their lowest corners.
part proofs/tetrahedra

import ./faces { Cell }
import ./mesh { Corner, Material, Owner, Tetrahedron }
import ./store { Batch, Buckets, Columns, Gathered, Item, Store }

// Tetrahedra as the file lists them, with a list for each column.
pub data Listing { corners: [List<Corner>; 4] = [[], [], [], []], materials: List<Material> = [] }

pub fn Listing.size(self) -> Size { @materials.size }

pub fn Listing.reserve(edit self, more: Size) {
  for edit column in @corners { column.reserve(more) }
  @materials.reserve(more)
}

pub spec fn Listing.is_even(self) -> Bool {
  every column in @corners { column.size == @materials.size }
}

pub spec fn Listing.rows(self) -> [Tetrahedron] {
  range_list(0, @materials.size).map(at => @row(at))
}

// This has a value for any index.
pub spec fn Listing.row(self, at: Int) -> Tetrahedron {
  [a, b, c, d] = @corners
  corners = [a.get(at) else 0, b.get(at) else 0, c.get(at) else 0, d.get(at) else 0]
  Tetrahedron { corners, material: @materials.get(at) else 0 }
}

pub fn Listing.push(edit self, tetrahedron: Tetrahedron) {
  for k in 0..4 { @corners[k].push(tetrahedron.corners[k]) }
  @materials.push(tetrahedron.material)
}

fn Listing.split_off(edit self, at: Size) -> Listing {
  claim @rows() + result.rows() == (old self).rows()

  var rest = Listing { materials: @materials.split_off(at) }
  for k in 0..4 { rest.corners[k] = @corners[k].split_off(at) }
  rest
}

// A tetrahedron that's a defect, with its corners as they were listed.
pub data Listed { owner: Owner, corners: [Corner; 4] }

// A tetrahedron's tag is stored as if its part were the whole mesh.
pub const max_part_size = 1 << (store.tag_bits - 1)

// Some tetrahedra that follow each other in the file. They're numbered from 0 until they're added.
pub type Part {
  size: Size,
  highest: Corner,
  batch: Batch?,
  repeated: List<Listed>,
  pub readonly rows: ProofOnly<List<Tetrahedron>>,
}
  claim @size == @rows.size
  claim are_up_to(@rows, @highest)
  claim lists_the_repeats(@repeated, @rows)
  claim stored(@rows, @rows.size) == if @batch is some(batch) { batch.items } else { [] }

pub spec fn rows_of(parts: [Part]) -> [Tetrahedron] { parts.flat_map(part => part.rows) }

pub fn parts_of(take listing: Listing, buckets: Buckets) -> List<Part> {
  claim rows_of(result) == (old listing).rows()

  var parts = List<Part>()
  while listing.size() > max_part_size {
    invariant listing.rows() + rows_of(parts.reversed()) == (old listing).rows()

    parts.push(Part.new(listing.split_off(listing.size() - max_part_size), buckets))
  }

  if listing.size() > 0 { parts.push(Part.new(listing, buckets)) }
  parts.reverse()
  parts
}

fn Part.new(take listing: Listing, buckets: Buckets) -> Part {
  require listing.size() <= max_part_size
  claim result.rows == (old listing).rows()

  size = listing.size()
  spec rows = listing.rows()
  (repeated, highest) = (repeated_in(listing), highest_corner(listing))
  var columns = turn_lowest_first(listing)
  positions = repeated.map(listed => Int(listed.owner))
  proof the_survivors_are_stored(columns, rows, positions, size)
  columns.remove(positions)
  batch = if columns.lows.is_empty() { none } else { Batch.new(columns, buckets) }
  Part { size, highest, batch, repeated, rows: proof_only(rows) }
}

spec fn are_up_to(rows: [Tetrahedron], highest: Int) -> Bool {
  every row in rows {
    every corner in row.corners { corner <= highest }
  }
}

simd fn highest_corner(listing: Listing) -> Corner {
  claim are_up_to(listing.rows(), result)

  [a, b, c, d] = listing.corners
  max(max(highest_of(a), highest_of(b)), max(highest_of(c), highest_of(d)))
}

inline fn highest_of(column: [Corner]) -> Corner {
  claim every corner in column { corner <= result }

  var highest: Corner = 0
  for corner in column { highest = max(highest, corner) }
  highest
}

pub spec fn repeats_a_corner(tetrahedron: Tetrahedron) -> Bool {
  [a, b, c, d] = tetrahedron.corners
  [b, c, d].has(a) or [c, d].has(b) or c == d
}

// Whether `repeated` has each row that repeats a corner and no other, once and in order, with its
// number and its corners.
pub spec fn lists_the_repeats(repeated: [Listed], rows: [Tetrahedron]) -> Bool {
  (every listed in repeated {
    listed.owner < rows.size
      and listed.corners == rows[listed.owner].corners
      and repeats_a_corner(rows[listed.owner])
  })
    and (every at, row in rows {
      if repeats_a_corner(row) {
        any listed in repeated { listed.owner == at }
      }
    })
    and (every at in 1..repeated.size { repeated[at - 1].owner < repeated[at].owner })
}

inline fn has_repeat(a: Corner, b: Corner, c: Corner, d: Corner) -> Bool {
  (a == b) | (a == c) | (a == d) | (b == c) | (b == d) | (c == d)
}

simd fn repeated_in(listing: Listing) -> List<Listed> {
  claim lists_the_repeats(result, listing.rows())

  size = listing.size()
  (a, b) = (listing.corners[0][..size], listing.corners[1][..size])
  (c, d) = (listing.corners[2][..size], listing.corners[3][..size])

  // There are usually none, which vectors can tell quickly.
  var has_any: u32 = 0
  for at in 0..size { has_any |= u32(has_repeat(a[at], b[at], c[at], d[at])) }
  if has_any == 0 { return [] }

  var repeated = List<Listed>()
  for at in 0..size {
    if has_repeat(a[at], b[at], c[at], d[at]) {
      repeated.push(Listed { owner: u32(at), corners: [a[at], b[at], c[at], d[at]] })
    }
  }

  repeated
}

// The cell that a tetrahedron becomes. Its lowest corner is brought to the front by exchanging two
// pairs or none, which keeps the handedness.
pub spec fn as_cell(row: Tetrahedron, owner: Int) -> Cell {
  Cell {
    corners: turned(row.corners),
    material_bits: u32.wrap(row.material),
    tag: u32.wrap(2 * owner),
  }
}

pub spec fn turned(corners: [Corner; 4]) -> [Corner; 4] {
  opaque

  [a, b, c, d] = corners
  match lowest_position(corners) {
    0 => [a, b, c, d]
    1 => [b, a, d, c]
    2 => [c, d, a, b]
    else => [d, c, b, a]
  }
}

// The cells for the first `count` rows. One that repeats a corner has none.
pub spec fn cells_of(rows: [Tetrahedron], count: Int) -> [Cell] {
  require 0 <= count <= rows.size
  decreases count

  if count == 0 { return [] }
  (earlier, row) = (cells_of(rows, count - 1), rows[count - 1])
  if repeats_a_corner(row) { earlier } else { earlier + [as_cell(row, count - 1)] }
}

pub spec fn in_bucket(cells: [Cell], buckets: Buckets, bucket: Int) -> [Cell] {
  cells.filter(cell => (cell.corners[0] >> buckets.shift) == bucket)
}

// Moves each corner from position k to `k ^ turn`, where `turn` is the lowest one's position.
simd fn turn_lowest_first(take listing: Listing) -> Columns {
  claim has_rows(result, (old listing).rows())

  size = listing.size()
  var notes = List.filled(size, store.Note(0))
  var first = listing.corners[0].take(), second = listing.corners[1].take()
  var third = listing.corners[2].take(), fourth = listing.corners[3].take()
  turn_columns(edit first, edit second, edit third, edit fourth, edit notes)
  Columns {
    lows: first,
    numbers: [second, third, fourth],
    materials: take listing.materials,
    notes,
  }
}

inline fn turn_columns(
  edit first: [Corner],
  edit second: [Corner],
  edit third: [Corner],
  edit fourth: [Corner],
  edit notes: [store.Note],
) {
  require notes.size <= max_part_size
  require first.size == notes.size, second.size == notes.size
  require third.size == notes.size, fourth.size == notes.size
  claim every at in 0..notes.size {
    is_turned(
      [(old first)[at], (old second)[at], (old third)[at], (old fourth)[at]],
      [first[at], second[at], third[at], fourth[at]],
      notes[at],
      at,
    )
  }

  for at in 0..notes.size {
    (corners, note) = turn_one([first[at], second[at], third[at], fourth[at]], at)
    (first[at], second[at], third[at], fourth[at]) =
      (corners[0], corners[1], corners[2], corners[3])
    notes[at] = note
  }
}

inline fn turn_one(corners: [Corner; 4], owner: Size) -> ([Corner; 4], store.Note) {
  require owner < max_part_size
  claim is_turned(corners, result.0, result.1, owner)

  [a, b, c, d] = corners
  swaps_halves = min(c, d) < min(a, b)
  (e, f) = (if swaps_halves { c } else { a }, if swaps_halves { d } else { b })
  (g, h) = (if swaps_halves { a } else { c }, if swaps_halves { b } else { d })
  swaps_pairs = f < e
  (third, fourth) = (if swaps_pairs { h } else { g }, if swaps_pairs { g } else { h })
  note =
    store.make_note(faces.make_tag(u32(owner), false), 2 * u32(swaps_halves) + u32(swaps_pairs))
  ([min(e, f), max(e, f), third, fourth], note)
}

pub type Tetrahedra {
  pub readonly count: Size = 0,
  pub readonly repeated: List<Listed> = [],  // those with a repeated corner, which own no faces
  // all that were added, in order
  pub readonly rows: ProofOnly<List<Tetrahedron>> = proof_only([]),
  pub readonly freed_shelves: Size = 0,
  others: Store,
}
  claim @count == @rows.size
  claim are_up_to(@rows, @others.buckets.last_corner())
  // A tetrahedron is listed exactly when it repeats a corner, by its number in the whole mesh.
  claim if @count <= mesh.max_count { lists_the_repeats(@repeated, @rows) }
  claim every bucket: Size {
    if @count <= mesh.max_count and bucket / store.shelf_buckets >= @freed_shelves {
      @others.items_in(bucket)
        == store.in_bucket(stored(@rows, @rows.size), @others.buckets.shift, bucket)
    }
  }

pub fn Tetrahedra.new(buckets: Buckets) -> Tetrahedra { Tetrahedra { others: Store.new(buckets) } }

pub fn Tetrahedra.buckets(self) -> Buckets { @others.buckets }

pub fn Tetrahedra.add(edit self, take part: Part) {
  require part.highest <= @buckets().last_corner()
  claim @rows == old @rows + (old part).rows

  first = @count
  @count += part.size
  @rows = proof_only(@rows + part.rows)

  // A file with more than this is refused, and only its count matters.
  if @count > mesh.max_count { return }
  for listed in part.repeated {
    @repeated.push(Listed { ..listed, owner: u32(first + listed.owner) })
  }

  proof a_part_is_numbered_on(old @rows, part.rows, part.size)
  if take part.batch is some(batch) {
    @others.add(batch, first_tag: faces.make_tag(u32(first), false))
  }
}

pub fn Tetrahedra.free_shelf(edit self, shelf: Size) {
  claim @rows == old @rows, @buckets() == (old self).buckets()

  @others.free_shelf(shelf)
  @freed_shelves = max(@freed_shelves, shelf + 1)
}

inline fn corners_of(item: Item) -> [Corner; 4] {
  [item.low, item.numbers[0], item.numbers[1], item.numbers[2]]
}

inline fn cell_of(item: Item) -> Cell {
  Cell { corners: corners_of(item), material_bits: item.material_bits, tag: item.tag }
}

pub spec fn Tetrahedra.cells(self) -> [Cell] { cells_of(@rows, @rows.size) }

pub spec fn Tetrahedra.can_gather(self, bucket: Int) -> Bool {
  @count <= mesh.max_count and bucket / store.shelf_buckets >= @freed_shelves
}

// What `gather` gives.
pub spec fn Tetrahedra.cells_in(self, bucket: Int) -> [Cell] {
  @others.sorted_items(bucket).map(item => cell_of(item))
}

// Each tetrahedron with four different corners comes back once, from its lowest corner's bucket,
// with its material and its number in the whole mesh.
pub proof fn each_tetrahedron_comes_back_once(tetrahedra: Tetrahedra, bucket: Size) {
  require tetrahedra.can_gather(bucket)

  spec (rows, buckets) = (tetrahedra.rows, tetrahedra.buckets())
  claim is_permutation(
    tetrahedra.cells_in(bucket),
    in_bucket(cells_of(rows, rows.size), buckets, bucket),
  )

  spec others = tetrahedra.others
  store.each_item_comes_back_once(others, bucket)
  stored_items_are_the_cells(rows, rows.size)
  a_cell_is_in_its_items_bucket(stored(rows, rows.size), buckets, bucket)
}

// Each one has its lowest corner first, and isn't yet flipped.
pub simd fn Tetrahedra.gather(self, bucket: Size, edit cells: Gathered<Cell>) {
  require bucket / store.shelf_buckets >= @freed_shelves
  claim cells.items == @cells_in(bucket)
  claim store.are_starts(
    cells.starts,
    cells.items.map(cell => cell.corners[0]),
    bucket << @buckets().shift,
  )

  blank = Cell { corners: [0; 4], material_bits: 0, tag: 0 }
  @others.gather(bucket, blank, edit cells, item => cell_of(item))
}

// Returns the same tetrahedra as `gather`, in the same order.
pub fn Tetrahedra.as_listed(self, bucket: Size) -> List<Listed> {
  var listed = Gathered<Listed> {}
  @others.gather(bucket, Listed { owner: 0, corners: [0; 4] }, edit listed, item => {
    (moved, turn) = (corners_of(item), item.turn % 4)
    corners = [moved[turn], moved[1 ^ turn], moved[2 ^ turn], moved[3 ^ turn]]
    Listed { owner: item.tag / 2, corners }
  })

  take listed.items
}
