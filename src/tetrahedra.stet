// A mesh's tetrahedra, packed and filed by their lowest corners.
import ./faces { Cell }
import ./mesh { Corner, Material, Owner, Tetrahedron }
import ./store { Batch, Buckets, Columns, Gathered, Item, Store }

// Tetrahedra as the file lists them, with a list for each column.
pub data Listing { corners: [List<Corner>; 4] = [[], [], [], []], materials: List<Material> = [] }

pub fn Listing.size(self) -> Size { @materials.size }

pub fn Listing.reserve(edit self, more: Size) {
  for edit column in @corners { column.reserve(more) }
  @materials.reserve(more)
}

pub fn Listing.at(self, index: Size) -> Tetrahedron {
  corners = [@corners[0][index], @corners[1][index], @corners[2][index], @corners[3][index]]
  Tetrahedron { corners, material: @materials[index] }
}

pub spec fn Listing.rows(self) -> [Tetrahedron] {
  range_list(0, @materials.size).map(at => @row(at))
}

// The same as `at`, but with a value for any index.
spec fn Listing.row(self, at: Int) -> Tetrahedron {
  [a, b, c, d] = @corners
  corners = [a.get(at) else 0, b.get(at) else 0, c.get(at) else 0, d.get(at) else 0]
  Tetrahedron { corners, material: @materials.get(at) else 0 }
}

pub fn Listing.push(edit self, tetrahedron: Tetrahedron) {
  for k in 0..4 { @corners[k].push(tetrahedron.corners[k]) }
  @materials.push(tetrahedron.material)
}

fn Listing.split_off(edit self, at: Size) -> Listing {
  claim @rows() + result.rows() == (old self).rows()

  var rest = Listing { materials: @materials.split_off(at) }
  for k in 0..4 { rest.corners[k] = @corners[k].split_off(at) }
  rest
}

// A tetrahedron that's a defect, with its corners as they were listed.
pub data Listed { owner: Owner, corners: [Corner; 4] }

// A tetrahedron's tag is stored as if its part were the whole mesh.
pub const max_part_size = 1 << (store.tag_bits - 1)

// Some tetrahedra that follow each other in the file. They're numbered from 0 until they're added.
pub type Part {
  size: Size,
  batch: Batch?,
  repeated: List<Listed>,
  pub readonly rows: ProofOnly<List<Tetrahedron>>,
}
  claim @size == @rows.size
  claim lists_the_repeats(@repeated, @rows)

pub spec fn rows_of(parts: [Part]) -> [Tetrahedron] { parts.flat_map(part => part.rows) }

pub fn parts_of(take listing: Listing, buckets: Buckets) -> List<Part> {
  claim rows_of(result) == (old listing).rows()

  var parts = List<Part>()
  while listing.size() > max_part_size {
    invariant listing.rows() + rows_of(parts.reversed()) == (old listing).rows()

    parts.push(Part.new(listing.split_off(listing.size() - max_part_size), buckets))
  }

  if listing.size() > 0 { parts.push(Part.new(listing, buckets)) }
  parts.reverse()
  parts
}

fn Part.new(take listing: Listing, buckets: Buckets) -> Part {
  require listing.size() <= max_part_size
  claim result.rows == (old listing).rows()

  size = listing.size()
  spec rows = listing.rows()
  repeated = repeated_in(listing)
  var columns = turn_lowest_first(listing)
  if not repeated.is_empty() { columns.remove(repeated.map(listed => Int(listed.owner))) }
  batch = if size > repeated.size { Batch.new(columns, buckets) } else { none }
  Part { size, batch, repeated, rows: proof_only(rows) }
}

pub spec fn repeats_a_corner(tetrahedron: Tetrahedron) -> Bool {
  [a, b, c, d] = tetrahedron.corners
  [b, c, d].has(a) or [c, d].has(b) or c == d
}

// Whether `repeated` has each row that repeats a corner and no other, once and in order, with its
// number and its corners.
pub spec fn lists_the_repeats(repeated: [Listed], rows: [Tetrahedron]) -> Bool {
  (every listed in repeated {
    listed.owner < rows.size
      and listed.corners == rows[listed.owner].corners
      and repeats_a_corner(rows[listed.owner])
  })
    and (every at, row in rows {
      if repeats_a_corner(row) {
        any listed in repeated { listed.owner == at }
      }
    })
    and (every at in 1..repeated.size { repeated[at - 1].owner < repeated[at].owner })
}

inline fn has_repeat(a: Corner, b: Corner, c: Corner, d: Corner) -> Bool {
  (a == b) | (a == c) | (a == d) | (b == c) | (b == d) | (c == d)
}

simd fn repeated_in(listing: Listing) -> List<Listed> {
  claim lists_the_repeats(result, listing.rows())

  size = listing.size()
  (a, b) = (listing.corners[0][..size], listing.corners[1][..size])
  (c, d) = (listing.corners[2][..size], listing.corners[3][..size])

  // There are usually none, which vectors can tell quickly.
  var has_any: u32 = 0
  for at in 0..size { has_any |= u32(has_repeat(a[at], b[at], c[at], d[at])) }
  if has_any == 0 { return [] }

  var repeated = List<Listed>()
  for at in 0..size {
    if has_repeat(a[at], b[at], c[at], d[at]) {
      repeated.push(Listed { owner: u32(at), corners: [a[at], b[at], c[at], d[at]] })
    }
  }

  repeated
}

// Moves each corner from position k to `k ^ turn`, where `turn` is the lowest one's position. That
// exchanges two pairs or none, so it keeps the handedness.
simd fn turn_lowest_first(take listing: Listing) -> Columns {
  size = listing.size()
  var notes = List.filled(size, store.Note(0))
  var first = listing.corners[0].take(), second = listing.corners[1].take()
  var third = listing.corners[2].take(), fourth = listing.corners[3].take()
  turn_columns(edit first, edit second, edit third, edit fourth, edit notes)
  Columns {
    lows: first,
    numbers: [second, third, fourth],
    materials: take listing.materials,
    notes,
  }
}

inline fn turn_columns(
  edit first: [Corner],
  edit second: [Corner],
  edit third: [Corner],
  edit fourth: [Corner],
  edit notes: [store.Note],
) {
  require notes.size <= max_part_size
  require first.size == notes.size, second.size == notes.size
  require third.size == notes.size, fourth.size == notes.size

  for at in 0..notes.size {
    (a, b, c, d) = (first[at], second[at], third[at], fourth[at])
    swaps_halves = min(c, d) < min(a, b)
    (e, f) = (if swaps_halves { c } else { a }, if swaps_halves { d } else { b })
    (g, h) = (if swaps_halves { a } else { c }, if swaps_halves { b } else { d })
    swaps_pairs = f < e
    (first[at], second[at]) = (min(e, f), max(e, f))
    (third[at], fourth[at]) = (if swaps_pairs { h } else { g }, if swaps_pairs { g } else { h })
    notes[at] =
      store.make_note(faces.make_tag(u32(at), false), 2 * u32(swaps_halves) + u32(swaps_pairs))
  }
}

pub type Tetrahedra {
  pub readonly count: Size = 0,
  pub readonly repeated: List<Listed> = [],  // those with a repeated corner, which own no faces
  // all that were added, in order
  pub readonly rows: ProofOnly<List<Tetrahedron>> = proof_only([]),
  others: Store,
}
  claim @count == @rows.size
  // A tetrahedron is listed exactly when it repeats a corner, by its number in the whole mesh.
  claim if @count <= mesh.max_count { lists_the_repeats(@repeated, @rows) }

pub fn Tetrahedra.new(buckets: Buckets) -> Tetrahedra { Tetrahedra { others: Store.new(buckets) } }

pub fn Tetrahedra.buckets(self) -> Buckets { @others.buckets }

pub fn Tetrahedra.add(edit self, take part: Part) {
  claim @rows == old @rows + (old part).rows

  first = @count
  @count += part.size
  @rows = proof_only(@rows + part.rows)

  // A file with more than this is refused, and only its count matters.
  if @count > mesh.max_count { return }
  for listed in part.repeated {
    @repeated.push(Listed { ..listed, owner: u32(first + listed.owner) })
  }

  if take part.batch is some(batch) {
    @others.add(batch, first_tag: faces.make_tag(u32(first), false))
  }
}

pub fn Tetrahedra.free_shelf(edit self, shelf: Size) { @others.free_shelf(shelf) }

inline fn corners_of(item: Item) -> [Corner; 4] {
  [item.low, item.numbers[0], item.numbers[1], item.numbers[2]]
}

// Each one has its lowest corner first, and isn't yet flipped.
pub simd fn Tetrahedra.gather(self, bucket: Size, edit cells: Gathered<Cell>) {
  @others.gather(bucket, Cell { corners: [0; 4], material_bits: 0, tag: 0 }, edit cells, item => {
    Cell { corners: corners_of(item), material_bits: item.material_bits, tag: item.tag }
  })
}

// Returns the same tetrahedra as `gather`, in the same order.
pub fn Tetrahedra.as_listed(self, bucket: Size) -> List<Listed> {
  var listed = Gathered<Listed> {}
  @others.gather(bucket, Listed { owner: 0, corners: [0; 4] }, edit listed, item => {
    (turned, turn) = (corners_of(item), item.turn % 4)
    corners = [turned[turn], turned[1 ^ turn], turned[2 ^ turn], turned[3 ^ turn]]
    Listed { owner: item.tag / 2, corners }
  })

  take listed.items
}
