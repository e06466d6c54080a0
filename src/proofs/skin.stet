// Why a bucket has all of its faces once its shelf is unpacked. It goes by counting each side.
part of skin

spec fn bucket_of(corner: Corner, buckets: Buckets) -> Int {
  opaque

  claim 0 <= result < 1 << 32

  corner >> buckets.shift
}

spec fn before_bucket(cells: [Cell], buckets: Buckets, end: Int) -> [Cell] {
  cells.filter(cell => bucket_of(cell.corners[0], buckets) < end)
}

spec fn far_count(cells: [Cell], side: Side) -> Int {
  opaque

  cells.count(cell => cell.side_opposite(0) == side)
}

spec fn near_count(cells: [Cell], side: Side) -> Int {
  opaque

  cells.sum(
    cell => Int(cell.side_opposite(1) == side)
      + Int(cell.side_opposite(2) == side)
      + Int(cell.side_opposite(3) == side)
  )
}

proof fn counting_sides(cells: [Cell], side: Side) {
  claim matching.far_sides(cells).count_of(side) == far_count(cells, side)
  claim sieve.near_faces(cells).count_of(side) == near_count(cells, side)
  claim rules.all_sides(cells).count_of(side) == near_count(cells, side) + far_count(cells, side)

  if cells.size > 0 { counting_sides(cells[..cells.size - 1], side) }
}

proof fn counts_ignore_order(cells: [Cell], reordered: [Cell], side: Side) {
  require is_permutation(cells, reordered)
  claim far_count(cells, side) == far_count(reordered, side),
    near_count(cells, side) == near_count(reordered, side)
}

proof fn one_more_bucket_of_faces(cells: [Cell], buckets: Buckets, bucket: Int, side: Side) {
  claim far_count(before_bucket(cells, buckets, bucket + 1), side)
    == far_count(before_bucket(cells, buckets, bucket), side)
      + far_count(in_bucket(cells, buckets, bucket), side)

  if cells.size > 0 {
    one_more_bucket_of_faces(cells[..cells.size - 1], buckets, bucket, side)
  }
}

spec fn lean_before(tetrahedra: Tetrahedra, grid: Grid, end: Int) -> Int {
  opaque

  lean_of(before_bucket(tetrahedra.cells(), tetrahedra.buckets(), end), grid)
}

proof fn leans_add_up(cells: [Cell], buckets: Buckets, bucket: Int, grid: Grid) {
  claim lean_of(before_bucket(cells, buckets, bucket + 1), grid)
    == lean_of(before_bucket(cells, buckets, bucket), grid)
      + lean_of(in_bucket(cells, buckets, bucket), grid)

  if cells.size > 0 { leans_add_up(cells[..cells.size - 1], buckets, bucket, grid) }
}

proof fn more_buckets_of_lean(all: Tetrahedra, grid: Grid, first: Size, leans: [Int]) {
  require all.can_gather(first), first + leans.size <= all.buckets().count
  require every at, lean in leans { lean == lean_of(all.cells_in(first + at), grid) }
  claim lean_before(all, grid, first + leans.size) == lean_before(all, grid, first) + leans.sum()

  if leans.size > 0 {
    spec bucket = first + leans.size - 1
    more_buckets_of_lean(all, grid, first, leans[..leans.size - 1])
    leans_add_up(all.cells(), all.buckets(), bucket, grid)
    tetrahedra.each_tetrahedron_comes_back_once(all, bucket)
    prove lean_of(all.cells_in(bucket), grid)
      == lean_of(in_bucket(all.cells(), all.buckets(), bucket), grid)
  }
}

proof fn the_buckets_have_the_whole_lean(all: Tetrahedra, grid: Grid) {
  require all.count <= mesh.max_count
  claim (lean_before(all, grid, all.buckets().count) < 0) == rules.is_mostly_left(all.rows, grid)

  tetrahedra.cells_are_sound(all)

  // No cell is past the last bucket.
  prove before_bucket(all.cells(), all.buckets(), all.buckets().count) == all.cells()
}

spec fn sent_count(batches: [Batch], side: Side) -> Int {
  batches.sum(batch => matching.sides_in(batch.items).count_of(side))
}

spec fn stored_count(far: Store, side: Side) -> Int {
  opaque

  matching.sides_in(far.items_in(bucket_of(side.face.key.low, far.buckets))).count_of(side)
}

proof fn a_side_has_one_bucket(items: [Item], buckets: Buckets, side: Side) {
  spec bucket = bucket_of(side.face.key.low, buckets)
  claim matching.sides_in(store.in_bucket(store.tagged_from(items, 0), buckets.shift, bucket))
      .count_of(side)
    == matching.sides_in(items).count_of(side)

  if items.size > 0 {
    a_side_has_one_bucket(items[..items.size - 1], buckets, side)
  }
}

// Whether the buckets from `first` on have the far faces of the cells before the bucket `end`.
spec fn has_far_faces(far: Store, cells: [Cell], first: Int, end: Int) -> Bool {
  every side: Side {
    bucket_of(side.face.key.low, far.buckets) < first
      or stored_count(far, side) == far_count(before_bucket(cells, far.buckets, end), side)
  }
}

spec fn are_cells_of(cells: Gathered<Cell>, all: [Cell], buckets: Buckets, bucket: Int) -> Bool {
  opaque

  bucket >= 0
    and is_permutation(cells.items, in_bucket(all, buckets, bucket))
    and store.are_starts(
      cells.starts,
      cells.items.map(cell => cell.corners[0]),
      bucket << buckets.shift,
    )
}

spec fn Bench.has_unpacked(
  self,
  all: Tetrahedra,
  bucket: Int,
  grid: Grid,
  flips_flat: Bool,
) -> Bool {
  @lean == lean_of(all.cells_in(bucket), grid)
    and @will_send()
    and (if @flat.is_empty() or flips_flat == rules.is_mostly_left(all.rows, grid) {
      are_cells_of(@cells, rules.mesh_cells(all.rows, grid), all.buckets(), bucket)
    })
}

spec fn Bench.will_send(self) -> Bool {
  opaque

  every side: Side { sent_count(@to_send, side) == far_count(@cells.items, side) }
}

proof fn flipping_keeps_the_bucket(
  cells: [Cell],
  buckets: Buckets,
  bucket: Int,
  grid: Grid,
  flips_flat: Bool,
) {
  claim in_bucket(all_oriented(cells, grid, flips_flat), buckets, bucket)
    == all_oriented(in_bucket(cells, buckets, bucket), grid, flips_flat)

  if cells.size > 0 {
    flipping_keeps_the_bucket(cells[..cells.size - 1], buckets, bucket, grid, flips_flat)
  }
}

spec fn has_no_flat(cells: [Cell], grid: Grid) -> Bool {
  every cell in cells { grid.sign(cell.corners) != 0 }
}

proof fn unpacking_gives_the_cells(
  cells: Gathered<Cell>,
  all: Tetrahedra,
  bucket: Size,
  grid: Grid,
  flips_flat: Bool,
) {
  spec (given, buckets) = (all.cells_in(bucket), all.buckets())
  spec is_mostly_left = rules.is_mostly_left(all.rows, grid)

  require all.can_gather(bucket), cells.items == all_oriented(given, grid, flips_flat)
  require store.are_starts(
    cells.starts,
    given.map(cell => cell.corners[0]),
    bucket << buckets.shift,
  )
  require has_no_flat(given, grid) or flips_flat == is_mostly_left

  claim are_cells_of(cells, rules.mesh_cells(all.rows, grid), buckets, bucket)

  prove cells.items == all_oriented(given, grid, is_mostly_left)
  tetrahedra.each_tetrahedron_comes_back_once(all, bucket)
  flipping_keeps_the_bucket(all.cells(), buckets, bucket, grid, is_mostly_left)
  permutation_map(
    given,
    in_bucket(all.cells(), buckets, bucket),
    cell => rules.oriented(cell, grid, is_mostly_left),
  )
}

proof fn a_face_is_not_below_its_owner(cell: Cell, buckets: Buckets) {
  require cell.is_sound()

  spec far = cell.side_opposite(0).face.key
  claim far.low < far.middle <= mesh.max_count,
    bucket_of(cell.corners[0], buckets) <= bucket_of(far.low, buckets)
  claim every k in 1..4 { cell.side_opposite(k).face.key.low == cell.corners[0] }
}

proof fn no_other_cell_has_the_side(cells: [Cell], buckets: Buckets, end: Int, side: Side) {
  spec (key, bucket) = (side.face.key, bucket_of(side.face.key.low, buckets))

  require bucket < end, every cell in cells { cell.is_sound() }

  claim near_count(in_bucket(cells, buckets, bucket), side) == near_count(cells, side)
  claim far_count(before_bucket(cells, buckets, end), side) == far_count(cells, side)
  claim far_count(cells, side) == 0 or key.low < key.middle <= mesh.max_count

  if cells.last() is some(last) {
    no_other_cell_has_the_side(cells[..cells.size - 1], buckets, end, side)
    a_face_is_not_below_its_owner(last, buckets)
  }
}

// Whether a bench has the faces of all the corners from `base` up to `end`.
spec fn Bench.has_faces(self, sides: [Side], base: Int, end: Int) -> Bool {
  matching.are_gathered(@cells, @far, base) and every side: Side {
    if base <= side.face.key.low < end {
      matching.faces_in(@cells, @far).count_of(side) == sides.count_of(side)
    }
  }
}

proof fn gathered_sides_are_counted(far: Store, bucket: Size, side: Side) {
  claim matching.sides_in(far.sorted_items(bucket)).count_of(side)
    == if bucket_of(side.face.key.low, far.buckets) == bucket { stored_count(far, side) } else { 0 }

  store.each_item_comes_back_once(far, bucket)
  store.a_bucket_has_its_own_items(far, bucket)
  spec (sorted, sides) =
    (matching.sides_in(far.sorted_items(bucket)), matching.sides_in(far.items_in(bucket)))
  prove is_permutation(sorted, sides)
  prove every other in sides { bucket_of(other.face.key.low, far.buckets) == bucket }
}

proof fn a_bench_has_its_faces(
  bench: Bench,
  far: Store,
  cells: [Cell],
  first: Int,
  bucket: Size,
  end: Int,
) {
  spec (buckets, base) = (far.buckets, bucket << far.buckets.shift)

  require first <= bucket < end,
    has_far_faces(far, cells, first, end),
    every cell in cells { cell.is_sound() }
  require are_cells_of(bench.cells, cells, buckets, bucket)
  require bench.far.items == matching.sides_in(far.sorted_items(bucket))
  require store.are_starts(bench.far.starts, bench.far.items.map(side => side.face.key.low), base)

  claim bench.has_faces(rules.all_sides(cells), base, base + buckets.width())

  prove every side: Side {
    if base <= side.face.key.low < base + buckets.width() {
      matching.faces_in(bench.cells, bench.far).count_of(side)
        == rules.all_sides(cells).count_of(side)
    }
  } by {
    gathered_sides_are_counted(far, bucket, side)
    no_other_cell_has_the_side(cells, buckets, end, side)
    counting_sides(cells, side)
    counting_sides(bench.cells.items, side)
    counts_ignore_order(bench.cells.items, in_bucket(cells, buckets, bucket), side)
  }

  prove every side in bench.far.items {
    side.face.key.low < side.face.key.middle <= mesh.max_count
  } by {
    count_of_positive(bench.far.items, side)
    gathered_sides_are_counted(far, bucket, side)
    no_other_cell_has_the_side(cells, buckets, end, side)
  }

  prove every cell in bench.cells.items { cell.is_sound() }
}

proof fn filing_ignores_order(
  found: Surfaces,
  gathered: [Side],
  sides: [Side],
  start: Int,
  end: Int,
) {
  require found.has_filed(faces_between(gathered, start, end))
  require every side: Side {
    if start <= side.face.key.low < end { gathered.count_of(side) == sides.count_of(side) }
  }

  claim found.has_filed(faces_between(sides, start, end))

  prove every key: FaceKey {
    found.entries(key).suit(with_key(faces_between(sides, start, end), key))
  } by {
    spec (one, other) = (
      with_key(faces_between(gathered, start, end), key),
      with_key(faces_between(sides, start, end), key),
    )

    surfaces.entries_suit_any_order(found.entries(key), one, other)
  }
}

// What a job found out about its cells.
spec fn Unpacked.is_from(self, given: [Cell], grid: Grid, flips_flat: Bool) -> Bool {
  opaque

  @lean == lean_of(given, grid)
    and (@flat_at.size > 0 or has_no_flat(given, grid))
    and matching.sides_in(@far_faces.items)
      == matching.far_sides(all_oriented(given, grid, flips_flat))
}

spec fn Bench.has_joined(self, given: [Cell], grid: Grid, flips_flat: Bool) -> Bool {
  @lean == lean_of(given, grid)
    and (@flat.size > 0 or has_no_flat(given, grid))
    and every side: Side {
      sent_count(@to_send, side) == far_count(all_oriented(given, grid, flips_flat), side)
    }
}

proof fn joining_a_job(
  bench: Bench,
  before: Bench,
  job: Unpacked,
  given: [Cell],
  start: Int,
  end: Int,
  grid: Grid,
  flips_flat: Bool,
) {
  require 0 <= start <= end <= given.size, before.has_joined(given[..start], grid, flips_flat)
  require job.is_from(given[start..end], grid, flips_flat), bench.lean == before.lean + job.lean
  require bench.flat.size == before.flat.size + job.flat_at.size,
    identical(bench.to_send, before.to_send + [job.far_faces])
  claim bench.has_joined(given[..end], grid, flips_flat)

  prove given[..end] == given[..start] + given[start..end]

  spec (earlier, more) = (
    all_oriented(given[..start], grid, flips_flat),
    all_oriented(given[start..end], grid, flips_flat),
  )
  prove all_oriented(given[..end], grid, flips_flat) == earlier + more
  prove every side: Side {
    sent_count(bench.to_send, side) == far_count(earlier + more, side)
  }
}

spec fn buckets_done(all: Tetrahedra, shelf: Int) -> Int {
  min(shelf * shelf_buckets, all.buckets().count)
}

spec fn have_their_cells(benches: [Bench], cells: [Cell], buckets: Buckets, first: Int) -> Bool {
  every at, bench in benches { are_cells_of(bench.cells, cells, buckets, first + at) }
}

spec fn has_added(far: Store, before: Store, batches: [Batch]) -> Bool {
  far.buckets == before.buckets and every side: Side {
    stored_count(far, side) == stored_count(before, side) + sent_count(batches, side)
  }
}

proof fn sending_a_bucket(
  far: Store,
  before: Store,
  bench: Bench,
  cells: [Cell],
  first: Int,
  bucket: Int,
) {
  require has_far_faces(before, cells, first, bucket), has_added(far, before, bench.to_send)
  require bench.will_send(), are_cells_of(bench.cells, cells, far.buckets, bucket)
  claim has_far_faces(far, cells, first, bucket + 1)

  prove every side: Side {
    far_count(before_bucket(cells, far.buckets, bucket + 1), side)
      == far_count(before_bucket(cells, far.buckets, bucket), side)
        + sent_count(bench.to_send, side)
  } by {
    one_more_bucket_of_faces(cells, far.buckets, bucket, side)
  }
}

proof fn a_job_is_aligned(buckets: Buckets, bucket: Size, job: Size) {
  spec (base, width) = (bucket << buckets.shift, min(buckets.width(), job_corners))

  require bucket < (1 << 32) >> buckets.shift, job < buckets.width() / width

  claim base < 1 << 32 and job * width + width <= buckets.width()
  claim matching.is_aligned(base + job * width, width)

  spec shift = min(buckets.shift, job_shift)
  prove width == 1 << shift and (base + job * width) % (1 << shift) == 0
}
