// Finds a whole mesh's surfaces and defects, on all cores.
//
// It goes through the corners in rising order, a shelf of buckets at a time. A face's lowest corner
// is never below its owner's, so a shelf has all its faces once its own tetrahedra are unpacked.
part proofs/skin

import parallel
import ./faces { Cell, FaceKey, Side, with_key }
import ./grid { Grid }
import ./matching { faces_between }
import ./mesh { Corner, Point }
import ./rules { all_oriented, lean_of }
import ./sieve
import ./store { Batch, Buckets, Gathered, Item, Store, shelf_buckets }
import ./surfaces { Surfaces }
import ./tetrahedra { Listed, Tetrahedra, in_bucket }

// A bucket's work is cut into jobs of about these sizes, which any core that's idle can take.
pub const usual_job_cells = 1 << 16
const job_shift = 11
const job_corners = 1 << job_shift

pub type Search {
  grid: Grid,
  tetrahedra: Tetrahedra,
  far_faces: Store,
  job_cells: Size,
  benches: List<Bench> = [],
  shelf: Size = 0,
  flat: List<Listed> = [],
  lean: Int = 0,  // how many more were right-handed than left-handed, on the earlier shelves
  is_mostly_left: Bool? = none,  // not worked out unless there's a flat tetrahedron
}
  claim @tetrahedra.can_gather(@shelf * shelf_buckets), @far_faces.buckets == @tetrahedra.buckets()
  claim @lean == lean_before(@tetrahedra, @grid, buckets_done(@tetrahedra, @shelf))
  claim @is_mostly_left is none or @is_mostly_left == rules.is_mostly_left(@tetrahedra.rows, @grid)
  claim has_far_faces(
    @far_faces,
    rules.mesh_cells(@tetrahedra.rows, @grid),
    @shelf * shelf_buckets,
    buckets_done(@tetrahedra, @shelf),
  )

// Where one bucket is worked on. Its lists are used again for the next shelf.
data Bench {
  cells: Gathered<Cell> = Gathered {},
  far: Gathered<Side> = Gathered {},
  lean: Int = 0,
  flat: List<Listed> = [],
  to_send: List<Batch> = [],  // the far faces of `cells`
}

// `job_cells` only affects speed.
pub fn Search.new(
  points: [Point],
  take tetrahedra: Tetrahedra,
  job_cells: Size = usual_job_cells,
) -> Search {
  require 0 < job_cells <= store.max_batch_size
  require tetrahedra.count <= mesh.max_count, tetrahedra.freed_shelves == 0
  claim result.tetrahedra.rows == (old tetrahedra).rows

  far_faces = Store.new(tetrahedra.buckets())
  Search { grid: Grid.new(points), far_faces, tetrahedra, job_cells }
}

// What a search has found out about the tetrahedra themselves.
pub data Survey {
  count: Size,
  repeated: List<Listed>,  // those with a repeated corner, which own no faces
  flat: List<Listed>,      // others that have no volume
}

// Call this once `next_shelf` has returned none.
pub fn Search.finish(take self) -> Survey {
  spec rows = (old self).tetrahedra.rows
  claim if rows.size <= mesh.max_count { tetrahedra.lists_the_repeats(result.repeated, rows) }

  @flat.sort_by_int(listed => listed.owner)
  Survey { count: @tetrahedra.count, repeated: @tetrahedra.repeated, flat: take @flat }
}

// Returns what `use` makes of each part of the next shelf, in the order of their keys.
pub fn Search.next_shelf<T: Owned>(edit self, use: pure fn(take Surfaces) -> T) -> List<T>? {
  spec buckets = (old self).tetrahedra.buckets()
  spec buckets_left = buckets.count - old @shelf * shelf_buckets
  claim @tetrahedra.rows == (old self).tetrahedra.rows

  // It stops only after the last bucket, and skips no shelf. Each job gives one part.
  claim (result is none) == (buckets_left <= 0)
  claim if result is some(parts) {
    @shelf == old @shelf + 1
      and parts.size == min(shelf_buckets, buckets_left) * jobs_per_bucket(buckets)
  }

  first = @shelf * shelf_buckets
  count = min(shelf_buckets, @tetrahedra.buckets().count - first)
  if count <= 0 { return none }
  @benches.truncate(count)
  @benches.grow_to(count, Bench {})

  @unpack_shelf()
  proof more_buckets_of_lean(@tetrahedra, @grid, first, @benches.map(bench => bench.lean))
  @lean += @benches.sum(bench => bench.lean)
  for bench in @benches { @flat.extend(bench.flat) }

  spec cells = rules.mesh_cells(@tetrahedra.rows, @grid)
  proof tetrahedra.cells_are_sound(@tetrahedra)
  send_far_faces(edit @benches, first, edit @far_faces, proof_only(cells))
  @tetrahedra.free_shelf(@shelf)
  found = match_shelf(edit @benches, first, @far_faces, proof_only(cells), use)
  free_far_faces(edit @far_faces, @shelf)
  @shelf += 1
  found
}

// Unpacks it again if it has the first flat tetrahedron, and that turns out to need flipping.
fn Search.unpack_shelf(edit self) {
  spec bucket = old @shelf * shelf_buckets
  proved require bucket + @benches.size <= @tetrahedra.buckets().count
  claim every at, bench in @benches {
    bench.lean == lean_of(@tetrahedra.cells_in(bucket + at), @grid) and bench.will_send()
  }

  claim have_their_cells(
    @benches,
    rules.mesh_cells(@tetrahedra.rows, @grid),
    @tetrahedra.buckets(),
    bucket,
  )

  first = @shelf * shelf_buckets
  @unpack(first)
  if @is_mostly_left is none and @benches.any(bench => not bench.flat.is_empty()) {
    proof more_buckets_of_lean(@tetrahedra, @grid, first, @benches.map(bench => bench.lean))
    proof the_buckets_have_the_whole_lean(@tetrahedra, @grid)
    @is_mostly_left =
      @lean + @benches.sum(bench => bench.lean) + @lean_from(first + @benches.size) < 0
    if @is_mostly_left == true { @unpack(first) }
  }
}

fn Search.unpack(edit self, first_bucket: Size) {
  proved require @tetrahedra.can_gather(first_bucket)
  claim every at, bench in @benches {
    bench.has_unpacked(@tetrahedra, first_bucket + at, @grid, @is_mostly_left == true)
  }

  flips_flat = @is_mostly_left == true
  @benches.parallel_each((at, edit bench) => {
    bench.unpack(@tetrahedra, first_bucket + at, @grid, flips_flat, @job_cells)
  })
}

fn Search.lean_from(self, first_bucket: Size) -> Int {
  spec end = @tetrahedra.buckets().count
  proved require @tetrahedra.can_gather(first_bucket), first_bucket <= end
  claim result
    == lean_before(@tetrahedra, @grid, end) - lean_before(@tetrahedra, @grid, first_bucket)

  leans = parallel.filled_by(@tetrahedra.buckets().count - first_bucket, at => {
    var cells = Gathered<Cell> {}
    @tetrahedra.gather(first_bucket + at, edit cells)
    @grid.flip_left_handed(edit cells.items).0
  })

  proof more_buckets_of_lean(@tetrahedra, @grid, first_bucket, leans)
  leans.sum()
}

fn send_far_faces(
  edit benches: [Bench],
  first: Size,
  edit far: Store,
  cells: ProofOnly<List<Cell>>,
) {
  proved require have_their_cells(benches, cells, far.buckets, first),
    every bench in benches { bench.will_send() }
  proved require has_far_faces(far, cells, first, first)
  claim have_their_cells(benches, cells, far.buckets, first)
  claim has_far_faces(far, cells, first, first + benches.size)

  for at in 0..benches.size {
    spec (before, bench) = (far, benches[at])
    add_batches(edit far, benches[at].to_send.take())
    proof sending_a_bucket(far, before, bench, cells, first, first + at)
  }
}

fn add_batches(edit far: Store, take batches: List<Batch>) {
  claim has_added(far, old far, old batches)

  for batch in take batches {
    spec (before, items) = (far, batch.items)
    far.add(batch)
    prove every side: Side {
      stored_count(far, side)
        == stored_count(before, side) + matching.sides_in(items).count_of(side)
    } by {
      a_side_has_one_bucket(items, far.buckets, side)
    }
  }
}

fn free_far_faces(edit far: Store, shelf: Size) {
  claim every side: Side {
    bucket_of(side.face.key.low, far.buckets) / shelf_buckets <= shelf
      or stored_count(far, side) == stored_count(old far, side)
  }

  far.free_shelf(shelf)
}

// A flat tetrahedron has no inside, so `flips_flat` gives it the rest of the mesh's convention.
fn Bench.unpack(
  edit self,
  tetrahedra: Tetrahedra,
  bucket: Size,
  grid: Grid,
  flips_flat: Bool,
  job_cells: Size,
) {
  proved require tetrahedra.can_gather(bucket)
  claim @has_unpacked(tetrahedra, bucket, grid, flips_flat)

  tetrahedra.gather(bucket, edit @cells)
  spec given = @cells.items
  bounds = job_bounds(@cells.items.size, job_cells)
  done = run_jobs(edit @cells.items, bounds, grid, flips_flat, tetrahedra.buckets())
  has_flat = done.any(job => not job.flat_at.is_empty())
  listed = if has_flat { tetrahedra.as_listed(bucket) } else { [] }
  (@lean, @flat, @to_send) = (0, [], [])
  for index, job in take done {
    invariant @has_joined(given[..bounds[index]], grid, flips_flat)

    spec (before, joined) = (self, job)
    @lean += job.lean
    @flat.append(job.flat_at.map(at => listed[bounds[index] + at]))
    @to_send.push(take job.far_faces)
    proof joining_a_job(
      self,
      before,
      joined,
      given,
      bounds[index],
      bounds[index + 1],
      grid,
      flips_flat,
    )
  }

  proof if @flat.is_empty() or flips_flat == rules.is_mostly_left(tetrahedra.rows, grid) {
    unpacking_gives_the_cells(@cells, tetrahedra, bucket, grid, flips_flat)
  }
}

spec fn are_bounds(bounds: [Int], size: Int) -> Bool {
  bounds.first() == 0 and bounds.last() == size and every later, bound in bounds {
    0 <= bound <= size and every at in 0..later { bounds[at] <= bound }
  }
}

fn job_bounds(size: Size, job_cells: Size) -> List<Int> {
  require job_cells > 0
  claim are_bounds(result, size)

  step = size.ceil_div(max(size.ceil_div(job_cells), 1))
  var bounds: List<Int> = [0], end = 0
  while end < size {
    end = min(end + step, size)
    bounds.push(end)
  }

  bounds
}

data Unpacked { lean: Int, flat_at: List<Size>, far_faces: Batch }

fn run_jobs(
  edit cells: [Cell],
  bounds: [Int],
  grid: Grid,
  flips_flat: Bool,
  buckets: Buckets,
) -> List<Unpacked> {
  spec given = old cells
  proved require are_bounds(bounds, cells.size)
  claim cells == all_oriented(given, grid, flips_flat), result.size == bounds.size - 1
  claim every at, job in result {
    job.is_from(given[bounds[at]..bounds[at + 1]], grid, flips_flat)
  }

  parallel.map_parts(edit cells, bounds, (job, edit part) => {
    invariant every at, cell in given {
      cells[at] == if at < bounds[job] { rules.oriented(cell, grid, flips_flat) } else { cell }
    }

    run_job(edit part, grid, flips_flat, buckets)
  })
}

fn run_job(edit cells: [Cell], grid: Grid, flips_flat: Bool, buckets: Buckets) -> Unpacked {
  spec given = old cells
  claim cells == all_oriented(given, grid, flips_flat), result.is_from(given, grid, flips_flat)

  (lean, flat_at) = grid.flip_left_handed(edit cells)
  for index, at in flat_at {
    invariant every k, cell in given {
      cells[k]
        == rules.oriented(cell, grid, flips_flat and k < (flat_at.get(index) else given.size))
    }

    cells[at].tag ^= u32(flips_flat)
  }

  prove cells == all_oriented(given, grid, flips_flat)
  Unpacked { lean, flat_at, far_faces: matching.far_faces(cells, buckets) }
}

spec fn jobs_per_bucket(buckets: Buckets) -> Int { buckets.width().ceil_div(job_corners) }

fn match_shelf<T: Owned>(
  edit benches: [Bench],
  first: Size,
  far: Store,
  cells: ProofOnly<List<Cell>>,
  use: pure fn(take Surfaces) -> T,
) -> List<T> {
  proved require have_their_cells(benches, cells, far.buckets, first),
    every cell in cells { cell.is_sound() }
  proved require has_far_faces(far, cells, first, first + benches.size)
  claim result.size == benches.size * jobs_per_bucket(far.buckets)

  (count, buckets) = (benches.size, far.buckets)
  corners = min(buckets.width(), job_corners)
  found = parallel.map_parts(edit benches, List.filled_by(count + 1, at => at), (at, edit one) => {
    matching.gather_far_faces(far, first + at, edit one[0].far)
    proof a_bench_has_its_faces(one[0], far, cells, first, first + at, first + count)
    parallel.filled_by(buckets.width() / corners, job => {
      use(one[0].match_job(buckets, first + at, job, cells))
    })
  })

  var all = List<T>()
  for at, results in take found {
    invariant all.size == at * jobs_per_bucket(buckets)

    all.append(results)
  }

  all
}

// `cells` is all of the mesh's.
fn Bench.match_job(
  self,
  buckets: Buckets,
  bucket: Size,
  job: Size,
  cells: ProofOnly<List<Cell>>,
) -> Surfaces {
  spec sides = rules.all_sides(cells)
  spec base = bucket << buckets.shift
  spec width = min(buckets.width(), job_corners)
  require bucket < (1 << 32) >> buckets.shift
  proved require @has_faces(sides, base, base + buckets.width()), job < buckets.width() / width

  // Each face in the job's range is filed by all of its owners, and no other face is filed.
  claim result.has_filed(faces_between(sides, base + job * width, base + job * width + width))

  corners = min(buckets.width(), job_corners)
  found = matching.match_faces(@cells, @far, job * corners, corners)
  proof a_job_is_aligned(buckets, bucket, job)
  proof filing_ignores_order(
    found,
    matching.faces_in(@cells, @far),
    sides,
    base + job * width,
    base + job * width + width,
  )
  found
}
