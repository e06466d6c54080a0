// Finds a whole mesh's surfaces and defects, on all cores.
//
// It goes through the corners in rising order, a shelf of buckets at a time. A face's lowest corner
// is never below its owner's, so a shelf has all its faces once its own tetrahedra are unpacked.
import parallel
import ./faces { Cell, Side }
import ./grid { Grid }
import ./matching
import ./mesh { Point }
import ./store { Batch, Gathered, Store, shelf_buckets }
import ./surfaces { Surfaces }
import ./tetrahedra { Listed, Tetrahedra }

// A bucket's work is cut into jobs of about these sizes, which any core that's idle can take.
pub const usual_job_cells = 1 << 16
const job_corners = 1 << 11

pub type Search {
  grid: Grid,
  tetrahedra: Tetrahedra,
  far_faces: Store,
  job_cells: Size,
  benches: List<Bench> = [],
  shelf: Size = 0,
  flat: List<Listed> = [],
  lean: Int = 0,  // how many more were right-handed than left-handed, on the earlier shelves
  is_mostly_left: Bool? = none,  // not worked out unless there's a flat tetrahedron
}

// Where one bucket is worked on. Its lists are used again for the next shelf.
data Bench {
  cells: Gathered<Cell> = Gathered {},
  far: Gathered<Side> = Gathered {},
  lean: Int = 0,
  flat: List<Listed> = [],
  to_send: List<Batch> = [],  // the far faces of `cells`
}

// `job_cells` only affects speed.
pub fn Search.new(
  points: [Point],
  take tetrahedra: Tetrahedra,
  job_cells: Size = usual_job_cells,
) -> Search {
  require 0 < job_cells <= store.max_batch_size

  far_faces = Store.new(tetrahedra.buckets())
  Search { grid: Grid.new(points), far_faces, tetrahedra, job_cells }
}

// What a search has found out about the tetrahedra themselves.
pub data Survey {
  count: Size,
  repeated: List<Listed>,  // those with a repeated corner, which own no faces
  flat: List<Listed>,      // others that have no volume
}

// Call this once `next_shelf` has returned none.
pub fn Search.finish(take self) -> Survey {
  spec rows = (old self).tetrahedra.rows
  claim if rows.size <= mesh.max_count { tetrahedra.lists_the_repeats(result.repeated, rows) }

  @flat.sort_by_int(listed => listed.owner)
  Survey { count: @tetrahedra.count, repeated: @tetrahedra.repeated, flat: take @flat }
}

// Returns what `use` makes of each part of the next shelf, in the order of their keys.
pub fn Search.next_shelf<T: Owned>(edit self, use: pure fn(take Surfaces) -> T) -> List<T>? {
  claim @tetrahedra.rows == (old self).tetrahedra.rows

  first = @shelf * shelf_buckets
  count = min(shelf_buckets, @tetrahedra.buckets().count - first)
  if count <= 0 { return none }
  @benches.truncate(count)
  @benches.grow_to(count, Bench {})

  @unpack(first)
  if @is_mostly_left is none and @benches.any(bench => not bench.flat.is_empty()) {
    @is_mostly_left = @lean + @benches.sum(bench => bench.lean) + @lean_from(first + count) < 0
    if @is_mostly_left == true { @unpack(first) }
  }

  for edit bench in @benches {
    @lean += bench.lean
    @flat.extend(bench.flat)
    for batch in take bench.to_send.take() { @far_faces.add(batch) }
  }

  @tetrahedra.free_shelf(@shelf)
  width = @tetrahedra.buckets().width()
  found = parallel.map_parts(edit @benches, List.filled_by(count + 1, at => at), (at, edit one) => {
    matching.gather_far_faces(@far_faces, first + at, edit one[0].far)
    one[0].match_faces(width, use)
  })

  @far_faces.free_shelf(@shelf)
  @shelf += 1
  var all = List<T>()
  for results in take found { all.append(results) }
  all
}

fn Search.unpack(edit self, first_bucket: Size) {
  flips_flat = @is_mostly_left == true
  @benches.parallel_each((at, edit bench) => {
    bench.unpack(@tetrahedra, first_bucket + at, @grid, flips_flat, @job_cells)
  })
}

fn Search.lean_from(self, first_bucket: Size) -> Int {
  leans = parallel.filled_by(@tetrahedra.buckets().count - first_bucket, at => {
    var cells = Gathered<Cell> {}
    @tetrahedra.gather(first_bucket + at, edit cells)
    @grid.flip_left_handed(edit cells.items).0
  })

  leans.sum()
}

// A flat tetrahedron has no inside, so `flips_flat` gives it the rest of the mesh's convention.
fn Bench.unpack(
  edit self,
  tetrahedra: Tetrahedra,
  bucket: Size,
  grid: Grid,
  flips_flat: Bool,
  job_cells: Size,
) {
  tetrahedra.gather(bucket, edit @cells)
  size = @cells.items.size
  jobs = size.ceil_div(job_cells)
  bounds = List.filled_by(jobs + 1, job => job * size / max(jobs, 1))
  done = parallel.map_parts(edit @cells.items, bounds, (_, edit cells) => {
    (lean, flat_at) = grid.flip_left_handed(edit cells)
    for at in flat_at { cells[at].tag ^= u32(flips_flat) }
    (lean, flat_at, matching.far_faces(cells, tetrahedra.buckets()))
  })

  has_flat = done.any(((_, flat_at, _)) => not flat_at.is_empty())
  listed = if has_flat { tetrahedra.as_listed(bucket) } else { [] }
  (@lean, @flat, @to_send) = (0, [], [])
  for job, (lean, flat_at, batch) in take done {
    @lean += lean
    for at in flat_at { @flat.push(listed[bounds[job] + at]) }
    @to_send.push(batch)
  }
}

fn Bench.match_faces<T: Owned>(self, width: Size, use: pure fn(take Surfaces) -> T) -> List<T> {
  corners = min(width, job_corners)
  parallel.filled_by(width / corners, job => {
    use(matching.match_faces(@cells, @far, job * corners, corners))
  })
}
