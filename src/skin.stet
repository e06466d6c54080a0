// Finds a whole mesh's surfaces and defects, on all cores.
//
// It goes through the corners in rising order, a shelf of buckets at a time. A face's lowest corner
// is never below its owner's, so a shelf has all its faces once its own tetrahedra are unpacked.
import parallel
import ./faces { Cell }
import ./grid { Grid }
import ./matching
import ./mesh { Point }
import ./store { Batch, Gathered, Store, shelf_buckets }
import ./surfaces { Surfaces }
import ./tetrahedra { Listed, Tetrahedra }

pub type Search {
  grid: Grid,
  tetrahedra: Tetrahedra,
  far_faces: Store,
  shelf: Size = 0,
  flat: List<Listed> = [],
  lean: Int = 0,  // how many more were right-handed than left-handed, on the earlier shelves
  is_mostly_left: Bool? = none,  // not worked out unless there's a flat tetrahedron
}

pub fn Search.new(points: [Point], take tetrahedra: Tetrahedra) -> Search {
  Search { grid: Grid.new(points), far_faces: Store.new(tetrahedra.buckets()), tetrahedra }
}

// What a search has found out about the tetrahedra themselves.
pub data Survey {
  count: Size,
  repeated: List<Listed>,  // those with a repeated corner, which own no faces
  flat: List<Listed>,      // others that have no volume
}

// Call this once `next_shelf` has returned none.
pub fn Search.finish(take self) -> Survey {
  @flat.sort_by_int(listed => listed.owner)
  Survey { count: @tetrahedra.count, repeated: @tetrahedra.repeated, flat: take @flat }
}

// Returns what `use` makes of each of the next shelf's buckets, in the order of their keys.
pub fn Search.next_shelf<T: Owned>(edit self, use: pure fn(take Surfaces) -> T) -> List<T>? {
  first = @shelf * shelf_buckets
  count = min(shelf_buckets, @tetrahedra.buckets().count - first)
  if count <= 0 { return none }

  var unpacked = parallel.filled_by(count, at => @unpack(first + at))
  if @is_mostly_left is none and unpacked.any(bucket => not bucket.flat.is_empty()) {
    @is_mostly_left = @lean + unpacked.sum(bucket => bucket.lean) + @lean_from(first + count) < 0
    if @is_mostly_left == true {
      unpacked = parallel.filled_by(count, at => @unpack(first + at))
    }
  }

  @tetrahedra.free_shelf(@shelf)
  for edit bucket in unpacked {
    @lean += bucket.lean
    @flat.extend(bucket.flat)
    if bucket.far_faces.take() is some(batch) { @far_faces.add(batch) }
  }

  found = parallel.filled_by(count, at => {
    var surfaces = Surfaces {}
    far = matching.gather_far_faces(@far_faces, first + at)
    matching.each_group(unpacked[at].cells, far, sides => surfaces.add(sides))
    use(surfaces)
  })

  @far_faces.free_shelf(@shelf)
  @shelf += 1
  found
}

data Unpacked { cells: Gathered<Cell>, far_faces: Batch?, lean: Int, flat: List<Listed> }

fn Search.unpack(self, bucket: Size) -> Unpacked {
  var cells = @tetrahedra.cells(bucket)
  (lean, flat_at) = @grid.flip_left_handed(edit cells.items)
  var flat = List<Listed>()
  if not flat_at.is_empty() {
    listed = @tetrahedra.as_listed(bucket)
    flat = flat_at.map(at => listed[at])

    // A flat tetrahedron has no inside, so it follows the convention of the rest of the mesh.
    for at in flat_at { cells.items[at].tag ^= u32(@is_mostly_left == true) }
  }

  far_faces = if cells.items.is_empty() {
    none
  } else {
    matching.far_faces(cells.items, @tetrahedra.buckets())
  }

  Unpacked { cells, far_faces, lean, flat }
}

fn Search.lean_from(self, first_bucket: Size) -> Int {
  parallel
    .filled_by(@tetrahedra.buckets().count - first_bucket, at => {
      var cells = @tetrahedra.cells(first_bucket + at)
      @grid.flip_left_handed(edit cells.items).0
    })
    .sum()
}
