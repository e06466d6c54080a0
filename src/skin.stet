// Finds a whole mesh's surfaces and defects, on all cores.
import parallel
import ./faces { Pair }
import ./geometry { Handedness }
import ./matching { Batch, Buckets }
import ./mesh { Mesh, Owner, Point, Tetrahedron }
import ./surfaces { Surfaces }

pub data Skin {
  surfaces: Surfaces,
  repeated: List<Owner>,  // tetrahedra with a repeated corner, which own no faces
  flat: List<Owner>,      // others that have no volume
}

pub fn Skin.defect_count(self) -> Int { @repeated.size + @flat.size + @surfaces.bad_faces.size }

// How many tetrahedra's faces go in a batch, and in an average bucket. They only affect speed.
pub data WorkSizes { batch: Size = 1 << 14, bucket: Size = 1 << 12 } where batch > 0 and bucket > 0

pub fn find(solid: Mesh, sizes: WorkSizes = WorkSizes {}) -> Skin {
  claim every at in 0..solid.tetrahedra.size {
    result.repeated.any(owner => owner == at) == repeats_a_corner(solid.tetrahedra[at])
  }

  tetrahedra = solid.tetrahedra
  shapes = shapes_of(solid)
  is_mostly_left = shapes.count(shape => shape == :left) > shapes.count(shape => shape == :right)

  buckets = Buckets.new(u32(solid.points.size), tetrahedra.size / sizes.bucket)
  batches = parallel.filled_by(tetrahedra.size.ceil_div(sizes.batch), index => {
    start = index * sizes.batch
    end = min(start + sizes.batch, tetrahedra.size)
    var pairs = List.filled((end - start).ceil_div(2), Pair {}), count = 0
    for owner in start..end {
      shape = shapes[owner] else continue
      tag = faces.make_tag(u32(owner), is_inside_out(shape, is_mostly_left))
      pairs[count / 2].put(count % 2, tetrahedra[owner].corners, tag)
      count += 1
    }

    Batch.new(pairs, 4 * count, buckets)
  })

  Skin {
    surfaces: match_faces(batches, buckets, tetrahedra),
    repeated: owners_with(shapes, none),
    flat: owners_with(shapes, :flat),
  }
}

const prefetch_distance = 16

fn shapes_of(solid: Mesh) -> List<Handedness?> {
  claim result.size == solid.tetrahedra.size
  claim every at in 0..result.size {
    (result[at] is none) == repeats_a_corner(solid.tetrahedra[at])
  }

  parallel.filled_by(solid.tetrahedra.size, owner => {
    if solid.tetrahedra.get(owner + prefetch_distance) is some(later) {
      for corner in later.corners { solid.points.prefetch(corner) }
    }

    shape_of(solid.tetrahedra[owner], solid.points)
  })
}

pub spec fn repeats_a_corner(tetrahedron: Tetrahedron) -> Bool {
  [a, b, c, d] = tetrahedron.corners
  [b, c, d].has(a) or [c, d].has(b) or c == d
}

// Returns none if a corner is repeated.
fn shape_of(tetrahedron: Tetrahedron, points: [Point]) -> Handedness? {
  claim (result is none) == repeats_a_corner(tetrahedron)

  [a, b, c, d] = tetrahedron.corners
  if (a == b) | (a == c) | (a == d) | (b == c) | (b == d) | (c == d) { return none }
  geometry.handedness(points[a], points[b], points[c], points[d])
}

// A flat tetrahedron has no inside, so it follows the convention of the rest of the mesh.
fn is_inside_out(shape: Handedness, is_mostly_left: Bool) -> Bool {
  (shape == :left) | ((shape == :flat) & is_mostly_left)
}

fn match_faces(batches: [Batch], buckets: Buckets, tetrahedra: [Tetrahedron]) -> Surfaces {
  // These are read at random for every inner face, so they're packed to miss the cache less.
  materials = parallel.map(tetrahedra, tetrahedron => tetrahedron.material)
  parts = parallel.filled_by(buckets.count, bucket => {
    var part = Surfaces {}
    matching.each_group(batches, bucket, sides => part.add(sides, materials))
    part.sort()
    part
  })

  // The buckets are in the order of their keys, so the whole is sorted too.
  var whole = Surfaces {}
  for part in take parts { whole.append(part) }
  whole
}

fn owners_with(shapes: [Handedness?], wanted: Handedness?) -> List<Owner> {
  claim every at in 0..shapes.size { result.any(owner => owner == at) == (shapes[at] == wanted) }

  var owners = List<Owner>()
  for owner, shape in shapes {
    if shape == wanted { owners.push(u32(owner)) }
  }

  owners
}
