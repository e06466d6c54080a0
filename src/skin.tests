import random
import ./mesh { Triangle }

// Some fours of these are in one plane, and the last two are at the same place.
const places: [[Int; 3]; 8] = [
  [0, 0, 0],
  [4, 0, 0],
  [0, 4, 0],
  [0, 0, 4],
  [4, 4, 0],
  [1, 1, -3],
  [3, 2, 5],
  [3, 2, 5],
]

type Place = u32 where it < 8
type FewMaterials = i32 where -1 <= it <= 1
type SmallSize = Int where 1 <= it <= 5
data Sample { corners: [Place; 4], material: FewMaterials }

fn mesh_of(take tetrahedra: List<Tetrahedron>) -> Mesh {
  Mesh { points: places.map(p => Point { x: F64(p[0]), y: F64(p[1]), z: F64(p[2]) }), tetrahedra }
}

// Most samples repeat a corner, so each is followed by a tetrahedron that doesn't.
fn sample_mesh(samples: [Sample], seed: u32) -> Mesh {
  var rng = random.new(seed), deck: [u32; 8] = [0, 1, 2, 3, 4, 5, 6, 7]
  var tetrahedra = List<Tetrahedron>()
  for sample in samples {
    [a, b, c, d] = sample.corners
    material = sample.material
    rng.shuffle(edit deck)
    tetrahedra.push(Tetrahedron { corners: [a, b, c, d], material })
    tetrahedra.push(Tetrahedron { corners: [deck[0], deck[1], deck[2], deck[3]], material })
  }

  mesh_of(tetrahedra)
}

data Findings {
  outer: List<(Triangle, Int)> = [],
  boundaries: List<(Triangle, Int, Int)> = [],
  crowded: List<(Triangle, List<Int>)> = [],
  overlaps: List<(Triangle, List<Int>)> = [],
  repeated: List<Int> = [],
  flat: List<Int> = [],
}

// Positive if the triangle a, b, c points toward d.
fn side_of(a: u32, b: u32, c: u32, d: u32) -> Int {
  edges = [b, c, d].map(to => List.filled_by(3, axis => places[to][axis] - places[a][axis]))
  [0, 1, 2].sum(i => {
    (j, k) = ((i + 1) % 3, (i + 2) % 3)
    (edges[0][j] * edges[1][k] - edges[0][k] * edges[1][j]) * edges[2][i]
  })
}

// Turns the face a, b, c so that it points away from its owner's other corner.
fn pointing_away(face: Triangle, corners: [u32; 4], is_mostly_left: Bool) -> Triangle {
  [a, b, c] = face
  apex = corners.first_where(corner => not face.has(corner)) else panic("there's no fourth corner")
  var points_in = side_of(a, b, c, apex) > 0
  if side_of(a, b, c, apex) == 0 {
    // An even reordering of a right-handed tetrahedron is right-handed too.
    order = [a, b, c, apex].filter_map(corner => corners.find(corner))
    inversions = [1, 2, 3].sum(i => order[..i].count(earlier => earlier > order[i]))
    points_in = (inversions % 2 == 0) != is_mostly_left
  }

  if points_in { [a, c, b] } else { face }
}

// The plain version: for every three points, it asks every tetrahedron whether it has them.
fn model(tetrahedra: [Tetrahedron]) -> Findings {
  var found = Findings {}, sound = List<Int>(), lean = 0
  for at, tetrahedron in tetrahedra {
    [a, b, c, d] = tetrahedron.corners
    if Set.of([a, b, c, d]).size < 4 {
      found.repeated.push(at)
      continue
    }

    sound.push(at)
    lean += side_of(a, b, c, d).sign()
    if side_of(a, b, c, d) == 0 { found.flat.push(at) }
  }

  for number in 0..512 {
    face = [u32(number / 64), u32(number / 8 % 8), u32(number % 8)]
    if not (face[0] < face[1] < face[2]) { continue }
    owners = sound.filter(at => face.all(corner => tetrahedra[at].corners.has(corner)))
    sides = owners.map(at => pointing_away(face, tetrahedra[at].corners, lean < 0))
    if owners.size == 1 { found.outer.push((sides[0], owners[0])) }
    if owners.size > 2 { found.crowded.push((face, owners)) }
    if owners.size != 2 { continue }
    if sides[0] == sides[1] { found.overlaps.push((face, owners)) }
    for i in 0..2 {
      if tetrahedra[owners[i]].material < tetrahedra[owners[1 - i]].material {
        found.boundaries.push((sides[i], owners[i], owners[1 - i]))
      }
    }
  }

  found
}

fn with_fault(skin: Skin, fault: surfaces.Fault) -> List<(Triangle, List<Int>)> {
  skin.surfaces.bad_faces
    .filter(bad => bad.fault == fault)
    .map(bad => ([bad.key.low, bad.key.middle, bad.key.high], bad.owners.map(at => Int(at))))
}

fn findings(skin: Skin) -> Findings {
  Findings {
    outer: skin.surfaces.outer.map(face => (face.triangle(), Int(face.owner()))),
    boundaries: skin.surfaces.boundaries.map(boundary => {
      (boundary.face.triangle(), Int(boundary.face.owner()), Int(boundary.neighbor))
    }),
    crowded: with_fault(skin, :crowded),
    overlaps: with_fault(skin, :overlap),
    repeated: skin.repeated.map(at => Int(at)),
    flat: skin.flat.map(at => Int(at)),
  }
}

test "finds what the plain version does, however the work is divided" (
  samples: List<Sample>,
  seed: u32,
  batch: SmallSize,
  bucket: SmallSize,
) {
  solid = sample_mesh(samples, seed)
  expect findings(find(solid, WorkSizes { batch, bucket })) == model(solid.tetrahedra)
}

// Lists the outer faces and then the boundaries, with their owners in place of the owners' numbers.
fn surface_of(solid: Mesh, sizes: WorkSizes) -> List<(Triangle, List<Tetrahedron>)> {
  found = findings(find(solid, sizes))
  var surface = List<(Triangle, List<Tetrahedron>)>()
  for (triangle, owner) in found.outer { surface.push((triangle, [solid.tetrahedra[owner]])) }
  for (triangle, owner, neighbor) in found.boundaries {
    surface.push((triangle, [solid.tetrahedra[owner], solid.tetrahedra[neighbor]]))
  }

  surface
}

test "reordering the tetrahedra never changes the surface" (
  samples: List<Sample>,
  seed: u32,
  size: SmallSize,
) {
  var solid = sample_mesh(samples, seed), rng = random.new(seed)
  sizes = WorkSizes { batch: size, bucket: size }
  before = surface_of(solid, sizes)
  rng.shuffle(edit solid.tetrahedra)
  expect surface_of(solid, sizes) == before
}

test "a lone tetrahedron's faces point outward, in whatever order it lists its corners" {
  var corners: [u32; 4] = [0, 1, 2, 3]
  for at in 1..4 { corners.swap(at, each(0..at + 1)) }
  expect findings(find(mesh_of([Tetrahedron { corners, material: 1 }])))
    == Findings { outer: [([0, 2, 1], 0), ([0, 1, 3], 0), ([0, 3, 2], 0), ([1, 2, 3], 0)] }
}

test "a tetrahedron with a repeated corner cuts no hole in its neighbor" {
  found = findings(find(mesh_of([
    Tetrahedron { corners: [0, 1, 2, 1], material: 1 },
    Tetrahedron { corners: [0, 1, 2, 3], material: 1 },
  ])))
  expect found.outer.size == 4 and found.repeated == [0] and found.crowded.is_empty()
}

test "an empty mesh has no skin" { expect findings(find(Mesh {})) == Findings {} }
