import random
import ./mesh { Tetrahedron, Triangle }
import ./plain { PlainMesh, Skin }

// Some fours of these are in one plane, and the last two are at the same place.
const places: [[Int; 3]; 8] = [
  [0, 0, 0],
  [4, 0, 0],
  [0, 4, 0],
  [0, 0, 4],
  [4, 4, 0],
  [1, 1, -3],
  [3, 2, 5],
  [3, 2, 5],
]

type Place = u32 where it < 8
type FewMaterials = i32 where -1 <= it <= 1
type SmallSize = Int where 1 <= it <= 5
type SmallShift = Int where 0 <= it <= 3
data Sample { corners: [Place; 4], material: FewMaterials }

fn mesh_of(take tetrahedra: List<Tetrahedron>) -> PlainMesh {
  PlainMesh {
    points: places.map(p => Point { x: F64(p[0]), y: F64(p[1]), z: F64(p[2]) }),
    tetrahedra,
  }
}

// Most samples repeat a corner, so each is followed by a tetrahedron that doesn't.
fn sample_mesh(samples: [Sample], seed: u32) -> PlainMesh {
  var rng = random.new(seed), deck: [u32; 8] = [0, 1, 2, 3, 4, 5, 6, 7]
  var tetrahedra = List<Tetrahedron>()
  for sample in samples {
    [a, b, c, d] = sample.corners
    material = sample.material
    rng.shuffle(edit deck)
    tetrahedra.push(Tetrahedron { corners: [a, b, c, d], material })
    tetrahedra.push(Tetrahedron { corners: [deck[0], deck[1], deck[2], deck[3]], material })
  }

  mesh_of(tetrahedra)
}

// Spreads the points out among unused ones, so that they're in many buckets and shelves.
const spread = 7

fn skin_of(
  solid: PlainMesh,
  part_size: Size = 100,
  shift: store.Shift = 12,
  job_cells: Size = usual_job_cells,
) -> Skin {
  points = List.filled_by(spread * solid.points.size, at => solid.points[at / spread])
  listed = solid.tetrahedra.map(tetrahedron => {
    [a, b, c, d] = tetrahedron.corners
    Tetrahedron { ..tetrahedron, corners: [a * spread, b * spread, c * spread, d * spread] }
  })

  plain.search(PlainMesh { points, tetrahedra: listed }.filed(part_size, shift), job_cells)
}

fn unspread<n>(corners: [u32; n]) -> [u32; n] {
  var near = corners
  for edit corner in near { corner /= spread }
  near
}

data Findings {
  outer: List<(Triangle, Int)> = [],
  boundaries: List<(Triangle, Int, Int)> = [],
  crowded: List<(Triangle, List<Int>)> = [],
  overlaps: List<(Triangle, List<Int>)> = [],
  repeated: List<(Int, [u32; 4])> = [],
  flat: List<(Int, [u32; 4])> = [],
}

// Positive if the triangle a, b, c points toward d.
fn side_of(a: u32, b: u32, c: u32, d: u32) -> Int {
  edges = [b, c, d].map(to => List.filled_by(3, axis => places[to][axis] - places[a][axis]))
  [0, 1, 2].sum(i => {
    (j, k) = ((i + 1) % 3, (i + 2) % 3)
    (edges[0][j] * edges[1][k] - edges[0][k] * edges[1][j]) * edges[2][i]
  })
}

// Turns the face a, b, c so that it points away from its owner's other corner.
fn pointing_away(face: Triangle, corners: [u32; 4], is_mostly_left: Bool) -> Triangle {
  [a, b, c] = face
  apex = corners.first_where(corner => not face.has(corner)) else panic("there's no fourth corner")
  var points_in = side_of(a, b, c, apex) > 0
  if side_of(a, b, c, apex) == 0 {
    // An even reordering of a right-handed tetrahedron is right-handed too.
    order = [a, b, c, apex].filter_map(corner => corners.find(corner))
    inversions = [1, 2, 3].sum(i => order[..i].count(earlier => earlier > order[i]))
    points_in = (inversions % 2 == 0) != is_mostly_left
  }

  if points_in { [a, c, b] } else { face }
}

// The plain version: for every three points, it asks every tetrahedron whether it has them.
fn model(tetrahedra: [Tetrahedron]) -> Findings {
  var found = Findings {}, sound = List<Int>(), lean = 0
  for at, tetrahedron in tetrahedra {
    [a, b, c, d] = tetrahedron.corners
    if Set.of([a, b, c, d]).size < 4 {
      found.repeated.push((at, [a, b, c, d]))
      continue
    }

    sound.push(at)
    lean += side_of(a, b, c, d).sign()
    if side_of(a, b, c, d) == 0 { found.flat.push((at, [a, b, c, d])) }
  }

  for number in 0..512 {
    face = [u32(number / 64), u32(number / 8 % 8), u32(number % 8)]
    if not (face[0] < face[1] < face[2]) { continue }
    owners = sound.filter(at => face.all(corner => tetrahedra[at].corners.has(corner)))
    sides = owners.map(at => pointing_away(face, tetrahedra[at].corners, lean < 0))
    if owners.size == 1 { found.outer.push((sides[0], owners[0])) }
    if owners.size > 2 { found.crowded.push((face, owners)) }
    if owners.size != 2 { continue }
    if sides[0] == sides[1] { found.overlaps.push((face, owners)) }
    for i in 0..2 {
      if tetrahedra[owners[i]].material < tetrahedra[owners[1 - i]].material {
        found.boundaries.push((sides[i], owners[i], owners[1 - i]))
      }
    }
  }

  found
}

fn with_fault(skin: Skin, fault: surfaces.Fault) -> List<(Triangle, List<Int>)> {
  skin.surfaces.bad_faces
    .filter(bad => bad.fault == fault)
    .map(
      bad => (unspread([bad.key.low, bad.key.middle, bad.key.high]), bad.owners.map(at => Int(at)))
    )
}

fn findings(skin: Skin) -> Findings {
  Findings {
    outer: skin.surfaces.outer.map(
      side => (unspread(side.face.triangle()), Int(side.face.owner()))
    ),
    boundaries: skin.surfaces.boundaries.map(boundary => {
      (lower, higher) = (boundary.lower.face, boundary.higher.face)
      (unspread(lower.triangle()), Int(lower.owner()), Int(higher.owner()))
    }),
    crowded: with_fault(skin, :crowded),
    overlaps: with_fault(skin, :overlap),
    repeated: skin.survey.repeated.map(listed => (Int(listed.owner), unspread(listed.corners))),
    flat: skin.survey.flat.map(listed => (Int(listed.owner), unspread(listed.corners))),
  }
}

test "finds what the plain version does, however the work is divided" (
  samples: List<Sample>,
  seed: u32,
  part_size: SmallSize,
  shift: SmallShift,
) {
  solid = sample_mesh(samples, seed)
  expected = model(solid.tetrahedra)
  for job_cells in [1, 3, usual_job_cells] {
    expect findings(skin_of(solid, part_size, shift, job_cells)) == expected
  }
}

// Lists the outer faces and then the boundaries, with their owners in place of the owners' numbers.
fn surface_of(
  solid: PlainMesh,
  part_size: Size,
  shift: store.Shift,
) -> List<(Triangle, List<Tetrahedron>)> {
  found = findings(skin_of(solid, part_size, shift))
  var surface = List<(Triangle, List<Tetrahedron>)>()
  for (triangle, owner) in found.outer { surface.push((triangle, [solid.tetrahedra[owner]])) }
  for (triangle, owner, neighbor) in found.boundaries {
    surface.push((triangle, [solid.tetrahedra[owner], solid.tetrahedra[neighbor]]))
  }

  surface
}

test "reordering the tetrahedra never changes the surface" (
  samples: List<Sample>,
  seed: u32,
  part_size: SmallSize,
  shift: SmallShift,
) {
  var solid = sample_mesh(samples, seed), rng = random.new(seed)
  before = surface_of(solid, part_size, shift)
  rng.shuffle(edit solid.tetrahedra)
  expect surface_of(solid, part_size, shift) == before
}

test "a lone tetrahedron's faces point outward, in whatever order it lists its corners" {
  var corners: [u32; 4] = [0, 1, 2, 3]
  for at in 1..4 { corners.swap(at, each(0..at + 1)) }
  expect findings(skin_of(mesh_of([Tetrahedron { corners, material: 1 }])))
    == Findings { outer: [([0, 2, 1], 0), ([0, 1, 3], 0), ([0, 3, 2], 0), ([1, 2, 3], 0)] }
}

test "a tetrahedron with a repeated corner cuts no hole in its neighbor" {
  found = findings(skin_of(mesh_of([
    Tetrahedron { corners: [0, 1, 2, 1], material: 1 },
    Tetrahedron { corners: [0, 1, 2, 3], material: 1 },
  ])))
  expect found.outer.size == 4
    and found.repeated == [(0, [0, 1, 2, 1])]
    and found.crowded.is_empty()
}

test "an empty mesh has no skin" { expect findings(skin_of(PlainMesh {})) == Findings {} }

test "a flat tetrahedron follows the majority, even if that's on a later shelf" {
  flat = Tetrahedron { corners: [0, 1, 2, 4], material: 1 }
  later = Tetrahedron { corners: each([3, 4, 5, 6], [4, 3, 5, 6]), material: 1 }
  solid = mesh_of([flat, later])
  expect findings(skin_of(solid, shift: 0)) == model(solid.tetrahedra)
}

test "a flat tetrahedron in any of a bucket's jobs is named, and follows all of their majority" {
  right = Tetrahedron { corners: [0, 1, 2, 3], material: 1 }
  left = Tetrahedron { corners: [0, 2, 1, 3], material: 1 }
  var listed = List.filled_by(4, _ => each(right, left))
  listed.insert(each(0..5), Tetrahedron { corners: [4, 1, 0, 2], material: 1 })
  expect findings(skin_of(mesh_of(listed), job_cells: 2)) == model(listed)
}

// Only a mesh with millions of points gets such buckets by itself.
test "buckets that are several jobs wide give what narrow ones do" {
  var rng = random.new(1), deck = List.filled_by(9, at => u32(1100 * at))
  solid = PlainMesh {
    points: List.filled_by(9000, _ => Point { x: rng.float(), y: rng.float(), z: rng.float() }),
    tetrahedra: List.filled_by(60, at => {
      rng.shuffle(edit deck)
      Tetrahedron { corners: [deck[0], deck[1], deck[2], 8999], material: i32(at % 2) }
    }),
  }

  expect plain.search(solid.filed(shift: each(12, 13))) == plain.search(solid.filed(shift: 9))
}

test "the last corners are searched, however few buckets their shelf has" {
  count = u32(each(4..70))
  solid = PlainMesh {
    points: List.filled_by(count, at => Point { x: F64(at), y: F64(at * at), z: F64(at.pow(3)) }),
    tetrahedra: [
      Tetrahedron { corners: [count - 1, count - 2, count - 3, count - 4], material: 1 },
    ],
  }

  expect plain.search(solid.filed(shift: 2)).surfaces.outer.size == 4
}
