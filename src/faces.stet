// Shuffles the faces out of tetrahedra, and gives each a standard key by which it can be matched.
import ./mesh { Corner, Material, Owner, Triangle }

// A face's corners in rising order.
pub data FaceKey { low: Corner, middle: Corner, high: Corner }

pub FaceKey is Ordered

// An owner in the high 31 bits, and in the lowest, whether its corners are listed the wrong way
// round. That makes a Face 16 bytes, and lets one vector lane carry both.
pub type Tag = u32

pub fn make_tag(owner: Owner, is_flipped: Bool) -> Tag { owner * 2 + u32(is_flipped) }

// One tetrahedron's side of a face.
pub data Face { key: FaceKey, tag: Tag }

pub fn Face.owner(self) -> Owner { @tag >> 1 }

pub fn Face.is_flipped(self) -> Bool { (@tag & 1) == 1 }

// Returns the corners the right way round, with the lowest first.
pub fn Face.triangle(self) -> Triangle {
  FaceKey { low, middle, high } = @key
  if @is_flipped() { [low, high, middle] } else { [low, middle, high] }
}

// A face, with its owner's material.
pub data Side { face: Face, material: Material }

// A tetrahedron that's ready to give its faces.
pub data Cell { corners: [Corner; 4], tag: Tag, material: Material }

// The three-value sorting network. Each exchange turns the triangle over, so it flips the tag.
pub inline fn sort_corners(a: Corner, b: Corner, c: Corner, tag: Tag) -> Face {
  claim result.key.low <= result.key.middle <= result.key.high

  (smaller, larger) = (min(a, b), max(a, b))
  (other, high) = (min(larger, c), max(larger, c))
  (low, middle) = (min(smaller, other), max(smaller, other))
  flips = u32(a > b) ^ u32(larger > c) ^ u32(smaller > other)
  Face { key: FaceKey { low, middle, high }, tag: tag ^ flips }
}

// Shuffles that pick each face's corners out of a vector that holds two tetrahedra. Lane k gets the
// face opposite corner k, pointing outward if its tetrahedron is right-handed.
const first_corners: [u32; 8] = [1, 0, 0, 0, 5, 4, 4, 4]
const second_corners: [u32; 8] = [2, 3, 1, 2, 6, 7, 5, 6]
const third_corners: [u32; 8] = [3, 2, 3, 1, 7, 6, 7, 5]

// Two tetrahedra, which fill a 32-byte vector. Each one's tag is repeated for its four corners.
pub data Pair { corners: [Corner; 8] = [0; 8], tags: [Tag; 8] = [0; 8] }

pub inline fn Pair.put(edit self, half: Int, corners: [Corner; 4], tag: Tag) {
  require 0 <= half < 2

  for k in 0..4 { @corners[4 * half + k] = corners[k] }
  for k in 0..4 { @tags[4 * half + k] = tag }
}

// The eight faces of a Pair, one in each lane.
pub data PairFaces {
  lows: [Corner; 8] = [0; 8],
  middles: [Corner; 8] = [0; 8],
  highs: [Corner; 8] = [0; 8],
  tags: [Tag; 8] = [0; 8],
}

pub inline fn PairFaces.face(self, lane: Int) -> Face {
  require 0 <= lane < 8

  key = FaceKey { low: @lows[lane], middle: @middles[lane], high: @highs[lane] }
  Face { key, tag: @tags[lane] }
}

// In a `simd fn`, this is three shuffles and one pass through the network.
pub inline fn Pair.faces(self) -> PairFaces {
  claim every lane in 0..8 { result.face(lane) == @face_opposite(lane) }

  var row = [u32(0); 8], faces = PairFaces {}
  for k in 0..8 { row[k] = @corners[k] }
  for k in 0..8 {
    (a, b, c) = (row[first_corners[k]], row[second_corners[k]], row[third_corners[k]])
    face = sort_corners(a, b, c, @tags[k])
    faces.lows[k] = face.key.low
    faces.middles[k] = face.key.middle
    faces.highs[k] = face.key.high
    faces.tags[k] = face.tag
  }

  faces
}

// The face opposite the corner in `lane`, worked out without the shuffles.
pub spec fn Pair.face_opposite(self, lane: Int) -> Face {
  require 0 <= lane < 8

  at = if lane < 4 { 0 } else { 4 }
  (a, b, c, d) = (@corners[at], @corners[at + 1], @corners[at + 2], @corners[at + 3])
  match lane - at {
    0 => sort_corners(b, c, d, @tags[lane])
    1 => sort_corners(a, d, c, @tags[lane])
    2 => sort_corners(a, b, d, @tags[lane])
    else => sort_corners(a, c, b, @tags[lane])
  }
}

// Whether `triangle` is a, b, c, starting from any of the three.
pub spec fn runs_through(triangle: Triangle, a: Corner, b: Corner, c: Corner) -> Bool {
  triangle == [a, b, c] or triangle == [b, c, a] or triangle == [c, a, b]
}

pub proof fn keys_match_exactly_when_corners_do(
  first: Triangle,
  second: Triangle,
  first_tag: Tag,
  second_tag: Tag,
) {
  spec first_key = sort_corners(first[0], first[1], first[2], first_tag).key
  spec second_key = sort_corners(second[0], second[1], second[2], second_tag).key
  claim (first_key == second_key)
    == (runs_through(first, second[0], second[1], second[2])
      or runs_through(first, second[2], second[1], second[0]))
}

pub proof fn sorting_remembers_owner_and_direction(
  a: Corner,
  b: Corner,
  c: Corner,
  owner: Owner,
  is_flipped: Bool,
) {
  spec face = sort_corners(a, b, c, make_tag(owner, is_flipped))
  claim face.owner() == owner
  claim if is_flipped {
    runs_through(face.triangle(), c, b, a)
  } else {
    runs_through(face.triangle(), a, b, c)
  }
}

// Six times the signed volume of a, b, c, d. It's positive if the triangle a, b, c points toward d.
pub spec fn volume(a: [Int; 3], b: [Int; 3], c: [Int; 3], d: [Int; 3]) -> Int {
  (ux, uy, uz) = (b[0] - a[0], b[1] - a[1], b[2] - a[2])
  (vx, vy, vz) = (c[0] - a[0], c[1] - a[1], c[2] - a[2])
  (wx, wy, wz) = (d[0] - a[0], d[1] - a[1], d[2] - a[2])
  (uy * vz - uz * vy) * wx + (uz * vx - ux * vz) * wy + (ux * vy - uy * vx) * wz
}

// If a tetrahedron's tag says truly whether it's left-handed, no face points at its fourth corner.
pub proof fn faces_point_away_from_their_owner(pair: Pair, lane: Int, places: [[Int; 3]]) {
  require 0 <= lane < 8
  require every k in 0..8 { pair.corners[k] < places.size }

  spec at = if lane < 4 { 0 } else { 4 }
  spec corners = pair.corners
  spec listed = volume(
    places[corners[at]],
    places[corners[at + 1]],
    places[corners[at + 2]],
    places[corners[at + 3]],
  )

  require listed != 0 and (listed < 0) == (pair.tags[lane] % 2 == 1)

  spec face = pair.face_opposite(lane).triangle()
  claim volume(places[face[0]], places[face[1]], places[face[2]], places[corners[lane]]) < 0

  spec (a, b, c, d) = (corners[at], corners[at + 1], corners[at + 2], corners[at + 3])
  match lane - at {
    0 => sorted_face_side(b, c, d, a, pair.tags[lane], places)
    1 => sorted_face_side(a, d, c, b, pair.tags[lane], places)
    2 => sorted_face_side(a, b, d, c, pair.tags[lane], places)
    else => sorted_face_side(a, c, b, d, pair.tags[lane], places)
  }
}

proof fn sorted_face_side(
  a: Corner,
  b: Corner,
  c: Corner,
  apex: Corner,
  tag: Tag,
  places: [[Int; 3]],
) {
  require a < places.size, b < places.size, c < places.size, apex < places.size

  spec face = sort_corners(a, b, c, tag).triangle()
  spec listed = volume(places[a], places[b], places[c], places[apex])
  claim volume(places[face[0]], places[face[1]], places[face[2]], places[apex])
    == if tag % 2 == 1 { -listed } else { listed }

  reordering_corners(places[a], places[b], places[c], places[apex])
}

proof fn reordering_corners(a: [Int; 3], b: [Int; 3], c: [Int; 3], d: [Int; 3]) {
  spec listed = volume(a, b, c, d)
  claim volume(b, c, a, d) == listed, volume(c, a, b, d) == listed
  claim volume(a, c, b, d) == -listed, volume(b, a, c, d) == -listed, volume(c, b, a, d) == -listed
  claim volume(b, c, d, a) == -listed, volume(a, d, c, b) == -listed, volume(a, b, d, c) == -listed
}
