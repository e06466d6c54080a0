// Shuffles the faces out of tetrahedra, and gives each a standard key by which it can be matched.
import ./mesh { Corner, Owner, Triangle }

// A face's corners in rising order.
pub data FaceKey { low: Corner, middle: Corner, high: Corner }

pub FaceKey is Ordered

// An owner in the high 31 bits, and in the lowest, whether its corners are listed the wrong way
// round. That makes a Face 16 bytes, and lets one vector lane carry both.
pub type Tag = u32

pub fn make_tag(owner: Owner, is_flipped: Bool) -> Tag { owner * 2 + u32(is_flipped) }

// One tetrahedron's side of a face.
pub data Face { key: FaceKey, tag: Tag }

pub fn Face.owner(self) -> Owner { @tag >> 1 }

pub fn Face.is_flipped(self) -> Bool { (@tag & 1) == 1 }

// Returns the corners the right way round, with the lowest first.
pub fn Face.triangle(self) -> Triangle {
  FaceKey { low, middle, high } = @key
  if @is_flipped() { [low, high, middle] } else { [low, middle, high] }
}

// The three-value sorting network. Each exchange turns the triangle over, so it flips the tag.
pub inline fn sort_corners(a: Corner, b: Corner, c: Corner, tag: Tag) -> Face {
  claim result.key.low <= result.key.middle <= result.key.high

  (smaller, larger) = (min(a, b), max(a, b))
  (other, high) = (min(larger, c), max(larger, c))
  (low, middle) = (min(smaller, other), max(smaller, other))
  flips = u32(a > b) ^ u32(larger > c) ^ u32(smaller > other)
  Face { key: FaceKey { low, middle, high }, tag: tag ^ flips }
}

// Shuffles that pick each face's corners out of a vector that holds two tetrahedra. Lane k gets the
// face opposite corner k, pointing outward if its tetrahedron is right-handed.
const first_corners: [u32; 8] = [1, 0, 0, 0, 5, 4, 4, 4]
const second_corners: [u32; 8] = [2, 3, 1, 2, 6, 7, 5, 6]
const third_corners: [u32; 8] = [3, 2, 3, 1, 7, 6, 7, 5]

// Two tetrahedra, which fill a 32-byte vector. Each one's tag is repeated for its four corners.
pub data Pair { corners: [Corner; 8] = [0; 8], tags: [Tag; 8] = [0; 8] }

pub inline fn Pair.put(edit self, half: Int, corners: [Corner; 4], tag: Tag) {
  require 0 <= half < 2

  for k in 0..4 { @corners[4 * half + k] = corners[k] }
  for k in 0..4 { @tags[4 * half + k] = tag }
}

// The eight faces of a Pair, one in each lane.
pub data PairFaces {
  lows: [Corner; 8] = [0; 8],
  middles: [Corner; 8] = [0; 8],
  highs: [Corner; 8] = [0; 8],
  tags: [Tag; 8] = [0; 8],
}

pub inline fn PairFaces.face(self, lane: Int) -> Face {
  require 0 <= lane < 8

  key = FaceKey { low: @lows[lane], middle: @middles[lane], high: @highs[lane] }
  Face { key, tag: @tags[lane] }
}

// In a `simd fn`, this is three shuffles and one pass through the network.
pub inline fn Pair.faces(self) -> PairFaces {
  claim every lane in 0..8 { result.face(lane) == @face_opposite(lane) }

  var row = [u32(0); 8], faces = PairFaces {}
  for k in 0..8 { row[k] = @corners[k] }
  for k in 0..8 {
    (a, b, c) = (row[first_corners[k]], row[second_corners[k]], row[third_corners[k]])
    face = sort_corners(a, b, c, @tags[k])
    faces.lows[k] = face.key.low
    faces.middles[k] = face.key.middle
    faces.highs[k] = face.key.high
    faces.tags[k] = face.tag
  }

  faces
}

pub simd fn shuffle_out(pairs: [Pair], edit faces: [PairFaces]) {
  require faces.size == pairs.size
  claim faces.size == pairs.size
  claim every at in 0..pairs.size {
    every lane in 0..8 { faces[at].face(lane) == pairs[at].face_opposite(lane) }
  }

  for at, pair in pairs { faces[at] = pair.faces() }
}

// The face opposite the corner in `lane`, worked out without the shuffles.
pub spec fn Pair.face_opposite(self, lane: Int) -> Face {
  require 0 <= lane < 8

  at = if lane < 4 { 0 } else { 4 }
  (a, b, c, d) = (@corners[at], @corners[at + 1], @corners[at + 2], @corners[at + 3])
  match lane - at {
    0 => sort_corners(b, c, d, @tags[lane])
    1 => sort_corners(a, d, c, @tags[lane])
    2 => sort_corners(a, b, d, @tags[lane])
    else => sort_corners(a, c, b, @tags[lane])
  }
}

// Whether `triangle` is a, b, c, starting from any of the three.
pub spec fn runs_through(triangle: Triangle, a: Corner, b: Corner, c: Corner) -> Bool {
  triangle == [a, b, c] or triangle == [b, c, a] or triangle == [c, a, b]
}

pub proof fn keys_match_exactly_when_corners_do(
  first: Triangle,
  second: Triangle,
  first_tag: Tag,
  second_tag: Tag,
) {
  spec first_key = sort_corners(first[0], first[1], first[2], first_tag).key
  spec second_key = sort_corners(second[0], second[1], second[2], second_tag).key
  claim (first_key == second_key)
    == (runs_through(first, second[0], second[1], second[2])
      or runs_through(first, second[2], second[1], second[0]))
}

pub proof fn sorting_remembers_owner_and_direction(
  a: Corner,
  b: Corner,
  c: Corner,
  owner: Owner,
  is_flipped: Bool,
) {
  spec face = sort_corners(a, b, c, make_tag(owner, is_flipped))
  claim face.owner() == owner
  claim if is_flipped {
    runs_through(face.triangle(), c, b, a)
  } else {
    runs_through(face.triangle(), a, b, c)
  }
}
