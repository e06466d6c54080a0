// Gives each face a standard key, so that the tetrahedra that share it can be matched.
import ./mesh { Corner, Owner, Triangle }

// A face's corners in rising order.
pub data FaceKey { low: Corner, middle: Corner, high: Corner }

pub FaceKey is Ordered

// An owner in the high 31 bits, and in the lowest, whether its corners are listed the wrong way
// round. That makes a Face 16 bytes, and lets one vector lane carry both.
pub type Tag = u32

pub fn make_tag(owner: Owner, is_flipped: Bool) -> Tag { owner * 2 + u32(is_flipped) }

// One tetrahedron's side of a face.
pub data Face { key: FaceKey, tag: Tag }

pub fn Face.owner(self) -> Owner { @tag >> 1 }

pub fn Face.is_flipped(self) -> Bool { (@tag & 1) == 1 }

// Returns the corners the right way round, with the lowest first.
pub fn Face.triangle(self) -> Triangle {
  FaceKey { low, middle, high } = @key
  if @is_flipped() { [low, high, middle] } else { [low, middle, high] }
}

// The three-value sorting network. Each exchange turns the triangle over, so it flips the tag.
pub inline fn sort_corners(a: Corner, b: Corner, c: Corner, tag: Tag) -> Face {
  claim result.key.low <= result.key.middle <= result.key.high

  (smaller, larger) = (min(a, b), max(a, b))
  (other, high) = (min(larger, c), max(larger, c))
  (low, middle) = (min(smaller, other), max(smaller, other))
  flips = u32(a > b) ^ u32(larger > c) ^ u32(smaller > other)
  Face { key: FaceKey { low, middle, high }, tag: tag ^ flips }
}

// Whether `triangle` is a, b, c, starting from any of the three.
pub spec fn runs_through(triangle: Triangle, a: Corner, b: Corner, c: Corner) -> Bool {
  triangle == [a, b, c] or triangle == [b, c, a] or triangle == [c, a, b]
}

pub proof fn keys_match_exactly_when_corners_do(
  first: Triangle,
  second: Triangle,
  first_tag: Tag,
  second_tag: Tag,
) {
  spec first_key = sort_corners(first[0], first[1], first[2], first_tag).key
  spec second_key = sort_corners(second[0], second[1], second[2], second_tag).key
  claim (first_key == second_key)
    == (runs_through(first, second[0], second[1], second[2])
      or runs_through(first, second[2], second[1], second[0]))
}

pub proof fn sorting_remembers_owner_and_direction(
  a: Corner,
  b: Corner,
  c: Corner,
  owner: Owner,
  is_flipped: Bool,
) {
  spec face = sort_corners(a, b, c, make_tag(owner, is_flipped))
  claim face.owner() == owner
  claim if is_flipped {
    runs_through(face.triangle(), c, b, a)
  } else {
    runs_through(face.triangle(), a, b, c)
  }
}
