// Shuffles the faces out of tetrahedra, and gives each a standard key by which it can be matched.
import ./mesh { Corner, Material, Owner, Triangle }

// A face's corners in rising order.
pub data FaceKey { low: Corner, middle: Corner, high: Corner }

pub FaceKey is Ordered

// A key's place among all keys.
pub spec fn FaceKey.number(self) -> Int { Int(@low) * (1 << 64) + Int(@middle) * (1 << 32) + @high }

pub fn FaceKey.is_rising(self) -> Bool { @low < @middle < @high }

// An owner in the high 31 bits, and in the lowest, whether its corners are listed the wrong way
// round. That makes a Face 16 bytes, and lets one vector lane carry both.
pub type Tag = u32

pub fn make_tag(owner: Owner, is_flipped: Bool) -> Tag { owner * 2 + u32(is_flipped) }

// One tetrahedron's side of a face.
pub data Face { key: FaceKey, tag: Tag }

pub fn Face.owner(self) -> Owner { @tag >> 1 }

pub fn Face.is_flipped(self) -> Bool { (@tag & 1) == 1 }

// Returns the corners the right way round, with the lowest first.
pub fn Face.triangle(self) -> Triangle {
  FaceKey { low, middle, high } = @key
  [low, if @is_flipped() { high } else { middle }, if @is_flipped() { middle } else { high }]
}

// These two hold a material as its bits, since vectors can only load fields of one type.

// A face, with its owner's material.
pub data Side { face: Face, material_bits: u32 }

pub fn Side.material(self) -> Material { i32.wrap(@material_bits) }

pub spec fn with_key(sides: [Side], key: FaceKey) -> [Side] {
  sides.filter(side => side.face.key == key)
}

pub spec fn are_sorted(sides: [Side]) -> Bool {
  every later in 0..sides.size {
    every at in 0..later {
      sides[at].face.key.number() <= sides[later].face.key.number()
    }
  }
}

pub proof fn a_run_has_the_key(sides: [Side], start: Int, end: Int, key: FaceKey) {
  require 0 <= start <= end <= sides.size
  require every at, side in sides { (side.face.key == key) == (start <= at < end) }
  claim with_key(sides, key) == sides[start..end]
}

pub proof fn orders_of_a_few(sides: [Side], reordered: [Side]) {
  require is_permutation(sides, reordered)
  claim reordered.size == sides.size
  claim if sides.size == 1 { reordered == sides }
  claim if sides is [one, other] { reordered == sides or reordered == [other, one] }
}

// Whether a key's faces are just two, which point opposite ways and have the same material.
pub spec fn is_inside_one_material(sides: [Side]) -> Bool {
  sides is [one, other]
    and one.material_bits == other.material_bits
    and one.face.is_flipped() != other.face.is_flipped()
}

// A tetrahedron that's ready to give its faces.
pub data Cell { corners: [Corner; 4], material_bits: u32, tag: Tag }

pub spec fn Cell.has_lowest_first(self) -> Bool {
  every k in 1..4 { @corners[0] < @corners[k] <= mesh.max_count }
}

pub spec fn Cell.is_sound(self) -> Bool {
  [_, b, c, d] = @corners
  @has_lowest_first() and b != c and b != d and c != d
}

pub spec fn Cell.flipped_if(self, flips: Bool) -> Cell { Cell { ..self, tag: @tag ^ u32(flips) } }

// The three-value sorting network. Each exchange turns the triangle over, so it flips the tag.
pub inline fn sort_corners(a: Corner, b: Corner, c: Corner, tag: Tag) -> Face {
  claim result.key.low <= result.key.middle <= result.key.high

  (smaller, larger) = (min(a, b), max(a, b))
  (other, high) = (min(larger, c), max(larger, c))
  (low, middle) = (min(smaller, other), max(smaller, other))
  flips = u32(a > b) ^ u32(larger > c) ^ u32(smaller > other)
  Face { key: FaceKey { low, middle, high }, tag: tag ^ flips }
}

// Shuffles that pick each face's corners out of a vector that holds four tetrahedra. Lane k gets
// the face opposite corner k, pointing outward if its tetrahedron is right-handed.
const first_corners: [u32; 16] = [1, 0, 0, 0, 5, 4, 4, 4, 9, 8, 8, 8, 13, 12, 12, 12]
const second_corners: [u32; 16] = [2, 3, 1, 2, 6, 7, 5, 6, 10, 11, 9, 10, 14, 15, 13, 14]
const third_corners: [u32; 16] = [3, 2, 3, 1, 7, 6, 7, 5, 11, 10, 11, 9, 15, 14, 15, 13]

// Makes one face by itself.
pub inline fn Cell.face_opposite(self, corner: Int) -> Face {
  require 0 <= corner < 4

  (a, b, c) = (first_corners[corner], second_corners[corner], third_corners[corner])
  sort_corners(@corners[a], @corners[b], @corners[c], @tag)
}

pub inline fn Cell.side_opposite(self, corner: Int) -> Side {
  require 0 <= corner < 4
  claim never panics

  Side { face: @face_opposite(corner), material_bits: @material_bits }
}

// Four tetrahedra, which fill a 64-byte vector. Each one's tag is repeated for its four corners.
pub data Quartet { corners: [Corner; 16] = [0; 16], tags: [Tag; 16] = [0; 16] }

pub inline fn Quartet.of(cells: [Cell]) -> Quartet {
  require cells.size == 4
  claim every lane in 0..16 { result.corners[lane] == cells[lane / 4].corners[lane % 4] }
  claim every lane in 0..16 { result.tags[lane] == cells[lane / 4].tag }

  var quartet = Quartet {}
  for at in 0..4 {
    for k in 0..4 { quartet.corners[4 * at + k] = cells[at].corners[k] }
    for k in 0..4 { quartet.tags[4 * at + k] = cells[at].tag }
  }

  quartet
}

// Calls `visit` on each `n` items in turn, until it has covered the first `count`. To fill the last
// row it takes later items, or else repeats one.
pub inline fn in_rows<T: Plain, n>(items: [T], count: Size, visit: fn(Size, [T])) {
  require count <= items.size, n > 0

  var start: Size = 0
  while start < min(count, items.size - n + 1) {
    visit(start, items[start..start + n])
    start += n
  }

  if start < count {
    var last = [items[start]; n]
    last[..count - start].copy_from(items[start..count])
    visit(start, last)
  }
}

// Sixteen faces, one in each lane.
pub data FaceRow {
  lows: [Corner; 16] = [0; 16],
  middles: [Corner; 16] = [0; 16],
  highs: [Corner; 16] = [0; 16],
  tags: [Tag; 16] = [0; 16],
}

pub inline fn FaceRow.face(self, lane: Int) -> Face {
  require 0 <= lane < 16

  key = FaceKey { low: @lows[lane], middle: @middles[lane], high: @highs[lane] }
  Face { key, tag: @tags[lane] }
}

// In a `simd fn`, this is three shuffles and one pass through the network.
pub inline fn Quartet.faces(self) -> FaceRow {
  claim every lane in 0..16 { result.face(lane) == @face_opposite(lane) }

  var row = [u32(0); 16], faces = FaceRow {}
  for k in 0..16 { row[k] = @corners[k] }
  for k in 0..16 {
    (a, b, c) = (row[first_corners[k]], row[second_corners[k]], row[third_corners[k]])
    face = sort_corners(a, b, c, @tags[k])
    faces.lows[k] = face.key.low
    faces.middles[k] = face.key.middle
    faces.highs[k] = face.key.high
    faces.tags[k] = face.tag
  }

  faces
}

// The face opposite the corner in `lane`, worked out without the shuffles.
pub spec fn Quartet.face_opposite(self, lane: Int) -> Face {
  require 0 <= lane < 16

  at = lane / 4 * 4
  (a, b, c, d) = (@corners[at], @corners[at + 1], @corners[at + 2], @corners[at + 3])
  match lane - at {
    0 => sort_corners(b, c, d, @tags[lane])
    1 => sort_corners(a, d, c, @tags[lane])
    2 => sort_corners(a, b, d, @tags[lane])
    else => sort_corners(a, c, b, @tags[lane])
  }
}

pub proof fn a_face_made_alone_is_the_same(cells: [Cell], lane: Int) {
  require cells.size == 4, 0 <= lane < 16
  claim cells[lane / 4].face_opposite(lane % 4) == Quartet.of(cells).faces().face(lane)
}

// Whether `triangle` is a, b, c, starting from any of the three.
pub spec fn runs_through(triangle: Triangle, a: Corner, b: Corner, c: Corner) -> Bool {
  triangle == [a, b, c] or triangle == [b, c, a] or triangle == [c, a, b]
}

pub proof fn keys_match_exactly_when_corners_do(
  first: Triangle,
  second: Triangle,
  first_tag: Tag,
  second_tag: Tag,
) {
  spec first_key = sort_corners(first[0], first[1], first[2], first_tag).key
  spec second_key = sort_corners(second[0], second[1], second[2], second_tag).key
  claim (first_key == second_key)
    == (runs_through(first, second[0], second[1], second[2])
      or runs_through(first, second[2], second[1], second[0]))
}

pub proof fn sorting_remembers_owner_and_direction(
  a: Corner,
  b: Corner,
  c: Corner,
  owner: Owner,
  is_flipped: Bool,
) {
  spec face = sort_corners(a, b, c, make_tag(owner, is_flipped))
  claim face.owner() == owner
  claim if is_flipped {
    runs_through(face.triangle(), c, b, a)
  } else {
    runs_through(face.triangle(), a, b, c)
  }
}

// Six times the signed volume of a, b, c, d. It's positive if the triangle a, b, c points toward d.
pub spec fn volume(a: [Int; 3], b: [Int; 3], c: [Int; 3], d: [Int; 3]) -> Int {
  (ux, uy, uz) = (b[0] - a[0], b[1] - a[1], b[2] - a[2])
  (vx, vy, vz) = (c[0] - a[0], c[1] - a[1], c[2] - a[2])
  (wx, wy, wz) = (d[0] - a[0], d[1] - a[1], d[2] - a[2])
  (uy * vz - uz * vy) * wx + (uz * vx - ux * vz) * wy + (ux * vy - uy * vx) * wz
}

// If a tetrahedron's tag says truly whether it's left-handed, no face points at its fourth corner.
pub proof fn faces_point_away_from_their_owner(quartet: Quartet, lane: Int, places: [[Int; 3]]) {
  require 0 <= lane < 16
  require every k in 0..16 { quartet.corners[k] < places.size }

  spec at = lane / 4 * 4
  spec corners = quartet.corners
  spec listed = volume(
    places[corners[at]],
    places[corners[at + 1]],
    places[corners[at + 2]],
    places[corners[at + 3]],
  )

  require listed != 0 and (listed < 0) == (quartet.tags[lane] % 2 == 1)

  spec face = quartet.face_opposite(lane).triangle()
  claim volume(places[face[0]], places[face[1]], places[face[2]], places[corners[lane]]) < 0

  spec (a, b, c, d) = (corners[at], corners[at + 1], corners[at + 2], corners[at + 3])
  match lane - at {
    0 => sorted_face_side(b, c, d, a, quartet.tags[lane], places)
    1 => sorted_face_side(a, d, c, b, quartet.tags[lane], places)
    2 => sorted_face_side(a, b, d, c, quartet.tags[lane], places)
    else => sorted_face_side(a, c, b, d, quartet.tags[lane], places)
  }
}

proof fn sorted_face_side(
  a: Corner,
  b: Corner,
  c: Corner,
  apex: Corner,
  tag: Tag,
  places: [[Int; 3]],
) {
  require a < places.size, b < places.size, c < places.size, apex < places.size

  spec face = sort_corners(a, b, c, tag).triangle()
  spec listed = volume(places[a], places[b], places[c], places[apex])
  claim volume(places[face[0]], places[face[1]], places[face[2]], places[apex])
    == if tag % 2 == 1 { -listed } else { listed }

  reordering_corners(places[a], places[b], places[c], places[apex])
}

proof fn reordering_corners(a: [Int; 3], b: [Int; 3], c: [Int; 3], d: [Int; 3]) {
  spec listed = volume(a, b, c, d)
  claim volume(b, c, a, d) == listed, volume(c, a, b, d) == listed
  claim volume(a, c, b, d) == -listed, volume(b, a, c, d) == -listed, volume(c, b, a, d) == -listed
  claim volume(b, c, d, a) == -listed, volume(a, d, c, b) == -listed, volume(a, b, d, c) == -listed
}
