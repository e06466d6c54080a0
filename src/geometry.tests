fn at(x: F64, y: F64, z: F64) -> Point { Point { x, y, z } }

test "the corner of a cube is right-handed at any scale, and its mirror image isn't" {
  side = each(5e-324, 1e-200, 1e-105, 1.0, 1e200, F64.max_value())
  (origin, x, y) = (at(0.0, 0.0, 0.0), at(side, 0.0, 0.0), at(0.0, side, 0.0))
  expect handedness(origin, x, y, at(0.0, 0.0, side)) == :right
  expect handedness(origin, x, y, at(0.0, 0.0, -side)) == :left
  expect handedness(origin, x, y, at(-side, side, 0.0)) == :flat
}

test "a sliver that's a few roundings thick is told from a flat one" {
  // Three corners lie in the plane x = y, and the first is nudged around near it.
  (b, c, d) = (at(12.0, 12.0, 0.3), at(24.0, 24.0, 0.3), at(17.3, 17.3, 9.1))
  for i in 0..12 {
    for j in 0..12 {
      a = at(0.5 + F64(i) * F64.epsilon(), 0.5 + F64(j) * F64.epsilon(), 0.7)
      expect handedness(a, b, c, d) == if i == j { :flat } else if i < j { :right } else { :left }
    }
  }
}

test "the last bit of a coordinate decides which side of a plane it's on" (bits: u64) {
  (b, c, d) = (at(12.0, 12.0, 0.3), at(24.0, 24.0, 0.3), at(17.3, 17.3, 9.1))
  low = F64.from_bits(bits % F64.max_value().bits())
  high = low.nextafter(F64.max_value())
  expect handedness(at(low, high, 0.7), b, c, d) == :right
  expect handedness(at(high, low, 0.7), b, c, d) == :left
}

// Small coordinates often give flat tetrahedra.
type Small = Int where -3 <= it <= 3
type Exponent = Int where -1074 <= it <= 1022

test "agrees with whole-number arithmetic, however each axis is scaled" (
  rows: [[Small; 3]; 4],
  scales: [Exponent; 3],
) {
  edges = rows[1..].map(row => List.filled_by(3, axis => row[axis] - rows[0][axis]))
  var volume = 0
  for i in 0..3 {
    volume += edges[0][i] * edges[1][(i + 1) % 3] * edges[2][(i + 2) % 3]
    volume -= edges[0][i] * edges[1][(i + 2) % 3] * edges[2][(i + 1) % 3]
  }

  points = rows.map(row => {
    at(F64(row[0]).ldexp(scales[0]), F64(row[1]).ldexp(scales[1]), F64(row[2]).ldexp(scales[2]))
  })

  expect handedness(points[0], points[1], points[2], points[3])
    == if volume == 0 { :flat } else if volume > 0 { :right } else { :left }
}

fn expect_flat(places: [(i32, i32); 4]) {
  points = places.map(((x, y)) => at(F64(x), F64(y), F64(x) + F64(y)))
  expect handedness(points[0], points[1], points[2], points[3]) == :flat
}

test "four points in a slanted plane are flat, though their products round" (
  places: [(i32, i32); 4],
) {
  expect_flat(places)

  // The worst of two million tries. Its determinant is out by 2.2e-16 of its terms' sizes.
  expect_flat([
    (-797_015_502, 166_619_341),
    (164_555_391, 275_001_379),
    (-815_335_121, -640_121_722),
    (632_918_939, -406_543_126),
  ])
}

test "a product that underflows still counts, if a long edge multiplies it" {
  (b, c, d) = (at(1e200, 1.0, 0.0), at(1.0, 1e-170, 0.0), at(0.0, 0.0, 1e-170))
  var corners = [b, c, d]
  for _ in 0..3 {
    expect handedness(at(0.0, 0.0, 0.0), corners[0], corners[1], corners[2]) == :right
    for edit corner in corners { corner = at(corner.y, corner.z, corner.x) }
  }
}

test "a triangle's area and normal are found at any scale" {
  power = each(-1074, -540, -481, 0, 511, 512, 1023)
  side = F64(1).ldexp(power)
  expect area_vector(at(-side, 0.0, side), at(0.0, side, side), at(side, 0.0, side))
    == AreaVector { scaled: Vec3 { x: 0.0, y: 0.0, z: -0.5 }, exponent: 2 * power + 1 }
}

type FineExponent = Int where -1074 <= it <= 980

// The third corner is on the line through the other two, until it's nudged.
test "a sliver's area vector agrees with whole-number arithmetic" (
  start: [i32; 3],
  step: [i32; 3],
  nudge: [Small; 3],
  scale: FineExponent,
) {
  power = each(0, scale)
  corners = [(0, 0), (1, 0), (3, 1)].map(((steps, nudges)) => {
    place = List.filled_by(3, k => F64(Int(start[k]) + steps * Int(step[k]) + nudges * nudge[k]))
    at(place[0].ldexp(power), place[1].ldexp(power), place[2].ldexp(power))
  })

  product = List.filled_by(3, i => {
    (j, k) = ((i + 1) % 3, (i + 2) % 3)
    F64(Int(step[j]) * nudge[k] - Int(step[k]) * nudge[j])
  })

  expected = Vec3 { x: product[0], y: product[1], z: product[2] }.scale(0.5)
  found = area_vector(corners[0], corners[1], corners[2])
  error = found.scaled.map(part => part.ldexp(found.exponent - 2 * power)) - expected
  expect found.is_zero() == (expected.length() == 0.0)
  expect error.length() <= 2e-14 * expected.length()
}

test "corners aren't in one line just because their differences round to it" {
  found = area_vector(at(5e-324, 0.0, 0.0), at(1e300, 1e300, 0.0), at(2e300, 2e300, 0.0))
  expect found.scaled.normalize() == Vec3 { x: 0.0, y: 0.0, z: -1.0 }
}

test "angles are as accurate near 0 and 180 degrees as elsewhere" {
  degrees = each(0.0, 1e-7, 0.001, 60.0, 179.999_999_9, 180.0)
  (origin, hinge, turn) = (at(0.0, 0.0, 0.0), at(1.0, 0.0, 0.0), degrees.to_radians())
  level = area_vector(origin, hinge, at(0.0, 1.0, 0.0))
  raised = area_vector(origin, hinge, at(0.0, turn.cos(), turn.sin()))
  expect (level.degrees_from(raised) - degrees).abs() < 1e-12
}
