// Puts what was found into the units of the results. Nothing that finds faces, patches or defects
// is given a Scale, so it can't change them.
part proofs/units

import parallel
import ./faces { Face, volume }
import ./mesh { Corner, Point, Triangle }

pub type Factor = F64 where it.is_finite() and it != 0.0, "has to be a finite number other than 0"

// Multiplies every coordinate by `factor`.
pub data Scale { factor: Factor = 1.0 }

pub inline fn Scale.point(self, point: Point) -> Point {
  Point { x: point.x * @factor, y: point.y * @factor, z: point.z * @factor }
}

// Returns the position of the first point that would get a coordinate too large for a float.
pub fn Scale.find_overflow(self, points: [Point]) -> Int? {
  claim if result is some(at) { not fits(points[at], @factor) }
  claim if result is none {
    every point in points {
      if fits(point, 1.0) { fits(point, @factor) }
    }
  }

  if @factor.abs() <= 1.0 { return none }
  parallel.find_where(points, point => not is_finite(@point(point)))
}

spec fn fits(point: Point, factor: F64) -> Bool {
  (point.x * factor).is_finite()
    and (point.y * factor).is_finite()
    and (point.z * factor).is_finite()
}

fn is_finite(point: Point) -> Bool {
  point.x.is_finite() and point.y.is_finite() and point.z.is_finite()
}

// A negative factor mirrors the solid, so a face has to be turned to still point out of its owner.
pub inline fn Scale.triangle(self, face: Face) -> Triangle {
  spec found = face.triangle()
  claim result == if @factor > 0.0 { found } else { [found[0], found[2], found[1]] }

  Face { ..face, tag: face.tag ^ u32(@factor < 0.0) }.triangle()
}

// Rule 2, in the new units: a face that had its back to `apex` still does. `whole` stands for the
// factor, in a unit that makes it a whole number.
pub proof fn a_scaled_face_points_away(
  scale: Scale,
  face: Face,
  apex: Corner,
  places: [[Int; 3]],
  scaled: [[Int; 3]],
  whole: Int,
) {
  require whole != 0 and (whole > 0) == (scale.factor > 0.0)
  require apex < places.size == scaled.size,
    every corner in face.triangle() { corner < places.size }
  require every at, place in places { is_multiple(scaled[at], place, whole) }

  spec (found, written) = (face.triangle(), scale.triangle(face))

  require volume(places[found[0]], places[found[1]], places[found[2]], places[apex]) < 0

  claim volume(scaled[written[0]], scaled[written[1]], scaled[written[2]], scaled[apex]) < 0

  spec (a, b, c) = (found[0], found[1], found[2])
  scaling_cubes_a_volume(
    [places[a], places[b], places[c], places[apex]],
    [scaled[a], scaled[b], scaled[c], scaled[apex]],
    whole,
  )
}

// These two scale a figure that's `value` times 2^`exponent`. Only the answer has to be in range.

pub fn Scale.length(self, value: F64, exponent: Int) -> F64 {
  (digits, power) = @split()
  (value * digits).ldexp(exponent + power)
}

pub fn Scale.area(self, value: F64, exponent: Int) -> F64 {
  (digits, power) = @split()
  (value * digits * digits).ldexp(exponent + 2 * power)
}

// The factor is `digits` times 2^`power`. Its digits are from 1 up to 2 in size, so that a factor
// of 1 rounds nothing.
fn Scale.split(self) -> (F64, Int) {
  (fraction, exponent) = @factor.frexp()
  (2.0 * fraction, exponent - 1)
}
