// Puts what was found into the units of the results. Nothing that finds faces, patches or defects
// is given a Scale, so it can't change them.
import parallel
import ./faces { Face }
import ./mesh { Point, Triangle }

pub type Factor = F64 where it.is_finite() and it != 0.0, "has to be a finite number other than 0"

// Multiplies every coordinate by `factor`.
pub data Scale { factor: Factor = 1.0 }

pub inline fn Scale.point(self, point: Point) -> Point {
  Point { x: point.x * @factor, y: point.y * @factor, z: point.z * @factor }
}

// Returns the position of the first point that would get a coordinate too large for a float.
pub fn Scale.find_overflow(self, points: [Point]) -> Int? {
  if @factor.abs() <= 1.0 { return none }
  parallel.find_where(points, point => not is_finite(@point(point)))
}

fn is_finite(point: Point) -> Bool {
  point.x.is_finite() and point.y.is_finite() and point.z.is_finite()
}

// A negative factor mirrors the solid, so a face has to be turned to still point out of its owner.
pub inline fn Scale.triangle(self, face: Face) -> Triangle {
  Face { ..face, tag: face.tag ^ u32(@factor < 0.0) }.triangle()
}

// These two scale a figure that's `value` times 2^`exponent`. Only the answer has to be in range.

pub fn Scale.length(self, value: F64, exponent: Int) -> F64 {
  (digits, power) = @split()
  (value * digits).ldexp(exponent + power)
}

pub fn Scale.area(self, value: F64, exponent: Int) -> F64 {
  (digits, power) = @split()
  (value * digits * digits).ldexp(exponent + 2 * power)
}

// The factor is `digits` times 2^`power`. Its digits are from 1 up to 2 in size, so that a factor
// of 1 rounds nothing.
fn Scale.split(self) -> (F64, Int) {
  (fraction, exponent) = @factor.frexp()
  (2.0 * fraction, exponent - 1)
}
