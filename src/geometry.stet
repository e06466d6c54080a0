// Tells which way round a tetrahedron lists its corners, which decides where "outward" is. Also
// measures triangles.
import big { Integer }
import vectors { Vec3 }
import ./mesh { Point }

// Corners a, b, c, d are right-handed if the triangle a, b, c points toward d.
pub type Handedness = right | left | flat

// Rounding changes the determinant by less than 7.8e-16 of the sum of its terms' sizes (Shewchuk,
// "Adaptive Precision Floating-Point Arithmetic and Fast Robust Geometric Predicates").
const relative_error = 1e-15

// That bound leaves out underflow, by which a product loses far less than this.
const underflow_error = 1e-290

// The answer is exact for any finite coordinates, however thin the tetrahedron is.
pub fn handedness(a: Point, b: Point, c: Point, d: Point) -> Handedness {
  u = Point { x: b.x - a.x, y: b.y - a.y, z: b.z - a.z }
  v = Point { x: c.x - a.x, y: c.y - a.y, z: c.z - a.z }
  w = Point { x: d.x - a.x, y: d.y - a.y, z: d.z - a.z }
  determinant =
    u.x * (v.y * w.z - v.z * w.y) + u.y * (v.z * w.x - v.x * w.z) + u.z * (v.x * w.y - v.y * w.x)
  term_sizes = u.x.abs() * ((v.y * w.z).abs() + (v.z * w.y).abs())
    + u.y.abs() * ((v.z * w.x).abs() + (v.x * w.z).abs())
    + u.z.abs() * ((v.x * w.y).abs() + (v.y * w.x).abs())
  doubt = relative_error * term_sizes + underflow_error * (1.0 + u.x.abs() + u.y.abs() + u.z.abs())

  // After an overflow, `doubt` is infinite or NaN, which also takes the exact path.
  if not (determinant.abs() > doubt) { return exact_handedness([a, b, c, d]) }
  if determinant > 0.0 { :right } else { :left }
}

// Stretching an axis doesn't change the determinant's sign.
fn exact_handedness(points: [Point; 4]) -> Handedness {
  (x, _) = exact_edges(points.map(point => point.x))
  (y, _) = exact_edges(points.map(point => point.y))
  (z, _) = exact_edges(points.map(point => point.z))
  var determinant = Integer.from_int(0)
  for i in 0..3 {
    (j, k) = ((i + 1) % 3, (i + 2) % 3)
    determinant = determinant.add(x[i].mul(y[j].mul(z[k]).sub(y[k].mul(z[j]))))
  }

  if determinant.is_zero() { :flat } else if determinant.negative { :left } else { :right }
}

// Returns how far each later coordinate is from the first, as whole multiples of a power of two,
// and that power's exponent.
fn exact_edges(coordinates: [F64]) -> (List<Integer>, Int) {
  parts = coordinates.map(coordinate => coordinate.frexp())
  lowest = parts.map(((_, exponent)) => exponent).min() else panic("there are no coordinates")
  whole = parts.map(((fraction, exponent)) => {
    digits = fraction.ldexp(53).to_int() else panic("a coordinate isn't finite")
    Integer.from_int(digits).shl(exponent - lowest)
  })

  (whole[1..].map(coordinate => coordinate.sub(whole[0])), lowest - 53)
}

pub fn position(point: Point) -> Vec3<F64> { Vec3 { x: point.x, y: point.y, z: point.z } }

// A triangle's unit normal times its area is `scaled` times 2^`exponent`. That keeps it in range in
// any units. The largest part of `scaled` is from 0.5 to 1 in size, unless they're all 0.
pub data AreaVector { scaled: Vec3<F64>, exponent: Int }

// This is true exactly when the corners are in one line.
pub fn AreaVector.is_zero(self) -> Bool { @scaled == Vec3.zero() }

pub fn AreaVector.degrees_from(self, other: AreaVector) -> F64 {
  @scaled.cross(other.scaled).length().atan2(@scaled.dot(other.scaled)).to_degrees()
}

// Rounding changes a cross product by less than 4.5e-16 of its terms' sizes. So floats are only
// used if those are at most this many times the product's own size.
const max_cancellation = 16.0

// The error is under 2e-14 of the area for any finite coordinates, however thin the triangle is.
pub fn area_vector(a: Point, b: Point, c: Point) -> AreaVector {
  (u, v) = (position(b) - position(a), position(c) - position(a))
  product = u.cross(v)
  size = product.max_abs_component()
  term_sizes = Vec3 {
    x: (u.y * v.z).abs() + (u.z * v.y).abs(),
    y: (u.z * v.x).abs() + (u.x * v.z).abs(),
    z: (u.x * v.y).abs() + (u.y * v.x).abs(),
  }

  is_accurate = term_sizes.is_finite()
    and size > underflow_error
    and size >= term_sizes.max_abs_component() / max_cancellation
  if not is_accurate { return exact_area_vector([a, b, c]) }

  (_, exponent) = size.frexp()
  AreaVector { scaled: product.map(part => part.ldexp(-exponent)), exponent: exponent - 1 }
}

fn exact_area_vector(points: [Point; 3]) -> AreaVector {
  axes =
    List.filled_by(3, axis => exact_edges(points.map(point => position(point).component(axis))))
  parts = List.filled_by(3, axis => {
    (one, one_exponent) = axes[(axis + 1) % 3]
    (other, other_exponent) = axes[(axis + 2) % 3]
    (fraction, exponent) = split(one[0].mul(other[1]).sub(other[0].mul(one[1])))
    (fraction, exponent + one_exponent + other_exponent)
  })

  top = parts.filter(part => part.0 != 0.0).map(part => part.1).max()
    else return AreaVector { scaled: Vec3.zero(), exponent: 0 }
  scaled = parts.map(((fraction, exponent)) => fraction.ldexp(exponent - top))
  AreaVector { scaled: Vec3 { x: scaled[0], y: scaled[1], z: scaled[2] }, exponent: top - 1 }
}

// Like `frexp`, for a number that may be too large for a float.
fn split(number: Integer) -> (F64, Int) {
  dropped = max(number.magnitude.bit_length() - 128, 0)
  leading = number.shr(dropped).to_float() else panic("128 bits are in a float's range")
  (fraction, exponent) = leading.frexp()
  (fraction, exponent + dropped)
}
