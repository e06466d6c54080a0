// Tells which way round a tetrahedron lists its corners, which decides where "outward" is.
import big { Integer }
import ./mesh { Point }

// Corners a, b, c, d are right-handed if the triangle a, b, c points toward d.
pub type Handedness = right | left | flat

// Rounding changes the determinant by less than 7.8e-16 of the sum of its terms' sizes (Shewchuk,
// "Adaptive Precision Floating-Point Arithmetic and Fast Robust Geometric Predicates").
const relative_error = 1e-15

// That bound leaves out underflow, by which a product loses far less than this.
const underflow_error = 1e-290

// The answer is exact for any finite coordinates, however thin the tetrahedron is.
pub fn handedness(a: Point, b: Point, c: Point, d: Point) -> Handedness {
  u = Point { x: b.x - a.x, y: b.y - a.y, z: b.z - a.z }
  v = Point { x: c.x - a.x, y: c.y - a.y, z: c.z - a.z }
  w = Point { x: d.x - a.x, y: d.y - a.y, z: d.z - a.z }
  determinant =
    u.x * (v.y * w.z - v.z * w.y) + u.y * (v.z * w.x - v.x * w.z) + u.z * (v.x * w.y - v.y * w.x)
  term_sizes = u.x.abs() * ((v.y * w.z).abs() + (v.z * w.y).abs())
    + u.y.abs() * ((v.z * w.x).abs() + (v.x * w.z).abs())
    + u.z.abs() * ((v.x * w.y).abs() + (v.y * w.x).abs())
  doubt = relative_error * term_sizes + underflow_error * (1.0 + u.x.abs() + u.y.abs() + u.z.abs())

  // After an overflow, `doubt` is infinite or NaN, which also takes the exact path.
  if not (determinant.abs() > doubt) { return exact_handedness([a, b, c, d]) }
  if determinant > 0.0 { :right } else { :left }
}

fn exact_handedness(points: [Point; 4]) -> Handedness {
  x = exact_edges(points.map(point => point.x))
  y = exact_edges(points.map(point => point.y))
  z = exact_edges(points.map(point => point.z))
  var determinant = Integer.from_int(0)
  for i in 0..3 {
    (j, k) = ((i + 1) % 3, (i + 2) % 3)
    determinant = determinant.add(x[i].mul(y[j].mul(z[k]).sub(y[k].mul(z[j]))))
  }

  if determinant.is_zero() { :flat } else if determinant.negative { :left } else { :right }
}

// Returns how far each later coordinate is from the first, scaled by a power of two that makes them
// all whole. Stretching an axis doesn't change the determinant's sign.
fn exact_edges(coordinates: [F64]) -> List<Integer> {
  parts = coordinates.map(coordinate => coordinate.frexp())
  lowest = parts.map(((_, exponent)) => exponent).min() else panic("there are no coordinates")
  whole = parts.map(((fraction, exponent)) => {
    digits = fraction.ldexp(53).to_int() else panic("a coordinate isn't finite")
    Integer.from_int(digits).shl(exponent - lowest)
  })

  whole[1..].map(coordinate => coordinate.sub(whole[0]))
}
