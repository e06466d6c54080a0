// Tells which way round a tetrahedron lists its corners, which decides where "outward" is.
import big { Integer }
import hint
import parallel
import ./mesh { Corner, Point }

// Corners a, b, c, d are right-handed if the triangle a, b, c points toward d.
pub type Handedness = right | left | flat

// Rounding changes the determinant by less than 7.8e-16 of the sum of its terms' sizes (Shewchuk,
// "Adaptive Precision Floating-Point Arithmetic and Fast Robust Geometric Predicates").
const relative_error = 1e-15

// That bound leaves out underflow, by which a product loses far less than this.
const underflow_error = 1e-290

inline fn edge(from: Point, to: Point) -> Point {
  Point { x: to.x - from.x, y: to.y - from.y, z: to.z - from.z }
}

inline fn determinant_of(u: Point, v: Point, w: Point) -> F64 {
  u.x * (v.y * w.z - v.z * w.y) + u.y * (v.z * w.x - v.x * w.z) + u.z * (v.x * w.y - v.y * w.x)
}

// How far off `determinant_of` may be. After an overflow, it's infinite or NaN.
inline fn doubt_of(u: Point, v: Point, w: Point) -> F64 {
  term_sizes = u.x.abs() * ((v.y * w.z).abs() + (v.z * w.y).abs())
    + u.y.abs() * ((v.z * w.x).abs() + (v.x * w.z).abs())
    + u.z.abs() * ((v.x * w.y).abs() + (v.y * w.x).abs())
  relative_error * term_sizes + underflow_error * (1.0 + u.x.abs() + u.y.abs() + u.z.abs())
}

// The answer is exact for any finite coordinates, however thin the tetrahedron is.
pub fn handedness(a: Point, b: Point, c: Point, d: Point) -> Handedness {
  (u, v, w) = (edge(a, b), edge(a, c), edge(a, d))
  determinant = determinant_of(u, v, w)
  if not (determinant.abs() > doubt_of(u, v, w)) { return exact_handedness([a, b, c, d]) }
  if determinant > 0.0 { :right } else { :left }
}

// A mesh's points, and a doubt that covers every tetrahedron among them. That settles most of them
// for half the work.
pub type Ruler { pub readonly points: [Point], doubt: F64 }

pub fn Ruler.new(points: [Point]) -> Ruler {
  first = points.first() else return Ruler { points, doubt: 0.0 }
  box = parallel.reduce(
    points,
    Bounds { least: first, most: first },
    (so_far, point) => so_far.join(Bounds { least: point, most: point }),
    (one, other) => one.join(other),
  )

  // No edge is longer than this along any axis, and a longer edge never has less doubt.
  diagonal = edge(box.least, box.most)
  Ruler { points, doubt: doubt_of(diagonal, diagonal, diagonal) }
}

// Gives the same answer as `handedness`.
pub inline fn Ruler.handedness(self, corners: [Corner; 4]) -> Handedness {
  (a, b) = (@points[corners[0]], @points[corners[1]])
  (c, d) = (@points[corners[2]], @points[corners[3]])
  determinant = determinant_of(edge(a, b), edge(a, c), edge(a, d))
  if not (determinant.abs() > @doubt) { return @careful_handedness(corners) }
  if determinant > 0.0 { :right } else { :left }
}

fn Ruler.careful_handedness(self, corners: [Corner; 4]) -> Handedness {
  hint.no_inline()
  handedness(@points[corners[0]], @points[corners[1]], @points[corners[2]], @points[corners[3]])
}

data Bounds { least: Point, most: Point }

inline fn Bounds.join(self, other: Bounds) -> Bounds {
  (low, high) = (other.least, other.most)
  Bounds {
    least: Point {
      x: lesser(@least.x, low.x),
      y: lesser(@least.y, low.y),
      z: lesser(@least.z, low.z),
    },
    most: Point {
      x: greater(@most.x, high.x),
      y: greater(@most.y, high.y),
      z: greater(@most.z, high.z),
    },
  }
}

inline fn lesser(a: F64, b: F64) -> F64 {
  if a < b { a } else { b }
}

inline fn greater(a: F64, b: F64) -> F64 {
  if a > b { a } else { b }
}

fn exact_handedness(points: [Point; 4]) -> Handedness {
  x = exact_edges(points.map(point => point.x))
  y = exact_edges(points.map(point => point.y))
  z = exact_edges(points.map(point => point.z))
  var determinant = Integer.from_int(0)
  for i in 0..3 {
    (j, k) = ((i + 1) % 3, (i + 2) % 3)
    determinant = determinant.add(x[i].mul(y[j].mul(z[k]).sub(y[k].mul(z[j]))))
  }

  if determinant.is_zero() { :flat } else if determinant.negative { :left } else { :right }
}

// Returns how far each later coordinate is from the first, scaled by a power of two that makes them
// all whole. Stretching an axis doesn't change the determinant's sign.
fn exact_edges(coordinates: [F64]) -> List<Integer> {
  parts = coordinates.map(coordinate => coordinate.frexp())
  lowest = parts.map(((_, exponent)) => exponent).min() else panic("there are no coordinates")
  whole = parts.map(((fraction, exponent)) => {
    digits = fraction.ldexp(53).to_int() else panic("a coordinate isn't finite")
    Integer.from_int(digits).shl(exponent - lowest)
  })

  whole[1..].map(coordinate => coordinate.sub(whole[0]))
}
