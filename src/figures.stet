// Measures a patch. Its terms are scaled by powers of two, so that they're in range in any units,
// and added exactly, so that rounding doesn't build up over millions of faces.
import math { ExactSum }
import vectors { Vec3 }
import ./faces { Side }
import ./geometry { AreaVector, position }
import ./mesh { Point }
import ./units { Scale }

// The center and the normal are means over the faces, weighted by area.
pub data Figures { area: F64, center: Vec3<F64>, normal: Vec3<F64> }

// `members` has the positions of the patch's faces, in `outer` and `areas`. Those and `points` are
// in the mesh's own units, and the figures are in `scale`'s.
pub fn Figures.of(
  members: [Size],
  outer: [Side],
  areas: [AreaVector],
  points: [Point],
  scale: Scale,
) -> Figures {
  require members.size > 0

  start = position(points[outer[members[0]].face.key.low])
  var low = start, high = start, top = areas[members[0]].exponent
  for face in members {
    top = max(top, areas[face].exponent)
    for corner in outer[face].face.triangle() {
      (low, high) = (low.min(position(points[corner])), high.max(position(points[corner])))
    }
  }

  var center = Mean.within(low, high), normal = VectorSum {}, weights = ExactSum.new()
  if members is [only] and areas[only].is_zero() {
    for corner in outer[only].face.triangle() { center.add(1.0, position(points[corner])) }
    return Figures { area: 0.0, center: center.value(3.0, scale), normal: Vec3.zero() }
  }

  for face in members {
    AreaVector { scaled, exponent } = areas[face]
    factor = F64(1).ldexp(exponent - top)
    weight = factor * scaled.length()
    weights.add(weight)
    normal.add(factor, scaled)
    for corner in outer[face].face.triangle() { center.add(weight, position(points[corner])) }
  }

  total = weights.value()
  Figures {
    area: scale.area(total, top),
    center: center.value(3.0 * total, scale),
    normal: normal.value().map(part => part / total * scale.factor.sign()),
  }
}

data VectorSum {
  x: ExactSum = ExactSum.new(),
  y: ExactSum = ExactSum.new(),
  z: ExactSum = ExactSum.new(),
}

fn VectorSum.add(edit self, weight: F64, term: Vec3<F64>) {
  @x.add_product(weight, term.x)
  @y.add_product(weight, term.y)
  @z.add_product(weight, term.z)
}

fn VectorSum.value(self) -> Vec3<F64> { Vec3 { x: @x.value(), y: @y.value(), z: @z.value() } }

// A weighted mean of places from `low` to `high`. Each axis is summed in a unit that suits it,
// which is 2 to the power of that axis's exponent.
data Mean {
  low: Vec3<F64>,
  high: Vec3<F64>,
  exponents: [Int; 3],
  units: Vec3<F64>,
  sum: VectorSum = VectorSum {},
}

fn Mean.within(low: Vec3<F64>, high: Vec3<F64>) -> Mean {
  size = low.abs().max(high.abs())
  (x, y, z) = (size.x.frexp().1 - 1, size.y.frexp().1 - 1, size.z.frexp().1 - 1)
  units = Vec3 { x: F64(1).ldexp(x), y: F64(1).ldexp(y), z: F64(1).ldexp(z) }
  Mean { low, high, exponents: [x, y, z], units }
}

fn Mean.add(edit self, weight: F64, place: Vec3<F64>) { @sum.add(weight, place.over(@units)) }

// Only rounding can put a mean out of bounds. That would move a level patch's center off its plane,
// or take the largest float to infinity.
fn Mean.value(self, total_weight: F64, scale: Scale) -> Vec3<F64> {
  mean = @sum.value().map(part => part / total_weight)
  scaled = Vec3 {
    x: scale.length(mean.x, @exponents[0]),
    y: scale.length(mean.y, @exponents[1]),
    z: scale.length(mean.z, @exponents[2]),
  }

  (one_end, other_end) = (@low.scale(scale.factor), @high.scale(scale.factor))
  scaled.max(one_end.min(other_end)).min(one_end.max(other_end))
}
