// Splits the outer surface into patches, at its creases and where its labels change.
import parallel
import ./chains { Division }
import ./faces { Side }
import ./geometry { AreaVector }
import ./labels { Labeling }
import ./mesh { Labeled, Point }
import ./neighbors { Pair }

pub type Degrees = F64 where 0.0 <= it <= 180.0, "has to be from 0 to 180 degrees"

// Normals may differ by this many degrees more than the angle that's asked for.
const allowance = 0.001

// This is more than an angle's rounding error, so faces that are exactly at the limit always join.
const rounding = 1e-11

pub data Patches { labeling: Labeling, areas: List<AreaVector>, division: Division }

// The whole rule for a join between a face and a later one.
spec fn Patches.has_join(self, a: Int, b: Int, outer: [Side], angle: Degrees) -> Bool {
  0 <= a < b < min(@areas.size, @labeling.lowest.size)
    and neighbors.are_neighbors(outer, a, b)
    and (@labeling.lowest[a] else 0) == (@labeling.lowest[b] else 0)
    and is_smooth(@areas[a], @areas[b], angle)
}

pub fn Patches.of(points: [Point], outer: [Side], triangles: [Labeled], angle: Degrees) -> Patches {
  require labels.are_in_order(outer)
  claim result.labeling.suits(outer, triangles), result.division.covers(outer.size)
  claim any joins: [Pair] {
    result.division.follows(joins) and every pair: Pair {
      joins.has(pair) == result.has_join(pair.one, pair.other, outer, angle)
    }
  }

  labeling = Labeling.of(outer, triangles)
  pairs = neighbors.find(outer)
  areas = parallel.map(outer, side => area_of(side, points))
  joins = parallel.filter(pairs, pair => may_join(pair, labeling, areas, angle))
  Patches { labeling, areas, division: chains.divide(outer.size, joins) }
}

fn area_of(side: Side, points: [Point]) -> AreaVector {
  [a, b, c] = side.face.triangle()
  geometry.area_vector(points[a], points[b], points[c])
}

fn may_join(pair: Pair, labeling: Labeling, areas: [AreaVector], angle: Degrees) -> Bool {
  labeling.label(pair.one) == labeling.label(pair.other)
    and is_smooth(areas[pair.one], areas[pair.other], angle)
}

fn is_smooth(one: AreaVector, other: AreaVector, angle: Degrees) -> Bool {
  not one.is_zero()
    and not other.is_zero()
    and one.degrees_from(other) <= angle + allowance + rounding
}
