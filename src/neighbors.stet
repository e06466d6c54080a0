// Finds the outer faces that share an edge which no other has.
part proofs/neighbors

import parallel
import ./faces { FaceKey, Side }
import ./mesh { Corner }

// Two positions in a list of faces, with the lower first.
pub data Pair { one: u32, other: u32 }

data Edge { low: Corner, high: Corner }

// An edge's place among all edges. It starts from the lowest Int, so that it can't overflow.
fn Edge.number(self) -> Int { (Int(@low) - (1 << 31)) * (1 << 32) + @high }

data EdgeUse { edge: Edge, face: u32 }

spec fn has_edge(side: Side, edge: Edge) -> Bool {
  FaceKey { low, middle, high } = side.face.key
  edge.low < edge.high and [low, middle, high].has(edge.low) and [low, middle, high].has(edge.high)
}

spec fn share_alone(outer: [Side], a: Int, b: Int, edge: Edge) -> Bool {
  a != b
    and 0 <= a < outer.size
    and 0 <= b < outer.size
    and every face, side in outer { has_edge(side, edge) == (face == a or face == b) }
}

pub spec fn are_neighbors(outer: [Side], a: Int, b: Int) -> Bool {
  any edge: Edge { share_alone(outer, a, b, edge) }
}

pub spec fn are_paired(pairs: [Pair], a: Int, b: Int) -> Bool {
  any pair in pairs {
    (pair.one == a and pair.other == b) or (pair.one == b and pair.other == a)
  }
}

pub fn find(outer: [Side]) -> List<Pair> {
  require every side in outer { side.face.key.is_rising() }
  claim every pair in result { pair.one <= pair.other }
  claim every a: Int, b: Int { are_paired(result, a, b) == are_neighbors(outer, a, b) }

  var uses = edge_uses(outer)
  parallel.sort_by_int(edit uses, use => use.edge.number())
  pairs = runs_of_two(uses)
  proof the_runs_are_the_neighbors(pairs, uses, outer)
  pairs
}

fn edge_uses(outer: [Side]) -> List<EdgeUse> {
  proved require every side in outer { side.face.key.is_rising() }
  claim lists_the_edges(result, outer)

  var uses = List<EdgeUse>()
  uses.reserve_exact(3 * outer.size)
  for at, side in outer {
    FaceKey { low, middle, high } = side.face.key
    uses.push(EdgeUse { edge: Edge { low, high: middle }, face: u32(at) })
    uses.push(EdgeUse { edge: Edge { low, high }, face: u32(at) })
    uses.push(EdgeUse { edge: Edge { low: middle, high }, face: u32(at) })
  }

  uses
}

fn runs_of_two(uses: [EdgeUse]) -> List<Pair> {
  claim are_the_runs(result, uses, uses.size)

  var pairs = List<Pair>()
  for at in 0..uses.size {
    if starts_a_run_of_two(uses, at) {
      (a, b) = (uses[at].face, uses[at + 1].face)
      pairs.push(Pair { one: min(a, b), other: max(a, b) })
    }
  }

  pairs
}

fn starts_a_run_of_two(uses: [EdgeUse], at: Int) -> Bool {
  0 <= at < uses.size - 1
    and uses[at + 1].edge == uses[at].edge
    and (at == 0 or uses[at - 1].edge != uses[at].edge)
    and (at + 2 == uses.size or uses[at + 2].edge != uses[at].edge)
}
