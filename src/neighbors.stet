// Finds the outer faces that share an edge which no other has.
import parallel
import ./faces { FaceKey, Side }
import ./mesh { Corner }

// Two positions in a list of faces.
pub data Pair { one: u32, other: u32 }

data Edge { low: Corner, high: Corner }

fn Edge.number(self) -> Int { Int(@low) * (1 << 32) + @high }

fn edges_of(key: FaceKey) -> [Edge; 3] {
  FaceKey { low, middle, high } = key
  [Edge { low, high: middle }, Edge { low, high }, Edge { low: middle, high }]
}

data EdgeUse { edge: Edge, face: u32 }

pub fn find(outer: [Side]) -> List<Pair> {
  var uses = parallel.filled_by(3 * outer.size, at => {
    EdgeUse { edge: edges_of(outer[at / 3].face.key)[at % 3], face: u32(at / 3) }
  })

  parallel.sort_by_int(edit uses, use => use.edge.number())
  var pairs = List<Pair>()
  for at in 0..uses.size {
    if starts_a_run_of_two(uses, at) {
      pairs.push(Pair { one: uses[at].face, other: uses[at + 1].face })
    }
  }

  pairs
}

fn starts_a_run_of_two(uses: [EdgeUse], at: Size) -> Bool {
  edge = uses[at].edge
  uses.get(at - 1)?.edge != edge
    and uses.get(at + 1)?.edge == edge
    and uses.get(at + 2)?.edge != edge
}
