// Divides faces into the sets that chains of joins link.
part proofs/chains

import graph { UnionFind }
import ./neighbors { Pair, are_paired }

// Patches count from 0, in the order of their first faces.
pub data Division {
  patch_of: List<Size>,       // for each face
  members: List<List<Size>>,  // for each patch, in rising order
}

spec fn is_chain(joins: [Pair], chain: [Int], from: Int, to: Int) -> Bool {
  chain.size > 0
    and chain[0] == from
    and chain[chain.size - 1] == to
    and every at in 1..chain.size { are_paired(joins, chain[at - 1], chain[at]) }
}

// Unlike a plain list, this can be of any length.
spec data Chain { faces: List<Int> }

spec fn are_linked(joins: [Pair], from: Int, to: Int) -> Bool {
  opaque

  any chain: Chain { is_chain(joins, chain.faces, from, to) }
}

// Rule 7 in NOTES.md: two faces share a patch exactly when a chain of joins links them.
pub spec fn Division.follows(self, joins: [Pair]) -> Bool {
  every a, patch in @patch_of {
    every b, other in @patch_of { (patch == other) == are_linked(joins, a, b) }
  }
}

// Each face is a member of its own patch, once, and of no other. No patch is empty, and they're in
// the order of their first faces.
pub spec fn Division.covers(self, face_count: Int) -> Bool {
  @patch_of.size == face_count
    and (every face, patch in @patch_of {
      patch < @members.size and any member in @members[patch] { member == face }
    })
    and (every patch, listed in @members {
      listed.size > 0
        and (every face in listed { face < face_count and @patch_of[face] == patch })
        and (every at in 1..listed.size { listed[at - 1] < listed[at] })
    })
    and (every patch in 1..@members.size { @members[patch - 1][0] < @members[patch][0] })
}

pub fn divide(face_count: Size, joins: [Pair]) -> Division {
  claim result.covers(face_count), result.follows(joins)

  number_patches(first_linked(face_count, joins))
}

// Returns the lowest face that each face is linked to, which may be itself.
fn first_linked(face_count: Size, joins: [Pair]) -> List<Size> {
  claim result.size == face_count, are_firsts(result)
  claim every a, first in result {
    every b, other in result { (first == other) == are_linked(joins, a, b) }
  }

  var sets = UnionFind.new()
  prove every a: Int { are_linked(joins, a, a) } by { a_face_is_linked_to_itself(joins, a) }
  for at, join in joins {
    // No set has faces that aren't linked, and no join so far crosses between two sets.
    invariant holds_only_links(sets, joins), holds_joins(sets, joins[..at])

    _ = sets.union(join.one, join.other)
    prove every a: Int, b: Int {
      if share_a_set(sets, a, b) { are_linked(joins, a, b) }
    } by {
      a_join_links_two_chains(joins, a, join.one, join.other, b)
      a_join_links_two_chains(joins, a, join.other, join.one, b)
    }
  }

  prove every a: Int, b: Int {
    if are_linked(joins, a, b) { share_a_set(sets, a, b) }
  } by {
    linked_faces_share_a_set(sets, joins, a, b)
  }

  sets.labels(face_count)
}

fn number_patches(firsts: [Size]) -> Division {
  proved require are_firsts(firsts)
  claim result.covers(firsts.size), are_grouped_alike(result.patch_of, firsts)

  var patch_of = List<Size>(), members = List<List<Size>>()
  for face, first in firsts {
    patch = if first == face { members.size } else { patch_of[first] }
    if first == face { members.push([face]) } else { members[patch].push(face) }
    patch_of.push(patch)
  }

  Division { patch_of, members }
}
