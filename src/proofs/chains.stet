// Why merging the sets of each join's faces leaves just the sets that chains link.
part of chains

spec fn share_a_set(sets: UnionFind, a: Int, b: Int) -> Bool {
  sets.smallest_in_set(a) == sets.smallest_in_set(b)
}

spec fn holds_only_links(sets: UnionFind, joins: [Pair]) -> Bool {
  every a: Int, b: Int {
    if share_a_set(sets, a, b) { are_linked(joins, a, b) }
  }
}

spec fn holds_joins(sets: UnionFind, joins: [Pair]) -> Bool {
  every join in joins { share_a_set(sets, join.one, join.other) }
}

spec fn are_firsts(firsts: [Size]) -> Bool {
  every face, first in firsts { first <= face and firsts[first] == first }
}

spec fn are_grouped_alike(patch_of: [Size], firsts: [Size]) -> Bool {
  patch_of.size <= firsts.size and every a, patch in patch_of {
    every b, other in patch_of { (patch == other) == (firsts[a] == firsts[b]) }
  }
}

proof fn a_chain_links(joins: [Pair], chain: Chain, a: Int, b: Int) {
  require is_chain(joins, chain.faces, a, b)
  claim are_linked(joins, a, b)
}

proof fn a_face_is_linked_to_itself(joins: [Pair], a: Int) {
  claim are_linked(joins, a, a)

  a_chain_links(joins, Chain { faces: [a] }, a, a)
}

proof fn a_join_links_two_chains(joins: [Pair], a: Int, b: Int, c: Int, d: Int) {
  claim if are_linked(joins, a, b) and are_paired(joins, b, c) and are_linked(joins, c, d) {
    are_linked(joins, a, d)
  }

  prove every first: Chain, second: Chain {
    if is_chain(joins, first.faces, a, b)
        and are_paired(joins, b, c)
        and is_chain(joins, second.faces, c, d) {
      are_linked(joins, a, d)
    }
  } by {
    a_chain_links(joins, Chain { faces: first.faces + second.faces }, a, d)
  }
}

proof fn linked_faces_share_a_set(sets: UnionFind, joins: [Pair], a: Int, b: Int) {
  require holds_joins(sets, joins)
  claim if are_linked(joins, a, b) { share_a_set(sets, a, b) }

  prove every chain: Chain {
    if is_chain(joins, chain.faces, a, b) { share_a_set(sets, a, b) }
  } by {
    a_chain_stays_in_one_set(sets, joins, chain.faces, a, b)
  }
}

proof fn a_chain_stays_in_one_set(sets: UnionFind, joins: [Pair], chain: [Int], a: Int, b: Int) {
  require holds_joins(sets, joins), is_chain(joins, chain, a, b)
  claim share_a_set(sets, a, b)

  if chain.size > 1 {
    a_chain_stays_in_one_set(sets, joins, chain[..chain.size - 1], a, chain[chain.size - 2])
  }
}
