// Why an edge has exactly two faces when it makes a run of two in the sorted list.
part of neighbors

// Whether `uses` has each edge of each face once, and nothing else.
spec fn lists_the_edges(uses: [EdgeUse], outer: [Side]) -> Bool {
  (every use in uses {
    use.face < outer.size and has_edge(outer[use.face], use.edge)
  })
    and (every face, side in outer {
      every edge: Edge {
        if has_edge(side, edge) {
          any use in uses { use.face == face and use.edge == edge }
        }
      }
    })
    and uses.all_distinct(use => use)
}

spec fn are_sorted(uses: [EdgeUse]) -> Bool {
  uses.sorted((a, b) => a.edge.number() < b.edge.number())
}

// Whether `pairs` has the runs of two that start before `end`.
spec fn are_the_runs(pairs: [Pair], uses: [EdgeUse], end: Int) -> Bool {
  (every pair in pairs {
    any at in 0..end { is_run(pair, uses, at) }
  })
    and every at in 0..end {
      if starts_a_run_of_two(uses, at) {
        any pair in pairs { is_run(pair, uses, at) }
      }
    }
}

spec fn is_run(pair: Pair, uses: [EdgeUse], at: Int) -> Bool {
  0 <= at < uses.size - 1
    and starts_a_run_of_two(uses, at)
    and pair.one == min(uses[at].face, uses[at + 1].face)
    and pair.other == max(uses[at].face, uses[at + 1].face)
}

proof fn sorting_keeps_the_edges(unsorted: [EdgeUse], uses: [EdgeUse], outer: [Side]) {
  require lists_the_edges(unsorted, outer), is_permutation(uses, unsorted)
  claim lists_the_edges(uses, outer)

  permutation_has_same_items(uses, unsorted)
  permutation_distinct(uses, unsorted, use => use)
}

proof fn a_run_is_shared_alone(uses: [EdgeUse], outer: [Side], at: Int) {
  require lists_the_edges(uses, outer), are_sorted(uses)
  require 0 <= at < uses.size - 1, starts_a_run_of_two(uses, at)
  claim share_alone(outer, uses[at].face, uses[at + 1].face, uses[at].edge)
  claim share_alone(outer, uses[at + 1].face, uses[at].face, uses[at].edge)

  prove every k, use in uses {
    if use.edge == uses[at].edge { k == at or k == at + 1 }
  }
}

proof fn pairs_are_neighbors(pairs: [Pair], uses: [EdgeUse], outer: [Side], a: Int, b: Int) {
  require lists_the_edges(uses, outer), are_sorted(uses), are_the_runs(pairs, uses, uses.size)
  require are_paired(pairs, a, b)
  claim are_neighbors(outer, a, b)

  prove every at in 0..uses.size - 1 {
    if starts_a_run_of_two(uses, at) {
      are_neighbors(outer, uses[at].face, uses[at + 1].face)
        and are_neighbors(outer, uses[at + 1].face, uses[at].face)
    }
  } by {
    a_run_is_shared_alone(uses, outer, at)
  }
}

proof fn neighbors_make_a_run(uses: [EdgeUse], outer: [Side], at: Int, later: Int) {
  require lists_the_edges(uses, outer), are_sorted(uses)
  require 0 <= at < later < uses.size, uses[at].edge == uses[later].edge
  require share_alone(outer, uses[at].face, uses[later].face, uses[at].edge)
  claim later == at + 1, starts_a_run_of_two(uses, at)

  prove every k, use in uses {
    if use.edge == uses[at].edge { k == at or k == later }
  }

  prove uses[at + 1].edge == uses[at].edge
}

proof fn neighbors_are_paired(
  pairs: [Pair],
  uses: [EdgeUse],
  outer: [Side],
  a: Int,
  b: Int,
  edge: Edge,
) {
  require lists_the_edges(uses, outer), are_sorted(uses), are_the_runs(pairs, uses, uses.size)
  require share_alone(outer, a, b, edge)
  claim are_paired(pairs, a, b)

  prove has_edge(outer[a], edge) and has_edge(outer[b], edge)

  if uses.find_where(use => use.face == a and use.edge == edge) is some(one)
      and uses.find_where(use => use.face == b and use.edge == edge) is some(other) {
    neighbors_make_a_run(uses, outer, min(one, other), max(one, other))
  }
}

proof fn the_runs_are_the_neighbors(pairs: [Pair], uses: [EdgeUse], outer: [Side]) {
  require lists_the_edges(uses, outer), are_sorted(uses), are_the_runs(pairs, uses, uses.size)
  claim every a: Int, b: Int { are_paired(pairs, a, b) == are_neighbors(outer, a, b) }

  prove every a: Int, b: Int {
    if are_paired(pairs, a, b) { are_neighbors(outer, a, b) }
  } by {
    pairs_are_neighbors(pairs, uses, outer, a, b)
  }

  prove every a: Int, b: Int, edge: Edge {
    if share_alone(outer, a, b, edge) { are_paired(pairs, a, b) }
  } by {
    neighbors_are_paired(pairs, uses, outer, a, b, edge)
  }
}
