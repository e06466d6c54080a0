// Why an edge has exactly two faces when it makes a run of two in the sorted list.
part of neighbors

// Whether `uses` has each edge of each face once, and nothing else.
spec fn lists_the_edges(uses: [EdgeUse], outer: [Side]) -> Bool {
  (every use in uses {
    use.face < outer.size and has_edge(outer[use.face], use.edge)
  })
    and (every face, side in outer {
      every edge: Edge {
        if has_edge(side, edge) {
          any use in uses { use.face == face and use.edge == edge }
        }
      }
    })
    and uses.all_distinct(use => use)
}

spec fn are_sorted(uses: [EdgeUse]) -> Bool {
  uses.sorted((a, b) => a.edge.number() < b.edge.number())
}

// Whether `pairs` has the runs of two that start before `end`.
spec fn are_the_runs(pairs: [Pair], uses: [EdgeUse], end: Int) -> Bool {
  (every pair in pairs {
    any at in 0..end { is_run(pair, uses, at) }
  })
    and every at in 0..end {
      if starts_a_run_of_two(uses, at) {
        any pair in pairs { is_run(pair, uses, at) }
      }
    }
}

spec fn is_run(pair: Pair, uses: [EdgeUse], at: Int) -> Bool {
  0 <= at < uses.size - 1
    and starts_a_run_of_two(uses, at)
    and pair.one == min(uses[at].face, uses[at + 1].face)
    and pair.other == max(uses[at].face, uses[at + 1].face)
}

proof fn the_runs_are_the_neighbors(pairs: [Pair], uses: [EdgeUse], outer: [Side]) {
  require lists_the_edges(uses, outer), are_sorted(uses), are_the_runs(pairs, uses, uses.size)
  claim every a: Int, b: Int { are_paired(pairs, a, b) == are_neighbors(outer, a, b) }
}
