// Why a rough pass, and then an exact one over the cells in doubt, gives each cell its sign.
part of grid

spec fn rough_lean(nodes: [u64], cells: [Cell]) -> Int {
  cells.sum(cell => sign_on(nodes, cell.corners))
}

spec fn are_doubtful(doubtful: [Size], nodes: [u64], cells: [Cell], count: Int) -> Bool {
  count <= cells.size
    and (every later, at in doubtful {
      at < count
        and sign_on(nodes, cells[at].corners) == 0
        and every k in 0..later { doubtful[k] < at }
    })
    and every at in 0..count { sign_on(nodes, cells[at].corners) != 0 or doubtful.has(at) }
}

// The lean, once the first `count` cells are settled.
spec fn lean_after(grid: Grid, cells: [Cell], count: Int) -> Int {
  require 0 <= count <= cells.size

  rough_lean(grid.nodes, cells)
    - rough_lean(grid.nodes, cells[..count])
    + cells[..count].sum(cell => grid.sign(cell.corners))
}

// Where the flat ones are, among the first `count` cells.
pub spec fn flat_among(grid: Grid, cells: [Cell], count: Int) -> [Int] {
  require 0 <= count <= cells.size
  decreases count
  claim every later, at in result {
    0 <= at < count and grid.sign(cells[at].corners) == 0 and every k in 0..later { result[k] < at }
  }

  claim every at in 0..count { grid.sign(cells[at].corners) != 0 or result.has(at) }

  if count == 0 { return [] }
  earlier = flat_among(grid, cells, count - 1)
  if grid.sign(cells[count - 1].corners) == 0 { earlier + [count - 1] } else { earlier }
}

proof fn sure_cells_change_nothing(grid: Grid, cells: [Cell], from: Int, to: Int) {
  require 0 <= from <= to <= cells.size,
    every at in from..to { sign_on(grid.nodes, cells[at].corners) != 0 }
  claim lean_after(grid, cells, to) == lean_after(grid, cells, from)
  claim flat_among(grid, cells, to) == flat_among(grid, cells, from)
  claim every at in from..to {
    grid.sign(cells[at].corners) == sign_on(grid.nodes, cells[at].corners)
  }

  if from < to { sure_cells_change_nothing(grid, cells, from, to - 1) }
}
