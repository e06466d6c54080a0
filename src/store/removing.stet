// Removes rows from Columns, before they're packed.
part of store

// The positions below `count` that aren't removed.
pub spec fn survivors(removed: [Int], count: Int) -> [Int] {
  decreases max(count, 0)
  claim every at in result { 0 <= at < count }

  if count <= 0 { return [] }
  if removed.has(count - 1) {
    survivors(removed, count - 1)
  } else {
    survivors(removed, count - 1) + [count - 1]
  }
}

pub spec fn are_rising(positions: [Int], end: Int) -> Bool {
  every later, position in positions {
    0 <= position < end and every at in 0..later { positions[at] < position }
  }
}

pub fn Columns.remove(edit self, positions: [Int]) {
  spec size = (old self).lows.size
  proved require are_rising(positions, size), @are_even(), @notes.size == size
  claim @items() == survivors(positions, size).map(at => (old self).item(at))

  remove_from(edit @lows, positions)
  remove_from(edit @numbers[0], positions)
  remove_from(edit @numbers[1], positions)
  remove_from(edit @numbers[2], positions)
  remove_from(edit @materials, positions)
  remove_from(edit @notes, positions)
}

fn remove_from<T: Plain>(edit column: List<T>, positions: [Int]) {
  spec size = (old column).size
  proved require are_rising(positions, size)
  claim column.size == survivors(positions, size).size
  claim begins_with(column, old column, survivors(positions, size))

  proof a_gap_survives(positions, 0, positions.first() else size)
  for removed, at in positions {
    spec reached = positions.get(removed) else size

    invariant column.size == size, survivors(positions, reached).size == reached - removed
    invariant begins_with(column, old column, survivors(positions, reached))
    invariant every later in reached..size { identical(column[later], (old column)[later]) }

    next = positions.get(removed + 1) else column.size
    proof a_gap_survives(positions, at + 1, next)
    column.copy_items(at + 1, at - removed, next - at - 1)
  }

  column.truncate(column.size - positions.size)
}
