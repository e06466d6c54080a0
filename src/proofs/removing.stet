// Why closing the gaps in a column leaves just the rows that weren't removed, in order.
part of store

spec fn begins_with<T: Exact>(column: [T], before: [T], positions: [Int]) -> Bool {
  positions.size <= column.size and every at, was in positions {
    0 <= was < before.size and identical(column[at], before[was])
  }
}

proof fn a_gap_survives(removed: [Int], start: Int, end: Int) {
  require 0 <= start <= end, every at in removed { at < start or at >= end }
  claim survivors(removed, end) == survivors(removed, start) + range_list(start, end)

  if start < end { a_gap_survives(removed, start, end - 1) }
}
