// Tells the handedness of most tetrahedra from a rough copy of their points.
//
// Reading points at random is what takes the time, and a point on a grid is a third of the size.
// Where the grid is too coarse to be sure, src/geometry.stet decides.
part proofs/grid, proofs/flipping

import parallel
import cpu/simd512
import ./faces { Cell }
import ./geometry
import ./mesh { Corner, Point }

const axis_bits = 21
const last_line = (1 << axis_bits) - 1

// `nodes` has three whole coordinates for each point. They're the point's own, after each axis has
// been shifted and stretched, which changes no handedness, and then rounded down.
pub type Grid { points: [Point], nodes: List<u64> }

data Extent { least: F64, most: F64 }

inline fn Extent.join(self, other: Extent) -> Extent {
  Extent {
    least: if other.least < @least { other.least } else { @least },
    most: if other.most > @most { other.most } else { @most },
  }
}

// An axis that's too long or too short to scale is squashed flat, which leaves everything in doubt.
fn Extent.scale(self) -> F64 {
  scale = F64(last_line) / (@most - @least)
  if scale.is_finite() { scale } else { 0.0 }
}

inline fn Extent.of(at: F64) -> Extent { Extent { least: at, most: at } }

inline fn extents_of(point: Point) -> [Extent; 3] {
  [Extent.of(point.x), Extent.of(point.y), Extent.of(point.z)]
}

inline fn join_all(one: [Extent; 3], other: [Extent; 3]) -> [Extent; 3] {
  [one[0].join(other[0]), one[1].join(other[1]), one[2].join(other[2])]
}

pub fn Grid.new(points: [Point]) -> Grid {
  first = points.first() else return Grid { points, nodes: [] }
  extents = parallel.reduce(
    points,
    extents_of(first),
    (so_far, point) => join_all(so_far, extents_of(point)),
    (one, other) => join_all(one, other),
  )

  scales = [extents[0].scale(), extents[1].scale(), extents[2].scale()]
  nodes = parallel.map(points, point => {
    var node: u64 = 0
    for axis, at in [point.x, point.y, point.z] {
      line = ((at - extents[axis].least) * scales[axis]).to_int_clamped(0, last_line)
      node |= u64(line) << (axis * axis_bits)
    }

    node
  })

  Grid { points, nodes }
}

data Edge { x: F32, y: F32, z: F32 }

inline fn line_of(node: u64, axis: Int) -> i32 {
  require 0 <= axis < 3

  i32(u32.wrap(node >> (axis * axis_bits)) & last_line)
}

// Each coordinate is within about 1 of the true edge's.
inline fn edge(from: u64, to: u64) -> Edge {
  Edge {
    x: F32(line_of(to, 0) - line_of(from, 0)),
    y: F32(line_of(to, 1) - line_of(from, 1)),
    z: F32(line_of(to, 2) - line_of(from, 2)),
  }
}

inline fn reach_of(a: F32, b: F32, c: F32) -> F32 {
  larger(larger(a.abs(), b.abs()), c.abs()) + 1.0
}

inline fn larger(a: F32, b: F32) -> F32 {
  if a > b { a } else { b }
}

// The grid and the F32s change a determinant by less than 7.9 times `area` (src/proofs/grid.stet).
const doubt_per_area = 8

// Returns the determinant of a tetrahedron's edges, and how far that may be from the true one.
inline fn estimate(a: u64, b: u64, c: u64, d: u64) -> (F32, F32) {
  spec model = modeled_estimate(a, b, c, d)
  tested claim result == (F32(i128(model.0)), F32(i128(model.1)))

  (u, v, w) = (edge(a, b), edge(a, c), edge(a, d))
  determinant =
    u.x * (v.y * w.z - v.z * w.y) + u.y * (v.z * w.x - v.x * w.z) + u.z * (v.x * w.y - v.y * w.x)
  (long, wide, tall) = (reach_of(u.x, v.x, w.x), reach_of(u.y, v.y, w.y), reach_of(u.z, v.z, w.z))
  area = long * wide + wide * tall + tall * long
  (determinant, F32(doubt_per_area) * area)
}

// Returns 1 for right-handed, -1 for left-handed, or 0 if it can't be sure.
inline fn rough_sign(a: u64, b: u64, c: u64, d: u64) -> i32 {
  spec model = modeled_estimate(a, b, c, d)
  tested claim result == Int(model.0 > model.1) - Int(model.0 < -model.1)

  (determinant, doubt) = estimate(a, b, c, d)
  i32(determinant > doubt) - i32(determinant < -doubt)
}

// The same, but 0 is for a flat tetrahedron. Returns none if a corner names no point.
fn exact_sign(points: [Point], corners: [Corner; 4]) -> Int? {
  [a, b, c, d] = corners
  shape =
    geometry.handedness(try points.get(a), try points.get(b), try points.get(c), try points.get(d))
  Int(shape == :right) - Int(shape == :left)
}

spec fn sign_on(nodes: [u64], corners: [Corner; 4]) -> Int {
  opaque

  claim -1 <= result <= 1

  [a, b, c, d] = corners
  rough_sign(nodes.get(a) else 0, nodes.get(b) else 0, nodes.get(c) else 0, nodes.get(d) else 0)
}

// The sign that's found for a tetrahedron's volume.
pub spec fn Grid.sign(self, corners: [Corner; 4]) -> Int {
  opaque

  if sign_on(@nodes, corners) != 0 {
    sign_on(@nodes, corners)
  } else {
    exact_sign(@points, corners) else 0
  }
}

const chunk_size = 16
const prefetch_distance = 32

// Flips the tags of the left-handed cells. Returns how many more are right-handed than left-handed,
// and the positions of the flat ones.
pub fn Grid.flip_left_handed(self, edit cells: [Cell]) -> (Int, List<Size>) {
  spec given = old cells
  claim every at, cell in given { cells[at] == cell.flipped_if(@sign(cell.corners) < 0) }
  claim result.0 == given.sum(cell => @sign(cell.corners))
  claim result.1 == flat_among(self, given, given.size)

  var doubtful = List<Size>(), flat = List<Size>()
  var lean = flip_roughly(@nodes, edit cells, edit doubtful)
  spec var done = 0
  for index, at in doubtful {
    invariant done == if index == 0 { 0 } else { doubtful[index - 1] + 1 }
    invariant every k, cell in given {
      cells[k] == cell.flipped_if(
        if k < done { @sign(cell.corners) < 0 } else { sign_on(@nodes, cell.corners) < 0 }
      )
    }

    invariant lean == lean_after(self, given, done), flat == flat_among(self, given, done)

    if doubtful.get(index + prefetch_distance) is some(later) {
      for corner in cells[later].corners { @points.prefetch(corner) }
    }

    proof sure_cells_change_nothing(self, given, done, at)
    sign = exact_sign(@points, cells[at].corners) else panic("a corner names no point")
    prove sign == @sign(given[at].corners)
    if sign == 0 { flat.push(at) }
    cells[at].tag ^= u32(sign < 0)
    lean += sign
    spec done = at + 1
  }

  proof sure_cells_change_nothing(self, given, done, given.size)
  (lean, flat)
}

type Signs = [i32; chunk_size]

// Does the same for the cells that it's sure of, and lists the others.
simd fn flip_roughly(nodes: [u64], edit cells: [Cell], edit doubtful: List<Size>) -> Int {
  spec given = old cells
  proved require doubtful.is_empty()
  claim every at, cell in given {
    cells[at] == cell.flipped_if(sign_on(nodes, cell.corners) < 0)
  }

  claim result == rough_lean(nodes, given), are_doubtful(doubtful, nodes, given, given.size)

  simd512.enable()
  var lean = 0, start: Size = 0, rows = [[u64(0); chunk_size]; 4]
  while start < cells.size {
    invariant start <= given.size, lean == rough_lean(nodes, given[..start])
    invariant every at, cell in given {
      cells[at] == cell.flipped_if(at < start and sign_on(nodes, cell.corners) < 0)
    }

    size = min(chunk_size, cells.size - start)
    signs = rough_signs(nodes, cells, start, size, edit rows)
    var sum: i32 = 0, sure: i32 = 0
    for at in 0..size {
      invariant -at <= sum <= at, lean + sum == rough_lean(nodes, given[..start + at])
      invariant 0 <= sure <= at, sure < at or every k in 0..at { signs[k] != 0 }

      sum +%= signs[at]
      sure +%= signs[at] & 1
    }

    flip_negative(edit cells[start..start + size], signs)
    lean += sum
    if sure != size {
      for at in 0..size {
        invariant are_doubtful(doubtful, nodes, given, start + at)

        if signs[at] == 0 { doubtful.push(start + at) }
      }
    }

    start += size
  }

  lean
}

// `rows` is scratch space, with a row for each corner.
inline fn rough_signs(
  nodes: [u64],
  cells: [Cell],
  start: Size,
  size: Size,
  edit rows: [[u64; chunk_size]; 4],
) -> Signs {
  require size <= chunk_size, start + size <= cells.size
  claim every at in 0..size { result[at] == sign_on(nodes, cells[start + at].corners) }

  for at in 0..size {
    invariant every done in 0..at {
      every k in 0..4 { nodes.get(cells[start + done].corners[k]) == rows[k][done] }
    }

    if cells.get(start + at + prefetch_distance) is some(later) {
      for k in 1..4 { nodes.prefetch(later.corners[k]) }
    }

    [a, b, c, d] = cells[start + at].corners
    (rows[0][at], rows[1][at], rows[2][at], rows[3][at]) = (nodes[a], nodes[b], nodes[c], nodes[d])
  }

  var signs: Signs = [0; chunk_size]
  for at in 0..chunk_size {
    signs[at] = rough_sign(rows[0][at], rows[1][at], rows[2][at], rows[3][at])
  }

  signs
}

inline fn flip_negative(edit chunk: [Cell], signs: Signs) {
  require chunk.size <= chunk_size
  claim every at, cell in old chunk { chunk[at] == cell.flipped_if(signs[at] < 0) }

  for at, edit cell in chunk { cell.tag ^= u32(signs[at] < 0) }
}
