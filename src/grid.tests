import random

// Compares the grid's answer for every four points in a row with the exact one.
fn expect_exact(points: [Point]) {
  var cells = List.filled_by(points.size - 3, at => {
    Cell { corners: [u32(at), u32(at + 1), u32(at + 2), u32(at + 3)], material_bits: 0, tag: 0 }
  })

  shapes = List.filled_by(cells.size, at => {
    geometry.handedness(points[at], points[at + 1], points[at + 2], points[at + 3])
  })

  (lean, flat) = Grid.new(points).flip_left_handed(edit cells)
  expect cells.map(cell => cell.tag) == shapes.map(shape => u32(shape == :left))
  expect flat == List.filled_by(cells.size, at => at).filter(at => shapes[at] == :flat)
  expect lean == shapes.count(shape => shape == :right) - shapes.count(shape => shape == :left)
}

test "slivers of any size and thickness get their exact handedness" (seed: u32) {
  var rng = random.new(seed)
  (size, thickness) = (F64(1).ldexp(-rng.below(24)), F64(1).ldexp(-12 - rng.below(14)))
  (slope_x, slope_y) = (rng.float(), rng.float())
  slivers = List.filled_by(chunk_size + 9, _ => {
    (x, y) = (size * rng.float(), size * rng.float())
    Point { x, y, z: (slope_x * x + slope_y * y) / 2.0 + thickness * rng.float() }
  })

  expect_exact(slivers + [Point { x: 1.0, y: 1.0, z: 1.0 }])
}

type Small = Int where -3 <= it <= 3

test "so do those at extreme scales, and flat ones" (rows: [[Small; 3]; 6]) {
  for scale in [0.0, 5e-324, 1e-305, 1.0 / 3.0, 1e300, F64.max_value() / 3.5] {
    expect_exact(rows.map(row => Point { x: F64(row[0]) * scale, y: F64(row[1]), z: F64(row[2]) }))
  }
}

test "the grid is sure of a small, well-shaped tetrahedron" {
  (x, y, z) = (u64(100), u64(100) << axis_bits, u64(100) << (2 * axis_bits))
  expect rough_sign(0, x, y, z) == 1 and rough_sign(0, y, x, z) == -1
}
