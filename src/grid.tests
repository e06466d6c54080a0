import random

// Compares the grid's answer for every four points in a row with the exact one.
fn expect_exact(points: [Point]) {
  var cells = List.filled_by(points.size - 3, at => {
    Cell { corners: [u32(at), u32(at + 1), u32(at + 2), u32(at + 3)], material_bits: 0, tag: 0 }
  })

  shapes = List.filled_by(cells.size, at => {
    geometry.handedness(points[at], points[at + 1], points[at + 2], points[at + 3])
  })

  (lean, flat) = Grid.new(points).flip_left_handed(edit cells)
  expect cells.map(cell => cell.tag) == shapes.map(shape => u32(shape == :left))
  expect flat == List.filled_by(cells.size, at => at).filter(at => shapes[at] == :flat)
  expect lean == shapes.count(shape => shape == :right) - shapes.count(shape => shape == :left)
}

test "slivers of any size and thickness get their exact handedness" (seed: u32) {
  var rng = random.new(seed)
  (size, thickness) = (F64(1).ldexp(-rng.below(24)), F64(1).ldexp(-12 - rng.below(14)))
  (slope_x, slope_y) = (rng.float(), rng.float())
  slivers = List.filled_by(chunk_size + 9, _ => {
    (x, y) = (size * rng.float(), size * rng.float())
    Point { x, y, z: (slope_x * x + slope_y * y) / 2.0 + thickness * rng.float() }
  })

  expect_exact(slivers + [Point { x: 1.0, y: 1.0, z: 1.0 }])
}

type Small = Int where -3 <= it <= 3

test "so do those at extreme scales, and flat ones" (rows: [[Small; 3]; 6]) {
  for scale in [0.0, 5e-324, 1e-305, 1.0 / 3.0, 1e300, F64.max_value() / 3.5] {
    expect_exact(rows.map(row => Point { x: F64(row[0]) * scale, y: F64(row[1]), z: F64(row[2]) }))
  }
}

test "the grid is sure of a small, well-shaped tetrahedron" {
  (x, y, z) = (u64(100), u64(100) << axis_bits, u64(100) << (2 * axis_bits))
  expect rough_sign(0, x, y, z) == 1 and rough_sign(0, y, x, z) == -1
}

// The first corner loses nearly a whole line on each axis, and the others lose nothing. So the grid
// can put it on the wrong side of their plane, by up to 8/3 times the area.
test "a sliver that the grid turns inside out gets its exact handedness" {
  (middle, far) = (F64(1 << 20), F64(last_line))
  ends: List<Point> = [Point { x: 0.0, y: 0.0, z: 0.0 }, Point { x: far, y: far, z: far }]
  (long, nudge) = (each(30.0, 5000.0, 1e6), each(0.5, 0.999))
  for lifts in 0..64 {
    (i, j, k) = (F64(lifts / 16), F64(lifts / 4 % 4), F64(lifts % 4))
    a = Point { x: middle + nudge, y: middle + nudge, z: middle + nudge }
    b = Point { x: middle + long, y: middle - long, z: middle + i }
    c = Point { x: middle + j, y: middle + long, z: middle - long }
    d = Point { x: middle - long, y: middle + k, z: middle + long }
    expect_exact([a, b, c, d] + ends)
    expect_exact([a, c, b, d] + ends)
  }
}

// This is for the tested claim on `estimate`.
test "tetrahedra of every size are estimated as the proof supposes" (seed: u32) {
  var rng = random.new(seed)
  for bits in 1..=axis_bits {
    nodes =
      List.filled_by(4, _ => u64([0, 1, 2].sum(axis => rng.below(1 << bits) << (axis * axis_bits))))
    expect estimate(nodes[0], nodes[1], nodes[2], nodes[3]).1 > 0.0
  }
}

type Exponent = Int where -990 <= it <= 960

test "each point is as near its node as the proof supposes" (seed: u32, scale: Exponent) {
  var rng = random.new(seed)
  axes = List.filled_by(3, _ => {
    (least, length) = (rng.below(1 << 52) - (1 << 51), 1 + rng.below(1 << rng.below(52)))
    [least + length, least] + List.filled_by(20, _ => least + rng.below(length + 1))
  })

  points = List.filled_by(22, at => {
    scaled = axes.map(places => F64(places[at]).ldexp(scale))
    Point { x: scaled[0], y: scaled[1], z: scaled[2] }
  })

  for at, node in Grid.new(points).nodes {
    for axis, places in axes {
      ticks = i128(places[at] - places[1]) * 128 * last_line / (places[0] - places[1])
      expect -1 <= ticks - 128 * line_of(node, axis) <= 128
    }
  }
}
