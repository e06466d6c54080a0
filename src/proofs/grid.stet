// Why the grid is never sure of a wrong sign.
//
// Every F32 in `estimate` is a whole number, so its arithmetic is modeled here with Ints, rounding
// for rounding. That the floats equal this model is only tested.
part of grid

// The distance from one F32 to the next, among whole numbers of this size.
spec fn spacing(size: Int) -> Int {
  decreases max(size, 0)
  claim result == 1 or (result > 1 and result * (1 << 23) <= size)

  if size < 1 << 24 { 1 } else { 2 * spacing(size / 2) }
}

// The nearest F32, with ties going to the even one.
spec fn rounded(exact: Int) -> Int {
  opaque

  claim is_within((result - exact) * (1 << 24), size_of(exact))

  step = spacing(size_of(exact))
  rest = exact.floor_mod(step)
  goes_up = 2 * rest > step or (2 * rest == step and exact.floor_div(step) % 2 != 0)
  exact - rest + if goes_up { step } else { 0 }
}

spec fn size_of(n: Int) -> Int { max(n, -n) }

spec fn is_within(n: Int, limit: Int) -> Bool { -limit <= n <= limit }

spec data Vector { x: Int, y: Int, z: Int }

spec fn Vector.fits(self, box: Vector) -> Bool {
  is_within(@x, box.x) and is_within(@y, box.y) and is_within(@z, box.z)
}

spec fn Vector.minus(self, other: Vector) -> Vector {
  Vector { x: @x - other.x, y: @y - other.y, z: @z - other.z }
}

spec fn Vector.times(self, n: Int) -> Vector { Vector { x: n * @x, y: n * @y, z: n * @z } }

spec fn Vector.area(self) -> Int { @x * @y + @y * @z + @z * @x }

spec fn determinant_of(u: Vector, v: Vector, w: Vector) -> Int {
  u.x * (v.y * w.z - v.z * w.y) + u.y * (v.z * w.x - v.x * w.z) + u.z * (v.x * w.y - v.y * w.x)
}

spec fn grid_edge(from: u64, to: u64) -> Vector {
  claim result.fits(Vector { x: last_line, y: last_line, z: last_line })

  Vector {
    x: line_of(to, 0) - line_of(from, 0),
    y: line_of(to, 1) - line_of(from, 1),
    z: line_of(to, 2) - line_of(from, 2),
  }
}

spec fn reach(a: Int, b: Int, c: Int) -> Int { max(max(size_of(a), size_of(b)), size_of(c)) + 1 }

spec fn box_around(u: Vector, v: Vector, w: Vector) -> Vector {
  Vector { x: reach(u.x, v.x, w.x), y: reach(u.y, v.y, w.y), z: reach(u.z, v.z, w.z) }
}

// a * (b * c - d * e)
spec fn rounded_term(a: Int, b: Int, c: Int, d: Int, e: Int) -> Int {
  rounded(a * rounded(rounded(b * c) - rounded(d * e)))
}

spec fn rounded_determinant(u: Vector, v: Vector, w: Vector) -> Int {
  first_two = rounded_term(u.x, v.y, w.z, v.z, w.y) + rounded_term(u.y, v.z, w.x, v.x, w.z)
  rounded(rounded(first_two) + rounded_term(u.z, v.x, w.y, v.y, w.x))
}

spec fn rounded_doubt(box: Vector) -> Int {
  first_two = rounded(box.x * box.y) + rounded(box.y * box.z)
  rounded(doubt_per_area * rounded(rounded(first_two) + rounded(box.z * box.x)))
}

spec fn modeled_estimate(a: u64, b: u64, c: u64, d: u64) -> (Int, Int) {
  (u, v, w) = (grid_edge(a, b), grid_edge(a, c), grid_edge(a, d))
  (rounded_determinant(u, v, w), rounded_doubt(box_around(u, v, w)))
}

// Whether rounding `place` down gives `node`, if the grid's lines are 128 ticks apart. It may be a
// tick out either way, which is far more than the F64s in `Grid.new` can lose.
spec fn is_at_node(place: [Int; 3], node: u64, tick: Int) -> Bool {
  every axis in 0..3 {
    -tick <= place[axis] - 128 * tick * line_of(node, axis) <= 129 * tick
  }
}

// A determinant that's beyond its doubt has the true volume's sign. A tick can be any number of
// units, so this covers places that are anywhere between the lines.
pub proof fn a_sure_sign_is_right(nodes: [u64; 4], places: [[Int; 3]; 4], tick: Int) {
  require tick > 0, every k in 0..4 { is_at_node(places[k], nodes[k], tick) }

  spec model = modeled_estimate(nodes[0], nodes[1], nodes[2], nodes[3])
  spec (determinant, doubt) = (model.0, model.1)
  spec volume = faces.volume(places[0], places[1], places[2], places[3])
  claim if determinant > doubt { volume > 0 }
  claim if determinant < -doubt { volume < 0 }

  spec (u, v, w) =
    (grid_edge(nodes[0], nodes[1]), grid_edge(nodes[0], nodes[2]), grid_edge(nodes[0], nodes[3]))
  spec (p, q, r) = (
    true_edge(places[0], places[1]),
    true_edge(places[0], places[2]),
    true_edge(places[0], places[3]),
  )

  // Each true edge is near its edge on the grid.
  an_edge_moves_little(places[0], places[1], nodes[0], nodes[1], tick)  // p and u
  an_edge_moves_little(places[0], places[2], nodes[0], nodes[2], tick)  // q and v
  an_edge_moves_little(places[0], places[3], nodes[0], nodes[3], tick)  // r and w

  // The floats lose 1.5 times the area and the grid 6.3, but the doubt is at least 7.9.
  spec box = box_around(u, v, w)
  the_box_holds_the_edges(u, v, w)
  rounding_error(u, v, w, box)
  doubt_is_enough(box)
  grid_error(u, v, w, p, q, r, box, tick)
  signs_agree(determinant_of(u, v, w), volume, box.area(), tick)
}

spec fn true_edge(from: [Int; 3], to: [Int; 3]) -> Vector {
  Vector { x: to[0] - from[0], y: to[1] - from[1], z: to[2] - from[2] }
}

spec fn cube(side: Int) -> Vector { Vector { x: side, y: side, z: side } }

spec fn is_near(exact: Vector, rough: Vector, tick: Int) -> Bool {
  exact.minus(rough.times(128 * tick)).fits(cube(130 * tick))
}

proof fn an_edge_moves_little(
  from: [Int; 3],
  to: [Int; 3],
  from_node: u64,
  to_node: u64,
  tick: Int,
) {
  require is_at_node(from, from_node, tick), is_at_node(to, to_node, tick)
  claim is_near(true_edge(from, to), grid_edge(from_node, to_node), tick)
}

spec fn Vector.holds(self, u: Vector, v: Vector, w: Vector) -> Bool {
  u.fits(self) and v.fits(self) and w.fits(self)
}

spec fn Vector.is_box(self) -> Bool { @x > 0 and @y > 0 and @z > 0 and @fits(cube(last_line + 1)) }

proof fn the_box_holds_the_edges(u: Vector, v: Vector, w: Vector) {
  require cube(last_line).holds(u, v, w)

  spec box = box_around(u, v, w)
  claim box.is_box(), box.holds(u, v, w), box.minus(cube(1)).holds(u, v, w)
}

proof fn product_within(a: Int, b: Int, most_a: Int, most_b: Int) {
  require is_within(a, most_a), is_within(b, most_b)
  claim is_within(a * b, most_a * most_b)
}

proof fn term_error(a: Int, b: Int, c: Int, d: Int, e: Int, long: Int, wide: Int, tall: Int) {
  require is_within(a, long), is_within(b, wide), is_within(c, tall)
  require is_within(d, tall), is_within(e, wide)

  spec (exact, bulk) = (a * (b * c - d * e), long * (wide * tall))
  claim is_within(exact, 2 * bulk)
  claim is_within((rounded_term(a, b, c, d, e) - exact) * (1 << 24), 8 * bulk)

  product_within(b, c, wide, tall)
  product_within(d, e, tall, wide)
  spec minor = rounded(rounded(b * c) - rounded(d * e))
  product_within(a, (minor - (b * c - d * e)) * (1 << 24), long, 5 * (wide * tall))
}

// Rounding changes the determinant by at most 1.5 times the area.
proof fn rounding_error(u: Vector, v: Vector, w: Vector, box: Vector) {
  require box.is_box(), box.holds(u, v, w)
  claim is_within(2 * (rounded_determinant(u, v, w) - determinant_of(u, v, w)), 3 * box.area())

  term_error(u.x, v.y, w.z, v.z, w.y, box.x, box.y, box.z)
  term_error(u.y, v.z, w.x, v.x, w.z, box.y, box.z, box.x)
  term_error(u.z, v.x, w.y, v.y, w.x, box.z, box.x, box.y)
  mul_monotonic(box.x, last_line + 1, box.y * box.z)
  mul_monotonic(box.y, last_line + 1, box.z * box.x)
  mul_monotonic(box.z, last_line + 1, box.x * box.y)
}

proof fn doubt_is_enough(box: Vector) {
  require box.is_box()
  claim 10 * rounded_doubt(box) >= 79 * box.area() > 0
}

// How much a product of three changes, if each moves by up to `slip`.
proof fn product_moves(exact: Vector, rough: Vector, box: Vector, slip: Int) {
  require exact.fits(box), rough.fits(box), exact.minus(rough).fits(cube(slip))
  claim is_within(exact.x * exact.y * exact.z - rough.x * rough.y * rough.z, slip * box.area())

  product_within(exact.x - rough.x, exact.y * exact.z, slip, box.y * box.z)
  product_within(exact.y - rough.y, rough.x * exact.z, slip, box.x * box.z)
  product_within(exact.z - rough.z, rough.x * rough.y, slip, box.x * box.y)
}

spec fn diagonal(u: Vector, v: Vector, w: Vector) -> Vector { Vector { x: u.x, y: v.y, z: w.z } }

proof fn determinant_moves(
  u: Vector,
  v: Vector,
  w: Vector,
  p: Vector,
  q: Vector,
  r: Vector,
  box: Vector,
  slip: Int,
) {
  require box.holds(u, v, w),
    box.holds(p, q, r),
    cube(slip).holds(p.minus(u), q.minus(v), r.minus(w))
  claim is_within(determinant_of(p, q, r) - determinant_of(u, v, w), 6 * slip * box.area())

  product_moves(diagonal(p, q, r), diagonal(u, v, w), box, slip)
  product_moves(diagonal(p, r, q), diagonal(u, w, v), box, slip)
  product_moves(diagonal(q, p, r), diagonal(v, u, w), box, slip)
  product_moves(diagonal(q, r, p), diagonal(v, w, u), box, slip)
  product_moves(diagonal(r, p, q), diagonal(w, u, v), box, slip)
  product_moves(diagonal(r, q, p), diagonal(w, v, u), box, slip)
}

proof fn both_edges_fit(rough: Vector, exact: Vector, box: Vector, tick: Int) {
  require tick > 0, rough.fits(box.minus(cube(1))), is_near(exact, rough, tick)
  claim rough.times(128 * tick).fits(box.times(130 * tick)), exact.fits(box.times(130 * tick))
}

// Moving to the grid changes the determinant by at most 6 * (130 / 128)^3 times the area, or 6.3.
proof fn grid_error(
  u: Vector,
  v: Vector,
  w: Vector,
  p: Vector,
  q: Vector,
  r: Vector,
  box: Vector,
  tick: Int,
) {
  require tick > 0, box.minus(cube(1)).holds(u, v, w)
  require is_near(p, u, tick), is_near(q, v, tick), is_near(r, w, tick)
  claim is_about(determinant_of(p, q, r), determinant_of(u, v, w), box.area(), tick)

  both_edges_fit(u, p, box, tick)
  both_edges_fit(v, q, box, tick)  // The same box holds the second edge,
  both_edges_fit(w, r, box, tick)  // and the third.
  spec step = 128 * tick
  determinant_moves(
    u.times(step),
    v.times(step),
    w.times(step),
    p,
    q,
    r,
    box.times(130 * tick),
    130 * tick,
  )
}

spec fn is_about(exact: Int, rough: Int, area: Int, tick: Int) -> Bool {
  unit = tick * tick * tick
  is_within(exact - 128 * 128 * 128 * unit * rough, 6 * 130 * 130 * 130 * unit * area)
}

proof fn signs_agree(rough: Int, exact: Int, area: Int, tick: Int) {
  require tick > 0, area > 0, is_about(exact, rough, area, tick)
  claim if 10 * rough > 64 * area { exact > 0 }
  claim if 10 * rough < -64 * area { exact < 0 }
}
