import ./geometry

const origin = Point { x: 0.0, y: 0.0, z: 0.0 }

expect Scale { factor: -0.5 }.point(Point { x: 3.0, y: -4.0, z: 5e-324 })
  == Point { x: -1.5, y: 2.0, z: 0.0 }

test "the first point that overflows is found, on any axis and with either sign" {
  (half, factor) = (each(0.5, -0.5) * F64.max_value(), each(2.0, -2.0))
  over = half.nextafter(2.0 * half)
  far = each(Point { ..origin, x: over }, Point { ..origin, y: over }, Point { ..origin, z: over })
  edge = Point { x: half, y: half, z: half }
  expect Scale { factor }.find_overflow([origin, edge]) is none
  expect Scale { factor }.find_overflow([origin, edge, far, far]) == 2
}

test "the largest float overflows as soon as the factor is past 1" {
  (points, sign) = ([Point { ..origin, y: F64.max_value() }], each(1.0, -1.0))
  expect Scale { factor: sign }.find_overflow(points) is none
  expect Scale { factor: sign * (1.0 + F64.epsilon()) }.find_overflow(points) == 0
}

test "a face keeps its back to the same corner, even in a mirror" (places: [[i8; 3]; 4]) {
  scale = Scale { factor: each(1.0, 0.25, 3.0, -1.0, -0.25, -3.0) }
  face = faces.sort_corners(0, 1, 2, each(6, 7))
  points = places.map(([x, y, z]) => Point { x: F64(x), y: F64(y), z: F64(z) })
  scaled = points.map(point => scale.point(point))
  ([a, b, c], [p, q, r]) = (face.triangle(), scale.triangle(face))
  expect p == a and [q, r].sorted() == [1, 2]
  expect geometry.handedness(scaled[p], scaled[q], scaled[r], scaled[3])
    == geometry.handedness(points[a], points[b], points[c], points[3])
}
