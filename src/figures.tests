fn vector(x: F64, y: F64, z: F64) -> Vec3<F64> { Vec3 { x, y, z } }

// Each three places make a face.
fn measure(places: [Vec3<F64>], factor: F64 = 1.0) -> Figures {
  points = places.map(place => Point { x: place.x, y: place.y, z: place.z })
  members = List.filled_by(points.size / 3, at => Size(at))
  outer = members.map(at => {
    first = u32(3 * at)
    Side { face: faces.sort_corners(first, first + 1, first + 2, 0), material_bits: 0 }
  })

  areas = points.chunks(3).map(three => geometry.area_vector(three[0], three[1], three[2]))
  Figures.of(members, outer, areas, points, Scale { factor })
}

// The first face has an area of 54 and faces up, and the second has 18 and faces along y.
fn fold(unit: F64) -> List<Vec3<F64>> {
  [[0, 0, 0], [12, 0, 0], [0, 9, 0], [0, 0, 0], [0, 0, 3], [12, 0, 0]].map(
    ([x, y, z]) => vector(F64(x), F64(y), F64(z)).scale(unit)
  )
}

test "means are weighted by area, even where that's too large or too small for a float" {
  power = each(-1072, -600, -530, 0, 500, 600, 1020)
  unit = F64(1).ldexp(power)
  expect measure(fold(unit)) == Figures {
    area: F64(72).ldexp(2 * power),
    center: vector(4.0, 2.25, 0.25).scale(unit),
    normal: vector(0.0, 0.25, 0.75),
  }
}

test "one axis can be huge while another is tiny" {
  (huge, tiny) = (F64(1).ldexp(1000), F64(1).ldexp(-1000))
  expect measure([Vec3.zero(), vector(3.0 * huge, 0.0, 0.0), vector(0.0, 3.0 * tiny, 0.0)])
    == Figures { area: 4.5, center: vector(huge, tiny, 0.0), normal: vector(0.0, 0.0, 1.0) }
}

test "a face with its corners in one line has their mean, and zeros" {
  step = vector(1.0, -2.0, 0.0).scale(each(5e-324, 1.0, F64(1).ldexp(1020)))
  expect measure([step, step.scale(4.0), step.scale(7.0)])
    == Figures { area: 0.0, center: step.scale(4.0), normal: Vec3.zero() }
}

test "a level patch's center is exactly in its plane" (side: u16) {
  (height, length) = (each(5e-324, 0.1, -F64.max_value(), F64.max_value()), F64(side) + 0.3)
  found = measure([vector(0.0, 0.0, height), vector(length, 0.0, height), vector(0.0, 1.0, height)])
  expect found.center.z == height and found.normal == vector(0.0, 0.0, 1.0)
}

test "small faces aren't lost beside large ones that cancel" {
  (origin, x, y) = (vector(0.0, 0.0, 0.0), vector(1.0, 0.0, 0.0), vector(0.0, 1.0, 0.0))
  far = x.scale(F64(1).ldexp(80))
  expect measure([origin, far, y, origin, x, y, origin, y, far]).normal.z == F64(1).ldexp(-81)
}

test "only the scaled figures have to be in range, and a mirror turns the normal" {
  (power, shift) =
    each((0, -10), (600, -600), (-600, 600), (1020, -1072), (-1072, 1022), (0, 600), (0, -600))
  digits = each(1.0, 3.0, -3.0)
  expect measure(fold(F64(1).ldexp(power)), digits.ldexp(shift)) == Figures {
    area: (72.0 * digits * digits).ldexp(2 * (power + shift)),
    center: vector(4.0, 2.25, 0.25).scale(digits.ldexp(power + shift)),
    normal: vector(0.0, 0.25, 0.75).scale(digits.sign()),
  }
}

test "a center isn't rounded to the mesh's units before it's scaled" {
  (x, y) = (vector(5e-324, 0.0, 0.0), vector(0.0, 5e-324, 0.0))
  third = (F64(1) / 3.0).ldexp(-74)
  for last in [y, Vec3.zero()] {
    expect measure([Vec3.zero(), x, last], F64(1).ldexp(1000)).center.x == third
  }
}

test "a level patch's center is exactly in its drawn plane" (side: u16) {
  (height, factor) = (each(0.1, -1001.0, 1e300), each(0.001, -25.4, 1e-320))
  places = [
    vector(0.0, 0.0, height),
    vector(F64(side) + 0.3, 0.0, height),
    vector(0.0, 1.0, height),
  ]
  expect measure(places, factor).center.z == height * factor
}
