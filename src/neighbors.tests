type FewCorners = u32 where it < 6

test "agrees with counting the faces on each edge" (samples: List<[FewCorners; 3]>) {
  stride = each(u32(1), u32(mesh.max_count / 5))
  outer = samples.filter(([a, b, c]) => a != b and b != c and a != c).map(([a, b, c]) => {
    Side { face: faces.sort_corners(stride * a, stride * b, stride * c, 0), material_bits: 0 }
  })

  var expected = List<Pair>()
  for low in 0..6 {
    for high in low + 1..6 {
      sharing = List.filled_by(outer.size, at => u32(at)).filter(at => {
        [low, high].all(corner => outer[at].face.triangle().has(stride * u32(corner)))
      })

      if sharing is [one, other] { expected.push(Pair { one, other }) }
    }
  }

  expect find(outer) == expected
}
