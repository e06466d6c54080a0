fn side_at(low: u32, middle: u32, high: u32) -> Side {
  Side { face: faces.Face { key: FaceKey { low, middle, high }, tag: 0 }, material_bits: 0 }
}

// These leave out keys before, between and after them.
const outer = [side_at(0, 1, 3), side_at(0, 1, 4), side_at(0, 2, 3), side_at(1, 2, 4)]

test "a face takes its lowest label, and every unused line counts" {
  given: List<([u32; 3], Label)> = [
    ([4, 2, 1], 7),
    ([1, 4, 2], -4),
    ([2, 1, 4], 7),
    ([1, 2, 4], 5),
    ([3, 0, 1], 0),
    ([0, 2, 3], 9),
    ([3, 2, 0], 9),
    ([0, 1, 2], 1),
    ([0, 1, 2], 1),
    ([0, 1, 2], 2),
    ([1, 1, 3], 3),
  ]

  found = Labeling.of(outer, given.map(((corners, label)) => Labeled { corners, label }))
  expect List.filled_by(4, face => found.label(face)) == [0, 0, 9, -4]
  expect found.labeled_count() == 3 and found.unused == 4
  expect found.clashes == [Clash { key: outer[3].face.key, labels: [-4, 5, 7] }]
}

type FewCorners = u32 where it < 5

fn has_corners(side: Side, triangle: Labeled) -> Bool {
  side.face.triangle().all(corner => triangle.corners.has(corner))
}

test "agrees with trying each triangle on each face" (given: List<([FewCorners; 3], Label)>) {
  triangles = given.map((([a, b, c], label)) => Labeled { corners: [a, b, c], label })
  unused = triangles.count(triangle => not outer.any(side => has_corners(side, triangle)))
  var expected = Labeling { lowest: [], clashes: [], unused }
  for side in outer {
    naming = triangles.filter(triangle => has_corners(side, triangle))
    labels = Set.of(naming.map(triangle => triangle.label)).keys().sorted()
    expected.lowest.push(labels.first())
    if labels.size > 1 { expected.clashes.push(Clash { key: side.face.key, labels }) }
  }

  expect Labeling.of(outer, triangles) == expected
  expect Labeling.of(outer, triangles.reversed()) == expected
}
