// Files the face 0, 1, 2, which has an owner for each item: its material, and whether it's flipped.
fn file_face(owners: [(mesh.Material, Bool)]) -> Surfaces {
  materials = owners.map(((material, _)) => material)
  sides = List.filled_by(owners.size, at => {
    faces.sort_corners(0, 1, 2, faces.make_tag(u32(at), owners[at].1))
  })

  var surfaces = Surfaces {}
  surfaces.add(sides, materials)
  surfaces
}

const key = FaceKey { low: 0, middle: 1, high: 2 }

test "a face is filed by its owners" {
  expect file_face([(5, false)]) == Surfaces { outer: [Face { key, tag: 0 }] }
  expect file_face([(5, false), (5, true)]) == Surfaces {}
  expect file_face([(5, false), (-4, true)])
    == Surfaces { boundaries: [Boundary { face: Face { key, tag: 3 }, neighbor: 0 }] }
  expect file_face([(5, true), (5, true)])
    == Surfaces { bad_faces: [BadFace { key, fault: :overlap, owners: [0, 1] }] }
  expect file_face([(5, false), (6, true), (7, true)])
    == Surfaces { bad_faces: [BadFace { key, fault: :crowded, owners: [0, 1, 2] }] }
}
