// Files the face 0, 1, 2, which has an owner for each item: its material, and whether it's flipped.
fn file_face(owners: [(mesh.Material, Bool)]) -> Surfaces {
  sides = List.filled_by(owners.size, at => {
    (material, is_flipped) = owners[at]
    Side {
      face: faces.sort_corners(0, 1, 2, faces.make_tag(u32(at), is_flipped)),
      material_bits: u32.wrap(material),
    }
  })

  var surfaces = Surfaces {}
  surfaces.add(sides)
  surfaces
}

const key = FaceKey { low: 0, middle: 1, high: 2 }

fn side(tag: faces.Tag, material: mesh.Material) -> Side {
  Side { face: faces.Face { key, tag }, material_bits: u32.wrap(material) }
}

test "a face is filed by its owners" {
  expect file_face([(5, false)]) == Surfaces { outer: [side(0, 5)] }
  expect file_face([(5, false), (5, true)]) == Surfaces {}
  expect file_face([(5, false), (-4, true)])
    == Surfaces { boundaries: [Boundary { lower: side(3, -4), higher: side(0, 5) }] }
  expect file_face([(5, true), (5, true)])
    == Surfaces { bad_faces: [BadFace { key, fault: :overlap, owners: [0, 1] }] }
  expect file_face([(5, false), (6, true), (7, true)])
    == Surfaces { bad_faces: [BadFace { key, fault: :crowded, owners: [0, 1, 2] }] }
}
