import ./mesh { Tetrahedron }
import ./plain { PlainMesh }

// The first point is never used, and the last is in the plane of the three after the first.
fn mesh_of(listed: [([u32; 4], mesh.Material)]) -> PlainMesh {
  places = [[9, 9, 9], [0, 0, 0], [2, 0, 0], [0, 2, 0], [0, 0, 1], [0, 0, -2], [2, 2, 0]]
  PlainMesh {
    points: places.map(p => Point { x: F64(p[0]) / 2.0, y: F64(p[1]) / 2.0, z: F64(p[2]) / 2.0 }),
    tetrahedra: listed.map(((corners, material)) => Tetrahedron { corners, material }),
  }
}

fn skin_of(solid: PlainMesh) -> Skin { skin.find(solid.points, solid.filed().tetrahedra) }

fn rendered(output: Output, solid: PlainMesh) -> Text {
  render(output, solid.points, skin_of(solid))
}

test "two tetrahedra of different materials" {
  solid = mesh_of([([1, 2, 3, 4], 8), ([1, 2, 3, 5], 7)])
  expect rendered(:outer_csv, solid)
    == "a,b,c,tetrahedron,material\n"
      + "2,3,5,1,8\n2,6,3,2,7\n2,5,4,1,8\n2,4,6,2,7\n3,4,5,1,8\n3,6,4,2,7\n"
  expect rendered(:outer_obj, solid)
    == "v 0 0 0\nv 1 0 0\nv 0 0 0.5\nv 0 1 0\nv 0 0 -1\n"
      + "g material_8\nf 1 2 3\nf 1 3 4\nf 2 4 3\n"
      + "g material_7\nf 1 5 2\nf 1 4 5\nf 2 5 4\n"
  expect rendered(:boundaries_csv, solid)
    == "a,b,c,tetrahedron,material,neighbor,neighbor_material\n2,3,4,2,7,1,8\n"
  expect rendered(:boundaries_obj, solid) == "v 0 0 0\nv 1 0 0\nv 0 1 0\ng between_7_8\nf 1 2 3\n"
  expect rendered(:defects, solid) == ""
  expect summary(skin_of(solid)) == "2 tetrahedra, 6 outer faces, 1 boundary face, 0 defects"
}

test "every kind of defect has a line" {
  solid = mesh_of([([1, 2, 3, 4], 1), ([5, 2, 5, 3], 1), ([1, 2, 3, 6], 1), ([2, 1, 3, 4], 1)])
  expect rendered(:defects, solid) == """
    repeated-corner: tetrahedron 2 has corners 6 3 6 4
    flat: tetrahedron 3 has corners 2 3 4 7
    crowded: face 2 3 4 has owners 1 3 4
    overlap: face 2 3 5 has owners 1 4
    overlap: face 2 4 5 has owners 1 4
    overlap: face 3 4 5 has owners 1 4

    """
  expect skin_of(solid).defect_count() == 6
}
