import ./mesh { Tetrahedron }
import ./plain { PlainMesh }

const places = [[0, 0, 0], [1, 0, 0], [0, 1, 0], [0, 0, 1], [0, -1, 0], [0, 0, -1], [-1, 0, 0]]

// Each tetrahedron has its own material.
fn mesh_of(listed: [[u32; 4]], unit: F64 = 1.0) -> PlainMesh {
  PlainMesh {
    points: places.map(([x, y, z]) => Point {
      x: F64(x) * unit,
      y: F64(y) * unit,
      z: F64(z) * unit,
    }),
    tetrahedra: List.filled_by(listed.size, at => Tetrahedron {
      corners: listed[at],
      material: i32(at),
    }),
  }
}

fn split(solid: PlainMesh, angle: Degrees) -> Division {
  Patches.of(
    solid.points,
    plain.search(solid.filed()).surfaces.outer,
    solid.triangles,
    angle,
  ).division
}

// The first three faces are at right angles, and the last is at 125.26439 degrees to each.
test "faces join up to a thousandth of a degree past the angle, in any units" {
  solid = mesh_of([[0, 1, 2, 3]], each(5e-324, 1e-170, 0.1, 1.0, 1e170, F64.max_value()))
  expect split(solid, 0.0).patch_of == [0, 1, 2, 3]
  expect split(solid, 89.998_999_999).patch_of == [0, 1, 2, 3]
  expect split(solid, 89.999).patch_of == [0, 0, 0, 1]
  expect split(solid, 125.2633).patch_of == [0, 0, 0, 1]
  expect split(solid, 125.2634).patch_of == [0, 0, 0, 0]
}

test "normals that differ by exactly the limit join" {
  unit = each(1.0, 0.1, 0.7, 3.3e200)
  [origin, x, y, z, ..] = mesh_of([], unit).points else panic("there are seven points")
  one = geometry.area_vector(origin, Point { ..x, y: unit }, z)
  other = geometry.area_vector(origin, y, Point { ..x, z: unit })
  expect is_smooth(one, other, 59.999) and not is_smooth(one, other, 59.998_999_999)
}

test "faces in one plane join, whatever their materials" {
  expect split(mesh_of([[0, 1, 2, 3], [0, 1, 2, 5]]), 0.0).patch_of == [0, 0, 1, 1, 2, 3]
}

test "a change of label parts faces, and no label is the same as 0" {
  var solid = mesh_of([[0, 1, 2, 3]])
  solid.triangles = [
    Labeled { corners: [3, 0, 1], label: 7 },
    Labeled { corners: [3, 2, 1], label: 0 },
  ]
  expect split(solid, 180.0) == Division { patch_of: [0, 1, 0, 0], members: [[0, 2, 3], [1]] }
}

test "no faces join across an edge that four of them have" {
  solid = mesh_of([[0, 1, 2, 3], [0, 1, 4, 5]])
  expect split(solid, 180.0).patch_of == [0, 0, 1, 1, 0, 1, 0, 1]
}

test "a face with its corners in one line is alone, and a flat tetrahedron's others turn right over" {
  solid = mesh_of([[0, 1, 2, 6]])
  expect split(solid, 179.0).patch_of == [0, 1, 0, 2]
  expect split(solid, 180.0).patch_of == [0, 1, 0, 0]
}

expect split(mesh_of([]), 30.0) == Division { patch_of: [], members: [] }
