import ./mesh { Point }
import ./plain { PlainMesh }

test "a listing that's too long for one part keeps its order, and each one's corners in theirs" {
  count = max_part_size + 3
  solid = PlainMesh {
    points: List.filled(5, Point { x: 0.0, y: 0.0, z: 0.0 }),
    tetrahedra: List.filled_by(count, at => {
      corners = [u32(at % 5), u32(at / 5 % 5), u32(at / 25 % 5), u32(at / 125 % 5)]
      Tetrahedron { corners, material: 0 }
    }),
  }

  expect plain.unfiled(solid.filed(count)) == solid
}
