import file_changes
import random
import system { FakeDisk }
import ./mesh { Tetrahedron }
import ./outputs { Output }
import ./plain { PlainMesh }
import ./store

with Fs, Disk, FileInfo, FileControl = FakeDisk.new()

// The first point is never used, and the last is in the plane of the three after the first.
fn mesh_of(listed: [([u32; 4], mesh.Material)]) -> PlainMesh {
  places = [[9, 9, 9], [0, 0, 0], [2, 0, 0], [0, 2, 0], [0, 0, 1], [0, 0, -2], [2, 2, 0]]
  PlainMesh {
    points: places.map(p => Point { x: F64(p[0]) / 2.0, y: F64(p[1]) / 2.0, z: F64(p[2]) / 2.0 }),
    tetrahedra: listed.map(((corners, material)) => Tetrahedron { corners, material }),
  }
}

fn written(
  solid: PlainMesh,
  shift: store.Shift? = none,
  angle: Degrees? = none,
  factor: F64 = 1.0,
) -> Counts {
  wanted = outputs.of_run(has_patches: angle is not none)
  opened = wanted.map(output => file_changes.create("./{output.file_name}"))
  write(solid.filed(shift: shift), Files { wanted, opened }, angle, Scale { factor })
}

fn rendered(output: Output, solid: PlainMesh) -> Text {
  _ = written(solid)
  io.read_text("./{output.file_name}")
}

test "two tetrahedra of different materials" {
  solid = mesh_of([([1, 2, 3, 4], 8), ([1, 2, 3, 5], 7)])
  expect rendered(:outer_csv, solid)
    == "a,b,c,tetrahedron,material\n"
      + "2,3,5,1,8\n2,6,3,2,7\n2,5,4,1,8\n2,4,6,2,7\n3,4,5,1,8\n3,6,4,2,7\n"
  expect rendered(:outer_obj, solid)
    == "v 0 0 0\nv 1 0 0\nv 0 0 0.5\nv 0 1 0\nv 0 0 -1\n"
      + "g material_8\nf 1 2 3\nf 1 3 4\nf 2 4 3\n"
      + "g material_7\nf 1 5 2\nf 1 4 5\nf 2 5 4\n"
  expect rendered(:boundaries_csv, solid)
    == "a,b,c,tetrahedron,material,neighbor,neighbor_material\n2,3,4,2,7,1,8\n"
  expect rendered(:boundaries_obj, solid) == "v 0 0 0\nv 1 0 0\nv 0 1 0\ng between_7_8\nf 1 2 3\n"
  expect rendered(:defects, solid) == ""
  expect written(solid).summary() == "2 tetrahedra, 6 outer faces, 1 boundary face, 0 defects"
}

test "every kind of defect has a line" {
  solid = mesh_of([([1, 2, 3, 4], 1), ([5, 2, 5, 3], 1), ([1, 2, 3, 6], 1), ([2, 1, 3, 4], 1)])
  expect rendered(:defects, solid) == """
    repeated-corner: tetrahedron 2 has corners 6 3 6 4
    flat: tetrahedron 3 has corners 2 3 4 7
    crowded: face 2 3 4 has owners 1 3 4
    overlap: face 2 3 5 has owners 1 4
    overlap: face 2 4 5 has owners 1 4
    overlap: face 3 4 5 has owners 1 4

    """
  expect written(solid).defects == 6
}

// The plain version, which writes one face at a time.
fn plain_row(sides: [Side]) -> Text {
  var numbers = sides[0].face.triangle().map(corner => Int(corner) + 1)
  for side in sides {
    numbers.extend([Int(side.face.owner()) + 1, Int(side.material())])
  }

  "{numbers.map(n => "{n}").join(",")}\n"
}

test "the rows are the plain version's, over many shelves" (seed: u32, count: u8, odd: i32) {
  var rng = random.new(seed), deck = List.filled_by(40, at => u32(at))
  solid = PlainMesh {
    points: deck.map(_ => Point { x: rng.float(), y: rng.float(), z: rng.float() }),
    tetrahedra: List.filled_by(count, _ => {
      rng.shuffle(edit deck[rng.below(2) * 3..])
      material = [1, 2, odd][rng.below(3)]
      Tetrahedron { corners: [deck[0], deck[1], deck[2], deck[3]], material }
    }),
  }

  found = plain.search(solid.filed()).surfaces
  expect written(solid, 0) == Counts {
    tetrahedra: count,
    outer: found.outer.size,
    boundaries: found.boundaries.size,
    defects: found.bad_faces.size,
  }

  expect io.read_text("outer.csv").cut('\n').1
    == found.outer.map(side => plain_row([side])).join("")
  expect io.read_text("boundaries.csv").cut('\n').1
    == found.boundaries.map(boundary => plain_row([boundary.lower, boundary.higher])).join("")
}

test "patches get a column, groups and a file, and clashes follow the other defects" {
  var solid = mesh_of([([1, 2, 3, 5], 8), ([5, 2, 5, 3], 1)])
  given: List<([u32; 3], i32)> = [
    ([5, 3, 2], 7),
    ([2, 3, 5], -4),
    ([1, 2, 3], 10),
    ([3, 2, 1], 9),
    ([0, 1, 2], 1),
  ]
  solid.triangles = given.map(((corners, label)) => Labeled { corners, label })
  expect written(solid, angle: 180.0).summary()
    == "2 tetrahedra, 4 outer faces, 0 boundary faces, 3 defects\n"
      + "3 patches, 2 labeled faces, 1 unused triangle"
  expect io.read_text("outer.csv")
    == "a,b,c,tetrahedron,material,patch\n2,3,4,1,8,1\n2,6,3,1,8,2\n2,4,6,1,8,2\n3,6,4,1,8,3\n"
  expect io.read_text("outer.obj")
    == "v 0 0 0\nv 1 0 0\nv 0 1 0\nv 0 0 -1\n"
      + "g patch_1\nf 1 2 3\ng patch_2\nf 1 4 2\nf 1 3 4\ng patch_3\nf 2 4 3\n"

  (third, root) = (F64(1) / 3.0, F64(3).sqrt())
  expect io.read_text("patches.csv") == """
    patch,label,faces,area,x,y,z,nx,ny,nz
    1,9,1,0.5,{third},{third},0,0,0,1
    2,0,2,1,{third / 2.0},{third / 2.0},{-third},-0.5,-0.5,0
    3,-4,1,{root / 2.0},{third},{third},{-third},{1.0 / root},{1.0 / root},{-1.0 / root}

    """
  expect io.read_text("defects.txt") == """
    repeated-corner: tetrahedron 2 has corners 6 3 6 4
    label-clash: face 2 3 4 has labels 9 10
    label-clash: face 3 4 6 has labels -4 7

    """
}

test "an area that's too large is written as inf" {
  var solid = mesh_of([([1, 2, 3, 5], 8)])
  huge = F64(1).ldexp(600)
  (solid.points[2].x, solid.points[3].y) = (3.0 * huge, 3.0 * huge)
  _ = written(solid, angle: 0.0)
  expect io.read_text("patches.csv").lines()[1] == "1,0,1,inf,{huge},{huge},0,0,0,1"
}

test "a mesh with no outer faces has no patches" {
  expect written(mesh_of([]), angle: 0.0).patches
    == PatchCounts { patches: 0, labeled: 0, unused: 0 }
  expect io.read_text("patches.csv") == "patch,label,faces,area,x,y,z,nx,ny,nz\n"
}

test "a positive factor changes only the drawings' coordinates" {
  solid = mesh_of([([1, 2, 3, 4], 8), ([1, 2, 3, 5], 7)])
  tables = [rendered(:outer_csv, solid), rendered(:boundaries_csv, solid)]
  expect written(solid) == written(solid, factor: 25.4)
  expect [io.read_text("outer.csv"), io.read_text("boundaries.csv")] == tables
  expect io.read_text("outer.obj")
    == "v 0 0 0\nv 25.4 0 0\nv 0 0 12.7\nv 0 25.4 0\nv 0 0 -25.4\n"
      + "g material_8\nf 1 2 3\nf 1 3 4\nf 2 4 3\n"
      + "g material_7\nf 1 5 2\nf 1 4 5\nf 2 5 4\n"
  expect io.read_text("boundaries.obj")
    == "v 0 0 0\nv 25.4 0 0\nv 0 25.4 0\ng between_7_8\nf 1 2 3\n"
}

test "a negative factor turns every face, in the rows and the drawings" {
  _ = written(mesh_of([([1, 2, 3, 4], 8), ([1, 2, 3, 5], 7)]), factor: -2.0)
  expect io.read_text("outer.csv").cut('\n').1
    == "2,5,3,1,8\n2,3,6,2,7\n2,4,5,1,8\n2,6,4,2,7\n3,5,4,1,8\n3,4,6,2,7\n"
  expect io.read_text("outer.obj")
    == "v 0 0 0\nv 0 0 -1\nv -2 0 0\nv 0 -2 0\nv 0 0 2\n"
      + "g material_8\nf 1 2 3\nf 1 4 2\nf 3 2 4\n"
      + "g material_7\nf 1 3 5\nf 1 5 4\nf 3 4 5\n"
  expect io.read_text("boundaries.csv").cut('\n').1 == "2,4,3,2,7,1,8\n"
  expect io.read_text("boundaries.obj") == "v 0 0 0\nv 0 -2 0\nv -2 0 0\ng between_7_8\nf 1 2 3\n"
}

test "a negative factor turns the patches' faces and normals too" {
  _ = written(mesh_of([([1, 2, 3, 5], 8)]), angle: 0.0, factor: -3.0)
  expect io.read_text("outer.csv").cut('\n').1
    == "2,4,3,1,8,1\n2,3,6,1,8,2\n2,6,4,1,8,3\n3,4,6,1,8,4\n"
  expect io.read_text("outer.obj")
    == "v 0 0 0\nv 0 -3 0\nv -3 0 0\nv 0 0 3\n"
      + "g patch_1\nf 1 2 3\ng patch_2\nf 1 3 4\ng patch_3\nf 1 4 2\ng patch_4\nf 3 2 4\n"
  expect io.read_text("patches.csv").lines()[1] == "1,0,1,4.5,-1,-1,0,0,0,-1"
}
