// Tests write meshes as plain lists. These convert them to and from the form that the program
// keeps.
import ./faces
import ./mesh { Labeled, Mesh, Point, Tetrahedron }
import ./skin { Search, Survey }
import ./surfaces { Surfaces }
import ./store { Buckets }
import ./tetrahedra { Listing, Tetrahedra }

pub data PlainMesh {
  points: List<Point> = [],
  tetrahedra: List<Tetrahedron> = [],
  triangles: List<Labeled> = [],
}

pub fn PlainMesh.filed(self, part_size: Size = 100, shift: store.Shift? = none) -> Mesh {
  var filed = Tetrahedra.new(Buckets.new(@points.size, shift))
  for chunk in @tetrahedra.chunks(part_size) {
    var listing = Listing {}
    for tetrahedron in chunk { listing.push(tetrahedron) }
    for part in tetrahedra.parts_of(listing, filed.buckets()) { filed.add(part) }
  }

  Mesh { points: @points, tetrahedra: filed, triangles: @triangles }
}

// A tetrahedron with a repeated corner comes back with material 0, since that isn't kept.
pub fn unfiled(solid: Mesh) -> PlainMesh {
  var found = solid.tetrahedra.repeated.map(listed => (listed, i32(0)))
  for bucket in 0..solid.tetrahedra.buckets().count {
    var cells = store.Gathered<faces.Cell> {}
    solid.tetrahedra.gather(bucket, edit cells)
    for at, listed in solid.tetrahedra.as_listed(bucket) {
      found.push((listed, i32.wrap(cells.items[at].material_bits)))
    }
  }

  found.sort_by_int(((listed, _)) => listed.owner)
  expect found.size == solid.tetrahedra.count
  for at, (listed, _) in found { expect listed.owner == at }
  PlainMesh {
    points: solid.points,
    tetrahedra: found.map(((listed, material)) => Tetrahedron {
      corners: listed.corners,
      material,
    }),
    triangles: solid.triangles,
  }
}

pub data Skin { surfaces: Surfaces, survey: Survey }

// Runs a whole search, and joins its parts.
pub fn search(take solid: Mesh, job_cells: Size = skin.usual_job_cells) -> Skin {
  Mesh { points, tetrahedra, .. } = take solid
  var searching = Search.new(points, tetrahedra, job_cells), surfaces = Surfaces {}
  while searching.next_shelf(found => found) is some(parts) {
    for part in parts {
      surfaces.outer.extend(part.outer)
      surfaces.boundaries.extend(part.boundaries)
      surfaces.bad_faces.extend(part.bad_faces)
    }
  }

  Skin { surfaces, survey: searching.finish() }
}
