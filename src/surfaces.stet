// Decides what each face is, from the tetrahedra that own it.
import ./faces { Face, FaceKey }
import ./mesh { Material, Owner }

// A face between two materials. `face` is the lower material's side, and `neighbor` has the higher.
pub data Boundary { face: Face, neighbor: Owner }

pub type Fault =
  | crowded  // more than two owners
  | overlap  // two owners, on the same side

pub data BadFace { key: FaceKey, fault: Fault, owners: List<Owner> }

pub data Surfaces {
  outer: List<Face> = [],
  boundaries: List<Boundary> = [],
  bad_faces: List<BadFace> = [],
}

// Files one face. `sides` has an item for each of its owners, and `materials` has one for each
// tetrahedron in the mesh.
pub fn Surfaces.add(edit self, sides: [Face], materials: [Material]) {
  require sides.size > 0
  claim @outer == if sides.size == 1 { old @outer + sides } else { old @outer }
  claim @boundaries == match boundary_between(sides, materials) {
    some(boundary) => old @boundaries + [boundary]
    none => old @boundaries
  }

  claim @bad_faces[..(old @bad_faces).size] == old @bad_faces
  claim if sides.size > 2 {
    @bad_faces.size == (old @bad_faces).size + 1
      and @bad_faces.last() is some(bad)
      and bad.key == sides[0].key
      and bad.fault == :crowded
      and bad.owners.size == sides.size
  }

  if sides is [only] { @outer.push(only) }
  if boundary_between(sides, materials) is some(boundary) { @boundaries.push(boundary) }
  if fault_of(sides) is some(fault) {
    owners = sides.map(side => side.owner()).sorted()
    @bad_faces.push(BadFace { key: sides[0].key, fault, owners })
  }
}

fn boundary_between(sides: [Face], materials: [Material]) -> Boundary? {
  claim (result is not none)
    == (sides is [one, other] and materials[one.owner()] != materials[other.owner()])
  claim if result is some(boundary) {
    sides.has(boundary.face)
      and sides.any(side => side.owner() == boundary.neighbor)
      and materials[boundary.face.owner()] < materials[boundary.neighbor]
  }

  [first, second] = sides else return none
  first_material = materials[first.owner()]
  second_material = materials[second.owner()]
  if first_material == second_material { return none }
  if first_material < second_material {
    Boundary { face: first, neighbor: second.owner() }
  } else {
    Boundary { face: second, neighbor: first.owner() }
  }
}

fn fault_of(sides: [Face]) -> Fault? {
  if sides.size > 2 { return :crowded }
  if sides is [first, second] and first.is_flipped() == second.is_flipped() { return :overlap }
  none
}

// Puts each list in the order of its keys, which doesn't depend on the order of the tetrahedra.
pub fn Surfaces.sort(edit self) {
  @outer.sort_by(face => face.key)
  @boundaries.sort_by(boundary => boundary.face.key)
  @bad_faces.sort_by(bad => bad.key)
}

pub fn Surfaces.append(edit self, take later: Surfaces) {
  @outer.append(take later.outer)
  @boundaries.append(take later.boundaries)
  @bad_faces.append(take later.bad_faces)
}
