// Decides what each face is, from the tetrahedra that own it.
import ./faces { FaceKey, Side }
import ./mesh { Owner }

// A face between two materials, as its sides. The face points out of the lower-numbered material.
pub data Boundary { lower: Side, higher: Side }

pub type Fault =
  | crowded  // more than two owners
  | overlap  // two owners, on the same side

pub data BadFace { key: FaceKey, fault: Fault, owners: List<Owner> }

pub data Surfaces {
  outer: List<Side> = [],
  boundaries: List<Boundary> = [],
  bad_faces: List<BadFace> = [],
}

// Each owner's face points away from it, so two that point the same way have owners on one side.
spec fn is_overlap(sides: [Side]) -> Bool {
  sides is [one, other] and one.face.is_flipped() == other.face.is_flipped()
}

// Files one face. `sides` has an item for each of its owners.
pub fn Surfaces.add(edit self, sides: [Side]) {
  require sides.size > 0
  claim @outer == if sides.size == 1 { old @outer + sides } else { old @outer }
  claim @boundaries == match boundary_between(sides) {
    some(boundary) => old @boundaries + [boundary]
    none => old @boundaries
  }

  claim @bad_faces[..(old @bad_faces).size] == old @bad_faces
  claim @bad_faces.size == (old @bad_faces).size + Int(sides.size > 2 or is_overlap(sides))
  claim every bad in @bad_faces[(old @bad_faces).size..] {
    bad.key == sides[0].face.key
      and (bad.fault == :crowded) == (sides.size > 2)
      and (bad.fault == :overlap) == is_overlap(sides)
      and is_permutation(bad.owners, sides.map(side => side.face.owner()))
      and bad.owners.is_sorted()
  }

  // This is why matching may leave such a face out.
  claim if faces.is_inside_one_material(sides) { self == old self }

  if sides is [only] { @outer.push(only) }
  if boundary_between(sides) is some(boundary) { @boundaries.push(boundary) }
  if fault_of(sides) is some(fault) {
    owners = sides.map(side => side.face.owner()).sorted()
    @bad_faces.push(BadFace { key: sides[0].face.key, fault, owners })
  }
}

fn boundary_between(sides: [Side]) -> Boundary? {
  claim (result is not none) == (sides is [one, other] and one.material() != other.material())
  claim if result is some(boundary) {
    sides.has(boundary.lower)
      and sides.has(boundary.higher)
      and boundary.lower.material() < boundary.higher.material()
  }

  [first, second] = sides else return none
  if first.material() == second.material() { return none }
  if first.material() < second.material() {
    Boundary { lower: first, higher: second }
  } else {
    Boundary { lower: second, higher: first }
  }
}

fn fault_of(sides: [Side]) -> Fault? {
  if sides.size > 2 { return :crowded }
  if sides is [first, second] and first.face.is_flipped() == second.face.is_flipped() {
    return :overlap
  }

  none
}
