// Decides what each face is, from the tetrahedra that own it.
part proofs/surfaces

import ./faces { FaceKey, Side, with_key }
import ./mesh { Owner }

// A face between two materials, as its sides. The face points out of the lower-numbered material.
pub data Boundary { lower: Side, higher: Side }

pub type Fault =
  | crowded  // more than two owners
  | overlap  // two owners, on the same side

pub data BadFace { key: FaceKey, fault: Fault, owners: List<Owner> }

pub data Surfaces {
  outer: List<Side> = [],
  boundaries: List<Boundary> = [],
  bad_faces: List<BadFace> = [],
}

// Each owner's face points away from it, so two that point the same way have owners on one side.
spec fn is_overlap(sides: [Side]) -> Bool {
  sides is [one, other] and one.face.is_flipped() == other.face.is_flipped()
}

// All that the surfaces and the defects say about one key.
pub spec data Entries {
  outer: List<Side> = [],
  boundaries: List<Boundary> = [],
  bad_faces: List<BadFace> = [],
}

pub spec fn Surfaces.entries(self, key: FaceKey) -> Entries {
  opaque

  Entries {
    outer: with_key(@outer, key),
    boundaries: @boundaries.filter(boundary => boundary.lower.face.key == key),
    bad_faces: @bad_faces.filter(bad => bad.key == key),
  }
}

// Rules 1, 3 and 4 in NOTES.md, for a face that has these sides.
pub spec fn Entries.suit(self, sides: [Side]) -> Bool {
  opaque

  @outer == (if sides.size == 1 { sides } else { [] })
    and @boundaries.size == Int(sides is [one, other] and one.material() != other.material())
    and (every boundary in @boundaries {
      sides.has(boundary.lower)
        and sides.has(boundary.higher)
        and boundary.lower.material() < boundary.higher.material()
    })
    and @bad_faces.size == Int(sides.size > 2 or is_overlap(sides))
    and (every bad in @bad_faces { bad.describes(sides) })
}

spec fn BadFace.describes(self, sides: [Side]) -> Bool {
  (@fault == :crowded) == (sides.size > 2)
    and (@fault == :overlap) == is_overlap(sides)
    and is_permutation(@owners, sides.map(side => side.face.owner()))
    and @owners.is_sorted()
}

// Files each key once, with all of its faces.
pub inline fn Surfaces.of(sorted: [Side]) -> Surfaces {
  claim if faces.are_sorted(sorted) { result.has_filed(sorted) }

  var surfaces = Surfaces {}, start: Size = 0
  for last in 0..sorted.size {
    invariant start == last
      or (last < sorted.size
        and every at in start..last { sorted[at].face.key == sorted[last].face.key })
    invariant if 0 < start < sorted.size { sorted[start - 1].face.key != sorted[start].face.key }

    end = last + 1
    if end < sorted.size and sorted[end].face.key == sorted[start].face.key { continue }
    spec before = surfaces
    surfaces.add(sorted[start..end])
    proof if faces.are_sorted(sorted) { filing_a_run(before, surfaces, sorted, start, end) }
    start = end
  }

  surfaces
}

pub spec fn Surfaces.has_filed(self, sides: [Side]) -> Bool {
  every key: FaceKey { @entries(key).suit(with_key(sides, key)) }
}

// Files one face. `sides` has an item for each of its owners.
fn Surfaces.add(edit self, sides: [Side]) {
  require sides.size > 0
  claim @outer == if sides.size == 1 { old @outer + sides } else { old @outer }
  claim @boundaries == match boundary_between(sides) {
    some(boundary) => old @boundaries + [boundary]
    none => old @boundaries
  }

  claim @bad_faces[..(old @bad_faces).size] == old @bad_faces
  claim @bad_faces.size == (old @bad_faces).size + Int(sides.size > 2 or is_overlap(sides))
  claim every bad in @bad_faces[(old @bad_faces).size..] {
    bad.key == sides[0].face.key and bad.describes(sides)
  }

  claim if faces.is_inside_one_material(sides) { self == old self }
  claim if every side in sides { side.face.key == sides[0].face.key } {
    @has_added(old self, sides[0].face.key, sides)
  }

  if sides is [only] { @outer.push(only) }
  if boundary_between(sides) is some(boundary) { @boundaries.push(boundary) }
  if fault_of(sides) is some(fault) {
    owners = sides.map(side => side.face.owner()).sorted()
    @bad_faces.push(BadFace { key: sides[0].face.key, fault, owners })
  }
}

fn boundary_between(sides: [Side]) -> Boundary? {
  claim (result is not none) == (sides is [one, other] and one.material() != other.material())
  claim if result is some(boundary) {
    sides.has(boundary.lower)
      and sides.has(boundary.higher)
      and boundary.lower.material() < boundary.higher.material()
  }

  [first, second] = sides else return none
  if first.material() == second.material() { return none }
  if first.material() < second.material() {
    Boundary { lower: first, higher: second }
  } else {
    Boundary { lower: second, higher: first }
  }
}

fn fault_of(sides: [Side]) -> Fault? {
  if sides.size > 2 { return :crowded }
  if sides is [first, second] and first.face.is_flipped() == second.face.is_flipped() {
    return :overlap
  }

  none
}
