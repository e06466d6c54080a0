// Divides faces into the sets that chains of joins link.
import graph { UnionFind }
import ./neighbors { Pair }

// Patches count from 0, in the order of their first faces.
pub data Division {
  patch_of: List<Size>,       // for each face
  members: List<List<Size>>,  // for each patch, in rising order
}

pub fn divide(face_count: Size, joins: [Pair]) -> Division {
  number_patches(first_linked(face_count, joins))
}

// Returns the lowest face that each face is linked to, which may be itself.
fn first_linked(face_count: Size, joins: [Pair]) -> List<Size> {
  var sets = UnionFind.new()
  for join in joins { _ = sets.union(join.one, join.other) }
  sets.labels(face_count)
}

fn number_patches(firsts: [Size]) -> Division {
  var patch_of = List<Size>(), members = List<List<Size>>()
  for face, first in firsts {
    patch = if first == face { members.size } else { patch_of[first] }
    if first == face { members.push([face]) } else { members[patch].push(face) }
    patch_of.push(patch)
  }

  Division { patch_of, members }
}
