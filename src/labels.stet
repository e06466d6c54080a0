// Gives each outer face the label that the mesh's triangles have for it.
part proofs/labels

import parallel
import ./faces { FaceKey, Side }
import ./mesh { Label, Labeled }

// A face that was given different labels, which are in rising order.
pub data Clash { key: FaceKey, labels: List<Label> }

pub data Labeling {
  lowest: List<Label?>,  // for each outer face, or none if no triangle names it
  clashes: List<Clash>,  // in the order of their keys
  unused: Size,          // how many triangles name no outer face
}

pub fn Labeling.label(self, face: Size) -> Label { @lowest[face] else 0 }

pub fn Labeling.labeled_count(self) -> Size { @lowest.count(label => label is not none) }

// Whether each key is a real face's, and comes after the one before.
pub fn are_in_order(outer: [Side]) -> Bool {
  (outer.all(side => side.face.key.is_rising()))
    and every at in 1..outer.size { outer[at - 1].face.key < outer[at].face.key }
}

spec fn names(triangle: Labeled, side: Side) -> Bool {
  FaceKey { low, middle, high } = side.face.key
  triangle.corners.has(low) and triangle.corners.has(middle) and triangle.corners.has(high)
}

// Each face has the lowest label of the triangles that name it.
pub spec fn Labeling.suits(self, outer: [Side], triangles: [Labeled]) -> Bool {
  @lowest.size == outer.size and every face, side in outer {
    is_lowest(
      @lowest[face],
      triangles,
      at => triangles.get(at) is some(triangle) and names(triangle, side),
    )
  }
}

spec fn is_lowest(lowest: Label?, triangles: [Labeled], counts: fn(Int) -> Bool) -> Bool {
  (every at, triangle in triangles {
    if counts(at) { lowest is some(label) and label <= triangle.label }
  })
    and (lowest is none
      or any at, triangle in triangles { counts(at) and lowest == triangle.label })
}

pub fn Labeling.of(outer: [Side], triangles: [Labeled]) -> Labeling {
  require are_in_order(outer)
  claim result.suits(outer, triangles)

  named = parallel.map(triangles, triangle => find_face(outer, triangle))
  lowest = lowest_labels(outer.size, triangles, named)
  clashes = find_clashes(outer, triangles, named, lowest)
  Labeling { lowest, clashes, unused: named.count(face => face is none) }
}

fn find_face(outer: [Side], triangle: Labeled) -> Size? {
  proved require are_in_order(outer)
  claim every face, side in outer { (result == face) == names(triangle, side) }

  proof keys_keep_rising(outer)
  [a, b, c] = triangle.corners
  key = faces.sort_corners(a, b, c, 0).key
  at = outer.partition_point(side => side.face.key < key)
  if at < outer.size and outer[at].face.key == key { at } else { none }
}

// `named` has the face that each triangle names.
fn lowest_labels(face_count: Size, triangles: [Labeled], named: [Size?]) -> List<Label?> {
  require named.size == triangles.size
  claim result.size == face_count
  claim every face, label in result { is_lowest(label, triangles, k => is_named(named, k, face)) }

  var lowest: List<Label?> = List.filled(face_count, none)
  for at, triangle in triangles {
    face = named[at] else continue
    lowest[face] = min(triangle.label, lowest[face] else triangle.label)
  }

  lowest
}

fn find_clashes(
  outer: [Side],
  triangles: [Labeled],
  named: [Size?],
  lowest: [Label?],
) -> List<Clash> {
  var overruled = List<(Size, Label)>(), clashes = List<Clash>()
  for at, triangle in triangles {
    face = named[at] else continue
    if lowest[face] != triangle.label { overruled.push((face, triangle.label)) }
  }

  overruled.sort()
  overruled.dedup()
  for run in overruled.chunks_by(((face, _)) => face) {
    face = run[0].0
    var labels: List<Label> = [lowest[face] else panic("a face that's named has a label")]
    for (_, label) in run { labels.push(label) }
    clashes.push(Clash { key: outer[face].face.key, labels })
  }

  clashes
}
