// Gives each outer face the label that the mesh's triangles have for it.
import parallel
import ./faces { FaceKey, Side }
import ./mesh { Label, Labeled }

// A face that was given different labels, which are in rising order.
pub data Clash { key: FaceKey, labels: List<Label> }

pub data Labeling {
  lowest: List<Label?>,  // for each outer face, or none if no triangle names it
  clashes: List<Clash>,  // in the order of their keys
  unused: Size,          // how many triangles name no outer face
}

pub fn Labeling.label(self, face: Size) -> Label { @lowest[face] else 0 }

pub fn Labeling.labeled_count(self) -> Size { @lowest.count(label => label is not none) }

// `outer` has to be in the order of its keys.
pub fn Labeling.of(outer: [Side], triangles: [Labeled]) -> Labeling {
  named = parallel.map(triangles, triangle => find_face(outer, triangle))
  lowest = lowest_labels(outer.size, triangles, named)
  clashes = find_clashes(outer, triangles, named, lowest)
  Labeling { lowest, clashes, unused: named.count(face => face is none) }
}

fn find_face(outer: [Side], triangle: Labeled) -> Size? {
  [a, b, c] = triangle.corners
  key = faces.sort_corners(a, b, c, 0).key
  at = outer.partition_point(side => side.face.key < key)
  if at < outer.size and outer[at].face.key == key { at } else { none }
}

// `named` has the face that each triangle names.
fn lowest_labels(face_count: Size, triangles: [Labeled], named: [Size?]) -> List<Label?> {
  var lowest: List<Label?> = List.filled(face_count, none)
  for at, triangle in triangles {
    face = named[at] else continue
    lowest[face] = min(triangle.label, lowest[face] else triangle.label)
  }

  lowest
}

fn find_clashes(
  outer: [Side],
  triangles: [Labeled],
  named: [Size?],
  lowest: [Label?],
) -> List<Clash> {
  var overruled = List<(Size, Label)>(), clashes = List<Clash>()
  for at, triangle in triangles {
    face = named[at] else continue
    if lowest[face] != triangle.label { overruled.push((face, triangle.label)) }
  }

  overruled.sort()
  overruled.dedup()
  for run in overruled.chunks_by(((face, _)) => face) {
    face = run[0].0
    var labels: List<Label> = [lowest[face] else panic("a face that's named has a label")]
    for (_, label) in run { labels.push(label) }
    clashes.push(Clash { key: outer[face].face.key, labels })
  }

  clashes
}
