test "the two sides of a face have one key, and point opposite ways" {
  front = sort_corners(7, 2, 5, make_tag(10, false))
  back = sort_corners(5, 2, 7, make_tag(11, false))
  expect front.key == FaceKey { low: 2, middle: 5, high: 7 }
  expect back.key == front.key
  expect (front.owner(), front.triangle()) == (10, [2, 5, 7])
  expect (back.owner(), back.triangle()) == (11, [2, 7, 5])
}

test "four tetrahedra give sixteen faces, turned over where the tag says so" {
  (plain, flipped) = (make_tag(0, false), make_tag(mesh.max_count, true))
  one = Cell { corners: [0, 1, 2, 3], material_bits: 0, tag: plain }
  other = Cell { corners: [10, 11, 12, 13], material_bits: 0, tag: flipped }
  cells = [one, other, other, one]
  row = Quartet.of(cells).faces()
  found = List.filled_by(16, lane => row.face(lane))
  expect found[..4].map(face => face.triangle()) == [[1, 2, 3], [0, 3, 2], [0, 1, 3], [0, 2, 1]]
  expect found[4..8].map(face => face.triangle())
    == [[11, 13, 12], [10, 12, 13], [10, 13, 11], [10, 11, 12]]
  expect (found[3].owner(), found[4].owner()) == (0, mesh.max_count)
  expect found == List.filled_by(16, lane => cells[lane / 4].face_opposite(lane % 4))
}
