test "the two sides of a face have one key, and point opposite ways" {
  front = sort_corners(7, 2, 5, make_tag(10, false))
  back = sort_corners(5, 2, 7, make_tag(11, false))
  expect front.key == FaceKey { low: 2, middle: 5, high: 7 }
  expect back.key == front.key
  expect (front.owner(), front.triangle()) == (10, [2, 5, 7])
  expect (back.owner(), back.triangle()) == (11, [2, 7, 5])
}
