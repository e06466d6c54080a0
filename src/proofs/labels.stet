// What the search for a triangle's face relies on.
part of labels

spec fn is_named(named: [Size?], at: Int, face: Int) -> Bool {
  0 <= at < named.size and named[at] is some(found) and found == face
}

proof fn keys_keep_rising(outer: [Side]) {
  require are_in_order(outer)
  claim every later, side in outer {
    every at in 0..later { outer[at].face.key < side.face.key }
  }

  if outer.size > 1 { keys_keep_rising(outer[..outer.size - 1]) }
}
