// How scaling changes a volume.
part of units

spec fn is_multiple(scaled: [Int; 3], place: [Int; 3], whole: Int) -> Bool {
  scaled[0] == whole * place[0] and scaled[1] == whole * place[1] and scaled[2] == whole * place[2]
}

proof fn scaling_cubes_a_volume(places: [[Int; 3]; 4], scaled: [[Int; 3]; 4], whole: Int) {
  spec (a, b, c, d) = (places[0], places[1], places[2], places[3])
  spec (p, q, r, s) = (scaled[0], scaled[1], scaled[2], scaled[3])

  require is_multiple(p, a, whole), is_multiple(q, b, whole)
  require is_multiple(r, c, whole), is_multiple(s, d, whole)

  claim volume(p, q, r, s) == whole * whole * whole * volume(a, b, c, d)
  claim volume(p, r, q, s) == -volume(p, q, r, s)
}
