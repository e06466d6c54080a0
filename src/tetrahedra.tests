test "a listing that's too long for one part keeps its numbers and its corners' order" {
  count = max_part_size + 3
  all = List.filled_by(count, at => {
    corners = [u32(at % 5), u32(at / 5 % 5), u32(at / 25 % 5), u32(at / 125 % 5)]
    Tetrahedron { corners, material: 1 }
  })

  filed = Tetrahedra.of(all, Buckets.new(5), count)
  var seen = List.filled(count, 0)
  for listed in filed.repeated + filed.as_listed(0) {
    expect listed.corners == all[listed.owner].corners
    seen[listed.owner] += 1
  }

  expect filed.count == count and seen.all(times => times == 1)
}
