test "a run ends at the first line that isn't a record, wherever the pieces are cut" {
  run = "1 2 3 4 7\r\n\n # note\n\t4  3 2 1 -2 # last\n"
  var tetrahedra = List<Tetrahedron>()
  expect read_tetrahedra("{run}Quadrilaterals\n1 2 3 4 9\n", each(0..70), 4, edit tetrahedra)
    == Progress { bytes: run.size, lines: 4 }
  expect tetrahedra == [
    Tetrahedron { corners: [0, 1, 2, 3], material: 7 },
    Tetrahedron { corners: [3, 2, 1, 0], material: -2 },
  ]
}

test "a bad tetrahedron isn't read" {
  line = each(
    "0 1 2 3 1",
    "1 2 3 5 1",
    "1 2 3 -4 1",
    "1 2 3 4",
    "1 2 3 4 1 1",
    "1 2 3 4 1.5",
    "1 2 3 4 2147483648",
    "1 2 3 4294967297 1",
    "1 2 3 18446744073709551617 1",
  )
  var tetrahedra = List<Tetrahedron>()
  expect read_tetrahedra(line, 9, 4, edit tetrahedra) == Progress {}
}

test "a vertex has three finite coordinates and a label" {
  bad = each("nan 0 0 1", "0 inf 0 1", "0 0 1e999 1", "0 0 0", "0 0 0 1 1", "0,5 0 0 1", "0 0 0 x")
  var points = List<Point>()
  expect read_points("-1.5 2E3 .25 0\n{bad}\n", 9, edit points).lines == 1
  expect points == [Point { x: -1.5, y: 2000.0, z: 0.25 }]
}

test "a number of any length is read whole, and only if a word's end follows it" {
  for size in 0..12 {
    digits = "90817263549".bytes[..size]
    for next in 0..256 {
      word = if word_ends.has(u8(next)) { copy digits } else { digits + [u8(next)] }
      var at: Size = 0
      expect scan_int(concat([digits, [u8(next)], "\n        "]), edit at) == word.to_int()
    }
  }
}
