import ./records

fn stray_in(line: Str, section: Section = :ignored) -> Text {
  match find_stray(line, section, reads_triangles: true) {
    some(:needed) => "needed"
    some(:unknown(word)) => word.utf8_lossy()
    none => ""
  }
}

test "a needed keyword counts inside a word, and after a name or End" {
  for line in ["1 2Prisms", "1 Edges-Prisms", "Geometry old/prisms.geo", "sharp Triangles2"] {
    expect stray_in(line) == "needed"
  }

  expect stray_in("End Prisms", :end) == "needed"
}

test "an unknown keyword is a whole word, and doesn't count after a name or End" {
  expect stray_in("1 2 0 sharp") == "sharp" and stray_in("?risms 1") == "?risms"
  expect stray_in("Edges 1 sharp") == "sharp" and stray_in("nan sharp") == "sharp"
  expect stray_in("1 Edges-sharp") == "" and stray_in("Geometry part.geo sharp") == ""
  expect stray_in("End 1 sharp", :end) == ""
}

test "neither counts in quotes, or as a heading's own keyword" {
  expect stray_in(`1 "sharp Prisms" 2`) == "" and stray_in(`1 "sharp Prisms`) == ""
  expect stray_in(`"a"Prisms`) == "needed" and stray_in(`"a"sharp`) == "sharp"
  expect stray_in("Triangles2 1") == ""
}

test "the scanners never skip a heading or a stray keyword" {
  pieces = ["", " ", "1", ".", "-", "\"", "e", "ab", "nan", "Prisms"]
  usual = "1 2 3e4\n".repeat(each(0, 20))
  start = each(pieces)
  for middle in pieces {
    for end in pieces {
      line = "{start}{middle}{end}"
      if is_heading(line.trim()) or stray_in(line.trim()) != "" {
        expect records.skip_records("{usual}{line}\n{usual}").bytes == usual.size
      }
    }
  }
}
