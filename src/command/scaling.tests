// The command with --scale.
import server/scenarios { CommandResult, read_file, run_command }
import ../main { with_tool }
import ./common {
  bracket, bracket_summary, corner, corner_summary, one_defect_summary, run_on, saved_in,
}

// The bracket's sections, with `unit` written after each coordinate.
fn bracket_sections(unit: Str, extra_vertices: [Str], triangles: Str = "") -> Text {
  text = bracket.utf8() else panic("the bracket is text")
  (before, some(after)) = text.cut_text("Tetrahedra") else panic("it has tetrahedra")
  vertices = before.lines()
    .map(line => line.words().list())
    .filter(words => words.size == 4 and words[0].to_int() is not none)
    .map(words => "{words[0]}{unit} {words[1]}{unit} {words[2]}{unit} 0\n")
  "Vertices\n{vertices.size + extra_vertices.size}\n{vertices.join("")}{extra_vertices.join("")}"
    + "{triangles}Tetrahedra{after.replace("End\n", "")}"
}

test "the results can be in other units" with scenarios {
  with_tool(() => {
    expect run_command("bracket out --patches 22.5 --scale 0.001") == CommandResult {
      stdout: "{bracket_summary}8 patches, 0 labeled faces, 0 unused triangles\n",
    }

    expect read_file("out/patches.csv") is some(text)
      and text.lines()[1] == "1,0,4,0.000002,0.001,0.0005,0,0,0,-1"
    expect run_command("--scale 25.4 - out", input: bracket)
      == CommandResult { stdout: bracket_summary }
    expect read_file("out/outer.obj") is some(drawn) and drawn.lines()[1] == "v 25.4 25.4 0"
  })
}

test "a negative factor turns the faces" with scenarios {
  with_tool(() => {
    expect run_on(corner, " --scale -2 --patches 90") == CommandResult {
      stdout: "{corner_summary}2 patches, 0 labeled faces, 0 unused triangles\n",
    }

    expect read_file("out/outer.csv") is some(text) and text.lines()[1] == "1,2,3,1,1,1"
  })
}

test "a scale of 1 changes no byte" with scenarios {
  option = each("", " --patches 30")
  with_tool(() => {
    expect run_command("bracket out --scale 1{option}") == run_command("bracket plain{option}")
    expect saved_in("out") == saved_in("plain")
  })
}

test "flatness is judged before scaling" with scenarios {
  flat = "Vertices\n4\n9 0 0 0\n0 9 0 0\n0 0 9 0\n1 3 5 0\n"
  sliver = "Vertices\n4\n0 0 1001 0\n10 0 1001 0\n0 10 1001 0\n3 3 1001.0000000000001 0\n"
  one = "Tetrahedra\n1\n1 2 3 4 1\n"
  with_tool(() => {
    expect run_on(flat + one, " --scale 0.001")
      == CommandResult { exit_code: 1, stdout: one_defect_summary }
    expect run_on(sliver + one, " --scale 1e-3") == CommandResult { stdout: corner_summary }
  })
}

test "an area that's too large only in the mesh's units is written" with scenarios {
  sections = bracket_sections("e+200", [], "Triangles\n3\n9 10 11 7\n8 5 4 5\n4 5 8 6\n")
  with_tool(() => {
    expect run_on(sections, " --scale 1e-200 --patches 30") == CommandResult {
      stdout: "{bracket_summary}9 patches, 1 labeled face, 2 unused triangles\n",
    }

    expect read_file("out/patches.csv") is some(text)
      and text.lines()[1].split(',').get(3)?.to_float() is some(area)
      and (area - 2.0).abs() < 1e-14
  })
}

test "a vertex that would overflow is bad input, even if it's unused" with scenarios {
  sections = bracket_sections("", ["0 1e+300 0 0\n"])
  complaint = "skin: --scale makes vertex 17 too large for a 64-bit float\n"
  with_tool(() => {
    expect run_on(sections, " --scale 1e8").exit_code == 0
    earlier = saved_in("out")
    for option in [" --scale 1e10", " --scale -1e10 --patches 30"] {
      expect run_on(sections, option) == CommandResult { exit_code: 2, stderr: complaint }
      expect saved_in("out") == earlier
    }
  })
}

test "a factor has to be a finite number other than 0" with scenarios {
  with_tool(() => {
    for factor in [
      "", "=", " 0", " -0.0", " 1e-400", " mm", " nan", " inf", " -inf", " 1e999", " 0,5", " 0x10",
    ] {
      ran = run_command("bracket out --scale{factor}")
      expect ran.exit_code == 2 and ran.stdout == "" and ran.stderr.contains("--scale")
    }

    expect saved_in("out").all(text => text is none)
    for factor in [".5", "+2.", "-1", "-.5E-3", "5e-324", "8e307"] {
      expect run_command("bracket out --scale {factor}")
        == CommandResult { stdout: bracket_summary }
    }
  })
}
