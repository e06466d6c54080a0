// These tests run the real main on a simulated machine.
import file_details
import io
import sim
import tasks
import server/scenarios { CommandResult, check_concurrent, read_file, run_command, write_file }
import ./outputs { Output }

const bracket: [u8] = embed "../examples/bracket.mesh"

const defective = "MeshVersionFormatted 2\nVertices 4\n0 0 0 0\n1 0 0 0\n0 1 0 0\n0 0 1 0\n"
  + "Tetrahedra 2\n2 1 3 4 5\n1 1 2 3 5\nEnd"

fn with_tool(scene: fn()) {
  scenarios.run(main, autostart: false, () => {
    write_file("bracket", bracket)
    write_file("defective", defective)
    scene()
  })
}

test "a sound mesh exits with 0, from a file or standard input" with scenarios {
  with_tool(() => {
    summary = "18 tetrahedra, 28 outer faces, 2 boundary faces, 0 defects\n"
    expect run_command("bracket out") == CommandResult { stdout: summary }
    expect run_command("- piped", input: bracket) == CommandResult { stdout: summary }
    expect read_file("out/defects.txt") == ""
    expect read_file("out/patches.csv") is none
    for output in outputs.of_run(has_patches: false) {
      expect read_file("out/{output.file_name}") is some(text)
        and read_file("piped/{output.file_name}") == text
    }
  })
}

test "a mesh with defects exits with 1, and still gets its surface" with scenarios {
  with_tool(() => {
    summary = "2 tetrahedra, 4 outer faces, 0 boundary faces, 1 defect\n"
    expect run_command("defective out") == CommandResult { exit_code: 1, stdout: summary }
    expect read_file("out/defects.txt") == "repeated-corner: tetrahedron 2 has corners 1 1 2 3\n"
    expect read_file("out/outer.csv")
      == "a,b,c,tetrahedron,material\n1,3,2,1,5\n1,2,4,1,5\n1,4,3,1,5\n2,3,4,1,5\n"
  })
}

test "bad input exits with 2, and saves nothing" with scenarios {
  with_tool(() => {
    expect run_command("x out")
      == CommandResult { exit_code: 2, stderr: "skin: \"x\": no such file or folder\n" }
    cut_short = "skin: line 9: the file stops before End, so it may be cut short\n"
    expect run_command("- out", input: defective.trim_suffix("End"))
      == CommandResult { exit_code: 2, stderr: cut_short }
    expect run_command("bracket").exit_code == 2
    expect Output.all.all(output => read_file("out/{output.file_name}") is none)
  })
}

test "a mesh that this user may not read isn't blamed on a link" with scenarios {
  with_tool(() => {
    file_details.chmod("bracket", 0)
    expect run_command("bracket .")
      == CommandResult { exit_code: 2, stderr: "skin: \"bracket\": access is denied\n" }
  })
}

test "the mesh is never replaced by a result" with scenarios {
  with_tool(() => {
    write_file("out/outer.obj", defective)
    expect run_command("out/outer.obj out")
      == CommandResult { exit_code: 2, stderr: "skin: the results would replace the mesh\n" }
    expect run_command("defective defective").exit_code == 3
    expect read_file("out/outer.obj") == defective and read_file("defective") == defective
  })
}

test "an old patches.csv is removed, unless it's the mesh" with scenarios {
  with_tool(() => {
    write_file("out/patches.csv", defective)
    expect run_command("out/patches.csv out").exit_code == 2
    expect read_file("out/patches.csv") == defective
    expect run_command("bracket out").exit_code == 0
    expect read_file("out/patches.csv") is none
  })
}

test "two runs into one folder act as if one ran after the other" with scenarios {
  set_time_limit(120s)
  command = each("bracket out", "bracket out --patches 30")
  with_tool(() => check_concurrent(command, "defective out"))
}

fn saved_in(folder: Str) -> List<Text?> {
  Output.all.map(output => read_file("{folder}/{output.file_name}"))
}

test "a crash or a disk error never leaves a mixed or a partial result" with scenarios {
  set_time_limit(120s)
  (old_option, option) = each(("", ""), ("", " --patches 30"), (" --patches 30", ""))
  with_tool(() => {
    expect run_command("bracket whole{option}").exit_code == 0
    expect run_command("defective out{old_option}").exit_code == 1
    (earlier, later) = (saved_in("out"), saved_in("whole"))

    var exit_code = -1
    simulate(() => { exit_code = run_command("bracket out{option}").exit_code })

    left = saved_in("out")
    expect [earlier, later].any(run => every at in 0..left.size {
      left[at] is none or left[at] == run[at]
    })

    if read_file("out/defects.txt") is not none { expect left == earlier or left == later }
    if exit_code == 0 { expect left == later }
  })
}

test "a run doesn't save the drafts of another that has taken its folder's name" with scenarios {
  with_tool(() => {
    operation = each(1..=160)
    _ = sim.pause_at_file_operation(
      operation,
      1m,
      () => run_command("bracket out"),
      _ => {
        if read_file("out/.defects.txt.unfinished") is none { return }
        io.rename("out", "moved")
        for output in Output.all {
          write_file("out/.{output.file_name}.unfinished", "unfinished")
        }
      },
    )

    expect not saved_in("out").has("unfinished")
  })
}

type Replacement = moved | relinked | removed

// Leaves the name "out" for another run. The folder that had it is then "first", unless it's gone.
fn free_the_name(how: Replacement) {
  match how {
    :moved => io.rename("out", "first")
    :removed => io.remove_tree("out")
    :relinked => {
      io.make_folders("second")
      io.remove("out")
      file_details.make_symlink("second", "out")
    }
  }
}

fn files_in(folder: Path) -> List<(Text, Text)> {
  if not io.exists(folder) { return [] }
  io.list_names(folder).map(name => (name, io.read_text("{folder}/{name}")))
}

test "a run keeps to the folder that it began with, whatever takes its name" with scenarios {
  set_time_limit(120s)
  (how, has_second_run) = (each(Replacement.all), each(false, true))
  with_tool(() => {
    _ = run_command("bracket whole")
    _ = run_command("defective other")
    io.make_folders(if how == :relinked { "first" } else { "out" })
    if how == :relinked { file_details.make_symlink("first", "out") }

    // Its first file operation is where a run begins.
    operation = each(2..=160)
    (ran, paused) = sim.pause_at_file_operation(
      operation,
      1m,
      () => run_command("bracket out"),
      _ => {
        had_saved = saved_in("out") == saved_in("whole")
        free_the_name(how)
        if has_second_run { expect run_command("defective out").exit_code == 1 }
        had_saved
      },
    )

    if operation == 160 { expect paused is none }  // So no operation was left out.
    was_saved = paused else return
    expect files_in("out") == if has_second_run { files_in("other") } else { [] }
    if how == :removed {
      expect ran.exit_code == 3 or (was_saved and ran.exit_code == 0)
    } else {
      expect ran.exit_code == 0 and files_in("first") == files_in("whole")
    }
  })
}

test "a mesh that's rewritten during a run is never a mix of its two versions" with scenarios {
  set_time_limit(120s)

  // The comment puts the vertices and the tetrahedra in different reads.
  first = defective.replace("Tetrahedra", "{"#".repeat(5000)}\nTetrahedra")
  second = first.replace("0 0 1 0", "0 0 2 0").replace("3 4 5", "3 4 6")
  with_tool(() => {
    _ = run_command("- first", input: first)
    _ = run_command("- second", input: second)
    write_file("mesh", first)
    _ = tasks.sleep(1s)

    operation = each(1..=12)
    (ran, _) = sim.pause_at_file_operation(
      operation,
      1m,
      () => run_command("mesh out"),
      _ => write_file("mesh", second),
    )

    if operation == 12 { expect saved_in("out") == saved_in("first") }  // That's after the reads.
    if ran.exit_code == 1 {
      expect [saved_in("first"), saved_in("second")].has(saved_in("out"))
    } else {
      expect ran.exit_code == 2 and saved_in("out").all(text => text is none)
    }
  })
}

const bracket_summary = "18 tetrahedra, 28 outer faces, 2 boundary faces, 0 defects\n"

test "the bracket is split at its creases, or by its labels" with scenarios {
  triangles = "Triangles\n6\n9 10 11 7\n9 12 11 7\n16 14 13 7\n13 15 16 7\n8 5 4 5\n8 7 4 5\n"
  with_tool(() => {
    expect run_command("bracket out --patches 22.5") == CommandResult {
      stdout: "{bracket_summary}8 patches, 0 labeled faces, 0 unused triangles\n",
    }

    expect read_file("out/patches.csv") is some(text)
      and text.lines()[1] == "1,0,4,2,1,0.5,0,0,0,-1"
    expect run_command("--patches 90 - out", input: bracket)
      == CommandResult { stdout: "{bracket_summary}1 patch, 0 labeled faces, 0 unused triangles\n" }
    write_file("labeled", bracket.replace("Tetrahedra", "{triangles}Tetrahedra"))
    expect run_command("labeled out --patches 180") == CommandResult {
      stdout: "{bracket_summary}3 patches, 4 labeled faces, 2 unused triangles\n",
    }
  })
}

const preamble = "MeshVersionFormatted 2\nDimension 3\n"

fn run_on(sections: Str, option: Str) -> CommandResult {
  run_command("- out{option}", input: "{preamble}{sections}End\n")
}

const corner = "Vertices\n4\n0 0 0 0\n1 0 0 0\n0 1 0 0\n0 0 1 0\nTetrahedra\n1\n1 2 3 4 1\n"

test "a clash of labels is a defect" with scenarios {
  with_tool(() => {
    expect run_on(
      "{corner}Triangles\n5\n1 2 3 7\n3 2 1 4\n1 2 4 4\n2 1 4 4\n1 1 2 9\n",
      " --patches 180",
    )
      == CommandResult {
        exit_code: 1,
        stdout: "1 tetrahedron, 4 outer faces, 0 boundary faces, 1 defect\n"
          + "2 patches, 2 labeled faces, 1 unused triangle\n",
      }

    expect read_file("out/defects.txt") == "label-clash: face 1 2 3 has labels 4 7\n"
  })
}

test "no angle joins faces across a hinge, or to one with no area" with scenarios {
  hinged = "Vertices\n6\n0 0 0 0\n1 0 0 0\n0 1 0 0\n0 0 1 0\n0 -1 0 0\n0 0 -1 0\n"
    + "Tetrahedra\n2\n1 2 3 4 1\n1 2 5 6 1\n"
  second_line = "2 patches, 0 labeled faces, 0 unused triangles\n"
  with_tool(() => {
    expect run_on(hinged, " --patches 180") == CommandResult {
      stdout: "2 tetrahedra, 8 outer faces, 0 boundary faces, 0 defects\n{second_line}",
    }

    expect run_on(corner.replace("0 1 0 0\n0 0 1 0", "2 0 0 0\n0 1 0 0"), " --patches 180")
      == CommandResult {
        exit_code: 1,
        stdout: "1 tetrahedron, 4 outer faces, 0 boundary faces, 1 defect\n{second_line}",
      }
  })
}

test "a bad triangle only matters with --patches" with scenarios {
  sections = corner.replace("Tetrahedra", "Triangles\n1\n1 2 5 7\nTetrahedra")
  complaint = "expected a triangle: three corners from 1 to 4 and a label (number 1 of 1)"
  with_tool(() => {
    expect run_on(sections, " --patches 30")
      == CommandResult { exit_code: 2, stderr: "skin: line 11: {complaint}\n" }
    expect run_on(sections, "")
      == CommandResult { stdout: "1 tetrahedron, 4 outer faces, 0 boundary faces, 0 defects\n" }
  })
}

test "an angle has to be a number from 0 to 180" with scenarios {
  with_tool(() => {
    for angle in [
      "", "=", " -0.001", " 180.001", " nan", " NaN", " inf", " 1e999", " 30deg", " 22,5", " 0x10",
    ] {
      expect run_command("bracket out --patches{angle}")
        is CommandResult { exit_code: 2, stdout: "", .. }
    }

    expect saved_in("out").all(text => text is none)
    for angle in ["0", "0.5", "180.0"] {
      expect run_command("bracket out --patches {angle}").exit_code == 0
    }
  })
}

test "the results can be in other units" with scenarios {
  with_tool(() => {
    expect run_command("bracket out --patches 22.5 --scale 0.001") == CommandResult {
      stdout: "{bracket_summary}8 patches, 0 labeled faces, 0 unused triangles\n",
    }

    expect read_file("out/patches.csv") is some(text)
      and text.lines()[1] == "1,0,4,0.000002,0.001,0.0005,0,0,0,-1"
    expect run_command("--scale 25.4 - out", input: bracket)
      == CommandResult { stdout: bracket_summary }
    expect read_file("out/outer.obj") is some(drawn) and drawn.lines()[1] == "v 25.4 25.4 0"
  })
}

test "a scale of 1 changes no byte" with scenarios {
  option = each("", " --patches 30")
  with_tool(() => {
    expect run_command("bracket out --scale 1{option}") == run_command("bracket plain{option}")
    expect saved_in("out") == saved_in("plain")
  })
}

test "flatness is judged before scaling" with scenarios {
  flat = "Vertices\n4\n9 0 0 0\n0 9 0 0\n0 0 9 0\n1 3 5 0\n"
  sliver = "Vertices\n4\n0 0 1001 0\n10 0 1001 0\n0 10 1001 0\n3 3 1001.0000000000001 0\n"
  (one, summary) = ("Tetrahedra\n1\n1 2 3 4 1\n", "1 tetrahedron, 4 outer faces, 0 boundary faces")
  with_tool(() => {
    expect run_on(flat + one, " --scale 0.001")
      == CommandResult { exit_code: 1, stdout: "{summary}, 1 defect\n" }
    expect run_on(sliver + one, " --scale 1e-3")
      == CommandResult { stdout: "{summary}, 0 defects\n" }
  })
}

// The bracket's sections, with `unit` written after each coordinate.
fn bracket_sections(unit: Str, extra_vertices: [Str], triangles: Str = "") -> Text {
  text = bracket.utf8() else panic("the bracket is text")
  (before, some(after)) = text.cut_text("Tetrahedra") else panic("it has tetrahedra")
  vertices = before.lines()
    .map(line => line.words().list())
    .filter(words => words.size == 4 and words[0].to_int() is not none)
    .map(words => "{words[0]}{unit} {words[1]}{unit} {words[2]}{unit} 0\n")
  "Vertices\n{vertices.size + extra_vertices.size}\n{vertices.join("")}{extra_vertices.join("")}"
    + "{triangles}Tetrahedra{after.replace("End\n", "")}"
}

test "an area that's too large only in the mesh's units is written" with scenarios {
  sections = bracket_sections("e+200", [], "Triangles\n3\n9 10 11 7\n8 5 4 5\n4 5 8 6\n")
  with_tool(() => {
    expect run_on(sections, " --scale 1e-200 --patches 30") == CommandResult {
      stdout: "{bracket_summary}9 patches, 1 labeled face, 2 unused triangles\n",
    }

    expect read_file("out/patches.csv") is some(text)
      and text.lines()[1].split(',').get(3)?.to_float() is some(area)
      and (area - 2.0).abs() < 1e-14
  })
}

test "a vertex that would overflow is bad input, even if it's unused" with scenarios {
  sections = bracket_sections("", ["0 1e+300 0 0\n"])
  complaint = "skin: --scale makes vertex 17 too large for a 64-bit float\n"
  with_tool(() => {
    expect run_on(sections, " --scale 1e8").exit_code == 0
    earlier = saved_in("out")
    for option in [" --scale 1e10", " --scale -1e10 --patches 30"] {
      expect run_on(sections, option) == CommandResult { exit_code: 2, stderr: complaint }
      expect saved_in("out") == earlier
    }
  })
}

test "a factor has to be a finite number other than 0" with scenarios {
  with_tool(() => {
    for factor in [
      "", "=", " 0", " -0.0", " 1e-400", " mm", " nan", " inf", " -inf", " 1e999", " 0,5", " 0x10",
    ] {
      ran = run_command("bracket out --scale{factor}")
      expect ran.exit_code == 2 and ran.stdout == "" and ran.stderr.contains("--scale")
    }

    expect saved_in("out").all(text => text is none)
    for factor in [".5", "+2.", "-1", "-.5E-3", "5e-324", "8e307"] {
      expect run_command("bracket out --scale {factor}")
        == CommandResult { stdout: bracket_summary }
    }
  })
}

// A tetrahedron, with the vertices for a prism below it, and then a section that's skipped.
const above_prism =
  "Vertices\n7\n0 0 0 0\n1 0 0 0\n0 1 0 0\n0 0 1 0\n0 0 -1 0\n1 0 -1 0\n0 1 -1 0\n"
    + "Tetrahedra\n1\n1 2 3 4 1\nEdges 1\n1 2 0\n"

// The mesh is given as a file, and then on standard input.
fn expect_refused(text: Str, complaint: Str) {
  write_file("part.mesh", text)
  for command in ["part.mesh out", "part.mesh out --patches 30", "- out", "- out --patches 30"] {
    expect run_command(command, input: text)
      == CommandResult { exit_code: 2, stderr: "skin: {complaint}\n" }
  }

  expect not io.exists("out")
}

test "a misspelled heading is bad input" with scenarios {
  with_tool(() => {
    for keyword in ["Prism", "Wedges"] {
      expect_refused(
        "{preamble}{above_prism}{keyword} 1\n5 6 7 1 2 3 1\nEnd\n",
        "line 17: unknown keyword {keyword}",
      )
    }

    expect_refused(
      "{preamble}{corner.replace("Tetrahedra", "Triangle\n1\n1 2 3 7\nTetrahedra")}End\n",
      "line 9: unknown keyword Triangle",
    )
  })
}

test "a zero byte is bad input, even in a comment" with scenarios {
  with_tool(() => {
    expect_refused(
      "{preamble}{above_prism}{"\0".repeat(8)}\n5 6 7 1 2 3 1\nEnd\n",
      "line 17: there is a zero byte, so the file is damaged or isn't text",
    )

    expect_refused(
      "{preamble}{corner}# Set of \0\0\0\0\nEnd\n",
      "line 12: there is a zero byte, so the file is damaged or isn't text",
    )
  })
}

test "the sections that meshers add are still skipped" with scenarios {
  before = "Corners\n1\n1\nRequiredVertices\n1\n1\nEdges\n1\n1 2 0\nRIDGES\n1\n1\n"
    + "Triangles\n1\n1 2 3 7\n"
  after = "RequiredTetrahedra\n1\n1\nPrisms\n0\nNormals\n3\nnan nan nan\nInf 0 0\n0 0 -1\n"
    + "NormalAtVertices\n1\n1 3\nSubDomainFromMesh\n1\n3 1 1 1\n"
  sections = "Identifier\n\"a part\"\n{corner.replace("Tetrahedra", "{before}Tetrahedra")}{after}"
  with_tool(() => {
    write_file("part.mesh", "{preamble}{sections}End\n")
    expect run_command("part.mesh out --patches 30") == CommandResult {
      stdout: "1 tetrahedron, 4 outer faces, 0 boundary faces, 0 defects\n"
        + "4 patches, 1 labeled face, 0 unused triangles\n",
    }
  })
}

test "a byte order mark is ignored, from a file or a pipe" with scenarios {
  ran = CommandResult { stdout: "1 tetrahedron, 4 outer faces, 0 boundary faces, 0 defects\n" }
  text = "{preamble}{corner}End\n"
  with_tool(() => {
    write_file("part.mesh", "\u{feff}{text}")
    expect run_command("part.mesh out") == ran
    expect run_command("- out", input: "\u{feff}# saved by an editor\n{text}".replace("\n", "\r\n"))
      == ran
  })
}
