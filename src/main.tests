// These tests run the real main on a simulated machine. Those in command/ do too, a topic to a
// file.
import server/scenarios { CommandResult, read_file, run_command, write_file }
import ./command/common { bracket, bracket_summary, defective, run_on }

pub fn with_tool(scene: fn()) {
  scenarios.run(main, autostart: false, () => {
    write_file("bracket", bracket)
    write_file("defective", defective)
    scene()
  })
}

test "a sound mesh exits with 0, from a file or standard input" with scenarios {
  with_tool(() => {
    expect run_command("bracket out") == CommandResult { stdout: bracket_summary }
    expect run_command("- piped", input: bracket) == CommandResult { stdout: bracket_summary }
    expect read_file("out/defects.txt") == ""
    expect read_file("out/patches.csv") is none
    for output in outputs.of_run(has_patches: false) {
      expect read_file("out/{output.file_name}") is some(text)
        and read_file("piped/{output.file_name}") == text
    }
  })
}

test "a mesh with defects exits with 1, and still gets its surface" with scenarios {
  with_tool(() => {
    summary = "2 tetrahedra, 4 outer faces, 0 boundary faces, 1 defect\n"
    expect run_command("defective out") == CommandResult { exit_code: 1, stdout: summary }
    expect read_file("out/defects.txt") == "repeated-corner: tetrahedron 2 has corners 1 1 2 3\n"
    expect read_file("out/outer.csv")
      == "a,b,c,tetrahedron,material\n1,3,2,1,5\n1,2,4,1,5\n1,4,3,1,5\n2,3,4,1,5\n"
  })
}

test "a crowded face and an overlap are defects" with scenarios {
  vertices = "Vertices\n6\n0 0 0 0\n1 0 0 0\n0 1 0 0\n0 0 1 0\n0 0 -1 0\n1 1 1 0\n"
  with_tool(() => {
    expect run_on("{vertices}Tetrahedra\n4\n1 2 3 4 1\n1 2 3 5 1\n1 2 3 6 2\n1 1 2 4 1\n", "")
      == CommandResult {
        exit_code: 1,
        stdout: "4 tetrahedra, 9 outer faces, 0 boundary faces, 2 defects\n",
      }

    expect read_file("out/defects.txt")
      == "repeated-corner: tetrahedron 4 has corners 1 1 2 4\n"
        + "crowded: face 1 2 3 has owners 1 2 3\n"

    expect run_on("{vertices}Tetrahedra\n2\n1 2 3 4 1\n2 1 3 6 2\n", "") == CommandResult {
      exit_code: 1,
      stdout: "2 tetrahedra, 6 outer faces, 1 boundary face, 1 defect\n",
    }

    expect read_file("out/defects.txt") == "overlap: face 1 2 3 has owners 1 2\n"
  })
}
