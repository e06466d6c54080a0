// The command with --patches.
import server/scenarios { CommandResult, read_file, run_command, write_file }
import ../main { with_tool }
import ./common {
  bracket, bracket_summary, corner, corner_summary, one_defect_summary, run_on, saved_in,
}

test "the bracket is split at its creases, or by its labels" with scenarios {
  triangles = "Triangles\n6\n9 10 11 7\n9 12 11 7\n16 14 13 7\n13 15 16 7\n8 5 4 5\n8 7 4 5\n"
  with_tool(() => {
    expect run_command("bracket out --patches 22.5") == CommandResult {
      stdout: "{bracket_summary}8 patches, 0 labeled faces, 0 unused triangles\n",
    }

    expect read_file("out/patches.csv") is some(text)
      and text.lines()[1] == "1,0,4,2,1,0.5,0,0,0,-1"
    expect run_command("--patches 90 - out", input: bracket)
      == CommandResult { stdout: "{bracket_summary}1 patch, 0 labeled faces, 0 unused triangles\n" }
    write_file("labeled", bracket.replace("Tetrahedra", "{triangles}Tetrahedra"))
    expect run_command("labeled out --patches 180") == CommandResult {
      stdout: "{bracket_summary}3 patches, 4 labeled faces, 2 unused triangles\n",
    }
  })
}

test "a clash of labels is a defect" with scenarios {
  with_tool(() => {
    expect run_on(
      "{corner}Triangles\n5\n1 2 3 7\n3 2 1 4\n1 2 4 4\n2 1 4 4\n1 1 2 9\n",
      " --patches 180",
    )
      == CommandResult {
        exit_code: 1,
        stdout: one_defect_summary + "2 patches, 2 labeled faces, 1 unused triangle\n",
      }

    expect read_file("out/defects.txt") == "label-clash: face 1 2 3 has labels 4 7\n"
  })
}

test "no angle joins faces across a hinge, or to one with no area" with scenarios {
  hinged = "Vertices\n6\n0 0 0 0\n1 0 0 0\n0 1 0 0\n0 0 1 0\n0 -1 0 0\n0 0 -1 0\n"
    + "Tetrahedra\n2\n1 2 3 4 1\n1 2 5 6 1\n"
  second_line = "2 patches, 0 labeled faces, 0 unused triangles\n"
  with_tool(() => {
    expect run_on(hinged, " --patches 180") == CommandResult {
      stdout: "2 tetrahedra, 8 outer faces, 0 boundary faces, 0 defects\n{second_line}",
    }

    expect run_on(corner.replace("0 1 0 0\n0 0 1 0", "2 0 0 0\n0 1 0 0"), " --patches 180")
      == CommandResult { exit_code: 1, stdout: "{one_defect_summary}{second_line}" }
  })
}

test "a bad triangle only matters with --patches" with scenarios {
  sections = corner.replace("Tetrahedra", "Triangles\n1\n1 2 5 7\nTetrahedra")
  complaint = "expected a triangle: three corners from 1 to 4 and a label (number 1 of 1)"
  with_tool(() => {
    expect run_on(sections, " --patches 30")
      == CommandResult { exit_code: 2, stderr: "skin: line 11: {complaint}\n" }
    expect run_on(sections, "") == CommandResult { stdout: corner_summary }
  })
}

test "an angle has to be a number from 0 to 180" with scenarios {
  with_tool(() => {
    for angle in [
      "", "=", " -0.001", " 180.001", " nan", " NaN", " inf", " 1e999", " 30deg", " 22,5", " 0x10",
    ] {
      expect run_command("bracket out --patches{angle}")
        is CommandResult { exit_code: 2, stdout: "", .. }
    }

    expect saved_in("out").all(text => text is none)
    for angle in ["0", "0.5", "180.0"] {
      expect run_command("bracket out --patches {angle}").exit_code == 0
    }
  })
}
