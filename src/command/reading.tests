// Which input the command accepts, and what it says about the rest.
import file_details
import io
import sim
import tasks
import server/scenarios { CommandResult, read_file, run_command, write_file }
import ../main { with_tool }
import ../outputs { Output }
import ./common { corner, corner_summary, defective, preamble, saved_in }

// A tetrahedron, with the vertices for a prism below it, and then a section that's skipped.
const above_prism =
  "Vertices\n7\n0 0 0 0\n1 0 0 0\n0 1 0 0\n0 0 1 0\n0 0 -1 0\n1 0 -1 0\n0 1 -1 0\n"
    + "Tetrahedra\n1\n1 2 3 4 1\nEdges 1\n1 2 0\n"

// The mesh is given as a file, and then on standard input.
fn expect_refused(text: Str, complaint: Str) {
  write_file("part.mesh", text)
  for command in ["part.mesh out", "part.mesh out --patches 30", "- out", "- out --patches 30"] {
    expect run_command(command, input: text)
      == CommandResult { exit_code: 2, stderr: "skin: {complaint}\n" }
  }

  expect not io.exists("out")
}

test "bad input exits with 2, and saves nothing" with scenarios {
  with_tool(() => {
    expect run_command("x out")
      == CommandResult { exit_code: 2, stderr: "skin: \"x\": no such file or folder\n" }
    cut_short = "skin: line 9: the file stops before End, so it may be cut short\n"
    expect run_command("- out", input: defective.trim_suffix("End"))
      == CommandResult { exit_code: 2, stderr: cut_short }
    expect run_command("bracket").exit_code == 2
    expect Output.all.all(output => read_file("out/{output.file_name}") is none)
  })
}

test "a mesh that this user may not read isn't blamed on a link" with scenarios {
  with_tool(() => {
    file_details.chmod("bracket", 0)
    expect run_command("bracket .")
      == CommandResult { exit_code: 2, stderr: "skin: \"bracket\": access is denied\n" }
  })
}

test "a misspelled heading is bad input" with scenarios {
  with_tool(() => {
    for keyword in ["Prism", "Wedges"] {
      expect_refused(
        "{preamble}{above_prism}{keyword} 1\n5 6 7 1 2 3 1\nEnd\n",
        "line 17: unknown keyword {keyword}",
      )
    }

    expect_refused(
      "{preamble}{corner.replace("Tetrahedra", "Triangle\n1\n1 2 3 7\nTetrahedra")}End\n",
      "line 9: unknown keyword Triangle",
    )
  })
}

test "a missing End, an extra record or a stray word is bad input" with scenarios {
  with_tool(() => {
    expect_refused(
      "{preamble}{corner}",
      "line 11: the file stops before End, so it may be cut short",
    )
    expect_refused(
      "{preamble}{corner}4 3 2 1 1\nEnd\n",
      "line 13: the section above has 2 records, but says 1",
    )
    expect_refused(
      "{preamble}{corner}Edges\n1\n1 2 0 sharp\nEnd\n",
      "line 14: unknown keyword sharp",
    )
  })
}

test "a zero byte is bad input, even in a comment" with scenarios {
  with_tool(() => {
    expect_refused(
      "{preamble}{above_prism}{"\0".repeat(8)}\n5 6 7 1 2 3 1\nEnd\n",
      "line 17: there is a zero byte, so the file is damaged or isn't text",
    )

    expect_refused(
      "{preamble}{corner}# Set of \0\0\0\0\nEnd\n",
      "line 12: there is a zero byte, so the file is damaged or isn't text",
    )
  })
}

test "the sections that meshers add are still skipped" with scenarios {
  before = "Corners\n1\n1\nRequiredVertices\n1\n1\nEdges\n1\n1 2 0\nRIDGES\n1\n1\n"
    + "Triangles\n1\n1 2 3 7\n"
  after = "RequiredTetrahedra\n1\n1\nPrisms\n0\nNormals\n3\nnan nan nan\nInf 0 0\n0 0 -1\n"
    + "NormalAtVertices\n1\n1 3\nSubDomainFromMesh\n1\n3 1 1 1\n"
  sections = "Identifier\n\"a part\"\n{corner.replace("Tetrahedra", "{before}Tetrahedra")}{after}"
  with_tool(() => {
    write_file("part.mesh", "{preamble}{sections}End\n")
    expect run_command("part.mesh out --patches 30") == CommandResult {
      stdout: corner_summary + "4 patches, 1 labeled face, 0 unused triangles\n",
    }
  })
}

test "a byte order mark is ignored, from a file or a pipe" with scenarios {
  ran = CommandResult { stdout: corner_summary }
  text = "{preamble}{corner}End\n"
  with_tool(() => {
    write_file("part.mesh", "\u{feff}{text}")
    expect run_command("part.mesh out") == ran
    expect run_command("- out", input: "\u{feff}# saved by an editor\n{text}".replace("\n", "\r\n"))
      == ran
  })
}

test "a mesh that's rewritten during a run is never a mix of its two versions" with scenarios {
  set_time_limit(120s)

  // The comment puts the vertices and the tetrahedra in different reads.
  first = defective.replace("Tetrahedra", "{"#".repeat(5000)}\nTetrahedra")
  second = first.replace("0 0 1 0", "0 0 2 0").replace("3 4 5", "3 4 6")
  with_tool(() => {
    _ = run_command("- first", input: first)
    _ = run_command("- second", input: second)
    write_file("mesh", first)
    _ = tasks.sleep(1s)

    operation = each(1..=12)
    (ran, _) = sim.pause_at_file_operation(
      operation,
      1m,
      () => run_command("mesh out"),
      _ => write_file("mesh", second),
    )

    if operation == 12 { expect saved_in("out") == saved_in("first") }  // That's after the reads.
    if ran.exit_code == 1 {
      expect [saved_in("first"), saved_in("second")].has(saved_in("out"))
    } else {
      expect ran.exit_code == 2 and saved_in("out").all(text => text is none)
    }
  })
}
