// What the command leaves in the output folder, whatever happens during a run.
import file_details
import io
import sim
import server/scenarios { CommandResult, check_concurrent, read_file, run_command, write_file }
import ../main { with_tool }
import ../outputs { Output }
import ./common { defective, saved_in }

type Replacement = moved | relinked | removed

// Leaves the name "out" for another run. The folder that had it is then "first", unless it's gone.
fn free_the_name(how: Replacement) {
  match how {
    :moved => io.rename("out", "first")
    :removed => io.remove_tree("out")
    :relinked => {
      io.make_folders("second")
      io.remove("out")
      file_details.make_symlink("second", "out")
    }
  }
}

fn files_in(folder: Path) -> List<(Text, Text)> {
  if not io.exists(folder) { return [] }
  io.list_names(folder).map(name => (name, io.read_text("{folder}/{name}")))
}

test "the mesh is never replaced by a result" with scenarios {
  with_tool(() => {
    write_file("out/outer.obj", defective)
    expect run_command("out/outer.obj out")
      == CommandResult { exit_code: 2, stderr: "skin: the results would replace the mesh\n" }
    ran = run_command("defective defective")
    expect ran.exit_code == 3 and ran.stdout == "" and ran.stderr.contains("weren't saved")
    expect read_file("out/outer.obj") == defective and read_file("defective") == defective
  })
}

test "an old patches.csv is removed, unless it's the mesh" with scenarios {
  with_tool(() => {
    write_file("out/patches.csv", defective)
    expect run_command("out/patches.csv out").exit_code == 2
    expect read_file("out/patches.csv") == defective
    expect run_command("bracket out").exit_code == 0
    expect read_file("out/patches.csv") is none
  })
}

test "two runs into one folder act as if one ran after the other" with scenarios {
  set_time_limit(120s)
  command = each("bracket out", "bracket out --patches 30")
  with_tool(() => check_concurrent(command, "defective out"))
}

test "a crash or a disk error never leaves a mixed or a partial result" with scenarios {
  set_time_limit(120s)
  (old_option, option) = each(("", ""), ("", " --patches 30"), (" --patches 30", ""))
  with_tool(() => {
    expect run_command("bracket whole{option}").exit_code == 0
    expect run_command("defective out{old_option}").exit_code == 1
    (earlier, later) = (saved_in("out"), saved_in("whole"))

    var exit_code = -1
    simulate(() => { exit_code = run_command("bracket out{option}").exit_code })

    left = saved_in("out")
    expect [earlier, later].any(run => every at in 0..left.size {
      left[at] is none or left[at] == run[at]
    })

    if read_file("out/defects.txt") is not none { expect left == earlier or left == later }
    if exit_code == 0 { expect left == later }
  })
}

test "a run doesn't save the drafts of another that has taken its folder's name" with scenarios {
  with_tool(() => {
    operation = each(1..=160)
    _ = sim.pause_at_file_operation(
      operation,
      1m,
      () => run_command("bracket out"),
      _ => {
        if read_file("out/.defects.txt.unfinished") is none { return }
        io.rename("out", "moved")
        for output in Output.all {
          write_file("out/.{output.file_name}.unfinished", "unfinished")
        }
      },
    )

    expect not saved_in("out").has("unfinished")
  })
}

test "a run keeps to the folder that it began with, whatever takes its name" with scenarios {
  set_time_limit(120s)
  (how, has_second_run) = (each(Replacement.all), each(false, true))
  with_tool(() => {
    _ = run_command("bracket whole")
    _ = run_command("defective other")
    io.make_folders(if how == :relinked { "first" } else { "out" })
    if how == :relinked { file_details.make_symlink("first", "out") }

    // Its first file operation is where a run begins.
    operation = each(2..=160)
    (ran, paused) = sim.pause_at_file_operation(
      operation,
      1m,
      () => run_command("bracket out"),
      _ => {
        had_saved = saved_in("out") == saved_in("whole")
        free_the_name(how)
        if has_second_run { expect run_command("defective out").exit_code == 1 }
        had_saved
      },
    )

    if operation == 160 { expect paused is none }  // So no operation was left out.
    was_saved = paused else return
    expect files_in("out") == if has_second_run { files_in("other") } else { [] }
    if how == :removed {
      expect ran.exit_code == 3 or (was_saved and ran.exit_code == 0)
    } else {
      expect ran.exit_code == 0 and files_in("first") == files_in("whole")
    }
  })
}
