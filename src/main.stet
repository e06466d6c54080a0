// skin MESH FOLDER
import cli
import cores
import io
import parallel
import system
import ./input
import ./medit
import ./mesh { Mesh }
import ./report { Output }
import ./skin

// Finds the outer surface of a tetrahedral mesh, the boundaries between its materials, and its
// defects. Exits with 1 if there are defects, 2 for bad input, and 3 if the results can't be saved.
data Options {
  input: cli.FileOrDash,  // a Medit .mesh text file, or - for standard input
  folder: cli.File,       // where to save the results
}

Options is cli.Cli { input as "MESH", folder as "FOLDER" }

fn path_of(folder: Path, output: Output) -> Path { "{folder}/{output.file_name}" }

fn would_replace(mesh_path: Path?, folder: Path) -> Bool {
  path = mesh_path else return false
  Output.all.any(output => io.is_same_file(path, path_of(folder, output)))
}

// The old results go first, so that a run that's cut short can't leave a mix of two meshes' files.
fn save_results(folder: Path, texts: [Text]) {
  io.make_folders(folder)
  _lock = io.lock("{folder}/")
  for output in reverse Output.all { io.remove(path_of(folder, output)) }
  for at, output in Output.all { io.save(path_of(folder, output), texts[at]) }
}

fn report_error(exit_code: u8, message: Str) -> u8 {
  io.report(exit_code, "skin: {system.unquoted_line(message)}")
}

fn main() -> u8 {
  cores.use_huge_pages()
  options = cli.read<Options>("skin") catch e { return cli.report(e) }
  (mesh_path, folder) = (options.input.path(), options.folder.path())
  solid = input.read_mesh(mesh_path) catch e {
    return match e {
      medit.BadFile(bad) => report_error(2, "line {bad.line}: {bad.message}")
      io.Error(reason) => report_error(2, "{reason}")
    }
  }

  Mesh { points, tetrahedra } = take solid
  found = skin.find(points, tetrahedra)
  texts = parallel.map(Output.all, output => report.render(output, points, found))
  {
    if would_replace(mesh_path, folder) {
      return report_error(2, "the results would replace the mesh")
    }

    save_results(folder, texts)
  } catch e {
    return report_error(3, "the results weren't saved: {e}")
  }

  Console.print(report.summary(found))
  if found.defect_count() > 0 { 1 } else { 0 }
}
