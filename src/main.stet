// skin MESH FOLDER [--patches ANGLE] [--scale FACTOR]
import cli
import cores
import io
import system
import ./input
import ./medit
import ./mesh { Mesh }
import ./outputs
import ./patches { Degrees }
import ./report
import ./results { Destination }
import ./units { Factor, Scale }

// Finds the outer surface of a tetrahedral mesh, the boundaries between its materials, and its
// defects. Exits with 1 if there are defects, 2 for bad input, and 3 if the results can't be saved.
data Options {
  input: cli.FileOrDash,  // a Medit .mesh text file, or - for standard input
  folder: cli.File,       // where to save the results
  // split the outer surface into patches, where it bends by more than ANGLE degrees
  angle: Degrees?,
  factor: Factor = 1.0,  // multiply the results' coordinates by FACTOR
}

Options is cli.Cli {
  input as "MESH", folder as "FOLDER", angle as "--patches ANGLE", factor as "--scale FACTOR"
}

const linked_mesh_advice = "a link on the way to it leads out of the output folder. "
  + "Give the mesh on standard input, or choose another output folder"

fn report_error(exit_code: u8, message: Str) -> u8 {
  io.report(exit_code, "skin: {system.unquoted_line(message)}")
}

fn main() -> u8 {
  // Bad input leaves the output folder as it was.
  claim before results.save(_, _, _) { input.read_mesh returned _ }
  claim before results.save(_, _, _) { Scale.find_overflow returned none }
  claim before io.Folder.open_or_create(_) {
    input.read_mesh returned _ and Scale.find_overflow returned none
  }

  claim never uses files except [
    files.read,
    io.Folder.open_to_edit,
    io.sync_parent,
    io.Folder.open_or_create,
    results.save,
    io.File.add,
  ]
  claim if results.save failed _ { result == 3 }

  // The mesh isn't saved over, however it was given.
  claim before results.save(saved_in, _, _) { results.would_replace(saved_in) returned false }

  cores.use_huge_pages()
  options = cli.read<Options>("skin") catch e { return cli.report(e) }
  folder_path = options.folder.path()
  destination = Destination.at(folder_path)
  has_patches = options.angle is not none
  (mesh_file, solid) = {
    file = input.open(options.input.path())
    (file.map(opened => opened.stat()), input.read_mesh(file, reads_triangles: has_patches))
  } catch e {
    return match e {
      medit.BadFile(bad) => report_error(2, "line {bad.line}: {bad.message}")
      input.LinkLeadsOut(link) => report_error(2, "{link.cause}, since {linked_mesh_advice}")
      io.Error(reason) => report_error(2, "{reason}")
    }
  }

  scale = Scale { factor: options.factor }
  if scale.find_overflow(solid.points) is some(at) {
    return report_error(2, "--scale makes vertex {at + 1} too large for a 64-bit float")
  }

  counts = {
    folder = destination.into_folder(folder_path)
    if results.would_replace(folder, folder_path, mesh_file) {
      return report_error(2, "the results would replace the mesh")
    }

    var unwritten: Mesh? = solid
    results.save(folder, outputs.of_run(has_patches), files => {
      whole = unwritten.take() else panic("it's called once")
      report.write(whole, files, options.angle, scale)
    })
  } catch e {
    return report_error(3, "the results weren't saved: {e}")
  }

  Console.print(counts.summary())
  if counts.defects > 0 { 1 } else { 0 }
}
