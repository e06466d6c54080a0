// skin MESH FOLDER [--patches ANGLE] [--scale FACTOR]
import cli
import cores
import io
import system
import ./input { Origin }
import ./medit
import ./mesh { Mesh }
import ./outputs
import ./patches { Degrees }
import ./report { Counts }
import ./results { Destination, OutputFolder }
import ./units { Factor, Scale }

// Finds the outer surface of a tetrahedral mesh, the boundaries between its materials, and its
// defects. Exits with 1 if there are defects, 2 for bad input, and 3 if the results can't be saved.
data Options {
  input: cli.FileOrDash,  // a Medit .mesh text file, or - for standard input
  folder: cli.File,       // where to save the results
  // split the outer surface into patches, where it bends by more than ANGLE degrees
  angle: Degrees?,
  factor: Factor = 1.0,  // multiply the results' coordinates by FACTOR
}

Options is cli.Cli {
  input as "MESH", folder as "FOLDER", angle as "--patches ANGLE", factor as "--scale FACTOR"
}

fn Options.has_patches(self) -> Bool { @angle is not none }

fn Options.scale(self) -> Scale { Scale { factor: @factor } }

fn main() -> u8 {
  // Bad input leaves the output folder as it was.
  claim before OutputFolder.save(_, _, _) { input.read_mesh returned _ }
  claim before OutputFolder.save(_, _, _) { Scale.find_overflow returned none }
  claim before io.Folder.open_or_create(_) {
    input.read_mesh returned _ and Scale.find_overflow returned none
  }

  claim never uses files except [
    files.read,
    io.Folder.open_to_edit,
    io.sync_parent,
    io.Folder.open_or_create,
    OutputFolder.save,
    io.File.add,
  ]
  claim if OutputFolder.save failed _ { result == 3 }

  // The mesh isn't saved over, however it was given.
  claim before OutputFolder.save(saved_in, _, _) {
    OutputFolder.would_replace(saved_in) returned false
  }

  cores.use_huge_pages()
  options = cli.read<Options>("skin") catch e { return cli.report(e) }
  destination = Destination.at(options.folder.path())
  (solid, origin) = read_input(options) catch bad { return report_error(2, bad.message) }
  counts = save_results(solid, origin, destination, options) catch e {
    return match e {
      BadInput(bad) => report_error(2, bad.message)
      io.Error(cause) => report_error(3, "the results weren't saved: {cause}")
    }
  }

  Console.print(counts.summary())
  if counts.defects > 0 { 1 } else { 0 }
}

fn report_error(exit_code: u8, message: Str) -> u8 {
  io.report(exit_code, "skin: {system.unquoted_line(message)}")
}

data BadInput { message: Text }

const linked_mesh_advice = "a link on the way to it leads out of the output folder. "
  + "Give the mesh on standard input, or choose another output folder"

// Reads the mesh, and checks that it can be scaled.
fn read_input(options: Options) -> (Mesh, Origin) {
  (origin, solid) = {
    opened = input.open(options.input.path())
    (opened.origin(), input.read_mesh(opened, reads_triangles: options.has_patches()))
  } catch e {
    message = match e {
      medit.BadFile(bad) => "line {bad.line}: {bad.message}"
      input.LinkLeadsOut(link) => "{link.cause}, since {linked_mesh_advice}"
      io.Error(reason) => "{reason}"
    }

    fail BadInput { message }
  }

  if options.scale().find_overflow(solid.points) is some(at) {
    fail BadInput { message: "--scale makes vertex {at + 1} too large for a 64-bit float" }
  }

  (solid, origin)
}

fn save_results(
  take solid: Mesh,
  origin: Origin,
  take destination: Destination,
  options: Options,
) -> Counts {
  folder = destination.into_folder()
  if folder.would_replace(origin) {
    fail BadInput { message: "the results would replace the mesh" }
  }

  // The search has to own the mesh, to free it as it goes. A closure can't give away what it
  // captures, since it might be called again, but it can empty an optional.
  var unwritten: Mesh? = solid
  folder.save(outputs.of_run(options.has_patches()), files => {
    whole = unwritten.take() else panic("`save` calls this once")
    report.write(whole, files, options.angle, options.scale())
  })
}
