// skin MESH FOLDER
import cli
import cores
import io
import parallel
import system
import ./medit
import ./mesh { Mesh }
import ./report { Output }
import ./skin
import ./store
import ./tetrahedra

// Finds the outer surface of a tetrahedral mesh, the boundaries between its materials, and its
// defects. Exits with 1 if there are defects, 2 for bad input, and 3 if the results can't be saved.
data Options {
  input: cli.FileOrDash,  // a Medit .mesh text file, or - for standard input
  folder: cli.File,       // where to save the results
}

Options is cli.Cli { input as "MESH", folder as "FOLDER" }

const usual_block_bytes = 1 << 22

// Holds only a block of the text at a time, or one line if that's longer.
fn read_mesh(take input: io.Reader, block_bytes: Size = usual_block_bytes) -> Mesh {
  var reader = medit.Reader.new()
  loop {
    wanted = max(block_bytes, 2 * input.buffered().size)
    if input.fill(wanted) < wanted { break }
    last_line_feed = input.buffered().find_last('\n') else continue
    reader.feed(input.buffered()[..last_line_feed + 1])
    input.skip(last_line_feed + 1)
  }

  reader.feed(input.buffered())
  reader.finish()
}

fn path_of(folder: Path, output: Output) -> Path { "{folder}/{output.file_name}" }

fn would_replace(input: Path?, folder: Path) -> Bool {
  path = input else return false
  Output.all.any(output => io.is_same_file(path, path_of(folder, output)))
}

// The old results go first, so that a run that's cut short can't leave a mix of two meshes' files.
fn save_results(folder: Path, texts: [Text]) {
  io.make_folders(folder)
  _lock = io.lock("{folder}/")
  for output in reverse Output.all { io.remove(path_of(folder, output)) }
  for at, output in Output.all { io.save(path_of(folder, output), texts[at]) }
}

fn report_error(exit_code: u8, message: Str) -> u8 {
  io.report(exit_code, "skin: {system.unquoted_line(message)}")
}

fn main() -> u8 {
  cores.use_huge_pages()
  options = cli.read<Options>("skin") catch e { return cli.report(e) }
  (input, folder) = (options.input.path(), options.folder.path())
  solid = read_mesh(io.reader_or_stdin(input)) catch e {
    return match e {
      medit.BadFile(bad) => report_error(2, "line {bad.line}: {bad.message}")
      io.Error(reason) => report_error(2, "{reason}")
    }
  }

  buckets = store.Buckets.new(solid.points.size)
  found = skin.find(solid.points, tetrahedra.Tetrahedra.of(solid.tetrahedra, buckets))
  texts = parallel.map(Output.all, output => report.render(output, solid, found))
  {
    if would_replace(input, folder) { return report_error(2, "the results would replace the mesh") }
    save_results(folder, texts)
  } catch e {
    return report_error(3, "the results weren't saved: {e}")
  }

  Console.print(report.summary(solid, found))
  if found.defect_count() > 0 { 1 } else { 0 }
}
