// Reads Medit's text format, a block of lines at a time. A file is a series of sections, each with
// a keyword, a number on the same line or the next, and then its records.
import ./mesh { Mesh }
import ./records { Progress }

pub data BadFile { line: Int, message: Text }

type Section = version | dimension | vertices | tetrahedra | other_solids | ignored | end

// Skipping these would leave part of the solid out, and show inner faces as outer ones.
const other_solids: List<Text> = ["hexahedra", "pentahedra", "prisms", "pyramids", "tetrahedrap"]

fn section_named(keyword: [u8]) -> Section {
  match keyword.utf8_lossy().lower_ascii()[..] {
    "meshversionformatted" => :version
    "dimension" => :dimension
    "vertices" => :vertices
    "tetrahedra" => :tetrahedra
    "end" => :end
    name => if other_solids.any(kind => name.starts_with(kind)) { :other_solids } else { :ignored }
  }
}

pub type Reader {
  solid: Mesh = Mesh {},
  section: Section? = none,
  count: Int? = none,  // the number after this section's keyword, once it has been read
  seen: List<Section> = [],
  lines_read: Size = 0,
}

pub fn Reader.new() -> Reader { Reader {} }

// Every block but the last has to end with a line feed.
pub fn Reader.feed(edit self, block: [u8]) {
  var at: Size = 0
  loop {
    progress = @read_records(block[at..])
    at += progress.bytes
    @lines_read += progress.lines
    if at == block.size { return }

    end = records.line_end(block, at)
    @lines_read += 1
    @read_line(records.content(block[at..end]))
    at = end
  }
}

pub fn Reader.finish(take self) -> Mesh {
  if @section is none { fail @error(not_medit) }
  if @section != :end {
    fail @error("the file stops before End, so it may be cut short")
  }

  if not @seen.has(:tetrahedra) { fail @error("there is no Tetrahedra section") }
  take @solid
}

const not_medit = "expected MeshVersionFormatted, which begins a Medit text file"

fn Reader.error(self, message: Str) -> BadFile { BadFile { line: max(@lines_read, 1), message } }

fn Reader.read_records(edit self, text: [u8]) -> Progress {
  size = records.usual_piece_bytes
  match (@section, @count) {
    (some(:vertices), some(_)) => records.read_points(text, size, edit @solid.points)
    (some(:tetrahedra), some(_)) =>
      records.read_tetrahedra(text, size, @solid.points.size, edit @solid.tetrahedra)
    else => Progress {}
  }
}

// Handles a line that `read_records` didn't.
fn Reader.read_line(edit self, line: [u8]) {
  first = line.first() else return
  if @section == :end { fail @error("there is more after End") }
  if @section == :ignored and not first.is_letter() { return }
  if @needs_count() { return @read_count(line) }

  @close_section()
  keyword = line.words().first() else panic("a trimmed line begins with a word")
  @open_section(keyword)
  rest = line[keyword.size..].trim()
  if @needs_count() and not rest.is_empty() { @read_count(rest) }
}

fn Reader.needs_count(self) -> Bool {
  @count is none and @section is some(section) and section is not :ignored | :end
}

fn Reader.open_section(edit self, keyword: [u8]) {
  section = section_named(keyword)
  if @section is none and section != :version { fail @error(not_medit) }
  if not keyword[0].is_letter() { fail @error("expected a keyword") }
  if section is :vertices | :tetrahedra and @seen.has(section) {
    fail @error("the {section.name} are listed twice")
  }

  if section == :tetrahedra and not @seen.has(:vertices) {
    fail @error("Vertices has to come before Tetrahedra")
  }

  @seen.push_unique(section)
  @section = section
  @count = none
}

fn Reader.read_count(edit self, text: [u8]) {
  count = text.parse_digits_max(10, mesh.max_count)
    else fail @error("expected a whole number from 0 to {mesh.max_count}")
  if @section == :dimension and count != 3 { fail @error("the dimension has to be 3") }
  if @section == :other_solids and count > 0 {
    fail @error("the mesh has solids other than four-cornered tetrahedra")
  }

  @count = count
}

// Checks that the section had as many records as it said.
fn Reader.close_section(self) {
  count = @count else return
  (found, record) = match @section {
    some(:vertices) => (@solid.points.size, "a vertex: three finite coordinates and a label")
    some(:tetrahedra) => (
      @solid.tetrahedra.size,
      "a tetrahedron: four corners from 1 to {@solid.points.size} and a material",
    )
    else => return
  }

  if found < count {
    fail @error("expected {record} (number {found + 1} of {count})")
  }

  if found > count {
    fail @error("the section above has {found} records, but says {count}")
  }
}
