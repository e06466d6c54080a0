// Reads Medit's text format, a block of lines at a time. A file is a series of sections, each with
// a keyword, a number on the same line or the next, and then its records.
import ./keywords { Section }
import ./mesh { Labeled, Mesh, Point }
import ./records { Progress }
import ./store { Buckets }
import ./tetrahedra { Listing, Part, Tetrahedra }

pub data BadFile { line: Int, message: Text }

pub type Reader {
  points: List<Point> = [],
  filed: Tetrahedra = Tetrahedra.new(Buckets.new(0)),
  unfiled: Listing = Listing {},  // these follow the filed ones, and wait until there are enough
  triangles: List<Labeled> = [],
  section: Section? = none,
  count: Int? = none,  // the number after this section's keyword, once it has been read
  seen: List<Section> = [],
  lines_read: Size = 0,
  text_bytes: Size,
  reads_triangles: Bool,
}

// `text_bytes` is the size of the file, if that's known. It only affects speed.
pub fn Reader.new(text_bytes: Size = 0, reads_triangles: Bool = false) -> Reader {
  Reader { text_bytes, reads_triangles }
}

const byte_order_mark = "\u{feff}"

// Every block but the last has to end with a line feed. Returns whether it was all in one run.
pub fn Reader.feed(edit self, block: [u8]) -> ignorable Bool {
  has_mark = @lines_read == 0 and block.starts_with(byte_order_mark)
  var at: Size = if has_mark { byte_order_mark.size } else { 0 }
  loop {
    progress = @read_records(block[at..])
    at += progress.bytes
    @lines_read += progress.lines
    if at == block.size { return progress.bytes == block.size }

    end = records.line_end(block, at)
    @lines_read += 1
    if block[at..end].has(0) {
      fail @error("there is a zero byte, so the file is damaged or isn't text")
    }

    @read_line(records.content(block[at..end]))
    at = end
  }
}

pub fn Reader.finish(take self) -> Mesh {
  claim succeeds == ((old self).section == :end and (old self).seen.has(:tetrahedra))

  if @section is none { fail @error(not_medit) }
  if @section != :end {
    fail @error("the file stops before End, so it may be cut short")
  }

  if not @seen.has(:tetrahedra) { fail @error("there is no Tetrahedra section") }
  Mesh { points: take @points, tetrahedra: take @filed, triangles: take @triangles }
}

const not_medit = "expected MeshVersionFormatted, which begins a Medit text file"

fn Reader.error(self, message: Str) -> BadFile { BadFile { line: max(@lines_read, 1), message } }

fn Reader.unknown_keyword(self, keyword: [u8]) -> BadFile {
  @error("unknown keyword {keyword.utf8_lossy()}")
}

// A kind of record, of which there can be very many in a row.
pub type Run = points | tetrahedra(point_count: u32) | triangles(point_count: u32) | ignored

// Returns what the next lines hold, unless a section starts among them.
pub fn Reader.run(self) -> Run? {
  match (@section, @count) {
    (some(:vertices), some(_)) => :points
    (some(:tetrahedra), some(_)) => :tetrahedra(u32(@points.size))
    (some(:triangles), some(_)) => :triangles(u32(@points.size))
    (some(:ignored), _) => :ignored
    else => none
  }
}

// Reads up to the first line that isn't part of the run.
pub fn Run.scan(
  self,
  text: [u8],
  edit points: List<Point>,
  edit listing: Listing,
  edit triangles: List<Labeled>,
) -> Progress {
  match self {
    :points => records.scan_points(text, edit points)
    :tetrahedra(point_count) => records.scan_tetrahedra(text, point_count, edit listing)
    :triangles(point_count) => records.scan_triangles(text, point_count, edit triangles)
    :ignored => records.skip_records(text)
  }
}

pub fn Reader.buckets(self) -> Buckets { @filed.buckets() }

// Some lines of a run, which were scanned apart from the reader.
pub data Piece {
  points: List<Point>,
  parts: List<Part>,
  triangles: List<Labeled>,
  progress: Progress,
}

// The tetrahedra that have been scanned, in order.
pub spec fn Reader.rows(self) -> [mesh.Tetrahedron] { @filed.rows + @unfiled.rows() }

// Has the effect of feeding those lines.
pub fn Reader.add(edit self, take piece: Piece) {
  claim @rows() == (old self).rows() + tetrahedra.rows_of((old piece).parts)

  @file_tetrahedra()
  @points.extend(piece.points)
  @triangles.extend(piece.triangles)
  for at, part in take piece.parts {
    invariant @filed.rows == (old self).rows() + tetrahedra.rows_of((old piece).parts[..at])

    @filed.add(part)
  }

  @lines_read += piece.progress.lines
}

fn Reader.read_records(edit self, text: [u8]) -> Progress {
  run = @run() else return Progress {}
  progress = run.scan(text, edit @points, edit @unfiled, edit @triangles)
  if @unfiled.size() >= tetrahedra.max_part_size / 2 { @file_tetrahedra() }
  progress
}

fn Reader.file_tetrahedra(edit self) {
  claim @filed.rows == (old self).rows() and @unfiled.size() == 0

  for part in tetrahedra.parts_of(replace(edit @unfiled, Listing {}), @filed.buckets()) {
    @filed.add(part)
  }
}

// Handles a line that `read_records` didn't.
fn Reader.read_line(edit self, line: [u8]) {
  if line.is_empty() { return }
  if @section == :end { fail @error("there is more after End") }
  if @needs_count() { return @read_count(line) }
  if @section != :ignored or keywords.is_heading(line) { @read_heading(line) }

  // In any other section, the whole line has been read.
  if @section is some(section) and section is :ignored | :end {
    match keywords.find_stray(line, section, @reads_triangles) {
      some(:needed) => fail @error("a keyword has to begin its line")
      some(:unknown(word)) => fail @unknown_keyword(word)
      none => {}
    }
  }
}

fn Reader.read_heading(edit self, line: [u8]) {
  @file_tetrahedra()
  @close_section()
  keyword = line.words().first() else panic("a trimmed line begins with a word")
  @open_section(keyword)
  rest = line[keyword.size..].trim()
  if @needs_count() and not rest.is_empty() { @read_count(rest) }
}

fn Reader.needs_count(self) -> Bool {
  @count is none and @section is some(section) and section is not :ignored | :end
}

fn Reader.open_section(edit self, keyword: [u8]) {
  named = keywords.section_named(keyword, @reads_triangles)
  if @section is none and named != :version { fail @error(not_medit) }
  if not keyword[0].is_letter() { fail @error("expected a keyword") }
  section = named else fail @unknown_keyword(keyword)
  if section is :vertices | :tetrahedra | :triangles and @seen.has(section) {
    fail @error("the {section.name} are listed twice")
  }

  if section == :tetrahedra and not @seen.has(:vertices) {
    fail @error("Vertices has to come before Tetrahedra")
  }

  if section == :triangles and not @seen.has(:vertices) {
    fail @error("Vertices has to come before Triangles")
  }

  if section == :tetrahedra { @filed = Tetrahedra.new(Buckets.new(@points.size)) }
  @seen.push_unique(section)
  @section = section
  @count = none
}

fn Reader.read_count(edit self, text: [u8]) {
  count = text.parse_digits_max(10, mesh.max_count)
    else fail @error("expected a whole number from 0 to {mesh.max_count}")
  if @section == :dimension and count != 3 { fail @error("the dimension has to be 3") }
  if @section == :other_solids and count > 0 {
    fail @error("the mesh has solids other than four-cornered tetrahedra")
  }

  // The count may be wrong, but a vertex takes at least 8 bytes.
  if @section == :vertices { @points.reserve_exact(min(count, @text_bytes / 8)) }
  @count = count
}

// Checks that the section had as many records as it said.
fn Reader.close_section(self) {
  count = @count else return
  (found, record) = match @section {
    some(:vertices) => (@points.size, "a vertex: three finite coordinates and a label")
    some(:tetrahedra) =>
      (@filed.count, "a tetrahedron: four corners from 1 to {@points.size} and a material")
    some(:triangles) =>
      (@triangles.size, "a triangle: three corners from 1 to {@points.size} and a label")
    else => return
  }

  if found < count {
    fail @error("expected {record} (number {found + 1} of {count})")
  }

  if found > count {
    fail @error("the section above has {found} records, but says {count}")
  }
}
