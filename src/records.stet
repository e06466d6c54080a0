// Reads the long runs of vertices and tetrahedra in a Medit file, one to a line, on all cores.
import parallel
import ./mesh { Corner, Material, Point, Tetrahedron }

// How much of a text was read.
pub data Progress { bytes: Size = 0, lines: Size = 0 }

pub const usual_piece_bytes = 1 << 16

// Each of these reads up to the first line that isn't a record, a comment or blank.
pub fn read_points(text: [u8], piece_bytes: Size, edit points: List<Point>) -> Progress {
  read_run(text, piece_bytes, edit points, line => parse_point(line))
}

pub fn read_tetrahedra(
  text: [u8],
  piece_bytes: Size,
  point_count: Size,
  edit tetrahedra: List<Tetrahedron>,
) -> Progress {
  read_run(text, piece_bytes, edit tetrahedra, line => parse_tetrahedron(line, point_count))
}

// Returns a line without its comment, or the space around it.
pub fn content(line: [u8]) -> [u8] { line[..line.find_or_end('#')].trim() }

// Returns where the line that contains `at` ends, after its line feed.
pub fn line_end(text: [u8], at: Size) -> Size {
  min(at + text[at..].find_or_end('\n') + 1, text.size)
}

fn read_run<T: Plain>(
  text: [u8],
  piece_bytes: Size,
  edit records: List<T>,
  parse: pure fn([u8]) -> T?,
) -> Progress {
  pieces = cut_between_lines(text, piece_bytes)
  var total = Progress {}
  for index, (found, progress) in parallel.map(pieces, piece => read_piece(piece, parse)) {
    records.extend(found)
    total.bytes += progress.bytes
    total.lines += progress.lines

    // The run ends here, so whatever the later pieces found belongs to other sections.
    if progress.bytes < pieces[index].size { break }
  }

  total
}

fn cut_between_lines(text: [u8], piece_bytes: Size) -> List<[u8]> {
  var pieces = List<[u8]>(), start: Size = 0
  while start < text.size {
    end = line_end(text, min(start + piece_bytes, text.size))
    pieces.push(text[start..end])
    start = end
  }

  pieces
}

fn read_piece<T: Plain>(piece: [u8], parse: pure fn([u8]) -> T?) -> (List<T>, Progress) {
  var found = List<T>(), progress = Progress {}
  while progress.bytes < piece.size {
    end = line_end(piece, progress.bytes)
    line = content(piece[progress.bytes..end])
    if not line.is_empty() {
      record = parse(line) else break
      found.push(record)
    }

    progress = Progress { bytes: end, lines: progress.lines + 1 }
  }

  (found, progress)
}

fn parse_point(line: [u8]) -> Point? {
  [x, y, z, label] = line.words().list() else return none
  _ = try label.to_int()
  Point { x: try x.to_float(), y: try y.to_float(), z: try z.to_float() }
}

fn parse_tetrahedron(line: [u8], point_count: Size) -> Tetrahedron? {
  claim if result is some(found) {
    every corner in found.corners { corner < point_count }
  }

  words = line.words().list()
  if words.size != 5 { return none }
  var corners = [u32(0); 4]
  for k in 0..4 {
    corners[k] = try to_corner(try words[k].to_int(), point_count)
  }

  Tetrahedron { corners, material: try Material.of(try words[4].to_int()) }
}

fn to_corner(number: Int, point_count: Size) -> Corner? {
  if 1 <= number <= point_count { Corner.of(number - 1) } else { none }
}
