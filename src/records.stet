// Scans the long runs of records in a Medit file, which are one to a line.
part proofs/records

import ./digits { LineStarts, block_bytes, byte_of, margin }
import ./keywords { may_hold_keyword }
import ./mesh { Corner, Label, Labeled, Material, Point, Tetrahedron }
import ./quick_points
import ./quick_tetrahedra
import ./tetrahedra { Listing }

// How much of a text was read.
pub data Progress { bytes: Size = 0, lines: Size = 0 }

pub fn Progress.add(edit self, more: Progress) {
  @bytes += more.bytes
  @lines += more.lines
}

// Each of these four reads up to the first line that isn't a record, a comment or blank, or that
// has a zero byte.
pub simd fn scan_points(text: [u8], edit points: List<Point>) -> Progress {
  tested claim same as plain_scan_points

  var scanner = quick_points.Scanner.new()
  scan_blocks(
    text,
    edit points,
    (block, starts, count, edit found) => scanner.read(block, starts, count, edit found),
    (lines, edit found) => plain_scan_points(lines, edit found),
  )
}

pub simd fn scan_tetrahedra(text: [u8], point_count: u32, edit listing: Listing) -> Progress {
  tested claim same as plain_scan_tetrahedra

  var scanner = quick_tetrahedra.Scanner.new()
  scan_blocks(
    text,
    edit listing,
    (block, starts, count, edit found) => scanner.read(
      block,
      starts,
      count,
      point_count,
      edit found,
    ),
    (lines, edit found) => plain_scan_tetrahedra(lines, point_count, edit found),
  )
}

pub fn scan_triangles(text: [u8], point_count: u32, edit triangles: List<Labeled>) -> Progress {
  scan_lines(
    text,
    (line, edit at) => scan_triangle(line, edit at, point_count),
    found => triangles.push(found),
  )
}

// The reader never sees the lines that this skips. So it has to stop at every heading and stray
// keyword, as keywords.stet defines them. Stopping at a record too only costs time.
pub simd fn skip_records(text: [u8]) -> Progress {
  tested claim same as plain_skip_records

  var nothing = 0
  scan_blocks(
    text,
    edit nothing,
    (block, _, _, edit _) => not may_hold_keyword(block) and not block.has(0),
    (lines, edit _) => plain_skip_records(lines),
  )
}

fn plain_skip_records(text: [u8]) -> Progress {
  var progress = Progress {}
  while progress.bytes < text.size {
    end = line_end(text, progress.bytes)
    if text[progress.bytes..end].has(0) { break }
    line = content(text[progress.bytes..end])
    if (line.first() is some(first) and first.is_letter()) or may_hold_keyword(line) { break }
    progress = Progress { bytes: end, lines: progress.lines + 1 }
  }

  progress
}

fn plain_scan_tetrahedra(text: [u8], point_count: u32, edit listing: Listing) -> Progress {
  scan_lines(
    text,
    (line, edit at) => scan_tetrahedron(line, edit at, point_count),
    found => listing.push(found),
  )
}

fn plain_scan_points(text: [u8], edit points: List<Point>) -> Progress {
  scan_lines(text, (line, edit at) => scan_point(line, edit at), point => points.push(point))
}

// Offers each block of lines to `quick`, which may decline it. Those blocks go to `plain`, and so
// do the lines at each end of the text, where there's no margin.
inline fn scan_blocks<Records>(
  text: [u8],
  edit records: Records,
  quick: fn([u8], LineStarts, Size, edit Records) -> Bool,
  plain: fn([u8], edit Records) -> Progress,
) -> Progress {
  var total = Progress {}, starts: LineStarts = [0; block_bytes + 8]
  while total.bytes < text.size {
    at = total.bytes
    room = if at < margin { 0 } else { (text.size - margin - at).clamp(0, block_bytes) }
    count = digits.find_lines(text[at..at + room], edit starts)
    end = if count > 0 { at + starts[count] } else { line_end(text, at) }
    if count > 0 and quick(text[at - margin..end + margin], starts, count, edit records) {
      total.add(Progress { bytes: end - at, lines: count })
    } else {
      total.add(plain(text[at..end], edit records))
      if total.bytes < end { break }
    }
  }

  total
}

// Returns a line without its comment, or the space around it.
pub fn content(line: [u8]) -> [u8] { line[..line.find_or_end('#')].trim() }

// Returns where the line that contains `at` ends, after its line feed.
pub fn line_end(text: [u8], at: Size) -> Size {
  min(at + text[at..].find_or_end('\n') + 1, text.size)
}

fn scan_lines<T: Plain>(text: [u8], scan: fn([u8], edit Size) -> T?, keep: fn(T)) -> Progress {
  var progress = Progress {}, at: Size = 0
  while at < text.size {
    if not finish_line(text, edit at) {
      record = scan(text, edit at) else break
      if not finish_line(text, edit at) { break }
      keep(record)
    }

    progress = Progress { bytes: at, lines: progress.lines + 1 }
  }

  progress
}

const word_ends = ascii_set(" \t\r\n#")

inline fn skip_blanks(text: [u8], edit at: Size) {
  claim at == after_blanks(text, old at)

  while at < text.size and text[at] is ' ' | '\t' | '\r' { at += 1 }
}

// Moves to the next line, or returns false if this one has another word or a zero byte.
inline fn finish_line(text: [u8], edit at: Size) -> Bool {
  skip_blanks(text, edit at)
  match text.get(at) {
    none => {}
    some('\n') => at += 1
    some('#') => {
      end = line_end(text, at)
      if text[at..end].has(0) { return false }
      at = end
    }
    else => return false
  }

  true
}

inline fn scan_word(text: [u8], edit at: Size) -> [u8] {
  skip_blanks(text, edit at)
  start = at
  at += text[start..].find_in_or_end(word_ends)
  text[start..at]
}

// Reads a number of up to eight digits from one load, with no branch on its length.
inline fn scan_int(text: [u8], edit at: Size) -> Int? {
  claim same as plain_scan_int

  skip_blanks(text, edit at)
  if at + 8 < text.size {
    figures = text.load_le64(at) ^ zeros
    size = count_digits(figures)
    if size > 0 and text[at + size] is ' ' | '\t' | '\r' | '\n' {
      proof a_short_number_is_a_word(text, at, size)
      at += size
      return value_of(figures <<% (64 - 8 * size))
    }
  }

  plain_scan_int(text, edit at)
}

const zeros: u64 = 0x3030_3030_3030_3030

// Counts the bytes from 0 to 9 that come first. Any other has its top bit set, now or once 0x76 is
// added.
inline fn count_digits(figures: u64) -> Int {
  claim 0 <= result <= 8, every at in 0..8 { at >= result or byte_of(figures, at) < 10 }

  ((figures | (figures +% 0x7676_7676_7676_7676)) & 0x8080_8080_8080_8080).trailing_zeros() / 8
}

fn plain_scan_int(text: [u8], edit at: Size) -> Int? { scan_word(text, edit at).to_int() }

// Each byte holds a decimal digit, and the lowest byte has the most significant one.
inline fn value_of(figures: u64) -> Int {
  claim if every at in 0..8 { byte_of(figures, at) < 10 } {
    result == digits.spelled_by(figures, 8)
  }

  twos = (figures *% 10 +% (figures >> 8)) & 0x00ff_00ff_00ff_00ff
  fours = (twos *% 100 +% (twos >> 16)) & 0x0000_ffff_0000_ffff
  Int((fours *% 10_000 +% (fours >> 32)) & 0xffff_ffff)
}

inline fn scan_point(text: [u8], edit at: Size) -> Point? {
  x = try scan_word(text, edit at).to_float()
  y = try scan_word(text, edit at).to_float()
  z = try scan_word(text, edit at).to_float()
  _label = try scan_int(text, edit at)
  Point { x, y, z }
}

inline fn scan_tetrahedron(text: [u8], edit at: Size, point_count: Size) -> Tetrahedron? {
  claim if result is some(found) {
    every corner in found.corners { corner < point_count }
  }

  var corners = [u32(0); 4]
  for k in 0..4 {
    corners[k] = try to_corner(try scan_int(text, edit at), point_count)
  }

  Tetrahedron { corners, material: try Material.of(try scan_int(text, edit at)) }
}

inline fn scan_triangle(text: [u8], edit at: Size, point_count: Size) -> Labeled? {
  var corners = [u32(0); 3]
  for k in 0..3 {
    corners[k] = try to_corner(try scan_int(text, edit at), point_count)
  }

  Labeled { corners, label: try Label.of(try scan_int(text, edit at)) }
}

fn to_corner(number: Int, point_count: Size) -> Corner? {
  if 1 <= number <= point_count { Corner.of(number - 1) } else { none }
}
