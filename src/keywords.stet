// Medit's keywords, and the rule for the lines that the reader skips.
//
// A skipped line mustn't hold a heading, which would be skipped with it, along with its records. So
// each line of a skipped section is one of three things:
// - a heading, if `is_heading` says so
// - bad input, if `find_stray` finds a keyword that doesn't begin it. That goes for a heading too
// - a record, which is skipped.

pub type Section =
  | version
  | dimension
  | vertices
  | tetrahedra
  | triangles
  | other_solids
  | ignored
  | end

// Skipping these would leave part of the solid out, and show inner faces as outer ones.
const other_solids: List<Text> = [
  "hexahedra", "hexaedra", "pentahedra", "polyhedra", "prisms", "pyramids", "tetrahedrap",
]

// Only keywords that begin with these are skipped, since any other may be a damaged one.
const skipped: List<Text> = [
  "edge", "triangles", "quadrilaterals", "polygons", "corners", "ridges", "required", "normal",
  "tangent", "parallel", "periodic", "solat", "subdomain", "vertexon", "verticeson", "angleof",
  "boundingbox", "identifier", "geometry", "time", "iterations",
]

pub fn section_named(keyword: [u8], reads_triangles: Bool) -> Section? {
  match keyword.utf8_lossy().lower_ascii()[..] {
    "meshversionformatted" => :version
    "dimension" => :dimension
    "vertices" => :vertices
    "tetrahedra" => :tetrahedra
    "triangles" if reads_triangles => :triangles
    "end" => :end
    name if other_solids.any(kind => name.starts_with(kind)) => :other_solids
    name if skipped.any(kind => name.starts_with(kind)) => :ignored
    else => none
  }
}

// `line` is in a skipped section, and has no comment or space around it.
pub fn is_heading(line: [u8]) -> Bool { is_word(line) }

// A keyword that doesn't begin its line. It may be a heading that has lost the line feed before it,
// or its first letter.
pub type Stray = needed | unknown([u8])

// `line` is the heading or a record of `section`, which is a skipped one or End.
pub fn find_stray(line: [u8], section: Section, reads_triangles: Bool) -> Stray? {
  // Skipping a needed section would surely change the results, so its keyword counts on any line,
  // and even inside a longer word. A heading's own first letters have been judged already.
  rest = line[line.skip(0, letters)..]
  if find_unquoted(rest, word => has_needed_keyword(word, reads_triangles)) is not none {
    return :needed
  }

  // Any other word may be harmless. So it's judged whole, and not where free text is allowed.
  if section == :end or has_name(line) { return none }
  :unknown(try find_unquoted(line, is_unknown_keyword))
}

// Whether any run of letters in a word names a section that mustn't be skipped.
fn has_needed_keyword(word: [u8], reads_triangles: Bool) -> Bool {
  var rest = word
  while rest.find_in(letters) is some(start) {
    end = rest.skip(start, letters)
    if is_word(rest[start..end]) and is_needed(rest[start..end], reads_triangles) { return true }
    rest = rest[end..]
  }

  false
}

fn is_needed(keyword: [u8], reads_triangles: Bool) -> Bool {
  section_named(keyword, reads_triangles) is some(:tetrahedra | :triangles | :other_solids)
}

// A keyword begins at the first two letters in a row, which no finite number has.
fn is_unknown_keyword(word: [u8]) -> Bool {
  for at in 1..word.size {
    if word[at - 1].is_letter() and word[at].is_letter() {
      keyword = word[at - 1..]
      return is_word(keyword) and section_named(keyword, reads_triangles: false) is none
    }
  }

  false
}

// Returns the first word outside quotes that's wanted.
inline fn find_unquoted(line: [u8], is_wanted: fn([u8]) -> Bool) -> [u8]? {
  var is_quoted = false
  for part in line.split('"') {
    if not is_quoted {
      for word in part.words() {
        if is_wanted(word) { return word }
      }
    }

    is_quoted = not is_quoted
  }

  none
}

// Whether a line is a heading with an unquoted name in place of a count, as `Geometry part.geo` is.
fn has_name(line: [u8]) -> Bool {
  is_heading(line) and line.words().get(1) is some(next) and next[0] is not '0'..='9' | '"'
}

// Whether text begins with a letter, and not as a number that isn't finite does.
fn is_word(text: [u8]) -> Bool {
  text.first() is some(first) and first.is_letter() and not begins_as_number(text)
}

fn begins_as_number(text: [u8]) -> Bool {
  [a, b, c, ..] = text else return false
  start = [a.lower_ascii(), b.lower_ascii(), c.lower_ascii()]
  start[..] == "nan".bytes or start[..] == "inf".bytes
}

const letters = ascii_set_where(byte => byte.is_letter())

// A quick test for the scanners in records.stet, which skip lines without asking the rule above. So
// it has to be true of any text that has a stray keyword, or a heading after its first byte. It's
// false of finite numbers, whose only letter follows a digit or a point.
pub inline fn may_hold_keyword(text: [u8]) -> Bool {
  var found: u8 = 0
  for at in 1..text.size {
    is_in_number = text[at - 1].is_digit() | (text[at - 1] == '.')
    found |= u8(text[at].is_letter() & (not is_in_number))
  }

  found != 0
}
