// The headings and rows of the CSV files.
import ./faces { Side }
import ./figures { Figures }
import ./mesh { Point, number_of }
import ./numerals { Form }
import ./patches { Patches }
import ./surfaces { Boundary }
import ./units { Scale }

// Every table of faces begins with these columns, which `side_row` fills.
const side_columns = "a,b,c,tetrahedron,material"

inline fn side_row(side: Side, scale: Scale) -> [i32; 5] {
  [a, b, c] = scale.triangle(side.face)
  [number_of(a), number_of(b), number_of(c), number_of(side.face.owner()), side.material()]
}

pub const outer_heading = "{side_columns}\n"

pub fn outer_lines(outer: [Side], scale: Scale) -> List<u8> {
  lines_of(outer.size, at => side_row(outer[at], scale))
}

pub const patched_outer_heading = "{side_columns},patch\n"

pub fn patched_outer_lines(outer: [Side], patch_of: [Size], scale: Scale) -> List<u8> {
  lines_of(outer.size, at => {
    [a, b, c, owner, material] = side_row(outer[at], scale)
    [a, b, c, owner, material, i32(patch_of[at] + 1)]
  })
}

pub const boundaries_heading = "{side_columns},neighbor,neighbor_material\n"

pub fn boundary_lines(boundaries: [Boundary], scale: Scale) -> List<u8> {
  lines_of(boundaries.size, at => {
    Boundary { lower, higher } = boundaries[at]
    [a, b, c, owner, material] = side_row(lower, scale)
    [a, b, c, owner, material, number_of(higher.face.owner()), higher.material()]
  })
}

fn lines_of<n>(count: Size, row_at: fn(Size) -> [i32; n]) -> List<u8> {
  var numbers = List.filled(n * count, i32(0)), lines = List<u8>()
  for at in 0..count { numbers.chunk(at, n).copy_from(row_at(at)) }
  lines.reserve(8 * numbers.size)
  numerals.add_lines(edit lines, Form { prefix: "", columns: n, separator: ',' }, numbers)
  lines
}

pub const patches_heading = "patch,label,faces,area,x,y,z,nx,ny,nz\n"

// Has the patches from `start` up to `end`.
pub fn patch_lines(
  split: Patches,
  start: Size,
  end: Size,
  outer: [Side],
  points: [Point],
  scale: Scale,
) -> List<u8> {
  var text = ""
  for patch in start..end {
    members = split.division.members[patch]
    text.add("{patch + 1},{split.labeling.label(members[0])},{members.size}")
    Figures { area, center, normal } = Figures.of(members, outer, split.areas, points, scale)
    for figure in [area, center.x, center.y, center.z, normal.x, normal.y, normal.z] {
      if figure == F64.infinity() { text.add(",inf") } else { text.add(",{figure}") }
    }

    text.push('\n')
  }

  text.into_bytes()
}
