// A solid, as numbered points and the tetrahedra between them.
import ./tetrahedra { Tetrahedra }

// The most points, and the most tetrahedra, that Medit's signed 32-bit numbers can name.
pub const max_count = (1 << 31) - 1

pub data Point { x: F64, y: F64, z: F64 }

// A position in a mesh's points. These count from 0, though the files count from 1.
pub type Corner = u32

// A position in a mesh's tetrahedra, which also counts from 0.
pub type Owner = u32 where it <= max_count

// The number that the files give a corner or an owner.
pub inline fn number_of(position: u32) -> i32 { i32(Int(position) + 1) }

pub type Material = i32

pub data Tetrahedron { corners: [Corner; 4], material: Material }

// A triangle points to the side from which its corners run counterclockwise.
pub type Triangle = [Corner; 3]

pub type Label = i32

// A line of the Triangles section. The order of its corners means nothing.
pub data Labeled { corners: [Corner; 3], label: Label }

pub data Mesh { points: List<Point>, tetrahedra: Tetrahedra, triangles: List<Labeled> }
