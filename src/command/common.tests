// The meshes and helpers that the tests of the whole command share.
import server/scenarios { CommandResult, read_file, run_command }
import ../outputs { Output }

pub const bracket: [u8] = embed "../../examples/bracket.mesh"

pub const bracket_summary = "18 tetrahedra, 28 outer faces, 2 boundary faces, 0 defects\n"

pub const defective = "MeshVersionFormatted 2\nVertices 4\n0 0 0 0\n1 0 0 0\n0 1 0 0\n0 0 1 0\n"
  + "Tetrahedra 2\n2 1 3 4 5\n1 1 2 3 5\nEnd"

pub const preamble = "MeshVersionFormatted 2\nDimension 3\n"

// The sections of one tetrahedron, which is the corner of a cube.
pub const corner = "Vertices\n4\n0 0 0 0\n1 0 0 0\n0 1 0 0\n0 0 1 0\nTetrahedra\n1\n1 2 3 4 1\n"

const corner_counts = "1 tetrahedron, 4 outer faces, 0 boundary faces"

pub const corner_summary = "{corner_counts}, 0 defects\n"
pub const one_defect_summary = "{corner_counts}, 1 defect\n"

pub fn run_on(sections: Str, option: Str) -> CommandResult {
  run_command("- out{option}", input: "{preamble}{sections}End\n")
}

pub fn saved_in(folder: Str) -> List<Text?> {
  Output.all.map(output => read_file("{folder}/{output.file_name}"))
}
