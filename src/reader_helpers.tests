// What the tests of the reader's three modules share: input, medit and records.
import io
import random
import ./medit { BadFile, Reader }
import ./mesh { Mesh }
import ./plain

pub fn pick(edit rng: random.Rng, choices: [Str]) -> Text { choices[rng.below(choices.size)] }

// Feeds the reader a whole file as one block.
pub fn read_whole(text: [u8], reads_triangles: Bool = false) -> Mesh {
  var reader = Reader.new(reads_triangles: reads_triangles)
  reader.feed(text)
  reader.finish()
}

// Describes the mesh that's read, or else gives the complaint, after its line's number.
pub fn outcome(read: fn() -> Mesh fails BadFile | io.Error) -> Text {
  "{plain.unfiled(read() catch BadFile(bad) { return "{bad.line}: {bad.message}" })}"
}
