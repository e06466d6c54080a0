// Prints one of the meshes that README.md's times are for.
//
//     stet build bench/make_mesh.stet -o tmp/make_mesh && tmp/make_mesh foam > tmp/foam.mesh
import cli
import io
import random

// Each is cut from a grid with `side` cubes to a side, and has about 30 million tetrahedra.
table Shape | side: Size | is_shuffled: Bool {
  part      | 171        | true
  metal     | 171        | true
  foam      | 231        | false
}

// Prints a large Medit mesh.
data Options { shape: Shape }

Options is cli.Cli { shape as "SHAPE" }

// Returns none where the cube is empty.
fn material_at(shape: Shape, x: Int, y: Int, z: Int) -> Int? {
  match shape {
    :part => 1 + (z + x / 2) / 86
    :metal => 1 + x / 8 + 22 * (y / 8) + 22 * 22 * (z / 8)
    :foam => if [x, y, z].count(at => at % 7 < 3) >= 2 { 1 + z / 77 } else { none }
  }
}

// Its corners are positions in the grid.
data Tetrahedron { corners: [Int; 4], material: Int }

// Cuts each cube into six.
fn tetrahedra_of(shape: Shape) -> List<Tetrahedron> {
  (side, row) = (shape.side, shape.side + 1)
  steps = [1, row, row * row]
  var tetrahedra = List<Tetrahedron>()
  for cube in 0..side.pow(3) {
    (x, y, z) = (cube % side, cube / side % side, cube / side / side)
    material = material_at(shape, x, y, z) else continue
    a = x + row * (y + row * z)
    for (i, j) in [(0, 1), (0, 2), (1, 0), (1, 2), (2, 0), (2, 1)] {
      corners = [a, a + steps[i], a + steps[i] + steps[j], a + steps.sum()]
      tetrahedra.push(Tetrahedron { corners, material })
    }
  }

  tetrahedra
}

// Moves a grid line a little, and writes it to 17 digits.
fn coordinate(line: Int, edit rng: random.Rng) -> Text {
  value = (F64(line - 20) + 0.3 * rng.float()) * 0.137
  value.to_fixed(16 - value.abs().log10().floor().to_int_clamped(-20, 16))
}

fn main() -> u8 {
  shape = (cli.read<Options>("make_mesh") catch e { return cli.report(e) }).shape
  row = shape.side + 1
  var rng = random.new(1), tetrahedra = tetrahedra_of(shape), numbers = List.filled(row.pow(3), 0)
  for tetrahedron in tetrahedra {
    for corner in tetrahedron.corners { numbers[corner] = 1 }
  }

  var used = List.filled_by(numbers.size, at => at).filter(at => numbers[at] != 0)
  if shape.is_shuffled {
    rng.shuffle(edit used)
    rng.shuffle(edit tetrahedra)
    for edit tetrahedron in tetrahedra { rng.shuffle(edit tetrahedron.corners) }
  }

  io.with_stdout(add => {
    add("MeshVersionFormatted 2\nDimension 3\nVertices\n{used.size}\n")
    for index, at in used {
      numbers[at] = index + 1
      for line in [at % row, at / row % row, at / row / row] {
        add("{coordinate(line, edit rng)} ")
      }

      add("0\n")
    }

    add("Tetrahedra\n{tetrahedra.size}\n")
    for tetrahedron in tetrahedra {
      for corner in tetrahedron.corners { add("{numbers[corner]} ") }
      add("{tetrahedron.material}\n")
    }

    add("End\n")
  })

  0
}
