import random
import ./mesh { Corner }

// Makes tetrahedra with their lowest corners first. With few corners, keys often repeat.
fn some_cells(edit rng: random.Rng, count: Size, corners: [Corner]) -> List<Cell> {
  var deck = copy corners
  List.filled_by(count, owner => {
    rng.shuffle(edit deck)
    deck.swap(0, deck[..4].find_min_by(corner => corner) else panic("there are four"))
    tag = faces.make_tag(u32(owner), rng.below(2) == 0)
    material_bits = [u32(0), 0, 0, 0xffff_ffff, 0x8000_0000][rng.below(5)]
    Cell { corners: [deck[0], deck[1], deck[2], deck[3]], tag, material_bits }
  })
}

fn is_inside_one_material(sides: [Side]) -> Bool {
  sides is [one, other]
    and one.material() == other.material()
    and one.face.is_flipped() != other.face.is_flipped()
}

fn by_tag(sides: [Side]) -> List<Side> { sides.sorted_by(side => side.face.tag) }

// The plain version, which puts every face in one map.
fn plain_groups(cells: [Cell]) -> List<List<Side>> {
  var groups = Map<FaceKey, List<Side>>()
  for cell in cells {
    [a, b, c, d] = cell.corners
    for (x, y, z) in [(b, c, d), (a, d, c), (a, b, d), (a, c, b)] {
      face = faces.sort_corners(x, y, z, cell.tag)
      groups.get_or_insert(face.key, []).push(Side { face, material_bits: cell.material_bits })
    }
  }

  groups.values().map(sides => by_tag(sides)).sorted_by(sides => sides[0].face.key)
}

fn groups_of(cells: [Cell], buckets: Buckets) -> List<List<Side>> {
  var far = Store.new(buckets), groups = List<List<Side>>()
  if not cells.is_empty() { far.add(far_faces(cells, buckets)) }
  for bucket in 0..buckets.count {
    items = cells
      .filter(cell => Int(cell.corners[0]) >> buckets.shift == bucket)
      .sorted_by(cell => cell.corners[0])
    starts = List.filled_by(buckets.width() + 1, k => {
      u32(items.partition_point(cell => cell.corners[0] < bucket * buckets.width() + k))
    })

    var sent = Gathered<Side> {}
    gather_far_faces(far, bucket, edit sent)
    near = Gathered { items, starts }
    width = max(buckets.width() / 2, 1)
    for first in 0..buckets.width() by width {
      sorted = sorted_by_key(sift(near, sent, first, width), width)
      for sides in sorted.chunks_by(side => side.face.key) { groups.push(by_tag(sides)) }
    }
  }

  groups
}

fn expect_plain_groups(cells: [Cell], buckets: Buckets) {
  (found, expected) = (groups_of(cells, buckets), plain_groups(cells))
  expect found.filter(sides => not is_inside_one_material(sides))
    == expected.filter(sides => not is_inside_one_material(sides))
}

type SmallShift = Int where 0 <= it <= 4

test "each key of interest is visited once, in rising order, with all its faces" (
  seed: u32,
  count: u8,
  shift: SmallShift,
) {
  var rng = random.new(seed)
  corners = List.filled_by(5 + rng.below(15), at => u32(at))
  expect_plain_groups(some_cells(edit rng, count, corners), Buckets.new(corners.size, shift))
}

test "a corner with too many faces for the sieve is matched all the same" {
  var rng = random.new(1)
  cells = some_cells(edit rng, 4096, [0, 1, 2, 3, 4, 5, 6])
  expect_plain_groups(cells, Buckets.new(7))
}

test "two faces that differ only in their lowest corners are both kept" {
  cells = [
    Cell { corners: [0, 5000, 5001, 5002], tag: 0, material_bits: 1 },
    Cell { corners: [each(1, sieve.slot_count), 5000, 5001, 5002], tag: 3, material_bits: 1 },
  ]

  expect_plain_groups(cells, Buckets.new(5003, 13))
}

test "the sieve takes out a face that's inside one material" {
  cells = [
    Cell { corners: [0, 1, 2, 3], tag: 0, material_bits: 1 },
    Cell { corners: [0, 2, 1, 4], tag: 2, material_bits: 1 },
  ]

  expect groups_of(cells, Buckets.new(5)).map(sides => sides.size) == List.filled(6, 1)
}
