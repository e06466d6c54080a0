// Small corners share buckets and shelves, and the other fields take any value.
type FewCorners = u32 where it < 100
type SmallTag = u32 where it < 1 << tag_bits
type Turn = u32 where it < 4
type SmallShift = Int where 0 <= it <= 3
data Sample { low: FewCorners, numbers: [u32; 3], material: Material, tag: SmallTag, turn: Turn }

fn columns_of(samples: [Sample]) -> Columns {
  var columns = Columns {}
  for sample in samples {
    columns.lows.push(sample.low)
    for k in 0..3 { columns.numbers[k].push(sample.numbers[k]) }
    columns.materials.push(sample.material)
    columns.notes.push(make_note(sample.tag, sample.turn))
  }

  columns
}

fn expect_round_trip(batches: [List<Sample>], buckets: Buckets) {
  var stored = Store.new(buckets), expected = List<Item>(), found = List<Item>()
  for index, samples in batches {
    if samples.is_empty() { continue }
    stored.add(Batch.new(columns_of(samples), buckets), u32(index << 20))
    for sample in samples {
      Sample { low, numbers, material, tag, turn } = sample
      material_bits = u32.wrap(material)
      expected.push(Item { low, numbers, material_bits, tag: u32(index << 20) + tag, turn })
    }
  }

  var gathered = Gathered<Item> {}
  blank = Item { low: 0, numbers: [0; 3], material_bits: 0, tag: 0, turn: 0 }
  for bucket in 0..buckets.count {
    stored.gather(bucket, blank, edit gathered, item => item)
    Gathered { items, starts } = gathered
    for k in 0..buckets.width() {
      for item in items[starts[k]..starts[k + 1]] {
        expect item.low == bucket * buckets.width() + k
        found.push(item)
      }
    }

    if (bucket + 1) % shelf_buckets == 0 { stored.free_shelf(bucket / shelf_buckets) }
  }

  expect found == expected.sorted_by(item => item.low)
}

test "every item comes back once and unchanged, in order of its lowest corner" (
  batches: List<List<Sample>>,
  shift: SmallShift,
) {
  expect_round_trip(batches, Buckets.new(100, shift))
}

test "items with no notes come back with no tags or turns" (samples: List<Sample>) {
  if samples.is_empty() { return }
  var stored = Store.new(Buckets.new(100)), gathered = Gathered<u32> {}
  stored.add(Batch.new(Columns { ..columns_of(samples), notes: [] }, stored.buckets))
  stored.gather(0, 1, edit gathered, item => item.tag | item.turn)
  expect gathered.items == List.filled(samples.size, 0)
}

test "fields of every width come back, from the widest bucket" {
  (one, other) =
    (u32((1 << each(0, 1, 13, 19, 22, 31, 32)) - 1), u32((1 << each(0, 7, 19, 32)) - 1))
  samples = List.filled_by(chunk_size + 1, at => {
    if at % 2 == 0 {
      return Sample { low: 0, numbers: [0; 3], material: i32.min_value(), tag: 0, turn: 0 }
    }

    material = i32(Int(i32.min_value()) + other)
    Sample { low: 99, numbers: [one, other, one], material, tag: (1 << tag_bits) - 1, turn: 3 }
  })

  expect_round_trip([samples], Buckets.new(100, 13))
}
