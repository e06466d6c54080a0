// Small corners share buckets and shelves, and the other fields take any value.
type FewCorners = u32 where it < 100
type Note = u32 where it < 1 << note_bits
type SmallShift = Int where 0 <= it <= 3
data Sample { low: FewCorners, numbers: [u32; 3], material: Material, note: Note }

fn columns_of(samples: [Sample]) -> Columns {
  var columns = Columns {}
  for sample in samples {
    columns.lows.push(sample.low)
    for k in 0..3 { columns.numbers[k].push(sample.numbers[k]) }
    columns.materials.push(sample.material)
    columns.notes.push(sample.note)
  }

  columns
}

fn expect_round_trip(batches: [List<Sample>], buckets: Buckets) {
  var stored = Store.new(buckets), expected = List<Item>(), found = List<Item>()
  for index, samples in batches {
    if samples.is_empty() { continue }
    stored.add(Batch.new(columns_of(samples), buckets), index << 30)
    for sample in samples {
      Sample { low, numbers, material, note } = sample
      expected.push(Item { low, numbers, material, note: (index << 30) + note })
    }
  }

  blank = Item { low: 0, numbers: [0; 3], material: 0, note: 0 }
  for bucket in 0..buckets.count {
    Gathered { items, starts } = stored.gather(bucket, blank, item => item)
    for k in 0..buckets.width() {
      for item in items[starts[k]..starts[k + 1]] {
        expect item.low == bucket * buckets.width() + k
        found.push(item)
      }
    }

    if (bucket + 1) % shelf_buckets == 0 { stored.free_shelf(bucket / shelf_buckets) }
  }

  expect found == expected.sorted_by(item => item.low)
}

test "every item comes back once and unchanged, in order of its lowest corner" (
  batches: List<List<Sample>>,
  shift: SmallShift,
) {
  expect_round_trip(batches, Buckets.new(100, shift))
}

test "fields of every width come back, from the widest bucket" {
  (one, other) = (u32((1 << each(0, 1, 13, 31, 32)) - 1), u32((1 << each(0, 7, 32)) - 1))
  samples = List.filled_by(chunk_size + 1, at => {
    if at % 2 == 0 {
      return Sample { low: 0, numbers: [0; 3], material: i32.min_value(), note: 0 }
    }

    material = i32(Int(i32.min_value()) + other)
    Sample { low: 99, numbers: [one, other, one], material, note: (1 << note_bits) - 1 }
  })

  expect_round_trip([samples], Buckets.new(100, 14))
}
