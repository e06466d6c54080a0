const point_count = 9

// With so few corners, keys often repeat.
type FewCorners = u32 where it < point_count

test "each key is visited once, with all its faces, and buckets rise" (
  batch_corners: List<List<[FewCorners; 8]>>,
  wanted: u8,
) {
  buckets = Buckets.new(point_count, wanted)
  var batches = List<Batch>(), expected = Map<FaceKey, List<u32>>(), next_tag: u32 = 0
  for rows in batch_corners {
    var pairs = List.filled(rows.size, Pair {})
    for at, row in rows {
      for lane in 0..8 {
        pairs[at].corners[lane] = row[lane]
        pairs[at].tags[lane] = next_tag
        next_tag += 2
      }

      for lane in 0..8 {
        face = pairs[at].faces().face(lane)
        expected.get_or_insert(face.key, []).push(face.tag)
      }
    }

    batches.push(Batch.new(pairs, 8 * pairs.size, buckets))
  }

  var found = Map<FaceKey, List<u32>>(), highest_low = -1
  for bucket in 0..buckets.count {
    highest_before = highest_low
    each_group(batches, bucket, group => {
      key = group[0].key
      expect not found.has(key) and key.low > highest_before
      found[key] = group.map(face => face.tag).sorted()
      highest_low = max(highest_low, Int(key.low))
    })
  }

  expect found == expected
}

test "the unused half of a pair gives no faces" {
  batch = Batch.new([Pair { corners: [0, 1, 2, 3, 4, 5, 6, 7] }], 4, Buckets.new(8, 1))
  expect batch.faces.map(face => face.key.high).sorted() == [2, 3, 3, 3]
}
