// Brings together the faces that have the same key.
//
// A table of all a mesh's faces would miss the cache at every step. So batches of tetrahedra first
// deal their faces into buckets, by lowest corner, and each bucket is then matched by itself.

import ./faces { Face, FaceKey, Pair, PairFaces }
import ./mesh

// More buckets than this would leave a batch too few faces for each.
const max_buckets = 4096

type Shift = Int where 0 <= it <= 32

// Divides the corners into `count` rising ranges, of `1 << shift` each.
pub type Buckets { pub readonly count: Size, shift: Shift }

pub fn Buckets.new(point_count: u32, wanted: Size) -> Buckets {
  count = wanted.clamp(1, max_buckets)
  shift = u32(Int(point_count) / count).bit_width()
  Buckets { count: (Int(point_count) >> shift) + 1, shift }
}

fn Buckets.index(self, low: mesh.Corner) -> Int { Int(low) >> @shift }

// Bucket k's faces are from `starts[k]` up to `starts[k + 1]`.
pub type Batch { faces: List<Face>, starts: List<u32> }

pub fn Batch.new(pairs: [Pair], face_count: Size, buckets: Buckets) -> Batch {
  // The last pair may be only half used.
  require face_count <= 8 * pairs.size

  var shuffled = List.filled(pairs.size, PairFaces {})
  faces.shuffle_out(pairs, edit shuffled)

  // A counting sort. Each entry begins at its bucket's end, and moves back to its start.
  var starts = List.filled(buckets.count + 1, u32(0))
  for at in 0..face_count { starts[buckets.index(shuffled[at / 8].lows[at % 8])] += 1 }
  for bucket in 1..starts.size { starts[bucket] += starts[bucket - 1] }

  var dealt = List.filled(face_count, Face { key: FaceKey { low: 0, middle: 0, high: 0 }, tag: 0 })
  for at in 0..face_count {
    face = shuffled[at / 8].face(at % 8)
    edit start = starts[buckets.index(face.key.low)]
    start -= 1
    dealt[start] = face
  }

  Batch { faces: dealt, starts }
}

fn Batch.bucket(self, bucket: Size) -> [Face] { @faces[@starts[bucket]..@starts[bucket + 1]] }

// Calls `visit` once for each key in the bucket, with all of that key's faces, in no fixed order.
pub fn each_group(batches: [Batch], bucket: Size, visit: fn([Face])) {
  var gathered = List<Face>()
  gathered.reserve(batches.sum(batch => batch.bucket(bucket).size))
  for batch in batches { gathered.extend(batch.bucket(bucket)) }
  group_by_key(gathered, visit)
}

fn hash(key: FaceKey) -> Int {
  mixed = u64(key.low) *% 0x9e37_79b9_7f4a_7c15
    +% u64(key.middle) *% 0xc2b2_ae3d_27d4_eb4f
    +% u64(key.high) *% 0xd6e8_feb8_6659_fd93
  Int(((mixed ^ (mixed >> 32)) *% 0x9e37_79b9_7f4a_7c15) >> 26)
}

const no_face = -1

fn group_by_key(all: [Face], visit: fn([Face])) {
  // A slot has the latest face with some key, and `earlier` leads from it to the rest.
  var slots = List.filled(2 << u64(all.size).bit_width(), no_face)
  var earlier = List.filled(all.size, no_face)
  mask = slots.size - 1
  for at, face in all {
    var slot = hash(face.key) & mask
    while slots[slot] != no_face and all[slots[slot]].key != face.key { slot = (slot + 1) & mask }
    earlier[at] = replace(edit slots[slot], at)
  }

  // Most slots are empty, at random, so they're dropped without a branch.
  var key_count = 0
  for slot in 0..slots.size {
    latest = slots[slot]
    slots[key_count] = latest
    key_count += Int(latest != no_face)
  }

  var group = List<Face>()
  for latest in slots[..key_count] {
    group.clear()
    var at = latest
    while at != no_face {
      group.push(all[at])
      at = earlier[at]
    }

    visit(group)
  }
}
