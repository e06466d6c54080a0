// Why filing each run of equal keys gives every key the entries that suit it.
part of surfaces

pub proof fn entries_suit_any_order(entries: Entries, sides: [Side], reordered: [Side]) {
  require entries.suit(sides), is_permutation(sides, reordered)
  claim entries.suit(reordered)

  permutation_map(sides, reordered, side => side.face.owner())
}

// This is why the sieve may take such a face out.
pub proof fn an_inner_face_has_no_entries(entries: Entries, sides: [Side]) {
  require faces.is_inside_one_material(sides)
  claim entries.suit(sides) == entries.suit([])
}

// Whether only this key's entries have changed, and suit its sides if it had none before.
spec fn Surfaces.has_added(self, before: Surfaces, key: FaceKey, sides: [Side]) -> Bool {
  (if before.entries(key).suit([]) { @entries(key).suit(sides) })
    and every other: FaceKey { other == key or @entries(other) == before.entries(other) }
}

proof fn filing_a_run(before: Surfaces, after: Surfaces, sorted: [Side], start: Int, end: Int) {
  require 0 <= start < end <= sorted.size, faces.are_sorted(sorted)

  spec key = sorted[start].face.key

  require start == 0 or sorted[start - 1].face.key != key
  require every side in sorted[start..end] { side.face.key == key }
  require before.has_filed(sorted[..start]), after.has_added(before, key, sorted[start..end])

  claim after.has_filed(sorted[..end])

  prove every side in sorted[..start] { side.face.key.number() < key.number() }
}
