// Keeps many millions of small items, packed and filed by their lowest corner. An item is a
// tetrahedron (tetrahedra.stet) or a far face (matching.stet).
//
// Each batch of items is dealt into buckets by itself, so any core can make one. A bucket's items
// are later gathered from all the batches, and memory is freed a shelf of buckets at a time.
part store/removing, store/packing, store/dealing, store/gathering
part proofs/removing, proofs/packing, proofs/dealing, proofs/gathering

import cpu/simd512
import ./counting { below, tally }
import ./mesh { Corner, Material }

pub type Shift = Int where 0 <= it <= 13

// Divides the corners into `count` rising ranges, of `1 << shift` each.
pub data Buckets { count: Size, shift: Shift }

// A bucket's items should fit in a core's cache. But with too many buckets, a batch has only a few
// items for each, and gathering them is slow.
pub fn Buckets.new(point_count: Size, shift: Shift? = none) -> Buckets {
  chosen = shift else (u64(point_count).bit_width() - 10).clamp(11, 13)
  Buckets { count: (point_count >> chosen) + 1, shift: chosen }
}

pub fn Buckets.width(self) -> Size { 1 << @shift }

pub fn Buckets.last_corner(self) -> Int {
  min((min(@count, 1 << 32) << @shift) - 1, mesh.max_count)
}

pub const shelf_buckets = 8

// A note is a tag and a turn, which keep what filing a tetrahedron would otherwise lose:
// - The tag says which tetrahedron it is. It counts from the start of its part of the file, so it's
//   small, and a batch can be packed before that part's place is known. `Store.add` adds the rest.
// - The turn, from 0 to 3, is where the file listed its lowest corner, which is now first. With it,
//   a defect's corners can be reported in the file's order.
// Far faces have no notes.
pub const tag_bits = 17

pub type Note = u32 where it < 4 << tag_bits

pub inline fn make_note(tag: u32, turn: u32) -> Note {
  require tag < 1 << tag_bits, turn < 4

  (turn << tag_bits) | tag
}

pub data Item { low: Corner, numbers: [u32; 3], material_bits: u32, tag: u32, turn: u32 }

// Items, with a list for each field. With no notes, every tag and turn is 0.
pub data Columns {
  lows: List<Corner> = [],
  numbers: [List<u32>; 3] = [[], [], []],
  materials: List<Material> = [],
  notes: List<Note> = [],
}

pub spec fn Columns.item(self, at: Int) -> Item {
  [a, b, c] = @numbers
  note: u32 = @notes.get(at) else 0
  Item {
    low: @lows.get(at) else 0,
    numbers: [a.get(at) else 0, b.get(at) else 0, c.get(at) else 0],
    material_bits: u32.wrap(@materials.get(at) else 0),
    tag: note & ((1 << tag_bits) - 1),
    turn: note >> tag_bits,
  }
}

pub spec fn Columns.items(self) -> [Item] { range_list(0, @lows.size).map(at => @item(at)) }

pub spec fn in_bucket(items: [Item], shift: Shift, bucket: Int) -> [Item] {
  items.filter(item => (item.low >> shift) == bucket)
}

pub inline fn Columns.are_even(self) -> Bool {
  size = @lows.size
  @numbers[0].size == size
    and @numbers[1].size == size
    and @numbers[2].size == size
    and @materials.size == size
    and (@notes.size == size or @notes.is_empty())
}

// With no more items than this, a place in a shelf fits in a u32.
pub const max_batch_size = 1 << 24

pub type Batch {
  pub readonly shift: Shift,
  pub readonly items: ProofOnly<List<Item>>,
  item_bytes: ItemBytes,
  unpacker: Unpacker,
  first_shelf: Size,
  shelves: List<List<u8>>,
  ends: List<u32>,  // for each bucket from the first shelf on, where its items end in their shelf
}
  claim @ends.size == shelf_buckets * @shelves.size
  claim Format { unpacker: @unpacker, size: @item_bytes, shift: @shift }.has_runs(
    @ends, @shelves, @first_shelf, @items,
  )

pub type Store { pub readonly buckets: Buckets, batches: List<Batch> = [] }
  claim every batch in @batches { batch.shift == @buckets.shift }

spec fn Batch.items_in(self, bucket: Int) -> [Item] { in_bucket(@items, @shift, bucket) }

// The items that have been added to a bucket.
pub spec fn Store.items_in(self, bucket: Int) -> [Item] { items_of(@batches, bucket) }

pub fn Store.new(buckets: Buckets) -> Store { Store { buckets } }

pub spec fn tagged_from(items: [Item], first_tag: u32) -> [Item] {
  items.map(item => Item { ..item, tag: item.tag +% first_tag })
}

// Adds `first_tag` to the tag of each of the batch's items.
pub fn Store.add(edit self, take batch: Batch, first_tag: u32 = 0) {
  require batch.shift == @buckets.shift

  spec added = tagged_from((old batch).items, first_tag)
  claim every bucket: Size {
    @items_in(bucket) == (old self).items_in(bucket) + in_bucket(added, @buckets.shift, bucket)
  }

  proof tagging_the_runs(batch, first_tag)
  batch.unpacker.bases[tag_lane] +%= first_tag
  batch.items = proof_only(added)
  @batches.push(batch)
}

// Frees a shelf. Its buckets and the earlier ones can't be gathered after this.
pub fn Store.free_shelf(edit self, shelf: Size) {
  claim every bucket: Size {
    if bucket / shelf_buckets > shelf { @items_in(bucket) == (old self).items_in(bucket) }
  }

  for edit batch in @batches { batch.free_shelf(shelf) }
  spec emptied = @batches
  @batches.retain(batch => batch.goes_past(shelf))
  prove every bucket: Size {
    if bucket / shelf_buckets > shelf { @items_in(bucket) == (old self).items_in(bucket) }
  } by {
    freeing_keeps_later_buckets(old @batches, emptied, shelf, bucket)
  }
}

fn Batch.goes_past(self, shelf: Size) -> Bool { @first_shelf + @shelves.size > shelf + 1 }

fn Batch.free_shelf(edit self, shelf: Size) {
  claim @items == old @items, @shift == old @shift

  if edit @shelves.get(shelf - @first_shelf) is some(bytes) { bytes = [] }
}
