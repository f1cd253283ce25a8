// Finds an id's position in a list of ids. With millions of segments, a Map spent over half of the
// program's time waiting for memory. This table is built in one pass, which can fetch slots ahead.

// How many ids ahead the building loop fetches a slot.
const lookahead = 16

// A hash table with linear probing, at most half full. A slot has a position plus one, or else 0.
pub type IdIndex { pub readonly ids: List<Int>, slots: List<u32> }

pub data Repeated { id: Int, position: Size }

pub fn IdIndex.of(take ids: List<Int>) -> IdIndex {
  slots = List.filled(2 * ids.size + 1, u32(0))
  var index = IdIndex { ids, slots }
  for position in 0..index.ids.size {
    if index.ids.get(position + lookahead) is some(later) {
      index.slots.prefetch(index.home_of(later))
    }

    id = index.ids[position]
    slot = index.slot_of(id)
    if index.slots[slot] != 0 { fail Repeated { id, position } }
    index.slots[slot] = u32(position + 1)
  }

  index
}

pub fn IdIndex.find(self, id: Int) -> Size? { Size.of(Int(@slots[@slot_of(id)]) - 1) }

// Like `find`, but quicker if the id is at `guess` or just after it.
pub fn IdIndex.find_near(self, id: Int, guess: Size) -> Size? {
  for position in guess..min(guess + 4, @ids.size) {
    if @ids[position] == id { return position }
  }

  @find(id)
}

// Returns the slot that has the id, or the empty one where it belongs.
inline fn IdIndex.slot_of(self, id: Int) -> Size {
  var slot = @home_of(id)
  while @slots[slot] != 0 and @ids[@slots[slot] - 1] != id {
    slot = if slot + 1 == @slots.size { 0 } else { slot + 1 }
  }

  slot
}

// Ids are often evenly spaced. A single multiplication would crowd some spacings into a few slots.
inline fn IdIndex.home_of(self, id: Int) -> Size {
  mixed = u64.wrap(id) *% 0x9e37_79b9_7f4a_7c15
  Size(((mixed ^ (mixed >> 32)) *% 0xd6e8_feb8_6659_fd93).mul_high(u64(@slots.size)))
}
