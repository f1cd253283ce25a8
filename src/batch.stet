// Sorts items into groups, so that each group's work can be done later in a core's own cache. An
// access at random to a table of all the segments takes longer than parsing a whole row.
import ./columns
import ./speeds

const payload_bits = speeds.entry_bits

// An item is written a word at a time, which may spill this far past the end of its group.
const spill = 8

const cache_line = 64

// The payload has to fit `payload_bits`.
pub data Item { group: Size, key: u64, payload: u32 }

// Each item takes `width` bytes, with its payload in the lowest bits and its key above that.
pub type Batch { width: Width, starts: List<u32>, bytes: List<u8> }

type Width = Int where 1 <= it <= 11

// Items stay in order within a group.
pub inline fn Batch.of(size: Size, groups: Size, item: fn(Size) -> Item) -> Batch {
  var starts = List.filled(groups + 1, u32(0)), all_keys: u64 = 0
  for at in 0..size {
    it = item(at)
    starts[it.group + 1] += 1
    all_keys |= it.key
  }

  for group in 0..groups { starts[group + 1] += starts[group] }
  width = Width((payload_bits + all_keys.bit_width()).ceil_div(8))
  var places = List.filled_by(groups, group => starts[group] * width + group * spill)
  var bytes = List.filled(size * width + groups * spill, u8(0))
  for at in 0..size {
    it = item(at)
    place = places[it.group]
    places[it.group] = place + width
    bytes.store_le64(place, u64(it.payload) | (it.key <<% payload_bits))
    if width > 8 { bytes.store_le64(place + 8, it.key >> (64 - payload_bits)) }
  }

  Batch { width, starts, bytes }
}

pub fn Batch.size(self) -> Size { @starts[@starts.size - 1] }

pub fn Batch.count(self, group: Size) -> Size { @starts[group + 1] - @starts[group] }

inline fn Batch.bytes_of(self, group: Size) -> [u8] {
  start = @starts[group] * @width + group * spill
  @bytes[start..start + @count(group) * @width + spill]
}

// Passes on the number of each batch, with the key and the payload of each of its items in the
// group.
pub inline fn each_in(batches: [Batch], group: Size, handle: fn(Size, u64, u32)) {
  for number, it in batches {
    // A group's items in one batch are too few for the processor to see that they're read in order.
    if batches.get(number + 2) is some(later) {
      ahead = later.bytes_of(group)
      for at in 0..ahead.size by cache_line { ahead.prefetch(at) }
    }

    bytes = it.bytes_of(group)
    width = it.width
    (low_mask, high_mask) = (columns.mask_of(min(width, 8)), columns.mask_of(max(width - 8, 0)))
    var at: Size = 0
    while at + spill < bytes.size {
      word = bytes.load_le64(at) & low_mask
      var key = word >> payload_bits
      if width > 8 {
        key |= (bytes.load_le64(at + 8) & high_mask) <<% (64 - payload_bits)
      }

      handle(number, key, u32(word & ((1 << payload_bits) - 1)))
      at += width
    }
  }
}
