// Sorts ids by the table that would have them, so that each table's searches can be done together,
// in a core's own cache. An access at random to a table of all the segments takes longer than
// parsing a whole row.
import cpu/simd512
import ./id_table { Shape }
import ./speeds

// An item is a word with its payload in the lowest bits, and as much of its key as fits above that.
const payload_bits = speeds.entry_bits
const low_key_bits = 64 - payload_bits

const words_per_cache_line = 8

// `starts` has where each table's items begin. `high_keys` is empty if every key fits its word.
pub type Batch { starts: List<u32>, words: List<u64>, high_keys: List<u32> }

// Each payload has to fit `payload_bits`. A table's items stay in order.
pub simd fn Batch.of(ids: [u64], payloads: [u32], shape: Shape) -> Batch {
  require payloads.size == ids.size

  simd512.enable()
  tables = ids.map(id => shape.table_of(id))
  words =
    List.filled_by(ids.size, at => u64(payloads[at]) | (shape.key_of(ids[at]) <<% payload_bits))
  var counts = [u32(0); 256]
  for number in tables { counts[u8.wrap(number)] +%= 1 }
  var starts: List<u32> = [0]
  for number in 0..shape.table_count() { starts.push(starts[number] + counts[number]) }

  high_shift = shape.table_bits + low_key_bits
  high_keys = if ((ids.max() else 0) >> high_shift) == 0 {
    List<u32>()
  } else {
    sort(ids.map(id => u32(id >> high_shift)), tables, starts, 0)
  }

  Batch { words: sort(words, tables, starts, 0), starts, high_keys }
}

fn sort<T: Plain>(items: [T], tables: [u32], starts: [u32], blank: T) -> List<T> {
  require tables.size == items.size

  var places = [u32(0); 256], sorted = List.filled(items.size, blank)
  places[..starts.size - 1].copy_from(starts[..starts.size - 1])
  for at, number in tables {
    place = places[u8.wrap(number)]
    places[u8.wrap(number)] = place +% 1
    sorted[place] = items[at]
  }

  sorted
}

pub fn Batch.count(self, table_number: Size) -> Size {
  @starts[table_number + 1] - @starts[table_number]
}

// Passes on the number of each batch, with the keys and the payloads of its items for a table.
pub inline fn each_in(batches: [Batch], table_number: Size, handle: fn(Size, [u64], [u32])) {
  var keys = List<u64>(), payloads = List<u32>()
  for number, it in batches {
    // A table's items in one batch are too few for the processor to see that they're read in order.
    if batches.get(number + 4) is some(later) { later.starts.prefetch(table_number) }
    if batches.get(number + 2) is some(later) {
      ahead = later.words_for(table_number)
      for at in 0..ahead.size by words_per_cache_line { ahead.prefetch(at) }
    }

    words = it.words_for(table_number)
    keys.grow_to(words.size, 0)
    payloads.grow_to(words.size, 0)
    for at, word in words {
      keys[at] = word >> payload_bits
      payloads[at] = u32(word & ((1 << payload_bits) - 1))
    }

    if not it.high_keys.is_empty() {
      for at, high in it.high_keys[it.starts[table_number]..][..words.size] {
        keys[at] |= u64(high) <<% low_key_bits
      }
    }

    handle(number, keys[..words.size], payloads[..words.size])
  }
}

inline fn Batch.words_for(self, table_number: Size) -> [u64] {
  @words[@starts[table_number]..@starts[table_number + 1]]
}
