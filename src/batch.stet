// Sorts ids by the table that would have them, so that each table's searches can be done together,
// in a core's own cache. An access at random to a table of all the segments takes longer than
// parsing a whole row.
import cpu/simd512
import ./id_table { Shape }
import ./speeds

// An item is a word with its payload in the lowest bits, and as much of its key as fits above that.
const payload_bits = speeds.entry_bits
const low_key_bits = 64 - payload_bits

const words_per_cache_line = 8

// `starts` has where each table's items begin. `high_keys` is empty if every key fits its word.
pub type Batch { starts: List<u32>, words: List<u64>, high_keys: List<u32> }

// Each payload has to fit `payload_bits`. A table's items stay in order.
pub simd fn Batch.of(ids: [u64], payloads: [u32], shape: Shape) -> Batch {
  require payloads.size == ids.size

  simd512.enable()
  var tables = List.filled(ids.size, u8(0)), words = List.filled(ids.size, u64(0)), all_ids: u64 = 0
  for at in 0..ids.size {
    (number, key) = shape.split(ids[at])
    tables[at] = number
    words[at] = u64(payloads[at]) | (key <<% payload_bits)
    all_ids |= ids[at]
  }

  var counts = [u32(0); 256]
  for number in tables { counts[number] +%= 1 }
  var starts: List<u32> = [0]
  for number in 0..shape.table_count() { starts.push(starts[number] + counts[number]) }

  high_shift = shape.table_bits + low_key_bits
  high_keys = if (all_ids >> high_shift) == 0 {
    List<u32>()
  } else {
    sort(ids.map(id => u32(id >> high_shift)), tables, starts, 0)
  }

  Batch { words: sort(words, tables, starts, 0), starts, high_keys }
}

fn sort<T: Plain>(items: [T], tables: [u8], starts: [u32], blank: T) -> List<T> {
  require tables.size == items.size

  var places = [u32(0); 256], sorted = List.filled(items.size, blank)
  places[..starts.size - 1].copy_from(starts[..starts.size - 1])
  for at, number in tables {
    place = places[number]
    places[number] = place +% 1
    sorted[place] = items[at]
  }

  sorted
}

pub fn Batch.size(self) -> Size { @words.size }

pub fn Batch.count(self, table_number: Size) -> Size {
  @starts[table_number + 1] - @starts[table_number]
}

// Passes on the number of each batch, with the key and the payload of each of its items for a
// table.
pub inline fn each_in(batches: [Batch], table_number: Size, handle: fn(Size, u64, u32)) {
  for number, it in batches {
    // A table's items in one batch are too few for the processor to see that they're read in order.
    if batches.get(number + 4) is some(later) { later.starts.prefetch(table_number) }
    if batches.get(number + 2) is some(later) {
      for at in Int(later.starts[table_number])..later.starts[table_number
          + 1] by words_per_cache_line {
        later.words.prefetch(at)
      }
    }

    (start, end) = (it.starts[table_number], it.starts[table_number + 1])
    if it.high_keys.is_empty() {
      for word in it.words[start..end] { handle(number, word >> payload_bits, payload_of(word)) }
    } else {
      for at in start..end {
        key = (it.words[at] >> payload_bits) | (u64(it.high_keys[at]) <<% low_key_bits)
        handle(number, key, payload_of(it.words[at]))
      }
    }
  }
}

inline fn payload_of(word: u64) -> u32 { u32(word & ((1 << payload_bits) - 1)) }
