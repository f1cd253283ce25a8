// A hash table from keys to segments, which is searched in the bytes that it's kept in.
//
// A key is split into a bucket and a tag, which together say exactly what it was. So only the tag
// is stored, and a search compares the low 16 bits of all a bucket's tags at once.
import masks
import ./columns { Column }

// A bucket has up to this many keys on average, so that few need a second vector.
const keys_per_bucket = 8
const lanes = 16

pub type Bits = Int where 0 <= it < 64

// Returns a well-spread number of this many bits, and the rest of the key. No two keys give the
// same pair. Ids are often evenly spaced, and one multiplication would crowd some spacings
// together.
pub inline fn split(key: u64, bits: Bits) -> (Size, u64) {
  rest = key >> bits
  mixed = rest *% 0x9e37_79b9_7f4a_7c15
  hash = ((mixed ^ (mixed >> 32)) *% 0xd6e8_feb8_6659_fd93) >> 32
  (Size((key ^ hash) & ((1 << bits) - 1)), rest)
}

pub type Table { bits: Bits, starts: Column, low_tags: [u8], high_tags: Column, segments: Column }

// Returns the bytes of a table that has a segment for each key, or none if a key is repeated.
pub simd fn build(keys: [u64], segments: [u64]) -> List<u8>? {
  require segments.size == keys.size

  bits = Bits(u64(keys.size / keys_per_bucket).bit_width())
  var starts = List.filled((1 << bits) + 1, u64(0))
  for key in keys { starts[split(key, bits).0] += 1 }
  for bucket in 1..starts.size { starts[bucket] += starts[bucket - 1] }

  // Each bucket is filled from its end, which leaves `starts` at its start.
  var tags = List.filled(keys.size, u64(0)), sorted = List.filled(keys.size, u64(0))
  for at, key in keys {
    (bucket, tag) = split(key, bits)
    starts[bucket] -= 1
    tags[Size(starts[bucket])] = tag
    sorted[Size(starts[bucket])] = segments[at]
  }

  var bytes = List<u8>()
  columns.put_numbers(edit bytes, starts)
  columns.put(edit bytes, tags.size, 2, at => tags[at] & 0xffff)
  columns.put(
    edit bytes,
    tags.size,
    columns.width_of((tags.max() else 0) >> 16),
    at => tags[at] >> 16,
  )
  columns.put_numbers(edit bytes, sorted)

  built = Table.of(bytes)
  for at, key in keys {
    if built.find(key) != Size(segments[at]) { return none }
  }

  bytes
}

pub fn Table.of(bytes: [u8]) -> Table {
  var at: Size = 0
  starts = columns.next(bytes, edit at)
  low_tags = columns.next(bytes, edit at).padded
  high_tags = columns.next(bytes, edit at)
  segments = columns.next(bytes, edit at)
  Table { bits: u64(starts.size - 1).trailing_zeros(), starts, low_tags, high_tags, segments }
}

pub inline fn Table.find(self, key: u64) -> Size? {
  (bucket, tag) = split(key, @bits)
  var at = Size(@starts.get(bucket))
  end = Size(@starts.get(bucket + 1))
  loop {
    window = @low_tags[2 * at..2 * (at + lanes)]
    var hits = u64(masks.bitmask_x16(lane => window.load_le16(2 * lane) == u16.wrap(tag)))
    while hits != 0 {
      slot = at + masks.first_set_bit(hits)
      if slot >= end { return none }
      if @high_tags.get(slot) == tag >> 16 { return Size(@segments.get(slot)) }
      hits = masks.clear_first_set_bit(hits)
    }

    at += lanes
    if at >= end { return none }
  }
}
