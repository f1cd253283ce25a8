// Hash tables from ids to segments, which are searched in the bytes that they're kept in.
//
// An id is split into a table, a bucket and a tag, which together say exactly what it was. So only
// the tag is stored, and a search compares the low 16 bits of all a bucket's tags at once.
//
// A search finds a *rank*, which is the segment's place among the table's own segments. So what's
// stored by rank is in the order of the roads file, and can be merged with other tables' by walking
// along it. Each rank has a *step*, which is how far its segment is past the one before.
import masks
import cpu/simd512
import ./columns { Column }
import ./speeds { Entry }

// A table has up to about this many ids, so as to fit a core's cache, unless that would take more
// tables than a byte can number.
const table_size = 1 << 14
const max_table_bits = 8

// A bucket has up to this many ids on average, so that few need a second vector.
const bucket_size = 8
const lanes = 16

// A longer step is made of several, by ranks that have no id.
const max_step = 2047

const no_slot = u32.max_value()

type TableBits = Int where 0 <= it <= max_table_bits
type BucketBits = Int where 0 <= it <= 24

// How the ids of a number of segments are divided.
pub data Shape { table_bits: TableBits, bucket_bits: BucketBits }

pub fn Shape.of(size: Size) -> Shape {
  table_bits = min(u64(size / table_size).bit_width(), max_table_bits)
  Shape { table_bits, bucket_bits: u64((size >> table_bits) / bucket_size).bit_width() }
}

pub fn Shape.table_count(self) -> Size { 1 << @table_bits }

pub inline fn Shape.table_of(self, id: u64) -> u32 {
  (u32.wrap(id) ^ hash(id >> @table_bits)) & ((1 << @table_bits) - 1)
}

// What the id's table knows it by. The low bits are its bucket.
pub inline fn Shape.key_of(self, id: u64) -> u64 { scramble(id >> @table_bits, @bucket_bits) }

// Changes the low bits by a hash of the others. Doing that again undoes it, so nothing is lost.
inline fn scramble(key: u64, bits: BucketBits) -> u64 {
  key ^ (u64(hash(key >> bits)) & ((1 << bits) - 1))
}

// Ids are often evenly spaced. A single multiplication would crowd some spacings together.
inline fn hash(rest: u64) -> u32 {
  once = u32.wrap(rest) *% 0x9e37_79b1 +% u32(rest >> 32) *% 0x85eb_ca6b
  twice = (once ^ (once >> 15)) *% 0xc2b2_ae35
  twice ^ (twice >> 16)
}

// Where a walk is as it enters a section: the next rank, and the segment of the one before.
pub data Mark { rank: u32, segment: u32 }

type RankBits = Int where 0 <= it <= 32

// `starts` has each bucket's first slot. A slot has 16 bits in `low_tags`, and in `slots` the rest
// of its tag above its rank.
pub type Table {
  bucket_bits: BucketBits,
  rank_bits: RankBits,
  starts: [u8],
  low_tags: [u8],
  slots: Column,
  steps: Column,
  marks: Column,
}

// Returns a table's bytes, or none if a key is repeated. The segments have to be in order.
// `bounds` has each section's first segment, and then the number of segments.
pub simd fn build(keys: [u64], segments: [u32], bounds: [Size], shape: Shape) -> List<u8>? {
  require segments.size == keys.size

  simd512.enable()
  (ranks, steps, marks) = rank_all(segments, bounds)
  rank_bits = RankBits(u64(steps.size).bit_width())
  bucket_mask = (u64(1) << shape.bucket_bits) - 1
  var starts = List.filled(Size(bucket_mask) + 2, u32(0))
  for key in keys { starts[Size(key & bucket_mask)] += 1 }
  for bucket in 1..starts.size { starts[bucket] += starts[bucket - 1] }

  // Each bucket is filled from its end, which leaves `starts` at its start.
  var low_tags = List.filled(keys.size, u16(0)), slots = List.filled(keys.size, u64(0))
  for at, key in keys {
    edit slot = starts[Size(key & bucket_mask)]
    slot -= 1
    low_tags[slot] = u16.wrap(key >> shape.bucket_bits)
    slots[slot] = ((key >> (shape.bucket_bits + 16)) << rank_bits) | u64(ranks[at])
  }

  var bytes = List<u8>()
  columns.put_u32s(edit bytes, starts)
  columns.put_u16s(edit bytes, low_tags)
  columns.put_numbers(edit bytes, slots)
  columns.put_u16s(edit bytes, steps)
  columns.put_numbers(edit bytes, marks.map(it => u64(it.rank) | (u64(it.segment) << 32)))

  built = Table.of(bytes, shape)
  guesses = keys.map(key => built.guess_slot(key))
  for at, key in keys {
    if built.find_rank(key, guesses[at]) != ranks[at] { return none }
  }

  bytes
}

// Returns each segment's rank, each rank's step, and a mark for each bound.
fn rank_all(segments: [u32], bounds: [Size]) -> (List<u32>, List<u16>, List<Mark>) {
  var ranks = List<u32>(), steps = List<u16>(), marks = List<Mark>(), reached: u32 = 0
  ranks.reserve_exact(segments.size)
  steps.reserve_exact(segments.size)
  for segment in segments {
    loop {
      step = min(segment - reached, max_step)
      while bounds[marks.size] <= reached + step {
        marks.push(Mark { rank: u32(steps.size), segment: reached })
      }

      steps.push(u16(step))
      reached += step
      if reached == segment { break }
    }

    ranks.push(u32(steps.size - 1))
  }

  marks.grow_to(bounds.size, Mark { rank: u32(steps.size), segment: reached })
  (ranks, steps, marks)
}

pub fn Table.of(bytes: [u8], shape: Shape) -> Table {
  var at: Size = 0
  starts = columns.next(bytes, edit at).padded
  low_tags = columns.next(bytes, edit at).padded
  slots = columns.next(bytes, edit at)
  steps = columns.next(bytes, edit at)
  marks = columns.next(bytes, edit at)
  rank_bits = u64(steps.size).bit_width()
  Table { bucket_bits: shape.bucket_bits, rank_bits, starts, low_tags, slots, steps, marks }
}

// Returns the first slot in the key's bucket that has its low tag, or else `no_slot`. It's nearly
// always the key's own.
pub inline fn Table.guess_slot(self, key: u64) -> u32 {
  (start, end) = @bucket_of(key)
  hits = @find_low_tag(start, key)
  slot = start + masks.first_set_bit(hits)
  if hits != 0 and slot < end { return u32.wrap(slot) }
  no_slot
}

// `guess` is what `guess_slot` returned. Each step waits for the cache, so many keys are quicker if
// they all take the first step before any takes the second.
pub inline fn Table.find_rank(self, key: u64, guess: u32) -> u32? {
  if guess != no_slot and @rank_in(guess, key) is some(rank) { return rank }
  @search(key)
}

fn Table.search(self, key: u64) -> u32? {
  (start, end) = @bucket_of(key)
  for first in start..end by lanes {
    var hits = @find_low_tag(first, key)
    while hits != 0 and first + masks.first_set_bit(hits) < end {
      if @rank_in(first + masks.first_set_bit(hits), key) is some(rank) { return rank }
      hits = masks.clear_first_set_bit(hits)
    }
  }

  none
}

inline fn Table.bucket_of(self, key: u64) -> (Size, Size) {
  both = @starts.load_le64(4 * Int(key & ((1 << @bucket_bits) - 1)))
  (Size(both & 0xffff_ffff), Size(both >> 32))
}

// Returns a bit for each slot from `first` on that has the key's low tag, even in a later bucket.
inline fn Table.find_low_tag(self, first: Size, key: u64) -> u64 {
  window = @low_tags[2 * first..][..2 * lanes]
  var tags = [u16(0); lanes]
  for lane in 0..lanes { tags[lane] = window.load_le16(2 * lane) }
  u64(masks.bitmask_x16(lane => tags[lane] == u16.wrap(key >> @bucket_bits)))
}

inline fn Table.rank_in(self, slot: Size, key: u64) -> u32? {
  value = @slots.get(slot)
  if (value >> @rank_bits) != (key >> @bucket_bits) >> 16 { return none }
  u32.wrap(value & ((1 << @rank_bits) - 1))
}

fn Table.all_marks(self) -> List<Mark> {
  @marks.numbers().map(it => Mark { rank: u32.wrap(it), segment: u32(it >> 32) })
}

pub fn Table.find(self, key: u64) -> Size? {
  rank = try @search(key)
  var (low, high) = (0, @marks.size)
  while high - low > 1 {
    middle = (low + high) / 2
    if u32.wrap(@marks.get(middle)) <= rank { low = middle } else { high = middle }
  }

  var segment = @marks.get(low) >> 32
  for at in Size(u32.wrap(@marks.get(low)))..=rank { segment += @steps.get(at) }
  Size(segment)
}

// An entry and a step for each of a table's ranks.
pub type Ranked { entries: List<Entry>, steps: List<u16>, marks: List<Mark> }

// At first, each entry is `no_row`.
pub simd fn Ranked.of(ids: Table) -> Ranked {
  steps = ids.steps.bytes().load_le16s(step => step)
  Ranked { entries: List.filled(steps.size, speeds.no_row), steps, marks: ids.all_marks() }
}

// A second entry for a rank leaves a mix of the two.
pub inline fn Ranked.set(edit self, rank: u32, entry: Entry) { @entries[rank] |= entry }

pub fn Ranked.prefetch(self, section: Size) {
  for at in Int(@marks[section].rank)..@marks[section + 1].rank by 16 {
    @entries.prefetch(at)
    @steps.prefetch(at)
  }
}

// Merges in the entries for a section, whose first segment is `first`.
pub fn Ranked.copy_to(self, edit entries: [Entry], section: Size, first: Size) {
  var at = @marks[section].segment - first
  (start, end) = (@marks[section].rank, @marks[section + 1].rank)
  steps = @steps[start..end]
  for rank, entry in @entries[start..end] {
    at +%= Int(steps[rank])
    entries[at] |= entry
  }
}
