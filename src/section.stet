// A section is some thousands of consecutive rows of the roads file. Each is read without the
// others, so that all cores can share the file.
part outline

import xxh
import ./names { read_name }
import ./spans { Ring }
import ./speeds { Metres, UsualKmh }

// A section's segments and stretches are numbered by u16s.
pub const max_segments = 1 << 16

// The segments between two places that listeners know. It's the smallest thing a script can name.
data Stretch {
  first_segment: u16,
  road_start: u16,  // the earliest stretch that leads to this one with no break in the road
  from_at: u32,     // where the name of its first place is
}

pub data Place { road: Str, from: Str, to: Str }

// Whether drivers enter this stretch from the other.
pub fn Place.follows(self, before: Place) -> Bool { @road == before.road and @from == before.to }

// A bulletin looks at little of a section, so it's read in the bytes that it's stored as. They
// hold:
// - how many segments and stretches it has, in four bytes each
// - each stretch's `first_segment`, then each one's `road_start`, then each one's `from_at`
// - each segment's usual speed, then each one's metres
// - the names: a line for each unbroken road, followed by a line for each place on it
pub type Section {
  pub readonly bytes: List<u8>,
  pub readonly size: Size,
  pub readonly stretch_count: Size,
  pub readonly outline: Outline,
}
  claim is_well_formed(@bytes, @size, @stretch_count)
  claim @outline.is_right(@bytes, @stretch_count, @stretch_count)

// The spec functions add up their own offsets, so a slip in `Offsets` can't change them too.

// Each stretch has some segments, and each segment is in one stretch. The road that a stretch is on
// starts with it, or with an earlier one.
spec fn is_well_formed(bytes: [u8], size: Int, count: Int) -> Bool {
  0 <= count <= size
    and 8 + 8 * count + 3 * size <= bytes.size
    and (size == 0 or (count > 0 and u16_at(bytes, 0) == 0))
    and (every it in 0..count { u16_at(bytes, it) < size })
    and (every later in 0..count {
      every it in 0..later { u16_at(bytes, it) < u16_at(bytes, later) }
    })
    and (count == 0 or starts_road(bytes, count, u16_at(bytes, 2 * count - 1)))
}

spec fn starts_road(bytes: [u8], count: Int, stretch: Int) -> Bool {
  stretch < count and u16_at(bytes, count + stretch) == stretch
}

// The number at this position among the u16s that follow the header.
spec fn u16_at(bytes: [u8], at: Int) -> Int {
  opaque

  claim 0 <= result < 1 << 16

  bytes.le16(8 + 2 * at) else 0
}

pub spec fn Section.start_at(self, stretch: Int) -> Int { u16_at(@bytes, stretch) }

pub spec fn Section.road_start_at(self, stretch: Int) -> Int {
  u16_at(@bytes, @stretch_count + stretch)
}

// A zero is never stored, and the code would panic on one.
pub spec fn Section.usual_at(self, segment: Int) -> UsualKmh {
  opaque

  max(@bytes.get(8 + 8 * @stretch_count + segment) else 1, 1)
}

pub spec fn Section.metres_at(self, segment: Int) -> Metres {
  opaque

  max(@bytes.le16(8 + 8 * @stretch_count + @size + 2 * segment) else 1, 1)
}

// The last of the first `count` stretches that starts at or before the segment.
spec fn Section.last_started(self, segment: Int, count: Int) -> Int {
  require 0 <= segment, 1 <= count <= @stretch_count
  decreases count
  claim 0 <= result < count
  claim every it in 0..count { (it <= result) == (@start_at(it) <= segment) }

  if count == 1 or @start_at(count - 1) <= segment {
    count - 1
  } else {
    @last_started(segment, count - 1)
  }
}

pub spec fn Section.stretch_at(self, segment: Int) -> Int {
  opaque

  require 0 <= segment < @size
  claim 0 <= result < @stretch_count
  claim every it in 0..@stretch_count { (it <= result) == (@start_at(it) <= segment) }

  @last_started(segment, @stretch_count)
}

const cache_line = 64

// Where each list starts in a section's bytes, after the two counts.
data Offsets {
  first_segments: Int,
  road_starts: Int,
  from_ats: Int,
  usual: Int,
  metres: Int,
  names: Int,
}

inline fn Offsets.of(size: Size, stretch_count: Size) -> Offsets {
  first_segments = 8
  road_starts = first_segments + 2 * stretch_count
  from_ats = road_starts + 2 * stretch_count
  usual = from_ats + 4 * stretch_count
  metres = usual + size
  Offsets { first_segments, road_starts, from_ats, usual, metres, names: metres + 2 * size }
}

pub fn Section.of(take bytes: List<u8>) -> Section {
  claim result.bytes == bytes
  claim result.size == bytes.le32(0) and result.stretch_count == bytes.le32(4)

  (size, stretch_count) = (bytes.load_le32(0), bytes.load_le32(4))
  if not check_stretches(bytes, size, stretch_count) { panic("a builder made these bytes") }
  Section { outline: outline_of(bytes, size, stretch_count), bytes, size, stretch_count }
}

// The bytes may have come from the cache, where no proof can follow them.
simd fn check_stretches(bytes: [u8], size: Size, count: Size) -> Bool {
  claim if result { is_well_formed(bytes, size, count) }

  offsets = Offsets.of(size, count)
  if count > size or offsets.names > bytes.size { return false }
  if count == 0 { return size == 0 }

  starts = bytes[offsets.first_segments..][..2 * count].load_le16s(start => start)
  var is_rising = true
  for at in 1..starts.size {
    invariant if is_rising {
      every later in 0..at {
        every it in 0..later { starts[it] < starts[later] }
      }
    }

    is_rising &= starts[at - 1] < starts[at]
  }

  road_starts = bytes[offsets.road_starts..][..2 * count]
  last_road = road_starts.load_le16(2 * (count - 1))
  is_rising
    and starts[0] == 0
    and starts[count - 1] < size
    and road_starts.le16(2 * Int(last_road)) == last_road
}

inline fn Section.offsets(self) -> Offsets { Offsets.of(@size, @stretch_count) }

// Each list is sliced by its length, which lets the compiler drop the guards on its items.
inline fn Section.start_bytes(self) -> [u8] {
  @bytes[@offsets().first_segments..][..2 * @stretch_count]
}

inline fn Section.road_start_bytes(self) -> [u8] {
  @bytes[@offsets().road_starts..][..2 * @stretch_count]
}

inline fn Section.usual_bytes(self) -> [u8] { @bytes[@offsets().usual..][..@size] }

inline fn Section.metres_bytes(self) -> [u8] { @bytes[@offsets().metres..][..2 * @size] }

pub inline fn Section.start_of(self, stretch: Size) -> Size {
  require stretch < @stretch_count
  claim result == @start_at(stretch)

  @start_bytes().load_le16(2 * stretch)
}

pub fn Section.road_start(self, stretch: Size) -> Size {
  require stretch < @stretch_count
  claim result == @road_start_at(stretch)

  @road_start_bytes().load_le16(2 * stretch)
}

pub fn Section.stretch_of(self, segment: Size) -> Size {
  require segment < @size
  claim result == @stretch_at(segment)

  var stretch: Size = 0, candidates = @stretch_count
  while candidates > 1 {
    invariant stretch <= @stretch_at(segment) < stretch + candidates <= @stretch_count

    half = candidates / 2
    stretch += half * Int(@start_of(stretch + half) <= segment)
    candidates -= half
  }

  stretch
}

// Fetches all that `stretch_of` searches, which is quicker than missing the cache at each step.
pub fn Section.prefetch_stretches(self) {
  for at in @offsets().first_segments..@offsets().from_ats by cache_line { @bytes.prefetch(at) }
}

pub fn Section.usual_of(self, segment: Size) -> UsualKmh {
  claim result == @usual_at(segment)

  @usual_bytes()[segment]
}

pub fn Section.metres_of(self, segment: Size) -> Metres {
  claim result == @metres_at(segment)

  @metres_bytes().load_le16(2 * segment)
}

pub simd fn Section.usual_in(self, start: Size, end: Size) -> List<UsualKmh> {
  claim result.size == end - start
  claim every at, it in result { it == @usual_at(start + at) }

  @usual_bytes()[start..end].map(kmh => UsualKmh(kmh))
}

pub fn Section.metres_in(self, start: Size, end: Size) -> List<Metres> {
  claim result.size == end - start
  claim every at, it in result { it == @metres_at(start + at) }

  @metres_bytes()[2 * start..2 * end].load_le16s(metres => Metres(metres))
}

pub fn Section.place(self, stretch: Size) -> Place {
  road_end = from_at(@bytes, @offsets(), @road_start(stretch)) - 1
  (before, after) = @bytes[@offsets().names..road_end].cut_last('\n')
  (from, to) = @ends_of(stretch)
  Place { road: as_text(after else before), from: as_text(from), to: as_text(to) }
}

// The names of the stretch's two places.
pub fn Section.ends_of(self, stretch: Size) -> ([u8], [u8]) { ends_in(@bytes, @offsets(), stretch) }

// These two take a section's bytes, since the outline is worked out before there's a section.
fn ends_in(bytes: [u8], offsets: Offsets, stretch: Size) -> ([u8], [u8]) {
  (from, some(rest)) = bytes[from_at(bytes, offsets, stretch)..].cut('\n') else {
    panic("each name has a line end")
  }

  (from, rest.cut('\n').0)
}

// Where the name of the stretch's first place is in the bytes.
fn from_at(bytes: [u8], offsets: Offsets, stretch: Size) -> Int {
  offsets.names + bytes.load_le32(offsets.from_ats + 4 * stretch)
}

fn as_text(name: [u8]) -> Str { name.utf8() else panic("a name is checked as it's added") }

// Where a name is in a section's `names`.
data Name { start: Size = 0, end: Size = 0, hash: u64 = 0 }

pub type Builder {
  pub readonly ids: List<Int> = [],
  pub readonly hashes: List<Int> = [],  // of each stretch's three names
  metres: List<Metres> = [],
  usual: List<UsualKmh> = [],
  stretches: List<Stretch> = [],
  names: Text = "",
  // These are the last stretch's.
  road: Name = Name {},
  from: Name = Name {},
  to: Name = Name {},
}

pub fn Builder.new() -> Builder { Builder {} }

pub fn Builder.reserve(edit self, segments: Size) {
  @ids.reserve_exact(segments)
  @metres.reserve_exact(segments)
  @usual.reserve_exact(segments)
}

pub simd fn Builder.section(self) -> Section {
  require @metres.size == @usual.size

  // What's stored reads back.
  claim result.size == @usual.size and result.stretch_count == @stretches.size
  claim every at in 0..@usual.size {
    result.usual_at(at) == @usual[at] and result.metres_at(at) == @metres[at]
  }

  claim every at, it in @stretches {
    result.start_at(at) == it.first_segment and result.road_start_at(at) == it.road_start
  }

  var bytes = List<u8>()
  bytes.reserve_exact(Offsets.of(@usual.size, @stretches.size).names + @names.size)
  bytes.put_le32(u32(@usual.size))
  bytes.put_le32(u32(@stretches.size))
  bytes.put_le16s(@stretches, it => it.first_segment)
  bytes.put_le16s(@stretches, it => it.road_start)
  bytes.put_le32s(@stretches, it => it.from_at)
  bytes.extend(@usual.map(kmh => u8(kmh)))
  bytes.put_le16s(@metres, metres => metres)
  bytes.extend(@names)
  Section.of(bytes)
}

// Says where a segment is, and returns whether it starts a stretch, as it does unless it has the
// last one's names. It's the next segment, after `waiting` others that are still to be added.
pub fn Builder.enter(edit self, road: [u8], from: [u8], to: [u8], waiting: Size = 0) -> Bool {
  is_same_road = @stretches.size > 0 and road == @name(@road)
  if is_same_road and to == @name(@to) and from == @name(@from) { return false }

  var road_start = u16(@stretches.size)
  if is_same_road and from == @name(@to) {
    road_start = @stretches[road_start - 1].road_start
    @from = @to
  } else {
    @road = @add_name(read_name(road, "road"))
    @from = @add_name(read_name(from, "from"))
  }

  @to = @add_name(read_name(to, "to"))
  first_segment = u16(@ids.size + waiting)
  @stretches.push(Stretch { first_segment, road_start, from_at: u32(@from.start) })
  @hashes.push(Int.wrap(@road.hash ^ @from.hash.rotate_left(21) ^ @to.hash.rotate_left(42)))
  true
}

inline fn Builder.name(self, name: Name) -> [u8] { @names.bytes[name.start..name.end] }

pub inline fn Builder.add_segments(edit self, ids: [Int], metres: [Metres], usual: [UsualKmh]) {
  require metres.size == ids.size, usual.size == ids.size

  @ids.extend(ids)
  @metres.extend(metres)
  @usual.extend(usual)
}

fn Builder.add_name(edit self, name: Str) -> Name {
  start = @names.size
  @names.add(name)
  @names.push('\n')
  Name { start, end: start + name.size, hash: xxh.xxh64(name) }
}
