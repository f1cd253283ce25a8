// Compares each segment's reading with its usual speed.
//
// A reading earns trust from the vehicles behind it, and loses it with age. With half of full trust
// it's believed. With less, the speed that we believe lies between the usual speed and the reading,
// in proportion to that trust. So a gap, which has no trust at all, counts as the usual speed.
part proofs/speeds

pub type Metres = u16 where it >= 1
pub type UsualKmh = u8 where it >= 1

// A reading of a standstill counts as this speed, so that its delay is finite.
const crawl_kmh = 3

// A reading is fully trusted with this many vehicles, up to the first age in seconds. By the second
// age, it's as good as a gap.
pub const enough_vehicles = 5
const fresh_age = 300
pub const stale_age = 900

// A feed's clock may be this many seconds ahead of ours. A reading from further ahead is a gap.
pub const max_lead = 60

const full_trust = enough_vehicles * (stale_age - fresh_age)

pub type Age = i32 where it >= -max_lead
pub type Millis = u16 where it < 1024

// A gap is a reading with no vehicles. The age is in seconds, rounded down. Trust goes by that
// alone, and `extra_ms` is what it lacks to date the reading to the millisecond.
pub data Reading { kmh: u8 = 0, vehicles: u16 = 0, age: Age = 0, extra_ms: Millis = 0 }

pub fn extra_ms_between(taken: Moment, now: Moment) -> Millis {
  claim 1000 * (now.micros() - taken.micros()).floor_div(1_000_000) + result
    == now.ms() - taken.ms()

  Millis(now.ms() - taken.ms() - 1000 * (now.micros() - taken.micros()).floor_div(1_000_000))
}

// The plain version, in README.md's words and in exact fractions. Trust is in 3,000ths.
pub spec fn Reading.plain_trust(self) -> Int {
  by_count = if @vehicles >= 5 { 5 } else { Int(@vehicles) }
  by_age = if @age <= 300 { 600 } else if @age >= 900 { 0 } else { 900 - Int(@age) }
  by_count * by_age
}

// In 3,000ths of a km/h.
pub spec fn Reading.believed_speed(self, usual: UsualKmh) -> Int {
  opaque

  claim 3000 <= result <= 3000 * Int(usual)

  seen = min(max(Int(@kmh), 3), Int(usual))
  if @plain_trust() >= 1500 { return 3000 * seen }
  @plain_trust() * seen + (3000 - @plain_trust()) * Int(usual)
}

pub spec fn Reading.plain_is_slow(self, usual: UsualKmh) -> Bool {
  @believed_speed(usual) <= 2000 * Int(usual)
}

// A metre takes 36 / (10 * km/h) seconds. Both times are put over one denominator, and half a
// second is rounded up.
pub spec fn Reading.plain_seconds(self, metres: Metres, usual: UsualKmh) -> Int {
  opaque

  claim result >= 0

  seconds_lost(Int(metres), Int(usual), @believed_speed(usual))
}

spec fn seconds_lost(metres: Int, usual: Int, believed: Int) -> Int {
  require usual >= 1, believed >= 1

  denominator = 10 * believed * usual
  now = 36 * metres * 3000 * usual
  usually = 36 * metres * believed
  (2 * (now - usually) + denominator) / (2 * denominator)
}

// What the readings file says about a segment, in `entry_bits` bits: 8 for the speed, then 10 for
// the age, 3 for the vehicles and 10 for the extra milliseconds. An entry with no vehicles is one
// of the two constants below, or a closure, which has `closure_mark` in place of a speed.
pub type Entry = u32

pub const entry_bits = 31
pub const no_row: Entry = 0
pub const gap: Entry = 1
const closure_mark = 2

pub inline fn is_closed(entry: Entry) -> Bool {
  claim result == (Reading.of(entry).vehicles == 0 and Reading.of(entry).kmh == closure_mark)

  entry & (7 << 18 | 0xff) == closure_mark
}

pub spec fn holds_closure(entry: Int, age: Int, extra_ms: Int) -> Bool {
  holds(entry, closure_mark, 0, age, extra_ms)
}

pub fn closure(age: Age, extra_ms: Millis) -> Entry {
  require age < stale_age
  claim holds_closure(result, age, extra_ms)

  Entry(pack(closure_mark, 0, age, extra_ms))
}

// Whether the entry reads back as this speed, count and age, and so isn't one of the constants.
pub spec fn holds(entry: Int, kmh: Int, vehicles: Int, age: Int, extra_ms: Int) -> Bool {
  gap < entry < 1 << entry_bits
    and Reading.of(Entry(entry)).kmh == kmh
    and Reading.of(Entry(entry)).vehicles == vehicles
    and Reading.of(Entry(entry)).age == age
    and Reading.of(Entry(entry)).extra_ms == extra_ms
}

pub inline fn pack(kmh: u64, vehicles: u64, age: Int, extra_ms: Millis) -> u64 {
  claim if kmh < 256
      and vehicles < 8
      and (vehicles > 0 or kmh == closure_mark)
      and -60 <= age < 900 {
    holds(result, kmh, vehicles, age, extra_ms)
  }

  kmh | (u64.wrap(age +% max_lead) <<% 8) | (vehicles <<% 18) | (u64(extra_ms) << 21)
}

// More vehicles than are enough earn no more trust, so they aren't counted.
pub fn Reading.entry(self) -> Entry {
  claim if @plain_trust() == 0 {
    result == gap
  } else {
    holds(result, @kmh, min(@vehicles, 5), @age, @extra_ms)
  }

  if @vehicles == 0 or @age >= stale_age { return gap }
  Entry(pack(@kmh, min(@vehicles, enough_vehicles), @age, @extra_ms))
}

// Packing a reading changes nothing that a bulletin could say of it.
pub proof fn packing_loses_nothing(it: Reading, metres: Metres, usual: UsualKmh) {
  spec after = Reading.of(it.entry())
  claim after.plain_seconds(metres, usual) == it.plain_seconds(metres, usual)
  claim after.is_slow(usual) == it.is_slow(usual)
  claim after.is_flowing(usual) == it.is_flowing(usual)
  claim after.is_moving() == it.is_moving() and after.is_evidence() == it.is_evidence()

  prove after.plain_trust() == it.plain_trust()
}

pub inline fn Reading.of(entry: Entry) -> Reading {
  claim if entry == no_row or entry == gap { result == Reading {} }

  bits = if entry > gap { entry } else { max_lead << 8 }
  Reading {
    kmh: u8(bits & 0xff),
    vehicles: u16((bits >> 18) & 7),
    age: i32((bits >> 8) & 0x3ff) - max_lead,
    extra_ms: u16((bits >> 21) & 0x3ff),
  }
}

// An entry for each segment, in blocks. `ends` has the segment that's after each block, and the
// ages are those at `now`.
pub type Readings {
  pub readonly now: Moment,
  blocks: List<List<Entry>>,
  ends: List<Size>,
  pub readonly entries: ProofOnly<List<Entry>>,
}
  claim are_blocks_of(@entries, @blocks, @ends)

spec fn are_blocks_of(entries: [Entry], blocks: [List<Entry>], ends: [Size]) -> Bool {
  ends.size == blocks.size and entries.size == (ends.last() else 0) and every at, block in blocks {
    start = if at == 0 { 0 } else { ends[at - 1] }
    ends[at] == start + block.size
      and ends[at] <= entries.size
      and block == entries[start..ends[at]]
  }
}

// Beyond the segments, there are only gaps.
pub spec fn Readings.at(self, segment: Int) -> Reading {
  opaque

  Reading.of(@entries.get(segment) else no_row)
}

// What counts in deciding whether trouble is over, if a bulletin last saw it at `seen`. A reading
// from before then is a gap.
pub spec fn Readings.at_since(self, segment: Int, seen: Moment) -> Reading {
  if @is_from_before(segment, seen) { Reading {} } else { @at(segment) }
}

spec fn Readings.is_from_before(self, segment: Int, seen: Moment) -> Bool {
  taken_ms = @now.ms() - 1000 * @at(segment).age - @at(segment).extra_ms
  1000 * taken_ms < seen.micros()
}

pub spec fn Readings.is_closed_at(self, segment: Int) -> Bool {
  is_closed(@entries.get(segment) else no_row)
}

// Whether a queue could have an end here. A closure is no gap, unless it's from before `seen`.
pub spec fn Readings.may_be_slow_at(self, segment: Int, seen: Moment, usual: UsualKmh) -> Bool {
  if @is_closed_at(segment) {
    @is_from_before(segment, seen)
  } else {
    @at_since(segment, seen).may_be_slow(usual)
  }
}

// What counts in a jam's worst case. Half of full trust is as good as all of it, and anything less
// is a standstill.
pub spec fn Readings.worst_at(self, segment: Int, seen: Moment) -> Reading {
  reading = @at_since(segment, seen)
  Reading { kmh: if reading.plain_trust() >= 1500 { reading.kmh } else { 0 }, vehicles: 5 }
}

pub fn Readings.of(take blocks: List<List<Entry>>, now: Moment) -> Readings {
  claim result.entries == blocks.flat_map(block => block) and result.now == now

  var ends = List<Size>()
  for block in blocks { ends.push((ends.last() else 0) + block.size) }

  Readings { now, entries: proof_only(blocks.flat_map(block => block)), blocks, ends }
}

pub fn Readings.size(self) -> Size {
  claim result == @entries.size

  @ends.last() else 0
}

// Returns the entries from this segment's to the end of its block.
inline fn Readings.entries_from(self, segment: Size) -> [Entry] {
  claim 0 < result.size <= @entries.size - segment
  claim result == @entries[segment..segment + result.size]

  at = @ends.partition_point(end => end <= segment)
  @blocks[at][@blocks[at].size - (@ends[at] - segment)..]
}

pub fn Readings.get(self, segment: Size) -> Reading {
  require segment < @size()
  claim result == @at(segment)

  Reading.of(@entries_from(segment)[0])
}

pub fn Readings.get_since(self, segment: Size, seen: Moment) -> Reading {
  require segment < @size()
  claim result == @at_since(segment, seen)

  reading = @get(segment)
  if reading.age_ms() <= @ms_since(seen) { reading } else { Reading {} }
}

pub fn Readings.may_be_slow(self, segment: Size, seen: Moment, usual: UsualKmh) -> Bool {
  require segment < @size()
  claim result == @may_be_slow_at(segment, seen, usual)

  entry = @entries_from(segment)[0]
  reading = Reading.of(entry)
  reading.age_ms() > @ms_since(seen) or (not is_closed(entry) and reading.may_be_slow(usual))
}

inline fn Reading.age_ms(self) -> Int { 1000 * Int(@age) + @extra_ms }

// The greatest age of a reading that isn't from before `seen`.
fn Readings.ms_since(self, seen: Moment) -> Int { @now.ms() - seen.micros().ceil_div(1000) }

pub fn Readings.entries_in(self, start: Size, end: Size) -> List<Entry> {
  require start <= end <= @size()
  claim result == @entries[start..end]

  var entries = List<Entry>()
  entries.reserve_exact(end - start)
  while start + entries.size < end {
    entries.extend(@entries_from(start + entries.size).first_items(end - start - entries.size))
  }

  entries
}

pub simd fn Readings.worst_in(self, start: Size, end: Size, seen: Moment) -> List<Entry> {
  claim result.size == end - start
  claim every at, entry in result { Reading.of(entry) == @worst_at(start + at, seen) }

  max_age_ms = @ms_since(seen)
  var entries = @entries_in(start, end)
  for at in 0..entries.size { entries[at] = at_worst(Reading.of(entries[at]), max_age_ms) }
  entries
}

inline fn at_worst(reading: Reading, max_age_ms: Int) -> Entry {
  counts = reading.is_evidence() and reading.age_ms() <= max_age_ms
  Entry(pack(if counts { reading.kmh } else { 0 }, enough_vehicles, 0, 0))
}

// From 0 to full_trust.
inline fn Reading.trust(self) -> i32 {
  freshness = (stale_age - @age).clamp(0, stale_age - fresh_age)
  min(i32(@vehicles), enough_vehicles) * freshness
}

// How far the speed that we believe is below the usual one, in km/h times full_trust. Faster
// traffic earns no credit, or losing its reading would add to a queue's delay.
inline fn Reading.speed_lost(self, usual: UsualKmh) -> i32 {
  claim result == 3000 * Int(usual) - @believed_speed(usual)

  weight = if @is_evidence() { full_trust } else { @trust() }
  weight * max(i32(usual) - max(i32(@kmh), crawl_kmh), 0)
}

// Whether the speed that we believe is at most two thirds of the usual one.
pub inline fn Reading.is_slow(self, usual: UsualKmh) -> Bool {
  claim result == @plain_is_slow(usual)

  // A gap, a stale reading, a single vehicle and a speed near the usual one are never slow.
  claim if result {
    @vehicles >= 2 and @age < 900 and 3 * Int(@kmh) <= 2 * Int(usual)
  }

  // A reading with half of full trust is taken at its word.
  claim if @plain_trust() >= 1500 { result == (3 * max(Int(@kmh), 3) <= 2 * Int(usual)) }

  3 * @speed_lost(usual) >= full_trust * i32(usual)
}

// Whether it would be slow with full trust, or is a gap, which could hide anything.
pub fn Reading.may_be_slow(self, usual: UsualKmh) -> Bool {
  claim every full: Reading {
    if @is_part_of(full) and full.plain_is_slow(usual) { result }
  }

  @trust() == 0 or 3 * Int(@kmh) <= 2 * Int(usual)
}

// Whether the reading shows at least four fifths of the usual speed. This can't go by the believed
// speed, which drifts back to the usual one as data is lost.
pub fn Reading.is_flowing(self, usual: UsualKmh) -> Bool {
  claim if result {
    @vehicles >= 3 and @age <= 600 and 5 * Int(@kmh) >= 4 * Int(usual)
  }

  claim if @vehicles >= 3 and @age <= 300 and @kmh >= usual { result }

  @is_evidence() and 5 * Int(@kmh) >= 4 * Int(usual)
}

// Vehicles that stand still may be trapped by a closure, so they don't show that it's over.
pub fn Reading.is_moving(self) -> Bool {
  claim if result { @vehicles >= 3 and @age <= 600 and @kmh > 3 }
  claim if @vehicles >= 3 and @age <= 300 and @kmh > 3 { result }

  @is_evidence() and @kmh > crawl_kmh
}

// It takes half the full trust to say that all is well, or to be believed in full.
pub inline fn Reading.is_evidence(self) -> Bool {
  claim result == (@plain_trust() >= 1500)

  2 * @trust() >= full_trust
}

// A reading that's trusted enough to end a jam counts in full towards one.
pub proof fn evidence_counts_in_full(it: Reading, metres: Metres, usual: UsualKmh) {
  require it.is_evidence()

  spec fresh = Reading { kmh: it.kmh, vehicles: 5 }
  claim it.plain_is_slow(usual) == fresh.plain_is_slow(usual)
  claim it.plain_seconds(metres, usual) == fresh.plain_seconds(metres, usual)
}

// A reading that gets thinner or older never shows anything that it didn't before.
pub proof fn less_data_says_less(full: Reading, less: Reading, usual: UsualKmh) {
  require less.kmh == full.kmh, less.vehicles <= full.vehicles, less.age >= full.age
  claim if less.is_slow(usual) { full.is_slow(usual) }
  claim if less.is_flowing(usual) { full.is_flowing(usual) }
  claim if less.is_moving() { full.is_moving() }
}

// Whether this is what's left of `full` if it goes missing, or gets thinner or older.
pub spec fn Reading.is_part_of(self, full: Reading) -> Bool {
  @plain_trust() == 0 or (@kmh == full.kmh and @vehicles <= full.vehicles and @age >= full.age)
}

pub proof fn less_data_adds_no_delay(
  full: Reading,
  less: Reading,
  metres: Metres,
  usual: UsualKmh,
) {
  require less.is_part_of(full)
  claim less.believed_speed(usual) >= full.believed_speed(usual)
  claim less.plain_seconds(metres, usual) <= full.plain_seconds(metres, usual)

  prove less.plain_trust() <= full.plain_trust()

  faster_takes_less(Int(metres), Int(usual), full.believed_speed(usual), less.believed_speed(usual))
}

// No reading has more delay than a fully trusted one that's at least as slow.
pub proof fn trusting_it_adds_delay(it: Reading, worst: Reading, metres: Metres, usual: UsualKmh) {
  require worst.plain_trust() == 3000, worst.kmh <= it.kmh
  claim it.plain_seconds(metres, usual) <= worst.plain_seconds(metres, usual)

  faster_takes_less(Int(metres), Int(usual), worst.believed_speed(usual), it.believed_speed(usual))
}

// A gap, and traffic that's no slower than usual, cost nothing.
pub proof fn usual_traffic_is_no_delay(it: Reading, metres: Metres, usual: UsualKmh) {
  require it.plain_trust() == 0 or it.kmh >= usual
  claim it.plain_seconds(metres, usual) == 0 and not it.plain_is_slow(usual)
}

// Says whether each segment is slow enough to be part of a queue.
pub simd fn find_slow(usual: [UsualKmh], entries: [Entry]) -> List<Bool> {
  require entries.size == usual.size
  claim result.size == usual.size
  claim every at in 0..usual.size { result[at] == Reading.of(entries[at]).is_slow(usual[at]) }

  var is_slow = List.filled(usual.size, false)
  for at in 0..usual.size { is_slow[at] = Reading.of(entries[at]).is_slow(usual[at]) }
  is_slow
}

// Returns each segment's extra seconds.
pub simd fn measure(metres: [Metres], usual: [UsualKmh], entries: [Entry]) -> List<u32> {
  require usual.size == metres.size, entries.size == metres.size
  claim result.size == metres.size
  claim every at in 0..metres.size {
    result[at] == Reading.of(entries[at]).plain_seconds(metres[at], usual[at])
  }

  var seconds = List.filled(metres.size, u32(0))
  for at in 0..metres.size {
    seconds[at] = extra_seconds(metres[at], usual[at], Reading.of(entries[at]))
  }

  seconds
}

// The time at the believed speed less the time at the usual one, to the nearest second.
inline fn extra_seconds(metres: Metres, usual: UsualKmh, reading: Reading) -> u32 {
  claim result == reading.plain_seconds(metres, usual)

  lost = reading.speed_lost(usual)
  believed = full_trust * i32(usual) - lost
  half_divisor = Int(believed) * (5 * Int(usual))
  dividend = 36 * Int(metres) * Int(lost) + half_divisor
  proof seconds_in_lower_terms(metres, usual, reading, dividend, 2 * half_divisor)
  quotient(dividend, 2 * half_divisor)
}

// Vectors can't divide integers, so this estimates with floats, and the remainder then says whether
// that's one out. Nothing really wraps, but a guard would stop the loop from being vectorized.
inline fn quotient(dividend: Int, divisor: Int) -> u32 {
  proved require 0 <= dividend < 1 << 42, 1 << 12 <= divisor < 1 << 32
  claim result == dividend / divisor

  estimate = (F64(dividend) / F64(divisor)).to_int_clamped(0, i32.max_value())
  remainder = dividend -% estimate *% divisor
  u32.wrap(estimate + Int(remainder >= divisor) - Int(remainder < 0))
}
