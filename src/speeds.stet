// Compares each segment's reading with its usual speed.
//
// A reading earns trust from the vehicles behind it, and loses it with age. The speed that we
// believe lies between the usual speed and the reading, in proportion to that trust. So a gap,
// which has no trust at all, counts as the usual speed.

pub type Metres = u16 where it >= 1
pub type UsualKmh = u8 where it >= 1

// A reading of a standstill counts as this speed, so that its delay is finite.
const crawl_kmh = 3

// A reading is fully trusted with this many vehicles, up to the first age in seconds. By the second
// age, it's as good as a gap.
const enough_vehicles = 5
const fresh_age = 300
pub const stale_age = 900

const full_trust = enough_vehicles * (stale_age - fresh_age)

// The longest segment takes this many seconds at a crawl.
const max_seconds = 65_535 * 18 / (5 * crawl_kmh)

// A gap is a reading with no vehicles. The age is in seconds.
pub data Reading { kmh: u8 = 0, vehicles: u16 = 0, age: u16 = 0 }

// A reading for each segment, stored by columns for the vector loop.
pub type Readings { kmh: List<u8>, vehicles: List<u16>, ages: List<u16> }
  where vehicles.size == kmh.size and ages.size == kmh.size

pub fn Readings.gaps(size: Size) -> Readings {
  Readings {
    kmh: List.filled(size, u8(0)),
    vehicles: List.filled(size, u16(0)),
    ages: List.filled(size, u16(0)),
  }
}

pub fn Readings.size(self) -> Size { @kmh.size }

pub fn Readings.get(self, at: Size) -> Reading {
  require at < @size()

  Reading { kmh: @kmh[at], vehicles: @vehicles[at], age: @ages[at] }
}

pub fn Readings.set(edit self, at: Size, reading: Reading) {
  require at < @size()

  @kmh[at] = reading.kmh
  @vehicles[at] = reading.vehicles
  @ages[at] = reading.age
}

// From 0 to full_trust.
inline fn Reading.trust(self) -> i32 {
  freshness = (stale_age - i32(@age)).clamp(0, stale_age - fresh_age)
  min(i32(@vehicles), enough_vehicles) * freshness
}

// How far the speed that we believe is below the usual one, in km/h times full_trust. Faster
// traffic earns no credit, or losing its reading would add to a queue's delay.
inline fn Reading.speed_lost(self, usual: UsualKmh) -> i32 {
  @trust() * max(i32(usual) - max(i32(@kmh), crawl_kmh), 0)
}

// Whether the speed that we believe is at most two thirds of the usual one.
pub inline fn Reading.is_slow(self, usual: UsualKmh) -> Bool {
  // A gap, a stale reading, a single vehicle and a speed near the usual one are never slow.
  claim if result {
    @vehicles >= 2 and @age < 900 and 3 * Int(@kmh) <= 2 * Int(usual)
  }

  // A fresh reading from enough vehicles is taken at its word.
  claim if @vehicles >= 5 and @age <= 300 { result == (3 * max(Int(@kmh), 3) <= 2 * Int(usual)) }

  3 * @speed_lost(usual) >= full_trust * i32(usual)
}

// Whether the reading shows at least four fifths of the usual speed. This can't go by the believed
// speed, which drifts back to the usual one as data is lost.
pub fn Reading.is_flowing(self, usual: UsualKmh) -> Bool {
  claim if result {
    @vehicles >= 3 and @age <= 600 and 5 * Int(@kmh) >= 4 * Int(usual)
  }

  claim if @vehicles >= 3 and @age <= 300 and @kmh >= usual { result }

  @is_evidence() and 5 * Int(@kmh) >= 4 * Int(usual)
}

// Vehicles that stand still may be trapped by a closure, so they don't show that it's over.
pub fn Reading.is_moving(self) -> Bool {
  claim if result { @vehicles >= 3 and @age <= 600 and @kmh > 3 }
  claim if @vehicles >= 3 and @age <= 300 and @kmh > 3 { result }

  @is_evidence() and @kmh > crawl_kmh
}

// It takes half the full trust to say that all is well.
pub fn Reading.is_evidence(self) -> Bool { 2 * @trust() >= full_trust }

// A reading that gets thinner or older never shows anything that it didn't before.
pub proof fn less_data_says_less(full: Reading, less: Reading, usual: UsualKmh) {
  require less.kmh == full.kmh, less.vehicles <= full.vehicles, less.age >= full.age
  claim if less.is_slow(usual) { full.is_slow(usual) }
  claim if less.is_flowing(usual) { full.is_flowing(usual) }
  claim if less.is_moving() { full.is_moving() }
}

// For each segment, its extra seconds and whether it's slow enough to be part of a queue.
pub data Delays { seconds: List<u32>, is_slow: List<Bool> } where is_slow.size == seconds.size

pub simd fn measure(metres: [Metres], usual: [UsualKmh], readings: Readings) -> Delays {
  require usual.size == metres.size, readings.size() == metres.size
  claim result.is_slow.size == metres.size
  claim every at in 0..metres.size { result.is_slow[at] == readings.get(at).is_slow(usual[at]) }

  var seconds = List.filled(metres.size, u32(0)), is_slow = List.filled(metres.size, false)
  for at in 0..metres.size {
    reading = readings.get(at)
    seconds[at] = extra_seconds(metres[at], usual[at], reading)
    is_slow[at] = reading.is_slow(usual[at])
  }

  Delays { seconds, is_slow }
}

// The time at the believed speed less the time at the usual one, to the nearest second.
//
// Vectors can't divide integers, so this uses floats. It's still exact: both sides of the division
// are whole numbers under 2^42, so the quotient can't be rounded up to the next whole number.
inline fn extra_seconds(metres: Metres, usual: UsualKmh, reading: Reading) -> u32 {
  lost = reading.speed_lost(usual)
  believed = full_trust * i32(usual) - lost
  half_divisor = F64(believed) * F64(5 * i32(usual))
  dividend = F64(36 * i32(metres)) * F64(lost) + half_divisor
  u32((dividend / (half_divisor + half_divisor)).to_int_clamped(0, max_seconds))
}
