// The plain version that the tests compare the program with. It follows README.md's words, one
// segment at a time and in exact fractions, and calls none of the program's code.

pub data Segment { metres: Int, usual: Int, kmh: Int = 0, vehicles: Int = 0, age: Int = 0 }

// In 3,000ths.
fn Segment.trust(self) -> Int {
  by_count = if @vehicles >= 5 { 5 } else { @vehicles }
  by_age = if @age <= 300 { 600 } else if @age >= 900 { 0 } else { 900 - @age }
  by_count * by_age
}

// In 3,000ths of a km/h.
fn Segment.believed_speed(self) -> Int {
  seen = min(max(@kmh, 3), @usual)
  @trust() * seen + (3000 - @trust()) * @usual
}

pub fn Segment.is_slow(self) -> Bool { @believed_speed() <= 2000 * @usual }

pub fn Segment.extra_seconds(self) -> Int {
  // A metre takes 36 / (10 * km/h) seconds. Both times are put over one denominator.
  denominator = 10 * @believed_speed() * @usual
  now = 36 * @metres * 3000 * @usual
  usually = 36 * @metres * @believed_speed()
  extra = now - usually
  extra / denominator + Int(2 * (extra % denominator) >= denominator)
}
