import ./plain

data Sample { metres: Metres, usual: UsualKmh, reading: Reading }

data Delays { seconds: List<u32>, is_slow: List<Bool> }

fn measure_samples(samples: [Sample]) -> Delays {
  usual = samples.map(sample => sample.usual)
  entries = samples.map(sample => sample.reading.entry())
  seconds = measure(samples.map(sample => sample.metres), usual, entries)
  Delays { seconds, is_slow: find_slow(usual, entries) }
}

fn expect_plain_answers(samples: [Sample]) {
  delays = measure_samples(samples)
  for at, sample in samples {
    Reading { kmh, vehicles, age, .. } = sample.reading
    segment = plain.Segment { metres: sample.metres, usual: sample.usual, kmh, vehicles, age }
    expect delays.seconds[at] == segment.extra_seconds()
    expect delays.is_slow[at] == segment.is_slow()
  }
}

// A kilometre that usually takes 36 seconds.
fn kilometre(kmh: u8, vehicles: u16, age: u16) -> (Int, Bool) {
  reading = Reading { kmh, vehicles, age }
  delays = measure_samples([Sample { metres: 1000, usual: 100, reading }])
  (delays.seconds[0], delays.is_slow[0])
}

test kilometre {
  100, 5, 0  => (0, false)
  130, 5, 0  => (0, false)
  67, 5, 0   => (18, false)
  66, 5, 0   => (19, true)
  20, 5, 300 => (144, true)
  20, 900, 0 => (144, true)
  0, 5, 0    => (1164, true)  // A standstill counts as 3 km/h.
  20, 5, 600 => (144, true)   // This has just half of full trust.
  20, 3, 0   => (144, true)
  20, 5, 601 => (24, true)   // With a little less, this is taken for 60 km/h.
  20, 2, 0   => (17, false)  // And this for 68 km/h.
  0, 1, 0    => (9, false)   // One parked van.
  20, 5, 900 => (0, false)
  0, 0, 0    => (0, false)
}

fn flows_at(kmh: u8, vehicles: u16, age: u16) -> Bool {
  Reading { kmh, vehicles, age }.is_flowing(100)
}

test flows_at {
  80, 3, 0    => true
  79, 9, 0    => false
  100, 2, 0   => false
  100, 9, 600 => true
  100, 9, 601 => false
}

expect Reading { kmh: 4, vehicles: 3 }.is_moving()
expect not Reading { kmh: 3, vehicles: 9 }.is_moving()
expect not Reading { kmh: 50, vehicles: 2 }.is_moving()

test "an entry shows all that its reading did" (reading: Reading, age: Recent, usual: UsualKmh) {
  before = each(reading, Reading { ..reading, age })
  after = Reading.of(before.entry())
  expect no_row < before.entry() < 1 << entry_bits and not is_closed(before.entry())
  expect after.speed_lost(usual) == before.speed_lost(usual)
  expect after.is_flowing(usual) == before.is_flowing(usual)
  expect after.is_moving() == before.is_moving()
}

test "half a second is rounded up" {
  reading = Reading { kmh: 36, vehicles: 5 }
  samples = [9, 10].map(metres => Sample { metres: u16(metres), usual: 72, reading })
  expect measure_samples(samples).seconds == [0, 1]
}

test "the vector loop gives the plain version's answers" (samples: List<Sample>) {
  expect_plain_answers(samples)
}

type Few = u16 where it <= 6
type Recent = u16 where it <= 910

test "so it does for partly trusted readings, at every speed" (
  metres: Metres,
  usual: UsualKmh,
  vehicles: Few,
  age: Recent,
) {
  expect_plain_answers(List.filled_by(256, kmh => {
    Sample { metres, usual, reading: Reading { kmh: u8(kmh), vehicles, age } }
  }))
}

test "and for the longest segment at a standstill" {
  reading = Reading { kmh: 0, vehicles: 65_535 }
  expect_plain_answers(List.filled_by(255, i => {
    Sample { metres: 65_535, usual: u8(i + 1), reading }
  }))
}
