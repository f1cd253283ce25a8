import sim

// Segments that are close together or too far apart for one step.
fn any_segments(count: Size) -> List<u32> {
  var next = sim.one_of([0, 1, max_step, 5000])
  List
    .filled_by(
      count,
      _ => replace(edit next, next + sim.one_of([1, 2, max_step, max_step + 1, 5000])),
    )
    .map(it => u32(it))
}

fn expect_plain_answers(keys: [u64], others: [u64]) {
  segments = any_segments(keys.size)
  size = Size(segments.last() else 0) + 1
  section_size = sim.one_of([1 << 15, 1000])
  bounds = List.filled_by(size.ceil_div(section_size) + 1, at => Size(min(at * section_size, size)))
  shape = Shape { table_bits: 0, bucket_bits: 3 }
  bytes = build(keys, segments, bounds, shape) else panic("the keys differ")
  built = Table.of(bytes, shape)
  for key in keys + others {
    expect built.find(key) == keys.find(key).map(at => Size(segments[at]))
  }

  var ranked = Ranked.of(built), expected = List.filled(size, speeds.no_row)
  for at, key in keys {
    ranked.set(built.find_rank(key, built.guess_slot(key)) else panic("it's there"), u32(at + 1))
    expected[segments[at]] = u32(at + 1)
  }

  for key in others {
    expect (built.find_rank(key, built.guess_slot(key)) is none) == not keys.has(key)
  }

  var merged = List.filled(size, speeds.no_row)
  for at in 0..bounds.size - 1 {
    ranked.copy_to(edit merged[bounds[at]..bounds[at + 1]], at, bounds[at])
  }

  expect merged == expected
}

type Shift = Int where 1 <= it < 64

test "it finds what a plain search does" (numbers: List<u64>, others: List<u64>, shift: Shift) {
  expect_plain_answers(Set.of(numbers.map(it => it >> shift)).keys(), others + numbers)
}

test "keys that crowd one bucket are told apart, with the same low tag or the same high one" {
  shift = each(3, 19)
  crowded = List.filled_by(100, at => (u64(at) << shift) | 5)
  expect_plain_answers(crowded[..80], crowded[80..] + crowded.map(key => key - 1))
}

test "a repeated key is noticed" (numbers: List<u8>) {
  keys = numbers.map(number => u64(number))
  built = build(keys, List.filled_by(keys.size, at => u32(at)), [0, keys.size], Shape.of(keys.size))
  expect (built is none) == (Set.of(keys).size < keys.size)
}

test "an id can be worked out from its table and its key" (id: u64, size: u32) {
  shape = Shape.of(size)
  (number, key) = (shape.table_of(id), shape.key_of(id))
  high = scramble(key, shape.bucket_bits) << shape.table_bits
  expect scramble(high | u64(number), shape.table_bits) == id
  expect number < shape.table_count()
}

test "evenly spaced ids are spread out" {
  step = each(1, 10, 128, 1000, 65_536, 1_000_000, 1 << 32)
  var counts = List.filled(128, 0)
  for at in 0..6400 { counts[Shape.of(2_000_000).table_of(u64(at * step))] += 1 }
  expect counts.all(count => 20 <= count <= 90)
}
