fn build_numbered(keys: [u64]) -> List<u8>? {
  build(keys, List.filled_by(keys.size, at => u64(at)))
}

fn expect_plain_answers(keys: [u64], others: [u64]) {
  bytes = build_numbered(keys) else panic("the keys differ")
  for key in keys + others { expect Table.of(bytes).find(key) == keys.find(key) }
}

test "it finds what a plain search does" (numbers: List<u64>, others: List<u64>, shift: Bits) {
  expect_plain_answers(Set.of(numbers.map(it => it >> shift)).keys(), others + numbers)
}

test "keys that crowd one bucket, with the same low tag, are told apart" {
  // 40 keys get 8 buckets, so their low tags are bits 3 to 18.
  crowded = List.filled_by(1000, at => u64(at) << 19).filter(key => split(key, 3).0 == 5)
  expect_plain_answers(crowded[..40], crowded[40..])
}

test "a repeated key is noticed" (numbers: List<u8>) {
  keys = numbers.map(number => u64(number))
  expect (build_numbered(keys) is none) == (Set.of(keys).size < keys.size)
}

test "evenly spaced ids are spread out" {
  step = each(1, 10, 128, 1000, 65_536, 1_000_000, 1 << 32)
  var counts = List.filled(128, 0)
  for at in 0..6400 { counts[split(u64(at * step), 7).0] += 1 }
  expect counts.all(count => 20 <= count <= 90)
}
