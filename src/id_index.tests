test "it finds what a plain search does" (numbers: List<Int>, other: Int) {
  ids = Set.of(numbers).keys()
  index = IdIndex.of(ids)
  for id in ids + [other] { expect index.find(id) == ids.find(id) }
}

test "it reports the first id that's repeated" (numbers: List<u8>) {
  ids = numbers.map(number => Int(number))
  for position, id in ids {
    if ids[..position].has(id) {
      expect IdIndex.of(ids) fails Repeated { id, position }
      return
    }
  }

  expect IdIndex.of(ids) succeeds
}
