type Shift = Int where 0 <= it < 64

test "columns come back as they were put" (numbers: List<u64>, shift: Shift, text: List<u8>) {
  narrow = numbers.map(number => number >> shift)
  var bytes = List<u8>(), at: Size = 0
  put_numbers(edit bytes, narrow)
  put_bytes(edit bytes, text)
  put_numbers(edit bytes, [0, 0])
  expect next(bytes, edit at).numbers() == narrow
  expect next(bytes, edit at).bytes() == text
  expect next(bytes, edit at).numbers() == [0, 0]
  expect at == bytes.size
}
