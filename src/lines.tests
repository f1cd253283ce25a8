import system { FakeDisk }
import ./fixtures { source_of }

with Fs, Disk, FileInfo, FileControl = FakeDisk.new()

fn lines_of(body: [u8], window_size: Size) -> List<List<u8>> {
  source = source_of(concat(["header\n", body]))
  var window = Window.new(), found = List<List<u8>>()
  for start in source.start..source.end by window_size {
    window.load(source, start, min(start + window_size, source.end))
    for at in 0..window.size() { found.push(copy window.line(at)) }
  }

  found
}

test "each line is in exactly one window" (lengths: List<u8>, has_end: Bool, window_size: u8) {
  divisor = each(1, 50)
  written = lengths.map(length => List.filled(length / divisor, u8('a')) + [u8('\n')])
  expected = written + [copy "z\n".bytes]
  body = concat([written.flatten(), if has_end { "z\n" } else { "z" }])
  expect lines_of(body, Int(window_size) + 1) == expected
}

test "a very long line is given up on, and not cut" {
  expect lines_of("a".repeat(5000), 100) fails GaveUp {}
}

test "so is a file that has shrunk" {
  source = source_of("header\nrow\n")
  io.open_to_write("file.csv").resize(8)
  var window = Window.new()
  expect window.load(source, source.start, source.end) fails GaveUp {}
}
