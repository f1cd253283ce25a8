import csv

// Passes the text to a Splitter in pieces of this size.
fn split_in_pieces(text: [u8], piece_size: Int = 1 << 16, handle: fn(Row) fails BadLine) {
  var splitter = Splitter.new()
  for piece in text.chunks(piece_size) { splitter.add(piece, handle) }
  splitter.finish(handle)
}

fn split(text: [u8], piece_size: Int = 1 << 16) -> List<List<Text>> {
  var found = List<List<Text>>()
  split_in_pieces(text, piece_size, row => found.push(row.cells()))
  found
}

expect split("").is_empty()
expect split("a,b\n\n,\r\n\r\nc") == [["a", "b"], ["", ""], ["c"]]
expect split("\u{feff}a\n", piece_size: 1) == [["a"]]
expect split(`1,"Kew, ""North""",2`) == [["1", `Kew, "North"`, "2"]]
expect split("a\n\n\"b\nc\"\n") fails BadLine { line: 3, .. }

table Cell | text: Str {
  empty    | ""
  short    | "7"
  accented | "Pont-à-Mousson"
  long     | "the slip road that leads from the old ring road onto the new one, going north"
  quote    | `the "Magic" Roundabout`
}

type Line = List<Cell> where it.size >= 2

test "rows come back as they were written, however the file is cut up" (
  lines: List<Line>,
  has_crlf: Bool,
  piece_size: u8,
) {
  written = lines.map(line => line.map(cell => "{cell.text}"))
  var writer = csv.Writer.for_programs(',', if has_crlf { :crlf } else { :lf })
  for cells in written { writer.write_row(cells) }
  text = writer.take_text()
  expect split(text, Int(piece_size) + 1) == written
  expect split(text) == written
}

test "any bytes are either split or refused" (bytes: List<u8>) {
  _ = split(bytes) catch e {
    expect 1 <= e.line <= bytes.size
    return
  }
}
