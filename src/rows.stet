// Splits CSV into rows without copying them. Commas and line ends are found 64 bytes at a time, and
// only a line with a quote in it goes to the general CSV reader. A cell can't hold a line break.
import csv
import io
import masks

const block_size = 64

pub data BadLine { line: Int, problem: Text }

// Each cell ends one byte before the next one starts, and `starts` has an extra item for the last.
pub type Row { pub readonly line: Int, text: [u8], starts: [Size] }

pub fn Row.size(self) -> Int { @starts.size - 1 }

pub fn Row.cell(self, column: Size) -> [u8] {
  require column < @size()

  @text[@starts[column]..@starts[column + 1] - 1]
}

pub fn Row.cells(self) -> List<Text> { List.filled_by(@size(), at => @cell(at).utf8_lossy()) }

pub fn Row.error(self, problem: Str) -> BadLine { BadLine { line: @line, problem } }

pub fn Row.check_size(self, size: Int) {
  if @size() != size { fail @error("expected {size} cells, but found {@size()}") }
}

pub inline fn Row.number(self, column: Size, name: Str, low: Int, high: Int) -> Int {
  claim if succeeds { low <= result <= high }

  if @cell(column).parse_digits(10) is some(number) and low <= number <= high { return number }
  fail @error("{name} has to be a whole number from {low} to {high}")
}

// Takes a file in pieces of any size, and passes on each row that isn't blank.
pub type Splitter { lines_done: Int = 0, unfinished: List<u8> = [] }

pub fn Splitter.new() -> Splitter { Splitter {} }

pub fn Splitter.add(edit self, piece: [u8], handle: fn(Row) fails BadLine) {
  first_end = piece.find('\n') else {
    @unfinished.extend(piece)
    return
  }

  @unfinished.extend(piece[..=first_end])
  first = if @lines_done == 0 { without_byte_order_mark(@unfinished) } else { @unfinished[..] }
  split_lines(first, edit @lines_done, handle)

  last_end = piece.find_last('\n') else panic("the piece has a line end")
  split_lines(piece[first_end + 1..last_end + 1], edit @lines_done, handle)
  @unfinished = copy piece[last_end + 1..]
}

pub fn Splitter.finish(edit self, handle: fn(Row) fails BadLine) { @add("\n", handle) }

pub fn each_row(take input: io.Reader, handle: fn(Row) fails BadLine) {
  var splitter = Splitter.new()
  while input.fill(1) > 0 {
    splitter.add(input.buffered(), handle)
    input.skip(input.buffered().size)
  }

  splitter.finish(handle)
}

// The line has its line end. It's passed on unless it's blank, and isn't numbered.
pub fn split_line(line: [u8], handle: fn(Row) fails BadLine) {
  var lines_done = 0
  split_lines(line, edit lines_done, handle)
}

fn without_byte_order_mark(line: [u8]) -> [u8] { line.strip_prefix("\u{feff}") else line }

// The text is whole lines, each with its line end.
simd fn split_lines(text: [u8], edit lines_done: Int, handle: fn(Row) fails BadLine) {
  var starts: List<Size> = [0], has_quote = false
  for block in 0..text.size by block_size {
    var marks = find_marks(text[block..])
    while marks != 0 {
      at = block + masks.first_set_bit(marks)
      marks = masks.clear_first_set_bit(marks)
      match text[at] {
        ',' => starts.push(at + 1)
        '"' => has_quote = true
        else => {
          lines_done += 1
          end = if at > 0 and text[at - 1] == '\r' { at - 1 } else { at }
          if has_quote {
            split_quoted(text[starts[0]..end], lines_done, handle)
          } else if end > starts[0] {
            starts.push(end + 1)
            handle(Row { line: lines_done, text, starts })
          }

          starts.clear()
          starts.push(at + 1)
          has_quote = false
        }
      }
    }
  }
}

// Returns a bit for each comma, quote and line end in the first block of the text.
inline fn find_marks(text: [u8]) -> u64 {
  if text.size >= block_size { return masks.bitmask_x64(lane => is_mark(text[lane])) }
  masks.bitmask_x64(lane => lane < text.size and is_mark(text[lane]))
}

inline fn is_mark(byte: u8) -> Bool { (byte == ',') | (byte == '"') | (byte == '\n') }

fn split_quoted(bytes: [u8], line: Int, handle: fn(Row) fails BadLine) {
  quoted = bytes.utf8() else fail BadLine { line, problem: "the line isn't UTF-8" }
  parsed = csv.rows(quoted, ',') catch e { fail BadLine { line, problem: "{e.kind.message()}" } }

  var text = List<u8>(), starts: List<Size> = [0]
  for cell in parsed[0] {
    text.extend(cell)
    text.push(',')
    starts.push(text.size)
  }

  handle(Row { line, text, starts })
}
