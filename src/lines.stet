// Reads any part of a file as whole lines, so that all cores can share it.
//
// The readers that are built on this only accept a file. On any doubt they give up, and leave it to
// the readers that go a row at a time, which know its line numbers.
import io
import masks
import cpu/simd512
import ./rows { BadLine, Row }

// The file has to be read a row at a time.
pub data GaveUp {}

// A longer line may be given up on.
const long_line = 4096

// A window has this many spare bytes on each side of its lines, for vectors to load.
pub const margin = 128

const block_size = 64

// A file on a disk. Its rows are the bytes from `start` up to `end`.
pub data Source { file: io.File, header: List<u8>, start: Size, end: Size }

pub fn Source.open(path: Path) -> Source {
  // A pipe mustn't even be opened, as that could use up its writer.
  if io.stat(path)?.kind != :file { fail GaveUp {} }
  file = io.open(path)
  end = file.size()
  opening = file.read_exact(0, min(end, long_line)) else fail GaveUp {}
  start = 1 + (opening.find('\n') else fail GaveUp {})
  Source { file, header: copy opening[..start], start, end }
}

pub fn Source.read_header(self, handle: fn(Row) fails BadLine) {
  var splitter = rows.Splitter.new(), is_blank = true
  splitter.add(@header, row => {
    is_blank = false
    handle(row)
  })

  if is_blank { fail GaveUp {} }
}

// The lines that begin from `start` up to `end`.
pub data Share { start: Size, end: Size }

// Cuts the rows into whole windows. The shares get smaller, so that the cores finish together.
pub fn Source.shares(self, window_size: Size, core_count: Int) -> List<Share> {
  var shares = List<Share>(), start = @start
  while start < @end {
    windows = (@end - start).ceil_div(2 * core_count * window_size)
    end = min(start + windows * window_size, @end)
    shares.push(Share { start, end })
    start = end
  }

  shares
}

// `ends` has the position of the line end before the first line, and then that of each line.
pub type Window { pub readonly text: List<u8> = [], ends: List<u32> = [], count: Size = 0 }

pub fn Window.new() -> Window { Window {} }

// Loads the lines that begin from `start` up to `end`.
pub fn Window.load(edit self, source: Source, start: Size, end: Size) {
  require source.start <= start < end <= source.end

  size = min(end + long_line, source.end) - (start - 1)
  @text.grow_to(margin + size + 1 + margin, 0)
  if source.file.read_at(start - 1, edit @text[margin..margin + size]) < size { fail GaveUp {} }

  // The file's last line needn't have an end.
  @text[margin + size] = if start - 1 + size == source.end { '\n' } else { 0 }
  tail = margin + end - start
  last = tail + (@text[tail..=margin + size].find('\n') else fail GaveUp {})
  @text[last + 1..last + block_size].fill(0)
  @count = find_ends(@text[..last + block_size], edit @ends) - 1
}

pub fn Window.size(self) -> Size { @count }

pub fn Window.line_ends(self) -> [u32] { @ends[..=@count] }

// With its line end.
pub fn Window.line(self, at: Size) -> [u8] { @text[@ends[at] + 1..=@ends[at + 1]] }

// Returns how many it found, after the margin. It skips a last block that isn't whole.
fn find_ends(text: [u8], edit ends: List<u32>) -> Size {
  var count: Size = 0, at: Size = margin
  loop {
    (at, count) = fill_ends(text, at, edit ends, count)
    if at + block_size > text.size { return count }
    ends.grow_by(ends.size + text.size / 32 + block_size, 0)
  }
}

// Goes on from `start` until the text ends or `ends` is nearly full, and returns how far each got.
simd fn fill_ends(text: [u8], start: Size, edit ends: [u32], filled: Size) -> (Size, Size) {
  require text.size <= u32.max_value()

  simd512.enable()
  var count = filled, at = start
  while at + block_size <= text.size and count + block_size <= ends.size {
    var marks = masks.bitmask_x64(lane => text[at + lane] == '\n')
    in_block = marks.count_ones()

    // Few blocks have more than two, and writing one too many costs less than a branch.
    for k in 0..2 {
      ends[count + k] = u32(at + masks.first_set_bit(marks))
      marks = masks.clear_first_set_bit(marks)
    }

    for k in 2..in_block {
      ends[count + k] = u32(at + masks.first_set_bit(marks))
      marks = masks.clear_first_set_bit(marks)
    }

    count += in_block
    at += block_size
  }

  (at, count)
}
