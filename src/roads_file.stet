// Reads a roads file on all cores, and gives the same roads as `listing.Parser` or gives up.
import cores
import masks
import cpu/simd512
import ./catalog { Catalog, Draft, Packed }
import ./digits { eight_to_number, find_non_digits }
import ./id_index { IdIndex }
import ./lines { GaveUp, Share, Source, Window }
import ./roads_csv { Layout }
import ./rows
import ./section { Builder }
import ./speeds { Metres, UsualKmh }
import ./store { Store }

// The rows in this many bytes become a section. A valid row has at least 12, so they all fit.
const default_section_bytes = 12 * section.max_segments

// A section is read a part at a time, to stay in the cache.
const windows_per_section = 6

pub fn read(
  source: Source,
  usual_name: Text?,
  take parts: Store,
  section_bytes: Size = default_section_bytes,
) -> Catalog {
  var header: Layout? = none
  source.read_header(row => { header = roads_csv.read_header(row, usual_name) })
  layout = header else panic("there's a header")

  var (draft, hashes) = cores.fold(
    catalog.numbers_below((source.end - source.start).ceil_div(section_bytes)),
    :in_order,
    (Draft.new(parts), List<Int>()),
    number => {
      start = source.start + number * section_bytes
      read_section(source, Share { start, end: min(start + section_bytes, source.end) }, layout)
    },
    (edit so_far, take next) => {
      so_far.0.add(take next.0)
      so_far.1.extend(next.1)
    },
  )

  if draft.is_empty() { fail GaveUp {} }

  // A stretch may run on from one section into the next. Any other repeat is probably one that has
  // come back, which only its names can settle.
  hashes.dedup()
  _ = IdIndex.of(hashes) catch _ { fail GaveUp {} }
  draft.finish()
}

// Also returns its stretches' hashes.
fn read_section(source: Source, share: Share, layout: Layout) -> (Packed, List<Int>) {
  window_size = (share.end - share.start).ceil_div(windows_per_section)
  var window = Window.new(), builder = Builder.new(), waiting = Waiting {}
  for start in share.start..share.end by window_size {
    window.load(source, start, min(start + window_size, share.end))
    if builder.ids.size + window.size() > section.max_segments { fail GaveUp {} }
    if start == share.start { builder.reserve((windows_per_section + 1) * window.size()) }
    add_rows(edit builder, edit waiting, window, layout)
  }

  (Packed.of(builder.section(), builder.ids), builder.hashes)
}

simd fn add_rows(edit builder: Builder, edit waiting: Waiting, window: Window, layout: Layout) {
  simd512.enable()
  text = window.text[..]
  ends = window.line_ends()
  waiting.make_room(window.size())
  var names = Names {}
  for at in 0..window.size() {
    start = Size(ends[at]) + 1
    end = ends[at + 1] - Int(text[ends[at + 1] - 1] == '\r')
    if not add_unquoted(edit builder, edit waiting, text, start, end, edit names, layout) {
      waiting.move_to(edit builder)
      rows.split_line(window.line(at), row => { _ = roads_csv.add_row(edit builder, row, layout) })
      names = Names {}
    }
  }

  waiting.move_to(edit builder)
}

// The digits of some segments' numbers, which are checked and converted together in vectors.
data Waiting {
  count: Size = 0,
  id_high: List<u64> = [],
  id_low: List<u64> = [],
  metres: List<u64> = [],
  usual: List<u64> = [],
}

fn Waiting.make_room(edit self, size: Size) {
  @id_high.grow_to(size, 0)
  @id_low.grow_to(size, 0)
  @metres.grow_to(size, 0)
  @usual.grow_to(size, 0)
}

simd fn Waiting.move_to(edit self, edit builder: Builder) {
  simd512.enable()
  count = replace(edit @count, 0)
  if count == 0 { return }

  (high, low) = (@id_high[..count], @id_low[..count])
  (metres_digits, usual_digits) = (@metres[..count], @usual[..count])
  var ids = List.filled(count, 0)
  var metres = List.filled(count, u16(0))
  var usual = List.filled(count, u8(0))
  var bad: u64 = 0
  for at in 0..count {
    ids[at] = Int.wrap(digits.to_number(high[at], low[at]))
    bad |= find_non_digits(high[at]) | find_non_digits(low[at])
  }

  for at in 0..count {
    (length, kmh) = (eight_to_number(metres_digits[at]), eight_to_number(usual_digits[at]))
    (metres[at], usual[at]) = (u16.wrap(length), u8.wrap(kmh))
    bad |= find_non_digits(metres_digits[at]) | ((length | (length -% 1)) >> 16)
    bad |= find_non_digits(usual_digits[at]) | ((kmh | (kmh -% 1)) >> 8)
  }

  if bad != 0 { fail GaveUp {} }
  builder.add_segments(ids, metres.map(it => Metres(it)), usual.map(it => UsualKmh(it)))
}

// Where the row before has its road and its two places, with the comma after each, if that's known.
data Names { start: Size = 0, size: Size = 0 }

// Returns false, and does nothing, unless the row has the right number of cells, no quotes, and
// numbers that are short enough to wait.
inline fn add_unquoted(
  edit builder: Builder,
  edit waiting: Waiting,
  text: [u8],
  start: Size,
  end: Int,
  edit names: Names,
  layout: Layout,
) -> Bool {
  road = next_cell(text, start, end) else return false
  id_size = road - 1 - start
  if not (1 <= id_size <= 16) { return false }

  // Most rows have the names of the row before, which then needn't be searched for commas.
  at = waiting.count
  if has_names(text, road, end, names) {
    (waiting.metres[at], waiting.usual[at]) =
      load_numbers(text, road + names.size, end, layout) else return false
  } else {
    from = next_cell(text, road, end) else return false
    to = next_cell(text, from, end) else return false
    numbers = next_cell(text, to, end) else return false
    (waiting.metres[at], waiting.usual[at]) =
      load_numbers(text, numbers, end, layout) else return false
    _ = builder.enter(text[road..from - 1], text[from..to - 1], text[to..numbers - 1], waiting: at)
    names = Names { start: road, size: numbers - road }
  }

  waiting.id_low[at] = digits.load(text, road - 1, id_size)
  waiting.id_high[at] = digits.load(text, road - 9, max(id_size - 8, 0))
  waiting.count = at + 1
  true
}

inline fn has_names(text: [u8], start: Size, end: Int, names: Names) -> Bool {
  if names.size == 0 { return false }
  if names.size > 64 {
    return text[start..end].starts_with(text[names.start..][..names.size])
  }

  (here, before) = (text[start..start + 64], text[names.start..names.start + 64])
  masks.first_set_bit(masks.bitmask_x64(lane => here[lane] != before[lane])) >= names.size
}

// Returns where the cell after this one starts, unless this one is last, long or has a quote.
inline fn next_cell(text: [u8], start: Size, end: Int) -> Size? {
  at = start + masks.first_set_bit(find_byte(text, start, ',') | find_byte(text, start, '"'))
  if at < end and text[at] == ',' { at + 1 } else { none }
}

// Returns the digits of the metres, which begin at `start`, and those of the usual speed.
inline fn load_numbers(text: [u8], start: Size, end: Int, layout: Layout) -> (u64, u64)? {
  size = end - start
  if not (0 <= size < 64) { return none }
  inside = (u64(1) << size) - 1

  // Each cell gets a bit for the comma or the line end after it.
  var cell_ends = (find_byte(text, start, ',') & inside) | (u64(1) << size)
  has_quote = (find_byte(text, start, '"') & inside) != 0
  if has_quote or cell_ends.count_ones() != layout.size - roads_csv.metres_column { return none }

  metres_size = masks.first_set_bit(cell_ends)
  for _ in roads_csv.metres_column + 1..layout.usual_column {
    cell_ends = masks.clear_first_set_bit(cell_ends)
  }

  usual_start = start + masks.first_set_bit(cell_ends) + 1
  usual_end = start + masks.first_set_bit(masks.clear_first_set_bit(cell_ends))
  if metres_size > 8 or usual_end - usual_start > 8 { return none }
  (
    digits.load(text, start + metres_size, metres_size),
    digits.load(text, usual_end, usual_end - usual_start),
  )
}

// Returns a bit for each of the 64 bytes from `start` that's this one.
inline fn find_byte(text: [u8], start: Size, byte: u8) -> u64 {
  block = text[start..start + 64]
  masks.bitmask_x64(lane => block[lane] == byte)
}
