// Reads a roads file on all cores, and gives the same roads as `listing.Parser` or gives up.
import cores
import masks
import cpu/simd512
import ./catalog { Catalog, Draft, Packed }
import ./lines { GaveUp, Share, Source, Window }
import ./rows
import ./section { Builder, Layout }
import ./speeds { Metres, UsualKmh }
import ./store { Store }

// The rows in this many bytes become a section. A row has at least 12, so it can't have too many.
const default_section_bytes = 12 * section.max_segments

// A section is read a part at a time, to stay in the cache.
const windows_per_section = 6

pub fn read(
  source: Source,
  usual_name: Text?,
  take parts: Store,
  section_bytes: Size = default_section_bytes,
) -> Catalog {
  var header: Layout? = none
  source.read_header(row => { header = section.read_header(row, usual_name) })
  layout = header else panic("there's a header")

  draft = cores.fold(
    catalog.numbers_below((source.end - source.start).ceil_div(section_bytes)),
    :in_order,
    Draft.new(parts),
    number => {
      start = source.start + number * section_bytes
      read_section(source, Share { start, end: min(start + section_bytes, source.end) }, layout)
    },
    (edit so_far, take packed) => so_far.add(packed),
  )

  if draft.is_empty() { fail GaveUp {} }
  draft.finish()
}

fn read_section(source: Source, share: Share, layout: Layout) -> Packed {
  window_size = (share.end - share.start).ceil_div(windows_per_section)
  var window = Window.new(), builder = Builder.new()
  for start in share.start..share.end by window_size {
    window.load(source, start, min(start + window_size, share.end))
    if start == share.start { builder.reserve((windows_per_section + 1) * window.size()) }
    add_rows(edit builder, window, layout)
  }

  Packed.of(builder.section(), builder.ids)
}

simd fn add_rows(edit builder: Builder, window: Window, layout: Layout) {
  simd512.enable()
  text = window.text[..]
  ends = window.line_ends()
  var names = text[..0]
  for at in 0..window.size() {
    start = Size(ends[at]) + 1
    end = ends[at + 1] - Int(text[ends[at + 1] - 1] == '\r')
    if read_unquoted(text, start, end, names, layout) is some(it) {
      if it.has_new_names {
        names = text[it.names_start..it.names_end]
        enter_place(edit builder, names)
      }

      builder.add_segment(it.id, it.metres, it.usual)
    } else {
      rows.split_line(window.line(at), row => builder.add_row(row, layout))
      names = text[..0]
    }
  }
}

fn enter_place(edit builder: Builder, names: [u8]) {
  (road, some(places)) = names[..names.size - 1].cut(',') else panic("there are three names")
  (from, some(to)) = places.cut(',') else panic("there are three names")
  builder.enter(road, from, to)
}

// The names are the road's and the two places', each with the comma after it.
data Unquoted {
  id: Int,
  names_start: Size,
  names_end: Size,
  has_new_names: Bool,
  metres: Metres,
  usual: UsualKmh,
}

// Returns none unless the row is valid, apart from its names, and has no quotes. Most rows have the
// names of the row before, which then needn't be searched for commas.
inline fn read_unquoted(
  text: [u8],
  start: Size,
  end: Int,
  names_before: [u8],
  layout: Layout,
) -> Unquoted? {
  id_end = start + masks.first_set_bit(find_byte(text, start, ','))
  if id_end >= end { return none }
  id = try text[start..id_end].parse_digits(10)

  names_start = id_end + 1
  has_new_names = names_before.is_empty() or not text[names_start..end].starts_with(names_before)
  names_end = names_start
    + if has_new_names { try size_of_names(text[names_start..end]) } else { names_before.size }

  // Each cell that's left gets a bit for the comma or the line end after it.
  size = end - names_end
  if not (0 <= size < 64) { return none }
  inside = (u64(1) << size) - 1
  var cell_ends = (find_byte(text, names_end, ',') & inside) | (u64(1) << size)
  has_quote = (find_byte(text, names_end, '"') & inside) != 0
  if has_quote or cell_ends.count_ones() != layout.size - section.metres_column { return none }

  metres = try text[names_end..names_end + masks.first_set_bit(cell_ends)].parse_digits(10)
  for _ in section.metres_column + 1..layout.usual_column {
    cell_ends = masks.clear_first_set_bit(cell_ends)
  }

  usual_start = names_end + masks.first_set_bit(cell_ends) + 1
  usual_end = names_end + masks.first_set_bit(masks.clear_first_set_bit(cell_ends))
  usual = try text[usual_start..usual_end].parse_digits(10)
  Unquoted {
    id,
    names_start,
    names_end,
    has_new_names,
    metres: try Metres.of(metres),
    usual: try UsualKmh.of(usual),
  }
}

// Returns a bit for each of the 64 bytes from `start` that's this one.
inline fn find_byte(text: [u8], start: Size, byte: u8) -> u64 {
  block = text[start..start + 64]
  masks.bitmask_x64(lane => block[lane] == byte)
}

fn size_of_names(cells: [u8]) -> Size? {
  var size = 0
  for _ in 0..3 { size += (try cells[size..].find(',')) + 1 }
  if cells[..size].has('"') { none } else { size }
}
