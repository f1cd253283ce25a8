// A section is some thousands of consecutive rows of the roads file. Each is read without the
// others, so that all cores can share the file.
import unicode
import ./columns
import ./rows { Row }
import ./speeds { Metres, UsualKmh }

const fixed_columns: List<Text> = ["segment", "road", "from", "to", "metres"]

// A section's segments and stretches are numbered by u16s.
pub const max_segments = 1 << 16

// The segments between two places that listeners know. It's the smallest thing a script can name.
pub data Stretch {
  first_segment: u16,
  road_start: u16,  // the earliest stretch that leads to this one with no break in the road
  from_at: u32,     // where the name of its first place is
}

pub data Place { road: Str, from: Str, to: Str }

// Whether drivers enter this stretch from the other.
pub fn Place.follows(self, before: Place) -> Bool { @road == before.road and @from == before.to }

// `names` has a line for each unbroken road, followed by a line for each place on it.
pub data Section {
  metres: List<Metres> = [],
  usual: List<UsualKmh> = [],
  stretches: List<Stretch> = [],
  names: Text = "",
}

pub fn Section.place(self, stretch: Size) -> Place {
  start = @stretches[@stretches[stretch].road_start]
  (before, after) = @names[..start.from_at - 1].cut_last('\n')
  (from, some(rest)) = @names[@stretches[stretch].from_at..].cut('\n') else {
    panic("each name has a line end")
  }

  Place { road: after else before, from, to: rest.cut('\n').0 }
}

pub simd fn Section.encode(self) -> List<u8> {
  var bytes = List<u8>()
  columns.put(edit bytes, @metres.size, 2, at => @metres[at])
  columns.put(edit bytes, @usual.size, 1, at => @usual[at])
  columns.put(edit bytes, @stretches.size, 8, at => {
    it = @stretches[at]
    u64(it.first_segment) | (u64(it.road_start) << 16) | (u64(it.from_at) << 32)
  })

  columns.put_bytes(edit bytes, @names)
  bytes
}

pub simd fn Section.decode(bytes: [u8]) -> Section {
  var at: Size = 0
  metres = columns.next(bytes, edit at).bytes().load_le16s(it => Metres(it))
  usual = columns.next(bytes, edit at).bytes().map(it => UsualKmh(it))
  stretches = columns.next(bytes, edit at).bytes().load_le64s(it => {
    Stretch { first_segment: u16.wrap(it), road_start: u16.wrap(it >> 16), from_at: u32(it >> 32) }
  })

  names = columns.next(bytes, edit at).bytes().utf8() else panic("the names were text")
  Section { metres, usual, stretches, names }
}

pub data Layout { size: Size, usual_column: Size }

// `usual_name` chooses a column of usual speeds, and is only needed if the file has several.
pub fn read_header(row: Row, usual_name: Text?) -> Layout {
  names = row.cells()
  if names.size <= fixed_columns.size or names[..fixed_columns.size] != fixed_columns {
    fail row.error("the header has to be {fixed_columns.join(",")} and then the usual speeds")
  }

  choices = names[fixed_columns.size..]
  if Set.of(choices).size < choices.size { fail row.error("two columns have the same name") }
  chosen = match usual_name {
    some(name) => choices.find(name)
    none => if choices.size == 1 { 0 } else { none }
  }

  at = chosen else fail row.error("--usual has to be one of: {choices.join(", ")}")
  Layout { size: names.size, usual_column: fixed_columns.size + at }
}

// Where a name is in a section's `names`.
data Name { start: Size = 0, end: Size = 0 }

pub type Builder {
  pub readonly ids: List<Int> = [],
  pub readonly section: Section = Section {},
  // These are the last stretch's. They're empty at first, which no name is.
  road: Name = Name {},
  from: Name = Name {},
  to: Name = Name {},
}

pub fn Builder.new() -> Builder { Builder {} }

pub fn Builder.add_row(edit self, row: Row, layout: Layout) {
  row.check_size(layout.size)
  id = row.number(0, "segment", 0, Int.max_value())
  metres = row.number(4, "metres", 1, u16.max_value())
  usual = row.number(layout.usual_column, "the usual speed", 1, u8.max_value())
  is_same_stretch = @ids.size > 0
    and row.cell(3) == @name(@to)
    and row.cell(2) == @name(@from)
    and row.cell(1) == @name(@road)
  if not is_same_stretch {
    @start_stretch(Place {
      road: read_name(row, 1),
      from: read_name(row, 2),
      to: read_name(row, 3),
    })
  }

  @add_segment(id, u16(metres), u8(usual))
}

inline fn Builder.name(self, name: Name) -> [u8] { @section.names.bytes[name.start..name.end] }

inline fn Builder.add_segment(edit self, id: Int, metres: Metres, usual: UsualKmh) {
  @ids.push(id)
  @section.metres.push(metres)
  @section.usual.push(usual)
}

fn Builder.start_stretch(edit self, place: Place) {
  var road_start = u16(@section.stretches.size)
  if place.road.bytes == @name(@road) and place.from.bytes == @name(@to) {
    road_start = @section.stretches[road_start - 1].road_start
    @from = @to
  } else {
    @road = @add_name(place.road)
    @from = @add_name(place.from)
  }

  @to = @add_name(place.to)
  first_segment = u16(@ids.size)
  @section.stretches.push(Stretch { first_segment, road_start, from_at: u32(@from.start) })
}

fn Builder.add_name(edit self, name: Str) -> Name {
  start = @section.names.size
  @section.names.add(name)
  @section.names.push('\n')
  Name { start, end: start + name.size }
}

fn read_name(row: Row, column: Size) -> Str {
  name = row.cell(column).utf8() else fail row.error("{fixed_columns[column]} isn't UTF-8")
  if unicode.trim(name).is_empty() { fail row.error("{fixed_columns[column]} is blank") }
  for char in name.chars {
    if char.is_unsafe_to_print() {
      fail row.error("{fixed_columns[column]} has a control character")
    }
  }

  name
}
