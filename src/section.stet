// A section is some thousands of consecutive rows of the roads file. Each is read without the
// others, so that all cores can share the file.
import unicode
import ./columns
import ./rows { Row }
import ./speeds { Metres, UsualKmh }

const fixed_columns: List<Text> = ["segment", "road", "from", "to", "metres"]

pub const metres_column = 4

// A section's segments and stretches are numbered by u16s.
pub const max_segments = 1 << 16

// The segments between two places that listeners know. It's the smallest thing a script can name.
pub data Stretch {
  first_segment: u16,
  road_start: u16,  // the earliest stretch that leads to this one with no break in the road
  from_at: u32,     // where the name of its first place is
}

pub data Place { road: Str, from: Str, to: Str }

// Whether drivers enter this stretch from the other.
pub fn Place.follows(self, before: Place) -> Bool { @road == before.road and @from == before.to }

// `names` has a line for each unbroken road, followed by a line for each place on it.
pub data Section {
  metres: List<Metres> = [],
  usual: List<UsualKmh> = [],
  stretches: List<Stretch> = [],
  names: Text = "",
}

pub fn Section.place(self, stretch: Size) -> Place {
  start = @stretches[@stretches[stretch].road_start]
  (before, after) = @names[..start.from_at - 1].cut_last('\n')
  (from, some(rest)) = @names[@stretches[stretch].from_at..].cut('\n') else {
    panic("each name has a line end")
  }

  Place { road: after else before, from, to: rest.cut('\n').0 }
}

pub simd fn Section.encode(self) -> List<u8> {
  var bytes = List<u8>()
  columns.put(edit bytes, @metres.size, 2, at => @metres[at])
  columns.put(edit bytes, @usual.size, 1, at => @usual[at])
  columns.put(edit bytes, @stretches.size, 8, at => {
    it = @stretches[at]
    u64(it.first_segment) | (u64(it.road_start) << 16) | (u64(it.from_at) << 32)
  })

  columns.put_bytes(edit bytes, @names)
  bytes
}

pub simd fn Section.decode(bytes: [u8]) -> Section {
  var at: Size = 0
  metres = columns.next(bytes, edit at).bytes().load_le16s(it => Metres(it))
  usual = columns.next(bytes, edit at).bytes().map(it => UsualKmh(it))
  stretches = columns.next(bytes, edit at).bytes().load_le64s(it => {
    Stretch { first_segment: u16.wrap(it), road_start: u16.wrap(it >> 16), from_at: u32(it >> 32) }
  })

  names = columns.next(bytes, edit at).bytes().utf8() else panic("the names were text")
  Section { metres, usual, stretches, names }
}

pub data Layout { size: Size, usual_column: Size }

// `usual_name` chooses a column of usual speeds, and is only needed if the file has several.
pub fn read_header(row: Row, usual_name: Text?) -> Layout {
  names = row.cells()
  if names.size <= fixed_columns.size or names[..fixed_columns.size] != fixed_columns {
    fail row.error("the header has to be {fixed_columns.join(",")} and then the usual speeds")
  }

  choices = names[fixed_columns.size..]
  if Set.of(choices).size < choices.size { fail row.error("two columns have the same name") }
  chosen = match usual_name {
    some(name) => choices.find(name)
    none => if choices.size == 1 { 0 } else { none }
  }

  at = chosen else fail row.error("--usual has to be one of: {choices.join(", ")}")
  Layout { size: names.size, usual_column: fixed_columns.size + at }
}

// Where a name is in a section's `names`.
data Name { start: Size = 0, end: Size = 0 }

pub type Builder {
  pub readonly ids: List<Int> = [],
  pub readonly section: Section = Section {},
  // These are the last stretch's.
  road: Name = Name {},
  from: Name = Name {},
  to: Name = Name {},
}

// It has room for this many segments, and can grow.
pub fn Builder.new(room: Size) -> Builder {
  var builder = Builder {}
  builder.ids.reserve_exact(room)
  builder.section.metres.reserve_exact(room)
  builder.section.usual.reserve_exact(room)
  builder
}

pub fn Builder.add_row(edit self, row: Row, layout: Layout) {
  row.check_size(layout.size)
  id = row.number(0, "segment", 0, Int.max_value())
  metres = row.number(metres_column, "metres", 1, u16.max_value())
  usual = row.number(layout.usual_column, "the usual speed", 1, u8.max_value())
  @enter(row.cell(1), row.cell(2), row.cell(3)) catch bad { fail row.error(bad.problem) }
  @add_segment(id, u16(metres), u8(usual))
}

pub data BadName { problem: Text }

// Says where the next segment is. That starts a stretch, unless it has the last one's names.
pub fn Builder.enter(edit self, road: [u8], from: [u8], to: [u8]) {
  is_same_road = @ids.size > 0 and road == @name(@road)
  if is_same_road and to == @name(@to) and from == @name(@from) { return }

  var road_start = u16(@section.stretches.size)
  if is_same_road and from == @name(@to) {
    road_start = @section.stretches[road_start - 1].road_start
    @from = @to
  } else {
    @road = @add_name(read_name(road, "road"))
    @from = @add_name(read_name(from, "from"))
  }

  @to = @add_name(read_name(to, "to"))
  first_segment = u16(@ids.size)
  @section.stretches.push(Stretch { first_segment, road_start, from_at: u32(@from.start) })
}

inline fn Builder.name(self, name: Name) -> [u8] { @section.names.bytes[name.start..name.end] }

pub inline fn Builder.add_segment(edit self, id: Int, metres: Metres, usual: UsualKmh) {
  @ids.push(id)
  @section.metres.push(metres)
  @section.usual.push(usual)
}

fn Builder.add_name(edit self, name: Str) -> Name {
  start = @section.names.size
  @section.names.add(name)
  @section.names.push('\n')
  Name { start, end: start + name.size }
}

fn read_name(cell: [u8], column: Str) -> Str {
  name = cell.utf8() else fail BadName { problem: "{column} isn't UTF-8" }
  if unicode.trim(name).is_empty() { fail BadName { problem: "{column} is blank" } }
  for char in name.chars {
    if char.is_unsafe_to_print() { fail BadName { problem: "{column} has a control character" } }
  }

  name
}
