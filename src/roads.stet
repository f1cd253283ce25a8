// The roads file: each segment in driving order, with its length and its usual speed.
import unicode
import ./id_index { IdIndex }
import ./rows { Row }
import ./speeds { Metres, UsualKmh }

const fixed_columns: List<Text> = ["segment", "road", "from", "to", "metres"]

// The segments between two places that listeners know. It's the smallest thing a script can name.
pub data Stretch {
  road: Text,
  from: Text,
  to: Text,
  first_segment: Size,
  follows_on: Bool,  // whether drivers enter it from the stretch before it in the file
}

// Outside this module, a segment or a stretch is known by its position in these lists.
pub type Roads {
  pub readonly ids: List<Int> = [],
  pub readonly metres: List<Metres> = [],
  pub readonly usual: List<UsualKmh> = [],
  pub readonly stretches: List<Stretch> = [],
  index: IdIndex = IdIndex.empty(),  // built once every segment has been read
}

pub fn Roads.size(self) -> Size { @ids.size }

pub fn Roads.find(self, id: Int) -> Size? { @index.find(@ids, id) }

// Like `find`, but quicker if the segment is at `guess` or just after it.
pub fn Roads.find_near(self, id: Int, guess: Size) -> Size? {
  for segment in guess..min(guess + 4, @size()) {
    if @ids[segment] == id { return segment }
  }

  @find(id)
}

pub fn Roads.stretch_of(self, segment: Size) -> Size {
  @stretches.partition_point(stretch => stretch.first_segment <= segment) - 1
}

// The position after the stretch's last segment.
pub fn Roads.end_of(self, stretch: Size) -> Size {
  @stretches.get(stretch + 1)?.first_segment else @size()
}

data Layout { size: Size, usual_column: Size }

pub type Parser {
  usual_name: Text?,
  layout: Layout? = none,
  roads: Roads = Roads {},
  lines: List<Int> = [],  // each segment's line in the file
}

// `usual_name` chooses a column of usual speeds, and is only needed if the file has several.
pub fn Parser.new(take usual_name: Text?) -> Parser { Parser { usual_name } }

pub fn Parser.add(edit self, row: Row) {
  if @layout is some(layout) {
    row.check_size(layout.size)
    @roads.add(row, layout.usual_column)
    @lines.push(row.line)
  } else {
    @layout = read_header(row, @usual_name)
  }
}

pub fn Parser.finish(take self) -> Roads {
  if @roads.size() == 0 {
    fail rows.BadLine { line: 1, problem: "the file has no segments" }
  }

  @roads.index = IdIndex.of(@roads.ids) catch repeated {
    problem = "segment {@roads.ids[repeated.position]} is listed twice"
    fail rows.BadLine { line: @lines[repeated.position], problem }
  }

  take @roads
}

fn read_header(row: Row, usual_name: Text?) -> Layout {
  names = row.cells()
  if names.size <= fixed_columns.size or names[..fixed_columns.size] != fixed_columns {
    fail row.error("the header has to be {fixed_columns.join(",")} and then the usual speeds")
  }

  choices = names[fixed_columns.size..]
  if Set.of(choices).size < choices.size { fail row.error("two columns have the same name") }
  chosen = match usual_name {
    some(name) => choices.find(name)
    none => if choices.size == 1 { 0 } else { none }
  }

  at = chosen else fail row.error("--usual has to be one of: {choices.join(", ")}")
  Layout { size: names.size, usual_column: fixed_columns.size + at }
}

fn Roads.add(edit self, row: Row, usual_column: Size) {
  id = row.number(0, "segment", 0, Int.max_value())
  metres = row.number(4, "metres", 1, u16.max_value())
  usual = row.number(usual_column, "the usual speed", 1, u8.max_value())
  if not (@stretches.last() is some(last) and last.is_named_by(row)) { @start_stretch(row) }
  @ids.push(id)
  @metres.push(u16(metres))
  @usual.push(u8(usual))
}

fn Stretch.is_named_by(self, row: Row) -> Bool {
  row.cell(3) == @to.bytes and row.cell(2) == @from.bytes and row.cell(1) == @road.bytes
}

fn Roads.start_stretch(edit self, row: Row) {
  road = read_name(row, 1)
  from = read_name(row, 2)
  to = read_name(row, 3)
  follows_on = @stretches.last() is some(last) and last.road == road and last.to == from
  @stretches.push(Stretch { road, from, to, first_segment: @size(), follows_on })
}

fn read_name(row: Row, column: Size) -> Text {
  name = row.cell(column).utf8() else fail row.error("{fixed_columns[column]} isn't UTF-8")
  if unicode.trim(name).is_empty() { fail row.error("{fixed_columns[column]} is blank") }
  for char in name.chars {
    if char.is_unsafe_to_print() {
      fail row.error("{fixed_columns[column]} has a control character")
    }
  }

  name
}
