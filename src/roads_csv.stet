// The columns of the roads file.
import ./rows { Row }
import ./section { Builder }
import ./speeds { Metres, UsualKmh }

const fixed_columns: List<Text> = ["segment", "road", "from", "to", "metres"]

pub const metres_column = 4

pub data Layout { size: Size, usual_column: Size }

// `usual_name` chooses a column of usual speeds, and is only needed if the file has several.
pub fn read_header(row: Row, usual_name: Text?) -> Layout {
  names = row.cells()
  if names.size <= fixed_columns.size or names[..fixed_columns.size] != fixed_columns {
    fail row.error("the header has to be {fixed_columns.join(",")} and then the usual speeds")
  }

  choices = names[fixed_columns.size..]
  if Set.of(choices).size < choices.size { fail row.error("two columns have the same name") }
  chosen = match usual_name {
    some(name) => choices.find(name)
    none => if choices.size == 1 { 0 } else { none }
  }

  at = chosen else fail row.error("--usual has to be one of: {choices.join(", ")}")
  Layout { size: names.size, usual_column: fixed_columns.size + at }
}

// Returns whether the row starts one of the builder's stretches.
pub fn add_row(edit builder: Builder, row: Row, layout: Layout) -> Bool {
  row.check_size(layout.size)
  id = row.number(0, "segment", 0, Int.max_value())
  metres = row.number(metres_column, "metres", 1, u16.max_value())
  usual = row.number(layout.usual_column, "the usual speed", 1, u8.max_value())
  starts_stretch = builder.enter(row.cell(1), row.cell(2), row.cell(3)) catch bad {
    fail row.error(bad.problem)
  }

  builder.add_segments([id], [Metres(metres)], [UsualKmh(usual)])
  starts_stretch
}
