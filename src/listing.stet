// Reads the roads file a row at a time, and says which line has its first mistake.
import ./catalog { Catalog, Draft, Packed }
import ./id_index { IdIndex }
import ./roads_csv { Layout }
import ./rows { BadLine, Row }
import ./section { Builder, Section }
import ./store { Store }

pub data Listing { sections: List<Section>, index: IdIndex }

pub fn Listing.into_catalog(take self) -> Catalog {
  var draft = Draft.new(Store.in_memory()), start = 0
  {
    for it in take @sections {
      end = start + it.size
      draft.add(Packed.of(it, @index.ids[start..end]))
      start = end
    }

    draft.finish()
  } catch _ {
    panic("the store is in memory, and the index has each id once")
  }
}

pub type Parser {
  usual_name: Text?,
  section_size: Size,
  layout: Layout? = none,
  builder: Builder = Builder.new(),
  sections: List<Section> = [],
  ids: List<Int> = [],
  lines: List<Int> = [],             // each segment's line in the file
  stretches: Set<List<u8>> = Set(),  // each one's three names
  last_stretch: List<u8> = [],
}

pub fn Parser.new(take usual_name: Text?, section_size: Size = 8192) -> Parser {
  require 1 <= section_size <= section.max_segments

  Parser { usual_name, section_size }
}

pub fn Parser.add(edit self, row: Row) {
  if @layout is some(layout) {
    if @builder.ids.size == @section_size { @end_section() }
    starts_stretch = roads_csv.add_row(edit @builder, row, layout)
    @lines.push(row.line)
    if starts_stretch { @check_stretch(row) }
  } else {
    @layout = roads_csv.read_header(row, @usual_name)
  }
}

// The row is the first of a stretch, or of a section.
fn Parser.check_stretch(edit self, row: Row) {
  names = concat([row.cell(1), "\n", row.cell(2), "\n", row.cell(3)])
  if names != @last_stretch and not @stretches.add(names) {
    _ = index_of(@ids + @builder.ids, @lines)  // An id that's listed twice is the earlier mistake.
    cells = row.cells()
    place = "{cells[1]} between {cells[2]} and {cells[3]}"
    fail row.error("the rows for {place} have to be next to each other")
  }

  @last_stretch = names
}

fn Parser.end_section(edit self) {
  @ids.extend(@builder.ids)
  @sections.push(@builder.section())
  @builder = Builder.new()
}

pub fn Parser.finish(take self) -> Listing {
  if @lines.is_empty() {
    fail BadLine { line: 1, problem: "the file has no segments" }
  }

  @end_section()
  Listing { sections: take @sections, index: index_of(take @ids, @lines) }
}

fn index_of(take ids: List<Int>, lines: [Int]) -> IdIndex {
  IdIndex.of(ids) catch repeated {
    fail BadLine {
      line: lines[repeated.position],
      problem: "segment {repeated.id} is listed twice",
    }
  }
}
