// Reads the roads file a row at a time, and says which line has its first mistake.
import ./catalog { Catalog, Draft, Packed }
import ./id_index { IdIndex }
import ./rows { BadLine, Row }
import ./section { Builder, Layout, Section }
import ./store { Store }

pub data Listing { sections: List<Section>, index: IdIndex }

pub fn Listing.into_catalog(take self) -> Catalog {
  var draft = Draft.new(Store.in_memory()), start = 0
  {
    for it in take @sections {
      end = start + it.size
      draft.add(Packed.of(it, @index.ids[start..end]))
      start = end
    }

    draft.finish()
  } catch _ {
    panic("the store is in memory, and the index has each id once")
  }
}

pub type Parser {
  usual_name: Text?,
  section_size: Size,
  layout: Layout? = none,
  builder: Builder = Builder.new(),
  sections: List<Section> = [],
  ids: List<Int> = [],
  lines: List<Int> = [],  // each segment's line in the file
}

pub fn Parser.new(take usual_name: Text?, section_size: Size = 8192) -> Parser {
  require 1 <= section_size <= section.max_segments

  Parser { usual_name, section_size }
}

pub fn Parser.add(edit self, row: Row) {
  if @layout is some(layout) {
    if @builder.ids.size == @section_size { @end_section() }
    @builder.add_row(row, layout)
    @lines.push(row.line)
  } else {
    @layout = section.read_header(row, @usual_name)
  }
}

fn Parser.end_section(edit self) {
  @ids.extend(@builder.ids)
  @sections.push(@builder.section())
  @builder = Builder.new()
}

pub fn Parser.finish(take self) -> Listing {
  if @lines.is_empty() {
    fail BadLine { line: 1, problem: "the file has no segments" }
  }

  @end_section()
  index = IdIndex.of(take @ids) catch repeated {
    problem = "segment {repeated.id} is listed twice"
    fail BadLine { line: @lines[repeated.position], problem }
  }

  Listing { sections: take @sections, index }
}
