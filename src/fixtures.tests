// Helpers that make the program's values from the text of its files.
import ./roads { Roads }
import ./rows

fn each_row(text: [u8], handle: fn(rows.Row) fails rows.BadLine) {
  var splitter = rows.Splitter.new()
  splitter.add(text, handle)
  splitter.finish(handle)
}

pub fn parse_roads(text: [u8], usual_name: Text? = none) -> Roads {
  var parser = roads.Parser.new(usual_name)
  each_row(text, row => parser.add(row))
  parser.finish()
}
