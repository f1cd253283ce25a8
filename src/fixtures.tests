// Helpers that make the program's values from the text of its files.
import time
import ./feed { Feed }
import ./roads { Roads }
import ./rows

fn each_row(text: [u8], handle: fn(rows.Row) fails rows.BadLine) {
  var splitter = rows.Splitter.new()
  splitter.add(text, handle)
  splitter.finish(handle)
}

pub fn parse_roads(text: [u8], usual_name: Text? = none) -> Roads {
  var parser = roads.Parser.new(usual_name)
  each_row(text, row => parser.add(row))
  parser.finish()
}

pub fn eight_o_clock() -> Moment { time.parse("2027-01-08T08:00:00Z") else panic("that's a time") }

pub fn parse_feed(text: [u8], roads: Roads) -> Feed {
  var parser = feed.Parser.new(roads, eight_o_clock())
  each_row(text, row => parser.add(roads, row))
  parser.finish()
}
