// Makes the program's values from the text of its files, and that text from made-up roads.
import io
import sim
import time
import ./plain { Segment }
import ./feed { Feed }
import ./id_index { IdIndex }
import ./lines { Source }
import ./listing { Listing }
import ./roads { Roads }
import ./rows

pub fn each_row(text: [u8], handle: fn(rows.Row) fails rows.BadLine) {
  var splitter = rows.Splitter.new()
  splitter.add(text, handle)
  splitter.finish(handle)
}

// The test has to provide a disk.
pub fn source_of(text: [u8]) -> Source {
  io.save("file.csv", text, durable: false)
  Source.open("file.csv")
}

// The sections are tiny, so that stretches and jams cross from one to the next.
pub fn parse_listing(text: [u8], usual_name: Text? = none, section_size: Size = 3) -> Listing {
  var parser = listing.Parser.new(usual_name, section_size)
  each_row(text, row => parser.add(row))
  parser.finish()
}

pub fn parse_roads(text: [u8], usual_name: Text? = none) -> Roads {
  Roads.of(parse_listing(text, usual_name).sections)
}

pub fn eight_o_clock() -> Moment {
  time.parse("2027-01-08T08:00:00Z") else panic("that's a time")
}

pub fn parse_feed(text: [u8], index: IdIndex) -> Feed {
  var parser = feed.Parser.new(index)
  each_row(text, row => parser.add(index, row))
  parser.finish(eight_o_clock())
}

pub fn parse_both(segments: [Segment]) -> (Roads, Feed) {
  listed = parse_listing(roads_text(segments))
  (Roads.of(listed.sections), parse_feed(feed_text(segments), listed.index))
}

// Unless there are ids, a segment's id is its position.
pub fn roads_text(segments: [Segment], ids: [Int] = []) -> Text {
  var text = "segment,road,from,to,metres,usual\n"
  for at, it in segments {
    text.add("{ids.get(at) else at},{it.road},{it.from},{it.to},{it.metres},{it.usual}\n")
  }

  text
}

pub fn feed_text(segments: [Segment], now: Moment = eight_o_clock()) -> Text {
  var text = "segment,kmh,vehicles,time\n"
  for id, segment in reverse segments {
    taken = now - Duration.from_seconds(segment.age)
    kmh = if segment.is_closed { "closed" } else { "{segment.kmh}" }
    if segment.vehicles > 0 { text.add("{id},{kmh},{segment.vehicles},{taken}\n") }
  }

  text
}

// Makes a road with a letter for each 500 m segment. A space is a
// junction, and they're named A, B, C and so on. A slash is a piece of road that isn't covered, and
// an at sign leads the road before it back to where that began.
//
//   .  as usual     s  60 seconds more     S  340 seconds more     X  closed     ?  no reading
pub fn sketch(picture: Str) -> List<Segment> {
  var segments = List<Segment>(), place: u8 = 'A'
  for letter in picture.bytes {
    usual = Segment {
      road: "the M1",
      from: "{Char(place)}",
      to: "{Char(place + 1)}",
      metres: 500,
      usual: 90,
      kmh: 90,
      vehicles: 10,
    }

    match letter {
      ' ' => place += 1
      '/' => place += 2
      '@' => close_ring(edit segments)
      '.' => segments.push(usual)
      's' => segments.push(Segment { ..usual, usual: 60, kmh: 20 })
      'S' => segments.push(Segment { ..usual, kmh: 5 })
      '?' => segments.push(Segment { ..usual, vehicles: 0 })
      'X' => segments.push(Segment { ..usual, is_closed: true })
      else => panic("that letter has no meaning")
    }
  }

  segments
}

// Changes the last place of the last unbroken road to its first.
pub fn close_ring(edit segments: List<Segment>) {
  last = segments.last() else return
  (first, _) = plain.road_around(segments, segments.size - 1)
  (start, from) = (copy segments[first].from, copy last.from)
  for edit it in segments[first..] {
    if it.from == from { it.to = start }
  }
}

// Makes roads with no readings, whose lengths lie around the rules' limits. Some are rings.
pub fn any_roads(size: Int) -> List<Segment> {
  var segments = List<Segment>(), road = 0, place = 0
  for _ in 0..size {
    step = Sim.below(12)
    if step < 2 and Sim.below(2) == 1 { close_ring(edit segments) }
    match step {
      0 => (road, place) = (road + 1, place + 1)
      1 => place += 2
      2..=6 => place += 1
      else => {}
    }

    segments.push(Segment {
      road: "R{road}",
      from: "P{place}",
      to: "P{place + 1}",
      metres: sim.one_of([250, 1, 251, 500, 501, 2000]),
      usual: sim.one_of([90, 30, 2]),
    })
  }

  if Sim.below(2) == 1 { close_ring(edit segments) }
  segments
}

pub fn with_any_readings(segments: [Segment]) -> List<Segment> {
  segments.map(segment => Segment {
    ..segment,
    kmh: sim.one_of([90, 90, 120, 72, 60, 20, 8, 0]),
    vehicles: sim.one_of([9, 9, 9, 9, 3, 1]),
    age: sim.one_of([0, 0, 0, 0, 400, 700]),
    is_closed: Sim.below(20) == 19,
  })
}

// Loses some of the readings, and makes others thinner or older.
pub fn with_data_lost(segments: [Segment]) -> List<Segment> {
  segments.map(segment => match Sim.below(8) {
    1 => Segment { ..segment, vehicles: 0, is_closed: false }
    2 => Segment { ..segment, vehicles: segment.vehicles / 3 }
    3 => Segment { ..segment, age: segment.age + Sim.below(1000) }
    else => segment
  })
}

// From 1 to 19 digits.
pub fn any_id() -> Int {
  limit = 10.pow(sim.one_of([1, 2, 8, 9, 10, 10, 16, 17, 18]))
  if Sim.below(30) == 29 { Int.max_value() - Sim.below(1000) } else { Sim.below(limit) }
}

// They all differ.
pub fn any_ids(count: Size) -> List<Int> {
  var ids = Set<Int>()
  for _ in 0..count {
    var id = any_id()
    while ids.has(id) { id = id % 1000 + 1 }
    ids.add(id)
  }

  ids.keys()
}

pub data TimeStyle { offset: Duration, zone: Text, line_end: Text }

pub fn any_time_style() -> TimeStyle {
  (offset, zone) =
    sim.one_of([(0h, "Z"), (0h, "Z"), (0h, ".5Z"), (0h, ".12345678Z"), (-90m, "-01:30")])
  TimeStyle { offset, zone, line_end: sim.one_of(["\n", "\r\n"]) }
}

// A valid row of a readings file, which is usually in the given style.
pub fn any_reading_line(id: Int, now: Moment, usual_style: TimeStyle) -> Text {
  style = if Sim.below(10) == 9 { any_time_style() } else { usual_style }
  age = sim.one_of([Sim.below(900), Sim.below(900), 899, 900, -60, -61, 90_000])
  clock = "{now + style.offset - Duration.from_seconds(age)}".first_bytes(19)
  kmh = sim.one_of(["{Sim.below(256)}", "{Sim.below(256)}", "7", "", "closed", "007", "0090"])
  vehicles = sim.one_of(["{Sim.below(7)}", "{Sim.below(1100)}", "10", "", "003", "65535", "\"4\""])
  blank = if Sim.below(20) == 19 { copy style.line_end } else { "" }
  "{id},{kmh},{vehicles},{clock}{style.zone}{style.line_end}{blank}"
}
