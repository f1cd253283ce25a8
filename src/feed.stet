// The readings file: at most one row for each segment, in any order.
import time
import ./roads { Roads }
import ./rows { Row }
import ./speeds { Reading, Readings }

// The time comes last, so that a file that's cut off inside a row is refused.
const columns: List<Text> = ["segment", "kmh", "vehicles", "time"]

// A feed's clock may be this far ahead of ours. A reading from further in the future is a gap.
const max_clock_error = 1m

pub data Feed {
  readings: Readings,       // A closed segment has a gap here.
  closed: List<Size> = [],  // in no particular order
  known: Int = 0,           // how many segments have a closure, or a reading that's good evidence
  ignored: Int = 0,         // how many rows were for segments that the roads file doesn't have
}

pub type Parser {
  now: Moment,
  feed: Feed,
  is_listed: List<Bool>,
  has_header: Bool = false,
  likely_next: Size = 0,  // Most feeds are in the order of the roads file.
}

pub fn Parser.new(roads: Roads, now: Moment) -> Parser {
  feed = Feed { readings: Readings.gaps(roads.size()) }
  Parser { now, feed, is_listed: List.filled(roads.size(), false) }
}

pub fn Parser.add(edit self, roads: Roads, row: Row) {
  if not @has_header {
    if row.cells() != columns { fail row.error("the header has to be {columns.join(",")}") }
    @has_header = true
    return
  }

  row.check_size(columns.size)
  id = row.number(0, "segment", 0, Int.max_value())
  report = read_report(row)
  taken = read_time(row.cell(3)) else fail row.error("time has to be like 2027-01-08T08:00:00Z")
  segment = roads.find_near(id, @likely_next) else {
    @feed.ignored += 1
    return
  }

  if @is_listed[segment] { fail row.error("segment {id} is listed twice") }
  @is_listed[segment] = true
  @likely_next = segment + 1
  age = usable_age(taken, @now) else return
  match report {
    :gap => {}
    :closed => @feed.closed.push(segment)
    :speed(kmh, vehicles) => @feed.readings.set(segment, Reading { kmh, vehicles, age })
  }

  if report is :closed or @feed.readings.get(segment).is_evidence() { @feed.known += 1 }
}

pub fn Parser.finish(take self) -> Feed { take @feed }

type Report = gap | closed | speed(kmh: u8, vehicles: u16)

fn read_report(row: Row) -> Report {
  if row.cell(1).is_empty() { return :gap }
  if row.cell(1) == "closed".bytes { return :closed }
  kmh = row.number(1, "kmh", 0, u8.max_value())
  if row.cell(2).is_empty() { return :gap }
  vehicles = row.number(2, "vehicles", 0, u16.max_value())
  if vehicles == 0 { :gap } else { :speed(u8(kmh), u16(vehicles)) }
}

// `time.parse` also takes an offset of hours alone, which is what's left if +05:30 is cut short.
fn read_time(cell: [u8]) -> Moment? {
  if cell.get(cell.size - 3) is some('+' | '-') { none } else { time.parse(cell) }
}

// In whole seconds, or none if the row is stale or from the future.
fn usable_age(taken: Moment, now: Moment) -> u16? {
  if taken > now + max_clock_error { return none }
  age = max((now - taken).seconds(), 0)
  if age < speeds.stale_age { u16(age) } else { none }
}
