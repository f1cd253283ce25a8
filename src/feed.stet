// The readings file: at most one row for each segment, in any order.
import time
import cpu/simd512
import ./id_index { IdIndex }
import ./rows { Row }
import ./speeds { Entry, Reading, Readings }

// The time comes last, so that a file that's cut off inside a row is refused.
const columns: List<Text> = ["segment", "kmh", "vehicles", "time"]

// A feed's clock may be this far ahead of ours. A reading from further in the future is a gap.
pub const max_clock_error = 1m

pub data Feed {
  readings: Readings,  // A closed segment has a gap here.
  closed: List<Size>,
  known: Int,    // how many segments have a closure, or a reading that's good evidence
  ignored: Int,  // how many rows were for segments that the roads file doesn't have
}

// The tallies have to cover each entry once.
pub fn Feed.of(take blocks: List<List<Entry>>, tallies: [Tally], ignored: Int) -> Feed {
  closed = tallies.flat_map(it => it.closed)
  known = tallies.sum(it => it.evidence) + closed.size
  Feed { readings: Readings.of(blocks), closed, known, ignored }
}

// Of some segments, those that are closed, and how many have a row or good evidence.
pub data Tally { closed: List<Size> = [], listed: Int = 0, evidence: Int = 0 }

// `first` is the segment of the first entry.
pub simd fn Tally.of(entries: [Entry], first: Size) -> Tally {
  simd512.enable()
  var listed: u32 = 0, evidence: u32 = 0
  for entry in entries {
    listed +%= u32(entry != speeds.no_row)
    evidence +%= u32(Reading.of(entry).is_evidence())
  }

  var closed = List<Size>(), at = 0
  while entries[at..].find(speeds.closed) is some(ahead) {
    closed.push(first + at + ahead)
    at += ahead + 1
  }

  Tally { closed, listed, evidence }
}

pub type Parser {
  now: Moment,
  entries: List<Entry>,
  ignored: Int = 0,
  has_header: Bool = false,
  likely_next: Size = 0,  // Most feeds are in the order of the roads file.
}

pub fn Parser.new(index: IdIndex, now: Moment) -> Parser {
  claim result.entries.size == index.ids.size and result.now == now
  claim every entry in result.entries { entry == speeds.no_row }

  Parser { now, entries: List.filled(index.ids.size, speeds.no_row) }
}

pub fn Parser.add(edit self, index: IdIndex, row: Row) {
  claim @entries.size == old @entries.size and @now == old @now

  // Only the row's own segment changes, so one that has no row is left as a gap.
  claim every segment, entry in @entries {
    if entry != (old @entries)[segment] {
      read_row(row, @now) returns said and index.ids.get(segment) == said.0 and entry == said.1
    }
  }

  if not @has_header {
    check_header(row)
    @has_header = true
    return
  }

  (id, entry) = read_row(row, @now)
  segment = index.find_near(id, @likely_next) else {
    @ignored += 1
    return
  }

  if @entries[segment] != speeds.no_row { fail row.error("segment {id} is listed twice") }
  @entries[segment] = entry
  @likely_next = segment + 1
}

pub fn Parser.finish(take self) -> Feed {
  tally = Tally.of(@entries, 0)
  Feed.of([take @entries], [tally], @ignored)
}

pub fn check_header(row: Row) {
  if row.cells() != columns { fail row.error("the header has to be {columns.join(",")}") }
}

// Whether the entry is right for a row with these cells, and this age in microseconds.
pub spec fn is_entry_for(entry: Int, kmh: [u8], vehicles: [u8], age: Int) -> Bool {
  is_current = -60_000_000 <= age < 900_000_000
  if is_current and kmh == "closed".bytes {
    entry == speeds.closed
  } else if not is_current or kmh.is_empty() or vehicles.is_empty() {
    entry == speeds.gap
  } else if vehicles.parse_digits(10) == 0 {
    entry == speeds.gap
  } else {
    kmh.parse_digits(10) is some(speed)
      and vehicles.parse_digits(10) is some(count)
      and speeds.holds(entry, speed, min(count, 5), max(age, 0) / 1_000_000)
  }
}

// Returns the segment's id, and what the row says about it.
pub fn read_row(row: Row, now: Moment) -> (Int, Entry) {
  claim if succeeds { row.size() == 4 and row.cell(0).parse_digits(10) == result.0 }
  claim if succeeds {
    time.parse(row.cell(3)) is some(taken)
      and is_entry_for(result.1, row.cell(1), row.cell(2), now.micros() - taken.micros())
  }

  row.check_size(columns.size)
  id = row.number(0, "segment", 0, Int.max_value())
  report = read_report(row)
  taken = read_time(row.cell(3)) else fail row.error("time has to be like 2027-01-08T08:00:00Z")
  age = usable_age(taken, now) else return (id, speeds.gap)
  match report {
    :gap => (id, speeds.gap)
    :closed => (id, speeds.closed)
    :speed(kmh, vehicles) => (id, Reading { kmh, vehicles, age }.entry())
  }
}

type Report = gap | closed | speed(kmh: u8, vehicles: u16)

fn read_report(row: Row) -> Report {
  if row.cell(1).is_empty() { return :gap }
  if row.cell(1) == "closed".bytes { return :closed }
  kmh = row.number(1, "kmh", 0, u8.max_value())
  if row.cell(2).is_empty() { return :gap }
  vehicles = row.number(2, "vehicles", 0, u16.max_value())
  if vehicles == 0 { :gap } else { :speed(u8(kmh), u16(vehicles)) }
}

// `time.parse` also takes an offset of hours alone, which is what's left if +05:30 is cut short.
pub fn read_time(cell: [u8]) -> Moment? {
  if cell.get(cell.size - 3) is some('+' | '-') { none } else { time.parse(cell) }
}

// In whole seconds, or none if the row is stale or from the future.
fn usable_age(taken: Moment, now: Moment) -> u16? {
  if taken > now + max_clock_error { return none }
  age = max((now - taken).seconds(), 0)
  if age < speeds.stale_age { u16(age) } else { none }
}
