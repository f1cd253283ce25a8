// The readings file: at most one row for each segment, in any order.
import time
import cpu/simd512
import ./id_index { IdIndex }
import ./rows { Row }
import ./speeds { Age, Entry, Reading, Readings }

// The time comes last, so that a file that's cut off inside a row is refused.
const columns: List<Text> = ["segment", "kmh", "vehicles", "time"]

pub type Feed {
  pub readonly readings: Readings,  // A closed segment has no vehicles here, like a gap.
  pub readonly closed: List<Size>,
  pub readonly known: Int,
  pub readonly ignored: Int,  // how many rows were for segments that the roads file doesn't have
}
  claim lists_closed(@closed, @readings.entries)
  claim @known == @readings.entries.count(entry => is_known(entry))

// The list has the position of each entry that's closed, and no other.
pub spec fn lists_closed(closed: [Size], entries: [Entry]) -> Bool {
  (every at in closed { at < entries.size and speeds.is_closed(entries[at]) })
    and every at, entry in entries { not speeds.is_closed(entry) or closed.has(at) }
}

// A closure, or a reading with half of full trust.
spec fn is_known(entry: Entry) -> Bool {
  speeds.is_closed(entry) or Reading.of(entry).plain_trust() >= 1500
}

pub fn Feed.of(take blocks: List<Block>, ignored: Int, now: Moment) -> Feed {
  claim result.readings.entries == blocks.flat_map(block => block.entries)
  claim result.readings.now == now

  var parts = List<List<Entry>>(), closed = List<Size>(), known = 0, start = 0
  spec var done = List<Entry>()
  for at, block in take blocks {
    invariant done == parts.flat_map(it => it)
      and done == (old blocks)[..at].flat_map(it => it.entries)
    invariant start == done.size and lists_closed(closed, done)

    closed.extend(block.closed.map(offset => Size(start + offset)))
    known += block.known
    start += block.entries.size
    spec done = done + block.entries
    parts.push(take block.entries)
  }

  Feed { readings: Readings.of(parts, now), closed, known, ignored }
}

// The entries of some consecutive segments, with a tally that's made while they're in the cache.
pub type Block {
  pub readonly entries: List<Entry>,
  closed: List<Size>,
  known: Int,
  pub readonly listed: Int,  // how many of them had a row
}
  claim lists_closed(@closed, @entries)
  claim @known == @entries.count(entry => is_known(entry))

pub simd fn Block.of(take entries: List<Entry>) -> Block {
  require entries.size <= u32.max_value()
  claim result.entries == entries

  simd512.enable()
  var listed: u32 = 0, evidence: u32 = 0
  for at, entry in entries {
    invariant evidence == entries[..at].count(it => Reading.of(it).is_evidence())

    listed +%= u32(entry != speeds.no_row)
    evidence +%= u32(Reading.of(entry).is_evidence())
  }

  var closed = List<Size>(), at = 0
  while first_closed(entries[at..]) is some(ahead) {
    invariant at <= entries.size and lists_closed(closed, entries[..at])
    invariant closed.size == entries[..at].count(it => speeds.is_closed(it))

    closed.push(at + ahead)
    at += ahead + 1
  }

  proof known_is_closed_or_evidence(entries)
  Block { known: evidence + closed.size, entries, closed, listed }
}

simd fn first_closed(entries: [Entry]) -> Size? {
  claim result == entries.find_where(it => speeds.is_closed(it))

  simd512.enable()
  for at, entry in entries {
    if speeds.is_closed(entry) { return at }
  }

  none
}

proof fn known_is_closed_or_evidence(entries: [Entry]) {
  claim entries.count(it => is_known(it))
    == entries.count(it => speeds.is_closed(it)) + entries.count(it => Reading.of(it).is_evidence())
}

// A pipe can take any time to end, so the rows' ages aren't worked out until it has.
pub type Parser {
  reports: List<Dated?>,
  ignored: Int = 0,
  has_header: Bool = false,
  likely_next: Size = 0,  // Most feeds are in the order of the roads file.
}

pub fn Parser.new(index: IdIndex) -> Parser {
  claim result.reports.size == index.ids.size
  claim every report in result.reports { report is none }

  Parser { reports: List<Dated?>.filled(index.ids.size, none) }
}

pub fn Parser.add(edit self, index: IdIndex, row: Row) {
  claim @reports.size == old @reports.size

  // Only the row's own segment changes, so one that has no row is left as a gap.
  claim every segment, report in @reports {
    if report != (old @reports)[segment] {
      parse_row(row) returns said and index.ids.get(segment) == said.0 and report == said.1
    }
  }

  // And no row is dropped, if its segment is found.
  claim if succeeds and old @has_header {
    parse_row(row) returns said
      and if index.find_near(said.0, old @likely_next) is some(segment) {
        segment < @reports.size and @reports[segment] == said.1
      }
  }

  if not @has_header {
    check_header(row)
    @has_header = true
    return
  }

  (id, report) = parse_row(row)
  segment = index.find_near(id, @likely_next) else {
    @ignored += 1
    return
  }

  if @reports[segment] is not none { fail row.error("segment {id} is listed twice") }
  @reports[segment] = report
  @likely_next = segment + 1
}

pub fn Parser.finish(take self, now: Moment) -> Feed {
  claim result.readings.entries.size == @reports.size and result.readings.now == now
  claim every segment, report in @reports {
    result.readings.entries[segment]
      == if report is some(it) { it.entry(now) } else { speeds.no_row }
  }

  entries = @reports.map(report => if report is some(it) { it.entry(now) } else { speeds.no_row })
  Feed.of([Block.of(entries)], @ignored, now)
}

pub fn check_header(row: Row) {
  if row.cells() != columns { fail row.error("the header has to be {columns.join(",")}") }
}

// Whether the entry is right for a row with these cells, and this age in microseconds. `age_ms` is
// the difference between the two times' whole milliseconds.
pub spec fn is_entry_for(entry: Int, kmh: [u8], vehicles: [u8], age: Int, age_ms: Int) -> Bool {
  seconds = age.floor_div(1_000_000)
  is_current = -60_000_000 <= age < 900_000_000
  if is_current and kmh == "closed".bytes {
    speeds.holds_closure(entry, seconds, age_ms - 1000 * seconds)
  } else if not is_current or kmh.is_empty() or vehicles.is_empty() {
    entry == speeds.gap
  } else if vehicles.parse_digits(10) == 0 {
    entry == speeds.gap
  } else {
    kmh.parse_digits(10) is some(speed)
      and vehicles.parse_digits(10) is some(count)
      and speeds.holds(entry, speed, min(count, 5), seconds, age_ms - 1000 * seconds)
  }
}

// In ending trouble, a row from before it was seen is a gap, and any other counts as usual. That's
// exact, unless they're in the same millisecond and `seen` is finer than that.
pub proof fn older_rows_are_gaps(
  readings: Readings,
  segment: Size,
  kmh: [u8],
  vehicles: [u8],
  taken: Moment,
  seen: Moment,
) {
  require readings.entries.get(segment) is some(entry)
    and is_entry_for(
      entry,
      kmh,
      vehicles,
      readings.now.micros() - taken.micros(),
      readings.now.ms() - taken.ms(),
    )
  claim if taken < seen { readings.at_since(segment, seen) == Reading {} }
  claim if 1000 * taken.ms() >= seen.micros() {
    readings.at_since(segment, seen) == readings.at(segment)
  }

  // That goes for a closure too, which is otherwise no place for a queue to end.
  claim if readings.is_closed_at(segment) {
    every usual: speeds.UsualKmh {
      readings.may_be_slow_at(segment, seen, usual) == (1000 * taken.ms() < seen.micros())
    }
  }
}

// Returns the segment's id, and what the row says about it.
pub fn read_row(row: Row, now: Moment) -> (Int, Entry) {
  claim if succeeds { row.size() == 4 and row.cell(0).parse_digits(10) == result.0 }
  claim if succeeds {
    time.parse(row.cell(3)) is some(taken)
      and is_entry_for(
        result.1,
        row.cell(1),
        row.cell(2),
        now.micros() - taken.micros(),
        now.ms() - taken.ms(),
      )
  }

  (id, report) = parse_row(row)
  (id, report.entry(now))
}

type Report = gap | closed | speed(kmh: u8, vehicles: u16)

data Dated { report: Report, taken: Moment }

fn parse_row(row: Row) -> (Int, Dated) {
  claim if succeeds { row.size() == 4 and row.cell(0).parse_digits(10) == result.0 }
  claim if succeeds {
    time.parse(row.cell(3)) is some(taken) and every now: Moment {
      is_entry_for(
        result.1.entry(now),
        row.cell(1),
        row.cell(2),
        now.micros() - taken.micros(),
        now.ms() - taken.ms(),
      )
    }
  }

  row.check_size(columns.size)
  id = row.number(0, "segment", 0, Int.max_value())
  report = read_report(row)
  taken = read_time(row.cell(3)) else fail row.error("time has to be like 2027-01-08T08:00:00Z")
  (id, Dated { report, taken })
}

fn Dated.entry(self, now: Moment) -> Entry {
  age = usable_age(@taken, now) else return speeds.gap
  extra_ms = speeds.extra_ms_between(@taken, now)
  match @report {
    :gap => speeds.gap
    :closed => speeds.closure(age, extra_ms)
    :speed(kmh, vehicles) => Reading { kmh, vehicles, age, extra_ms }.entry()
  }
}

fn read_report(row: Row) -> Report {
  if row.cell(1).is_empty() { return :gap }
  if row.cell(1) == "closed".bytes { return :closed }
  kmh = row.number(1, "kmh", 0, u8.max_value())
  if row.cell(2).is_empty() { return :gap }
  vehicles = row.number(2, "vehicles", 0, u16.max_value())
  if vehicles == 0 { :gap } else { :speed(u8(kmh), u16(vehicles)) }
}

// `time.parse` also takes an offset of hours alone, which is what's left if +05:30 is cut short.
pub fn read_time(cell: [u8]) -> Moment? {
  if cell.get(cell.size - 3) is some('+' | '-') { none } else { time.parse(cell) }
}

// In whole seconds, or none if the row is stale or from the future.
fn usable_age(taken: Moment, now: Moment) -> Age? {
  age = (now - taken).seconds()
  if -speeds.max_lead <= age < speeds.stale_age { Age(age) } else { none }
}
