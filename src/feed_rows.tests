import sim
import system { FakeDisk }
import ./fixtures { any_reading_line, eight_o_clock, source_of }

with Fs, Disk, FileInfo, FileControl = FakeDisk.new()

fn window_of(body: [u8]) -> Window {
  source = source_of(concat(["header\n", body]))
  var window = Window.new()
  window.load(source, source.start, source.end)
  window
}

// Returns none if a row is refused.
fn plain_rows(body: [u8], now: Moment) -> List<(Int, Entry)>? {
  var found = List<(Int, Entry)>()
  fixtures.each_row(body, row => found.push(feed.read_row(row, now))) catch _ { return none }
  found
}

fn vector_rows(body: [u8], now: Moment) -> List<(Int, Entry)>? {
  window = window_of(body)
  var parsed = Rows.new()
  parsed.add(window, now) catch _ { return none }
  List.filled_by(parsed.count, at => (Int(parsed.ids[at]), parsed.entries[at]))
}

type Count = Int where 1 <= it <= 200

test "any rows are read as the plain reader does" (count: Count) {
  now = eight_o_clock() + sim.one_of([0s, 1us, 999_999us, -8h, -8h + 5m, 16h - 30s])
  style = fixtures.any_time_style()
  body = List.filled_by(count, _ => any_reading_line(fixtures.any_id(), now, style)).join("")
  expect plain_rows(body, now) is not none
  expect vector_rows(body, now) == plain_rows(body, now)
}

const good_row = "1234567890,57,3,2027-01-08T07:53:20Z\n"

test "so is a row with any byte changed, added or taken out" {
  set_time_limit(120s)
  for at in 0..good_row.size {
    (before, after) = (good_row.bytes[..at], good_row.bytes[at..])
    var changed = [concat([before, after[1..]])].list()
    for byte in concat(["0234569,\"\r\n /:Zz", [0, 0xb0, 0xff]]) {
      changed.push(concat([before, [byte], after[1..]]))
      changed.push(concat([before, [byte], after]))
    }

    for row in changed {
      body = concat([good_row.repeat(4), row, good_row.repeat(group_size - 4)])
      expect vector_rows(body, eight_o_clock()) == plain_rows(body, eight_o_clock())
    }
  }
}

test "and one at any limit" {
  numbers =
    each("1,255,1", "1,256,1", "1,999,", "1,,x", "1,0,999", "1,1,65536", ",1,1", "1,1", "1,1,1,1")
  clock = each("07:45:00", "07:45:01", "08:01:00", "08:01:01", "23:59:59", "24:00:00", "07:59:60")
  body = good_row.repeat(group_size) + "{numbers},2027-01-08T{clock}Z\n"
  now = eight_o_clock() + each(0s, 1us, -1us)
  expect vector_rows(body, now) == plain_rows(body, now)
}

test "the vector code takes the usual rows itself" {
  ending = each("07:59:00Z\n", "07:59:00Z\r\n", "13:29:00+05:30\r\n", "07:59:00.000Z\n")
  numbers = [
    "0,0,0", "1,2,3", "7,,", "8,50,", "9,,4", "10,5,12", "11,255,999", "9999999999999999,100,100",
  ]
  window = window_of(numbers.map(it => "{it},2027-01-08T{ending}").join("").repeat(8))
  day = Day.of(window.line(0), eight_o_clock()) else panic("that's a time")
  var ids = List.filled(64, u64(0)), entries = List.filled(64, speeds.no_row)
  parse_usual(window.text, window.line_ends(), day, edit ids, edit entries)
  expect not entries.has(speeds.no_row)
}
