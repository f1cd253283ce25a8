// Parses a window of the readings file, with a row in each lane of a vector.
//
// A row is read backward from its end, where its time has a fixed length. The vector code takes
// rows that have the window's date and time zone, an id of up to 16 digits, and up to three digits
// each for the speed and the vehicles. It leaves any other row to `feed.read_row`.
part proofs/feed_rows

import cpu/simd512
import ./digits {
  find_non_digits, find_over, shift_down, shift_up, to_number, to_pairs, top_of, zero_digits,
}
import ./feed
import ./lines { Window }
import ./rows
import ./speeds { Entry, Millis }

const lanes = 8

// Rows go through each stage this many at a time. One loop with every stage would wait on its own
// results for most of its time.
const group_size = 64

// About a group's bytes.
const prefetch_distance = 2500

// The cells before the time are loaded as this many bytes.
const numbers_size = 24

const date_size = "2027-01-08T".size
const clock_size = "08:00:00".size

// What the times in a window are expected to share. The texts are little-endian words.
type Day {
  month: u64,  // ",2027-01"
  date: u64,   // "7-01-08T"
  zone: u64,   // all that's between the seconds and the line end
  zone_mask: u64,
  zone_size: Size,
  now: Int,          // the bulletin's time, in whole seconds from this day's midnight
  extra_ms: Millis,  // Every row has the same fraction of a second, since that's part of `zone`.
}
  claim -(1 << 48) <= @now <= 1 << 48

fn Day.of(line: [u8], now: Moment) -> Day? {
  cell = try line[..line.size - 1].cut_last(',').1
  zone = try cell.slice(date_size + clock_size, cell.size)
  if zone.size > 8 { return none }
  suffix = zone.strip_suffix("\r") else zone
  midnight = try feed.read_time(concat([cell[..date_size], "00:00:00", suffix]))
  if feed.read_time(concat([cell[..date_size], "23:59:59", suffix])) != midnight + 24h - 1s {
    return none
  }

  Day {
    month: u64(',') | (cell.load_le64(0) <<% 8),
    date: cell.load_le64(3),
    zone: zone.load_le64_padded(),
    zone_mask: shift_down(u64.max_value(), u64(64 - 8 * zone.size)),
    zone_size: zone.size,
    now: (now - midnight).micros().floor_div(1_000_000),
    extra_ms: speeds.extra_ms_between(midnight, now),
  }
}

// An id and an entry for each row. The lists are kept from one window to the next.
pub type Rows { ids: List<u64> = [], entries: List<Entry> = [], count: Size = 0 }

pub fn Rows.new() -> Rows { Rows {} }

pub fn Rows.all_ids(self) -> [u64] { @ids[..@count] }

pub fn Rows.all_entries(self) -> [Entry] { @entries[..@count] }

pub fn Rows.clear(edit self) { @count = 0 }

pub fn Rows.add(edit self, window: Window, now: Moment) {
  first = @count
  @count += window.size()
  @ids.grow_to(@count, 0)
  @entries.grow_to(@count, speeds.no_row)
  edit entries = @entries[first..@count]
  if window.size() >= group_size and Day.of(window.line(0), now) is some(day) {
    parse_usual(window.text, window.line_ends(), day, edit @ids[first..@count], edit entries)
  } else {
    entries.fill(speeds.no_row)
  }

  @parse_others(window, first, now)
}

fn Rows.parse_others(edit self, window: Window, first: Size, now: Moment) {
  var at = first, has_blank_line = false
  while @entries[at..@count].find(speeds.no_row) is some(ahead) {
    at += ahead
    rows.split_line(window.line(at - first), row => {
      (id, entry) = feed.read_row(row, now)
      @ids[at] = u64(id)
      @entries[at] = entry
    })

    if @entries[at] == speeds.no_row { has_blank_line = true }
    at += 1
  }

  if has_blank_line { @drop_blank_lines(first) }
}

fn Rows.drop_blank_lines(edit self, first: Size) {
  var kept = first
  for at in first..@count {
    @ids[kept] = @ids[at]
    @entries[kept] = @entries[at]
    kept += Int(@entries[at] != speeds.no_row)
  }

  @count = kept
}

// A word for each row of a group.
type Words = [u64; group_size]

// Whether the line that ends at `end` has the day's date and zone, and the entry is the one that
// `feed.read_row` has to give for its two cells before the time, and for its time of day.
spec fn is_read_right(text: [u8], end: Int, day: Day, entry: Int) -> Bool {
  opaque

  cells_end = end - day.zone_size - ",2027-01-08T08:00:00".size
  8 <= cells_end <= text.size - 28
    and is_on_day(
      day,
      text.load_le64(cells_end),
      text.load_le64(cells_end + 4),
      text.load_le64(cells_end + 20),
    )
    and is_clock(text.load_le64(cells_end + 12))
    and has_entry(
      text[cells_end - 8..cells_end],
      day.now - clock_seconds(text.load_le64(cells_end + 12)),
      day.extra_ms,
      entry,
    )
}

// Whether the text ends with a speed and a count that give this entry, at this age in seconds.
spec fn has_entry(cells: [u8], age: Int, extra_ms: Int, entry: Int) -> Bool {
  any second in 0..cells.size {
    any first in 0..second {
      cells[first] == ','
        and cells[second] == ','
        and (every at in first + 1..cells.size { at == second or '0' <= cells[at] <= '9' })
        and feed.is_entry_for(
          entry,
          cells[first + 1..second],
          cells[second + 1..],
          1_000_000 * age,
          1000 * age + extra_ms,
        )
    }
  }
}

spec fn is_on_day(day: Day, month: u64, date: u64, zone: u64) -> Bool {
  month == day.month and date == day.date and zone & day.zone_mask == day.zone
}

// A row that isn't of the usual kind gets `no_row`.
simd fn parse_usual(text: [u8], ends: [u32], day: Day, edit ids: [u64], edit entries: [Entry]) {
  require ids.size >= group_size, entries.size == ids.size, ends.size == ids.size + 1
  claim every row, entry in entries {
    entry == speeds.no_row or is_read_right(text, ends[row + 1], day, entry)
  }

  simd512.enable()
  after_numbers = 1 + date_size + clock_size + day.zone_size
  around_numbers = u32(after_numbers + 1)
  var words = [[u64(0); group_size]; 7], bad: Words = [0; group_size], ages = [0; group_size]
  var id_low: Words = [0; group_size]
  var id_high: Words = [0; group_size]
  var after_id: Words = [0; group_size]
  var kmh: Words = [0; group_size], vehicles: Words = [0; group_size]
  for next in 0..ids.size by group_size {
    first = min(next, ids.size - group_size)  // The last rows overlap those before them.
    line_ends = ends[first..=first + group_size]
    load_words(text, line_ends[1..], after_numbers, edit words)
    for row in 0..group_size {
      invariant every done in 0..row { bad[done] != 0 or has_age(words, done, day, ages[done]) }

      (ages[row], bad[row]) =
        read_age(words[3][row], words[4][row], words[5][row], words[6][row], day)
    }

    for row in 0..group_size {
      // Each stage adds a fact about the rows that aren't bad, which later stages keep.
      invariant every done in 0..row {
        bad[done] != 0 or is_report(words[2][done], kmh[done], vehicles[done])
      }

      cells = read_speed_cells(words[2][row])
      (kmh[row], vehicles[row], after_id[row]) = (cells.kmh, cells.vehicles, cells.bits)
      bad[row] |= cells.bad
    }

    for row in 0..group_size {
      invariant every it in 0..group_size { bad[it] != 0 or has_age(words, it, day, ages[it]) }
      invariant every it in 0..group_size {
        bad[it] != 0 or is_report(words[2][it], kmh[it], vehicles[it])
      }

      size = u64(line_ends[row + 1] -% line_ends[row] -% around_numbers)
      digits = find_id(words[0][row], words[1][row], words[2][row], size, after_id[row])
      (id_high[row], id_low[row]) = (digits.high, digits.low)
      bad[row] |= digits.bad
    }

    edit found_ids = ids[first..first + group_size]
    for row in 0..group_size { found_ids[row] = to_number(id_high[row], id_low[row]) }

    edit found = entries[first..first + group_size]
    for row in 0..group_size {
      invariant every done in 0..row {
        found[done] == speeds.no_row or is_read_right(text, line_ends[done + 1], day, found[done])
      }

      found[row] = u32.wrap(
        if bad[row] == 0 { entry_of(kmh[row], vehicles[row], ages[row], day.extra_ms) } else { 0 }
      )
      proof if bad[row] == 0 {
        lane_is_right(
          text,
          line_ends[row + 1],
          day,
          words,
          row,
          kmh[row],
          vehicles[row],
          ages[row],
          found[row],
        )
      }
    }
  }
}

// Loads three words that end before each row's time, and then its month, date, clock and zone.
inline fn load_words(text: [u8], ends: [u32], after_numbers: Size, edit words: [Words; 7]) {
  require ends.size == group_size
  claim every row in 0..group_size {
    are_words_at(text, ends[row] - after_numbers, in_row(words, row))
  }

  for part in 0..group_size / lanes {
    var loaded = [[u64(0); 8]; lanes]
    for lane in 0..lanes {
      invariant every done in 0..lane {
        are_words_at(text, ends[part * lanes + done] - after_numbers, in_lane(loaded[done]))
      }

      load_row(text, ends[part * lanes + lane] - after_numbers, edit loaded[lane])
    }

    transpose(loaded, part * lanes, edit words)
  }
}

// `comma_at` is the comma before the row's time.
inline fn load_row(text: [u8], comma_at: Int, edit words: [u64; 8]) {
  claim are_words_at(text, comma_at, in_lane(words))

  start = comma_at - numbers_size
  row = text[start..start + 64]
  text.prefetch(start + prefetch_distance)
  for word in 0..4 { words[word] = row.load_le64(8 * word) }
  for word in 4..8 { words[word] = row.load_le64(8 * word - 4) }
}

// Stores a vector's rows, from the row `first` on.
inline fn transpose(loaded: [[u64; 8]; lanes], first: Size, edit words: [Words; 7]) {
  require first + lanes <= group_size
  claim every word in 0..7 {
    every row in 0..first + lanes {
      words[word][row]
        == if row < first { (old words)[word][row] } else { loaded[row - first][word] }
    }
  }

  for word in 0..7 {
    for lane in 0..lanes { words[word][first + lane] = loaded[lane][word] }
  }
}

// The rest of this file works on words of text, as in digits.stet. A `bad` word is zero unless
// something is wrong, and then the other results mean nothing.

const comma = u64(',' ^ '0')

// Returns the age in whole seconds, rounded down, and a `bad` word.
inline fn read_age(month: u64, date: u64, clock: u64, zone: u64, day: Day) -> (Int, u64) {
  claim if result.1 == 0 { is_on_day(day, month, date, zone) }
  claim if result.1 == 0 {
    is_clock(clock) and result.0 == day.now - clock_seconds(clock)
  }

  digits = clock ^ 0x3030_3a30_303a_3030  // "00:00:00"
  pairs = to_pairs(digits)
  minutes = (((pairs & 0xff00_00ff) *% (1 + (60 << 24))) >> 24) & 0xff_ffff
  seconds = minutes *% 60 +% ((pairs >> 48) & 0xff)
  prove if find_over(digits, 0x0905_0009_0500_0902) == 0 { is_clock(clock) } by bits
  prove if is_clock(clock) { pairs & 0xff == two_digits(clock, 0) } by bits
  prove if is_clock(clock) { (pairs >> 24) & 0xff == two_digits(clock, 3) } by bits
  prove if is_clock(clock) { (pairs >> 48) & 0xff == two_digits(clock, 6) } by bits
  prove minutes == 60 * (pairs & 0xff) + ((pairs >> 24) & 0xff) by bits
  bad = (month ^ day.month)
    | (date ^ day.date)
    | ((zone & day.zone_mask) ^ day.zone)
    | find_over(digits, 0x0905_0009_0500_0902)
    | ((86_399 -% seconds) >> 63)
  (day.now -% Int.wrap(seconds), bad)
}

// `vehicles` is 0 if either cell is blank. `bits` is the size of the cells, with their commas.
data SpeedCells { kmh: u64, vehicles: u64, bits: u64, bad: u64 }

// The word ends with the speed and the vehicles.
inline fn read_speed_cells(word: u64) -> SpeedCells {
  claim if result.bad == 0 { is_report(word, result.kmh, result.vehicles) }

  digits = word ^ zero_digits
  others = find_non_digits(digits)
  vehicle_bits = u64(others.leading_zeros())
  kmh_bits = u64(shift_up(others <<% 8, vehicle_bits).leading_zeros())
  before_vehicles = shift_up(digits, vehicle_bits)
  before_kmh = shift_up(before_vehicles <<% 8, kmh_bits)
  vehicles = top_of(digits, vehicle_bits)
  kmh_digits = top_of(before_vehicles <<% 8, kmh_bits)
  kmh = ((kmh_digits >> 40) & 0xff) *% 100 +% ((to_pairs(kmh_digits) >> 48) & 0xff)

  spec is_good = ((before_vehicles >> 56) ^ comma) == 0
    and ((before_kmh >> 56) ^ comma) == 0
    and ((vehicle_bits | kmh_bits) >> 5) == 0
  prove if is_good { vehicle_bits == 8 * cell_size(word) } by bits
  prove if is_good { has_cell(word) } by bits
  prove if is_good { kmh_bits == 8 * cell_size(before_cell(word)) } by bits
  prove if is_good { has_cell(before_cell(word)) } by bits
  prove if is_good { min(vehicles.rotate_left(8), 5) == min(cell_value(word), 5) } by bits
  prove if is_good { kmh == cell_value(before_cell(word)) } by bits

  // Any tens or hundreds come out above the units, so they make it more than enough.
  counted = min(vehicles.rotate_left(8), speeds.enough_vehicles)
  SpeedCells {
    kmh,
    vehicles: if kmh_bits == 0 { 0 } else { counted },
    bits: vehicle_bits +% kmh_bits +% 16,
    bad: ((before_vehicles >> 56) ^ comma)
      | ((before_kmh >> 56) ^ comma)
      | ((vehicle_bits | kmh_bits) >> 5)
      | (kmh >> 8),
  }
}

data IdDigits { high: u64, low: u64, bad: u64 }

// The cells before the time take `size` bytes, and end with the third word.
inline fn find_id(first: u64, second: u64, third: u64, size: u64, after_id: u64) -> IdDigits {
  bits = (size <<% 3) -% after_id
  low_text = shift_up(third, after_id) | shift_down(second, 64 -% after_id)
  high_text = shift_up(second, after_id) | shift_down(first, 64 -% after_id)
  low = top_of(low_text ^ zero_digits, bits)
  high = top_of(high_text ^ zero_digits, max(bits, 64) -% 64)
  IdDigits { high, low, bad: ((bits -% 8) >> 7) | find_non_digits(low) | find_non_digits(high) }
}

inline fn entry_of(kmh: u64, vehicles: u64, age: Int, extra_ms: Millis) -> u64 {
  claim if kmh < 256 and vehicles <= 5 { is_packed(result, kmh, vehicles, age, extra_ms) }

  is_gap = (vehicles == 0) | (age < -speeds.max_lead) | (age >= speeds.stale_age)
  if is_gap { u64(speeds.gap) } else { speeds.pack(kmh, vehicles, age, extra_ms) }
}
