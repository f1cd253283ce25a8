// Parses a window of the readings file, with a row in each lane of a vector.
//
// A row is read backward from its end, where its time has a fixed length. The vector code takes
// rows that have the window's date and time zone, an id of up to 16 digits, and up to three digits
// each for the speed and the vehicles. It leaves any other row to `feed.read_row`.
import cpu/simd512
import ./feed
import ./lines { Window }
import ./rows
import ./speeds { Entry }

const lanes = 8

// The cells before the time are loaded as this many bytes.
const numbers_size = 24

const date_size = "2027-01-08T".size
const clock_size = "08:00:00".size

// What the times in a window are expected to share. The texts are little-endian words.
data Day {
  month: u64,  // ",2027-01"
  date: u64,   // "7-01-08T"
  zone: u64,   // all that's between the seconds and the line end
  zone_mask: u64,
  zone_size: Size,
  now: Int,  // the bulletin's time, in whole seconds from this day's midnight
}

fn Day.of(line: [u8], now: Moment) -> Day? {
  cell = try line[..line.size - 1].cut_last(',').1
  zone = try cell.slice(date_size + clock_size, cell.size)
  if zone.size > 8 { return none }
  suffix = zone.strip_suffix("\r") else zone
  midnight = try feed.read_time(concat([cell[..date_size], "00:00:00", suffix]))
  if feed.read_time(concat([cell[..date_size], "23:59:59", suffix])) != midnight + 24h - 1s {
    return none
  }

  Day {
    month: u64(',') | (cell.load_le64(0) <<% 8),
    date: cell.load_le64(3),
    zone: zone.load_le64_padded(),
    zone_mask: shift_down(u64.max_value(), u64(64 - 8 * zone.size)),
    zone_size: zone.size,
    now: (now - midnight).micros().floor_div(1_000_000),
  }
}

// An id and an entry for each row. The lists are kept from one window to the next.
pub type Rows { ids: List<u64> = [], entries: List<Entry> = [], count: Size = 0 }

pub fn Rows.new() -> Rows { Rows {} }

pub fn Rows.all_ids(self) -> [u64] { @ids[..@count] }

pub fn Rows.all_entries(self) -> [Entry] { @entries[..@count] }

pub fn Rows.clear(edit self) { @count = 0 }

pub fn Rows.add(edit self, window: Window, now: Moment) {
  first = @count
  @count += window.size()
  @ids.grow_to(@count, 0)
  @entries.grow_to(@count, speeds.no_row)
  edit entries = @entries[first..@count]
  if window.size() >= lanes and Day.of(window.line(0), now) is some(day) {
    parse_usual(window.text, window.line_ends(), day, edit @ids[first..@count], edit entries)
  } else {
    entries.fill(speeds.no_row)
  }

  @parse_others(window, first, now)
}

fn Rows.parse_others(edit self, window: Window, first: Size, now: Moment) {
  var at = first, has_blank_line = false
  while @entries[at..@count].find(speeds.no_row) is some(ahead) {
    at += ahead
    rows.split_line(window.line(at - first), row => {
      (id, entry) = feed.read_row(row, now)
      @ids[at] = u64(id)
      @entries[at] = entry
    })

    if @entries[at] == speeds.no_row { has_blank_line = true }
    at += 1
  }

  if has_blank_line { @drop_blank_lines(first) }
}

fn Rows.drop_blank_lines(edit self, first: Size) {
  var kept = first
  for at in first..@count {
    @ids[kept] = @ids[at]
    @entries[kept] = @entries[at]
    kept += Int(@entries[at] != speeds.no_row)
  }

  @count = kept
}

// A row that isn't of the usual kind gets `no_row`.
simd fn parse_usual(text: [u8], ends: [u32], day: Day, edit ids: [u64], edit entries: [Entry]) {
  require ids.size >= lanes, entries.size == ids.size, ends.size == ids.size + 1

  simd512.enable()
  after_numbers = 1 + date_size + clock_size + day.zone_size
  for next in 0..ids.size by lanes {
    first = min(next, ids.size - lanes)  // The last rows overlap those before them.
    var loaded = [[u64(0); 8]; lanes]
    for lane in 0..lanes {
      start = ends[first + lane + 1] - after_numbers - numbers_size
      row = text[start..start + 64]
      for word in 0..4 { loaded[lane][word] = row.load_le64(8 * word) }
      for word in 4..8 { loaded[lane][word] = row.load_le64(8 * word - 4) }
    }

    var words = [[u64(0); lanes]; 7]
    for word in 0..7 {
      for lane in 0..lanes { words[word][lane] = loaded[lane][word] }
    }

    var sizes = [u32(0); lanes], found_ids = [u64(0); lanes], found = [u32(0); lanes]
    for lane in 0..lanes {
      sizes[lane] = ends[first + lane + 1] -% ends[first + lane] -% u32(after_numbers + 1)
    }

    for lane in 0..lanes {
      (age, bad_time) =
        read_age(words[3][lane], words[4][lane], words[5][lane], words[6][lane], day)
      numbers = read_numbers(words[0][lane], words[1][lane], words[2][lane], u64(sizes[lane]))
      found_ids[lane] = numbers.id
      found[lane] = u32.wrap(if (bad_time | numbers.bad) == 0 { entry_of(numbers, age) } else { 0 })
    }

    for lane in 0..lanes { ids[first + lane] = found_ids[lane] }
    for lane in 0..lanes { entries[first + lane] = found[lane] }
  }
}

// The rest of this file works on eight characters in a word, with the last of them at the top. A
// `bad` word is zero unless something is wrong, and then the other results mean nothing.

const zero_digits: u64 = 0x3030_3030_3030_3030
const top_bits: u64 = 0x8080_8080_8080_8080
const comma = u64(',' ^ '0')

inline fn shift_up(word: u64, bits: u64) -> u64 {
  if bits < 64 { word <<% Int(bits) } else { 0 }
}

inline fn shift_down(word: u64, bits: u64) -> u64 {
  if bits < 64 { word >> Int(bits) } else { 0 }
}

inline fn top_of(word: u64, bits: u64) -> u64 { word & ~shift_down(u64.max_value(), bits) }

// Sets the top bit of each byte that's over its limit, and perhaps of the next if it's over 127.
inline fn find_over(word: u64, limits: u64) -> u64 {
  ((word +% (0x7f7f_7f7f_7f7f_7f7f -% limits)) | word) & top_bits
}

inline fn find_non_digits(digits: u64) -> u64 { find_over(digits, 0x0909_0909_0909_0909) }

// Each byte becomes the two-digit number that starts there.
inline fn to_pairs(digits: u64) -> u64 { (digits <<% 3) +% (digits +% digits) +% (digits >> 8) }

inline fn to_number(digits: u64) -> u64 {
  pairs = to_pairs(digits) & 0x00ff_00ff_00ff_00ff
  high = (((pairs & 0xffff_ffff) *% 0x64_0001) >> 16) & 0xffff  // 0x64 is 100.
  low = (((pairs >> 32) *% 0x64_0001) >> 16) & 0xffff
  high *% 10_000 +% low
}

// Returns the age in whole seconds, rounded down, and a `bad` word.
inline fn read_age(month: u64, date: u64, clock: u64, zone: u64, day: Day) -> (Int, u64) {
  digits = clock ^ 0x3030_3a30_303a_3030  // "00:00:00"
  pairs = to_pairs(digits)
  seconds = (pairs & 0xff) *% 3600 +% ((pairs >> 24) & 0xff) *% 60 +% ((pairs >> 48) & 0xff)
  bad = (month ^ day.month)
    | (date ^ day.date)
    | ((zone & day.zone_mask) ^ day.zone)
    | find_over(digits, 0x0905_0009_0500_0902)
    | ((86_399 -% seconds) >> 63)
  (day.now -% Int.wrap(seconds), bad)
}

data Numbers { id: u64, kmh: u64, vehicles: u64, is_blank: Bool, bad: u64 }

// The cells before the time take `size` bytes, and end with the third word.
inline fn read_numbers(first: u64, second: u64, third: u64, size: u64) -> Numbers {
  (far, middle, near) = (first ^ zero_digits, second ^ zero_digits, third ^ zero_digits)
  others = find_non_digits(near)
  vehicle_bits = u64(others.leading_zeros())
  kmh_bits = u64(shift_up(others, vehicle_bits +% 8).leading_zeros())
  before_vehicles = shift_up(near, vehicle_bits)
  before_kmh = shift_up(before_vehicles <<% 8, kmh_bits)
  vehicles = top_of(near, vehicle_bits)
  kmh_digits = top_of(before_vehicles <<% 8, kmh_bits)
  kmh = ((kmh_digits >> 40) & 0xff) *% 100 +% ((to_pairs(kmh_digits) >> 48) & 0xff)

  after_id = vehicle_bits +% kmh_bits +% 16
  id_bits = (size <<% 3) -% after_id
  low = top_of(shift_up(near, after_id) | shift_down(middle, 64 -% after_id), id_bits)
  high =
    top_of(shift_up(middle, after_id) | shift_down(far, 64 -% after_id), max(id_bits, 64) -% 64)
  Numbers {
    id: to_number(high) *% 100_000_000 +% to_number(low),
    kmh,
    vehicles: if (vehicles <<% 8) == 0 { vehicles >> 56 } else { 10 },
    is_blank: (kmh_bits == 0) | (vehicles == 0),
    bad: ((before_vehicles >> 56) ^ comma)
      | ((before_kmh >> 56) ^ comma)
      | ((vehicle_bits | kmh_bits) >> 5)
      | (kmh >> 8)
      | ((id_bits -% 8) >> 7)
      | find_non_digits(low)
      | find_non_digits(high),
  }
}

inline fn entry_of(numbers: Numbers, age: Int) -> u64 {
  is_gap = numbers.is_blank | (age < -feed.max_clock_error.seconds()) | (age >= speeds.stale_age)
  vehicles = min(numbers.vehicles, speeds.enough_vehicles)
  if is_gap { u64(speeds.gap) } else { speeds.pack(numbers.kmh, vehicles, u64.wrap(max(age, 0))) }
}
