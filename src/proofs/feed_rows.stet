// What each stage of `parse_usual` knows about a row, and why that adds up to the right entry.
part of feed_rows

// The value of the digit at this place in the word. It's over 9 if that isn't a digit.
spec fn digit(word: u64, at: Int) -> u64 {
  require 0 <= at < 8

  ((word >> (8 * at)) & 0xff) ^ '0'
}

spec fn is_clock(word: u64) -> Bool {
  digit(word, 0) <= 2
    and digit(word, 1) <= 9
    and digit(word, 2) == ':' ^ '0'
    and digit(word, 3) <= 5
    and digit(word, 4) <= 9
    and digit(word, 5) == ':' ^ '0'
    and digit(word, 6) <= 5
    and digit(word, 7) <= 9
}

spec fn two_digits(word: u64, at: Int) -> Int {
  require 0 <= at < 7

  10 * digit(word, at) + digit(word, at + 1)
}

spec fn clock_seconds(word: u64) -> Int {
  3600 * two_digits(word, 0) + 60 * two_digits(word, 3) + two_digits(word, 6)
}

// How many digits the word ends with, up to three.
spec fn cell_size(word: u64) -> Int {
  if digit(word, 7) > 9 {
    0
  } else if digit(word, 6) > 9 {
    1
  } else if digit(word, 5) > 9 {
    2
  } else {
    3
  }
}

spec fn cell_value(word: u64) -> Int {
  (if cell_size(word) >= 1 { digit(word, 7) } else { 0 })
    + (if cell_size(word) >= 2 { 10 * digit(word, 6) } else { 0 })
    + (if cell_size(word) >= 3 { 100 * digit(word, 5) } else { 0 })
}

spec fn has_cell(word: u64) -> Bool { digit(word, 7 - cell_size(word)) == comma }

spec fn before_cell(word: u64) -> u64 { word <<% (8 * cell_size(word) + 8) }

spec fn is_report(word: u64, kmh: u64, vehicles: u64) -> Bool {
  opaque

  claim if result { kmh < 256 and vehicles <= 5 }

  has_cell(word)
    and has_cell(before_cell(word))
    and kmh < 256
    and kmh == cell_value(before_cell(word))
    and vehicles == if cell_size(before_cell(word)) == 0 { 0 } else { min(cell_value(word), 5) }
}

spec fn is_packed(entry: Int, kmh: Int, vehicles: Int, age: Int, extra_ms: Int) -> Bool {
  if vehicles == 0 or not -60 <= age < 900 {
    entry == speeds.gap
  } else {
    speeds.holds(entry, kmh, vehicles, age, extra_ms)
  }
}

spec fn has_age(words: [Words; 7], row: Int, day: Day, age: Int) -> Bool {
  0 <= row < group_size
    and is_on_day(day, words[3][row], words[4][row], words[6][row])
    and is_clock(words[5][row])
    and age == day.now - clock_seconds(words[5][row])
}

// The words are those around the comma that's before a row's time.
spec fn are_words_at(text: [u8], comma_at: Int, words: (u64, u64, u64, u64, u64)) -> Bool {
  opaque

  8 <= comma_at <= text.size - 28
    and words.0 == text.load_le64(comma_at - 8)
    and words.1 == text.load_le64(comma_at)
    and words.2 == text.load_le64(comma_at + 4)
    and words.3 == text.load_le64(comma_at + 12)
    and words.4 == text.load_le64(comma_at + 20)
}

spec fn in_lane(words: [u64; 8]) -> (u64, u64, u64, u64, u64) {
  (words[2], words[3], words[4], words[5], words[6])
}

spec fn in_row(words: [Words; 7], row: Int) -> (u64, u64, u64, u64, u64) {
  require 0 <= row < group_size

  (words[2][row], words[3][row], words[4][row], words[5][row], words[6][row])
}

proof fn lane_is_right(
  text: [u8],
  end: Int,
  day: Day,
  words: [Words; 7],
  row: Int,
  kmh: u64,
  vehicles: u64,
  age: Int,
  entry: Int,
) {
  require has_age(words, row, day, age)
  require are_words_at(text, end - day.zone_size - 20, in_row(words, row))
  require is_report(words[2][row], kmh, vehicles),
    is_packed(entry, kmh, vehicles, age, day.extra_ms)
  claim is_read_right(text, end, day, entry)

  at = end - day.zone_size - 20
  unfold are_words_at(text, at, in_row(words, row))
  report_has_entry(text[at - 8..at], words[2][row], kmh, vehicles, age, day.extra_ms, entry)
}

proof fn report_has_entry(
  cells: [u8],
  word: u64,
  kmh: u64,
  vehicles: u64,
  age: Int,
  extra_ms: Int,
  entry: Int,
) {
  require cells.size == 8, every at in 0..8 { byte_of(word, at) == cells[at] }
  require is_report(word, kmh, vehicles), is_packed(entry, kmh, vehicles, age, extra_ms)
  claim has_entry(cells, age, extra_ms, entry)

  second = 7 - cell_size(word)
  shifted_has_bytes(cells, word)
  last_cell_is(cells, word)
  last_cell_is(cells[..second], before_cell(word))
}

// The word ends with the last four bytes of the text.
spec fn ends_with(word: u64, text: [u8]) -> Bool {
  text.size >= 4
    and digit(word, 7) == u64(text[text.size - 1]) ^ '0'
    and digit(word, 6) == u64(text[text.size - 2]) ^ '0'
    and digit(word, 5) == u64(text[text.size - 3]) ^ '0'
    and digit(word, 4) == u64(text[text.size - 4]) ^ '0'
}

proof fn shifted_has_bytes(cells: [u8], word: u64) {
  require cells.size == 8, every at in 0..8 { byte_of(word, at) == cells[at] }
  claim ends_with(word, cells) and ends_with(before_cell(word), cells[..7 - cell_size(word)])
}

proof fn last_cell_is(text: [u8], word: u64) {
  require ends_with(word, text), has_cell(word)

  spec cell = text[text.size - cell_size(word)..]
  claim text[text.size - cell_size(word) - 1] == ','
  claim every at in text.size - cell_size(word)..text.size { '0' <= text[at] <= '9' }
  claim cell.size == 0 or cell.parse_digits(10) == cell_value(word)
}
