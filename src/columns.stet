// Lists of numbers inside bytes. Each number takes only as many bytes as its column's largest, and
// is read where it lies.
import cpu/simd512

// A column has a byte for its width and eight for its size, and then its numbers.
const header_size = 9

// After those come spare bytes, so that a whole vector can be loaded from any number.
pub const padding = 32

pub type Width = Int where 0 <= it <= 8

pub fn width_of(largest: u64) -> Width { largest.bit_width().ceil_div(8) }

// Ones in the lowest `width` bytes.
fn mask_of(width: Width) -> u64 {
  if width == 8 { u64.max_value() } else { (1 << (8 * width)) - 1 }
}

// Adds a column to `out`. Each number has to fit the width.
pub inline fn put(edit out: List<u8>, size: Size, width: Width, number: fn(Size) -> u64) {
  edit bytes = out[make_room(edit out, size, width)..]
  if width == 0 { return }
  for at in 0..size { bytes.store_le64(at * width, number(at)) }
}

pub simd fn put_numbers(edit out: List<u8>, numbers: [u64]) {
  put(edit out, numbers.size, width_of(numbers.max() else 0), at => numbers[at])
}

pub simd fn put_u16s(edit out: List<u8>, numbers: [u16]) {
  edit bytes = out[make_room(edit out, numbers.size, 2)..][..2 * numbers.size]
  for at, number in numbers { bytes.store_le16(2 * at, number) }
}

pub simd fn put_u32s(edit out: List<u8>, numbers: [u32]) {
  edit bytes = out[make_room(edit out, numbers.size, 4)..][..4 * numbers.size]
  for at, number in numbers { bytes.store_le32(4 * at, number) }
}

pub fn put_bytes(edit out: List<u8>, bytes: [u8]) {
  start = make_room(edit out, bytes.size, 1)
  out[start..start + bytes.size].copy_from(bytes)
}

// Returns where the numbers go.
fn make_room(edit out: List<u8>, size: Size, width: Width) -> Size {
  out.reserve_exact(header_size + size * width + padding)
  out.push(u8(width))
  out.put_le64(u64(size))
  start = out.size
  out.grow_by(size * width + padding, 0)
  start
}

pub type Column { pub readonly size: Size, pub readonly padded: [u8], width: Width, mask: u64 }

// Returns the column that starts at `at`, and moves `at` to the next.
pub fn next(bytes: [u8], edit at: Size) -> Column {
  (width, size) = (Width(bytes[at]), Size(bytes.load_le64(at + 1)))
  start = at + header_size
  at = start + size * width + padding
  Column { size, padded: bytes[start..at], width, mask: mask_of(width) }
}

pub fn first(bytes: [u8]) -> Column {
  var at: Size = 0
  next(bytes, edit at)
}

pub inline fn Column.get(self, at: Size) -> u64 { @padded.load_le64(at * @width) & @mask }

pub fn Column.bytes(self) -> [u8] { @padded[..@size * @width] }

pub simd fn Column.numbers(self) -> List<u64> {
  simd512.enable()
  var numbers = List.filled(@size, u64(0))

  // With a constant width, the compiler can spread eight numbers by one shuffle.
  done = match @width {
    3 => spread(@padded, 3, edit numbers)
    4 => spread(@padded, 4, edit numbers)
    5 => spread(@padded, 5, edit numbers)
    6 => spread(@padded, 6, edit numbers)
    else => 0
  }

  for at in done..@size { numbers[at] = @get(at) }
  numbers
}

// Returns how many it has done, which is all but the last few.
inline fn spread(bytes: [u8], width: Width, edit numbers: [u64]) -> Size {
  var at: Size = 0
  while at + 8 <= numbers.size and at * width + 64 <= bytes.size {
    var packed = [u8(0); 64], wide = [u8(0); 64]
    for k in 0..64 { packed[k] = bytes[at * width + k] }
    for k in 0..64 {
      wide[k] = if k % 8 < width { packed[k / 8 * width + k % 8] } else { 0 }
    }

    for lane in 0..8 { numbers[at + lane] = wide.load_le64(8 * lane) }
    at += 8
  }

  at
}
