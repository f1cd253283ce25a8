// Reads decimal digits eight at a time, without branches.
//
// A word holds eight characters, with the last of them at the top. An exclusive or with
// `zero_digits` turns each digit into its value.

pub const zero_digits: u64 = 0x3030_3030_3030_3030
const top_bits: u64 = 0x8080_8080_8080_8080

pub inline fn shift_up(word: u64, bits: u64) -> u64 {
  if bits < 64 { word <<% Int(bits) } else { 0 }
}

pub inline fn shift_down(word: u64, bits: u64) -> u64 {
  if bits < 64 { word >> Int(bits) } else { 0 }
}

pub inline fn top_of(word: u64, bits: u64) -> u64 { word & ~shift_down(u64.max_value(), bits) }

// Sets the top bit of each byte that's over its limit, and perhaps of the next if it's over 127.
pub inline fn find_over(word: u64, limits: u64) -> u64 {
  ((word +% (0x7f7f_7f7f_7f7f_7f7f -% limits)) | word) & top_bits
}

pub inline fn find_non_digits(digits: u64) -> u64 { find_over(digits, 0x0909_0909_0909_0909) }

// Each byte becomes the two-digit number that starts there.
pub inline fn to_pairs(digits: u64) -> u64 { (digits <<% 3) +% (digits +% digits) +% (digits >> 8) }

pub inline fn eight_to_number(digits: u64) -> u64 {
  pairs = to_pairs(digits) & 0x00ff_00ff_00ff_00ff
  high = (((pairs & 0xffff_ffff) *% 0x64_0001) >> 16) & 0xffff  // 0x64 is 100.
  low = (((pairs >> 32) *% 0x64_0001) >> 16) & 0xffff
  (high *% 10_000 +% low) & 0xffff_ffff
}

pub inline fn to_number(high: u64, low: u64) -> u64 {
  eight_to_number(high) *% 100_000_000 +% eight_to_number(low)
}

// Returns the digits of the `size` bytes before `end`, or the last eight of them.
pub inline fn load(text: [u8], end: Size, size: Size) -> u64 {
  top_of(text.load_le64(end - 8) ^ zero_digits, u64(8 * size))
}
