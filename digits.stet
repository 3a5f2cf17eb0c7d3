// Turns whole numbers into ASCII digits, eight at a time.

const eight_digits = 100_000_000

// Fills all of `out` with a number and its leading zeros. The number has to fit.
//
// Where the size isn't that of a store, two stores overlap, so that nothing outside `out` changes.
pub inline fn write_number(number: u64, edit out: [u8]) {
  size = out.size
  if size > 16 {
    write_long_number(number, edit out)
  } else if size > 8 {
    out.store_le64(0, to_ascii(number / eight_digits) >> (8 * (16 - size)))
    out.store_le64(size - 8, to_ascii(number % eight_digits))
  } else if size >= 4 {
    word = to_ascii(number)
    out.store_le32(0, u32.wrap(word >> (8 * (8 - size))))
    out.store_le32(size - 4, u32(word >> 32))
  } else if size >= 1 {
    word = to_ascii(number) >> (8 * (8 - size))
    out[0] = u8.wrap(word)
    out[size / 2] = u8.wrap(word >> (8 * (size / 2)))
    out[size - 1] = u8.wrap(word >> (8 * (size - 1)))
  }
}

fn write_long_number(number: u64, edit out: [u8]) {
  require out.size > 16

  zeros = max(out.size - 24, 0)
  if zeros > 0 { out[..zeros].fill('0') }
  high = number / eight_digits
  out.store_le64(zeros, to_ascii(high / eight_digits) >> (8 * (24 + zeros - out.size)))
  out.store_le64(out.size - 16, to_ascii(high % eight_digits))
  out.store_le64(out.size - 8, to_ascii(number % eight_digits))
}

// Returns eight digits, with the first in the lowest byte.
//
// The word is split into two lanes of four digits, four of two, and eight of one. Each split
// divides all of the lanes at once, by multiplying by a reciprocal.
inline fn to_ascii(number: u64) -> u64 {
  require number < eight_digits

  high = (number * 109_951_163) >> 40
  fours = high | ((number -% high *% 10_000) <<% 32)
  hundreds = ((fours *% 10_486) >> 20) & 0x0000_007f_0000_007f
  pairs = hundreds | ((fours -% hundreds *% 100) <<% 16)
  tens = ((pairs *% 103) >> 10) & 0x000f_000f_000f_000f
  tens | ((pairs -% tens *% 10) <<% 8) | 0x3030_3030_3030_3030
}
