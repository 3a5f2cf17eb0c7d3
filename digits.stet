// Turns whole numbers into ASCII digits, three at a time.

import u128 { mul_wide }
import ./tables { tables }

const eight_digits = 100_000_000

// 10^-9 in units of 2^-64, rounded up. A block times this is too large by under 10^9 units, which
// is far less than its last digit is worth.
const billionth: u64 = u64.max_value() / 1_000_000_000 + 1

type Triple = u32 where it < 1 << 24

// The three digits of each number below 1,000, with the first in the lowest byte.
//
// `base` is always 1,000. If it were a constant, the compiler would work out each product's low
// half by a second multiplication.
pub type Triples { base: Base, all: [Triple; 1000] }

type Base = u64 where it <= 1000

pub fn build_triples() -> Triples {
  var all: [Triple; 1000] = [0; 1000]
  for n in 0..1000 {
    all[n] = u32(0x30_3030 + n / 100 + ((n / 10 % 10) << 8) + ((n % 10) << 16))
  }

  Triples { base: 1000, all }
}

pub inline fn Triples.of(self, number: u64) -> Triple { @all[number] }

// Takes the first three digits off a fraction, which is in units of 2^-64.
pub inline fn Triples.next(self, edit fraction: u64) -> Triple {
  product = mul_wide(@base, fraction)
  fraction = product.low
  @all[product.high]
}

// Fills all of `out` with a number and its leading zeros. The number has to fit.
//
// Where the size isn't that of a store, two stores overlap, so that nothing outside `out` changes.
pub inline fn write_number(number: u64, edit out: [u8]) {
  size = out.size
  if size > 16 {
    write_long_number(number, edit out)
  } else if size > 8 {
    out.store_le64(0, to_ascii(number / eight_digits) >> (8 * (16 - size)))
    out.store_le64(size - 8, to_ascii(number % eight_digits))
  } else if size >= 4 {
    word = to_ascii(number)
    out.store_le32(0, u32.wrap(word >> (8 * (8 - size))))
    out.store_le32(size - 4, u32(word >> 32))
  } else if size >= 1 {
    word = tables.triples.of(number) >> (8 * (3 - size))
    out[0] = u8.wrap(word)
    out[size / 2] = u8.wrap(word >> (8 * (size / 2)))
    out[size - 1] = u8.wrap(word >> (8 * (size - 1)))
  }
}

fn write_long_number(number: u64, edit out: [u8]) {
  require out.size > 16

  zeros = max(out.size - 24, 0)
  if zeros > 0 { out[..zeros].fill('0') }
  high = number / eight_digits
  out.store_le64(zeros, to_ascii(high / eight_digits) >> (8 * (24 + zeros - out.size)))
  out.store_le64(out.size - 16, to_ascii(high % eight_digits))
  out.store_le64(out.size - 8, to_ascii(number % eight_digits))
}

// Writes a whole block.
pub inline fn write_nine(number: u64, edit out: [u8]) {
  require number < 1_000_000_000, out.size == 9

  _ = write_fraction(number * billionth, edit out)
}

// Writes the first nine digits of a fraction in units of 2^-64, and returns what follows them.
pub inline fn write_fraction(fraction: u64, edit out: [u8]) -> u64 {
  require out.size == 9

  var rest = fraction
  out.store_le32(0, tables.triples.next(edit rest))
  out.store_le32(3, tables.triples.next(edit rest))
  last = tables.triples.next(edit rest)
  out.store_le16(6, u16.wrap(last))
  out[8] = u8(last >> 16)
  rest
}

// Returns eight digits, with the first in the lowest byte.
inline fn to_ascii(number: u64) -> u64 {
  require number < eight_digits

  thousands = number / 1000
  millions = number / 1_000_000
  (u64(tables.triples.of(millions)) >> 8)
    | (u64(tables.triples.of(thousands - millions * 1000)) << 16)
    | (u64(tables.triples.of(number - thousands * 1000)) << 40)
}
