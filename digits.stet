// Turns whole numbers into ASCII digits, three at a time.

import u128 { mul_wide }
import ./meaning { digit }
import ./proofs/numerals { after, nth, one, packed, triple }
import ./tables { tables }

const eight_digits = 100_000_000

// 10^-9 in units of 2^-64, rounded up. A block times this is too large by under 10^9 units, which
// is far less than its last digit is worth.
const billionth: u64 = u64.max_value() / 1_000_000_000 + 1

type Triple = u32 where it < 1 << 24

// The three digits of each number below 1,000, with the first in the lowest byte.
//
// `base` is always 1,000. If it were a constant, the compiler would work out each product's low
// half by a second multiplication.
pub type Triples { base: Base, all: [Triple; 1000] }
  claim @base == 1000
  claim every n in 0..1000 { @all[n] == triple(n) }

type Base = u64 where it <= 1000

pub fn build_triples() -> Triples {
  var all: [Triple; 1000] = [0; 1000]
  for n in 0..1000 {
    all[n] = u32(0x30_3030 + n / 100 + ((n / 10 % 10) << 8) + ((n % 10) << 16))
  }

  Triples { base: 1000, all }
}

pub inline fn Triples.of(self, number: u64) -> Triple {
  claim result == triple(number)

  @all[number]
}

// Takes the first three digits off a fraction, which is in units of 2^-64.
pub inline fn Triples.next(self, edit fraction: u64) -> Triple {
  claim result == packed(nth(old fraction, 0), nth(old fraction, 1), nth(old fraction, 2))
  claim fraction == after(old fraction, 3)

  proof numerals.takes_three(fraction)
  product = mul_wide(@base, fraction)
  fraction = product.low
  @all[product.high]
}

// Takes three digits off a fraction, and stores them and one byte more.
pub inline fn Triples.store_next(self, edit fraction: u64, at: Int, edit out: [u8]) {
  claim every i in at..at + 3 { out[i] == nth(old fraction, i - at) }
  claim every i in 0..out.size { at <= i < at + 4 or out[i] == (old out)[i] }
  claim fraction == after(old fraction, 3)

  out.store_le32(at, @next(edit fraction))
}

// Whether `out` is filled with a number's last digits.
pub spec fn spells(out: [u8], number: Int) -> Bool {
  every i in 0..out.size { out[i] == digit(number, out.size - 1 - i) }
}

// Fills all of `out` with a number and its leading zeros. The number has to fit.
//
// Where the size isn't that of a store, two stores overlap, so that nothing outside `out` changes.
pub inline fn write_number(number: u64, edit out: [u8]) {
  claim spells(out, number)

  size = out.size
  if size > 16 {
    write_long_number(number, edit out)
  } else if size > 8 {
    proof numerals.splits(number, 8, 8)
    store_digits(number / eight_digits, size - 8, 0, edit out)
    store_digits(number % eight_digits, 8, size - 8, edit out)
  } else if size >= 4 {
    word = to_ascii(number)
    out.store_le32(0, u32.wrap(word >> (8 * (8 - size))))
    out.store_le32(size - 4, u32(word >> 32))
    prove every i in 0..size { out[i] == byte_of(word, 8 - size + i) } by { cases size }
  } else if size >= 1 {
    word = tables.triples.of(number) >> (8 * (3 - size))
    out[0] = u8.wrap(word)
    out[size / 2] = u8.wrap(word >> (8 * (size / 2)))
    out[size - 1] = u8.wrap(word >> (8 * (size - 1)))
    prove spells(out, number) by { cases size }
  }
}

fn write_long_number(number: u64, edit out: [u8]) {
  require out.size > 16
  claim spells(out, number)

  proof numerals.splits(number, 8, 16)
  proof numerals.splits(number / eight_digits, 8, 8)
  prove every at in 24..out.size { digit(number, at) == '0' } by {
    numerals.zeros_outside(number, 24, at)
  }

  zeros = max(out.size - 24, 0)
  if zeros > 0 { out[..zeros].fill('0') }
  high = number / eight_digits
  store_digits(high / eight_digits, out.size - 16 - zeros, zeros, edit out)
  store_digits(high % eight_digits, 8, out.size - 16, edit out)
  store_digits(number % eight_digits, 8, out.size - 8, edit out)
}

// Stores eight bytes, which begin with the number's last `count` digits.
inline fn store_digits(number: u64, count: Int, at: Int, edit out: [u8]) {
  claim every i in 0..at { out[i] == (old out)[i] }
  claim every i in at..at + count { out[i] == digit(number, at + count - 1 - i) }

  word = to_ascii(number)
  out.store_le64(at, word >> (8 * (8 - count)))
  prove every i in at..at + count { out[i] == byte_of(word, 8 - count + i - at) } by { cases count }
}

// Writes a whole block.
pub inline fn write_nine(number: u64, edit out: [u8]) {
  require number < 1_000_000_000, out.size == 9
  claim spells(out, number)

  _ = write_fraction(number * billionth, edit out)
}

// Writes the first nine digits of a fraction in units of 2^-64, and returns what follows them.
pub inline fn write_fraction(fraction: u64, edit out: [u8]) -> u64 {
  require out.size == 9
  claim spells(out, fraction * pow10(9) / one())
  claim result == after(fraction, 9)

  prove every i in 0..9 {
    nth(fraction, i) == digit(fraction * pow10(9) / one(), 8 - i)
  }

  var rest = fraction
  tables.triples.store_next(edit rest, 0, edit out)
  proof numerals.next_three(fraction, 3)
  tables.triples.store_next(edit rest, 3, edit out)
  proof numerals.next_three(fraction, 6)
  last = tables.triples.next(edit rest)
  out.store_le16(6, u16.wrap(last))
  out[8] = u8(last >> 16)
  rest
}

// Returns eight digits, with the first in the lowest byte.
inline fn to_ascii(number: u64) -> u64 {
  require number < eight_digits
  claim every k in 0..8 { byte_of(result, k) == digit(number, 7 - k) }

  proof numerals.splits(number, 3, 6)
  proof numerals.splits(number / 1000, 3, 3)
  thousands = number / 1000
  millions = number / 1_000_000
  proof joins_triples(
    tables.triples.of(millions),
    tables.triples.of(thousands - millions * 1000),
    tables.triples.of(number - thousands * 1000),
  )
  (u64(tables.triples.of(millions)) >> 8)
    | (u64(tables.triples.of(thousands - millions * 1000)) << 16)
    | (u64(tables.triples.of(number - thousands * 1000)) << 40)
}

proof fn joins_triples(first: Triple, second: Triple, third: Triple) {
  spec word = (u64(first) >> 8) | (u64(second) << 16) | (u64(third) << 40)
  claim byte_of(word, 0) == first / 256 % 256 and byte_of(word, 1) == first / 65_536
  claim byte_of(word, 2) == second % 256 and byte_of(word, 3) == second / 256 % 256
  claim byte_of(word, 4) == second / 65_536 and byte_of(word, 5) == third % 256
  claim byte_of(word, 6) == third / 256 % 256 and byte_of(word, 7) == third / 65_536
}
