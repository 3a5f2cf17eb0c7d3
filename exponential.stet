// Scientific and engineering notation, for up to 17 digits.
//
// One multiplication by the decade's scale turns a double into a 64-bit fraction from 0.1 up to 1.
// Adding half of the last digit rounds it, and its digits are then read off from the left.

import ./double { biased_exponent, exponent_bias, top_aligned_mantissa }
import ./tables { Tables }

pub const max_digits = 17

// The fraction is rounded down by under four units of its last bit, and half a digit by under one.
// This many are added back, so that their sum is too large instead, by no more than this.
const slack = 5

// Each of these is indexed by a number of digits.
pub type Counts {
  powers: [u64; max_digits + 1],
  halves: [u64; max_digits + 1],   // Half of the last digit, and the slack.
  margins: [u64; max_digits + 1],  // What the slack comes to, as a fraction of the last digit.
}

pub fn build_counts() -> Counts {
  zeros = [u64(0); max_digits + 1]
  var counts = Counts { powers: zeros, halves: zeros, margins: zeros }
  for count in 1..=max_digits {
    power = u64(10).pow(count)
    counts.powers[count] = power
    counts.halves[count] = (1 << 63) / power + slack
    counts.margins[count] = slack * power
  }

  counts
}

// These return a size, or 0 to decline the number, as quick.stet describes.
pub simd fn write_scientific(tables: Tables, bits: u64, count: Size, edit buffer: [u8]) -> Size {
  require 1 <= count <= max_digits

  leading = leading_position(tables, bits) else return 0
  write(tables, bits, leading, 1, count, edit buffer)
}

pub simd fn write_engineering(tables: Tables, bits: u64, count: Size, edit buffer: [u8]) -> Size {
  require 1 <= count <= max_digits

  leading = leading_position(tables, bits) else return 0
  whole = Int(tables.decades.at(leading).engineering_digits)
  if count < whole { return 0 }
  write(tables, bits, leading, whole, count, edit buffer)
}

pub simd fn write_engineering_places(
  tables: Tables,
  bits: u64,
  places: Size,
  edit buffer: [u8],
) -> Size {
  require places + 3 <= max_digits

  leading = leading_position(tables, bits) else return 0
  whole = Int(tables.decades.at(leading).engineering_digits)
  write(tables, bits, leading, whole, whole + places, edit buffer)
}

// Returns none for a zero, a subnormal, an infinity or a NaN.
inline fn leading_position(tables: Tables, bits: u64) -> Int? {
  biased = biased_exponent(bits)
  if not (1 <= biased <= 2 * exponent_bias) { return none }
  tables.decades.leading_position(bits, biased - exponent_bias)
}

// Writes `count` digits, of which `whole` are before the point, and then the exponent.
inline fn write(
  tables: Tables,
  bits: u64,
  leading: Int,
  whole: Int,
  count: Int,
  edit buffer: [u8],
) -> Size {
  decade = tables.decades.at(leading)
  shift = Int(decade.scale_shift) - biased_exponent(bits)
  halved = top_aligned_mantissa(bits).mul_high(decade.scale) >> shift
  unrounded = halved + halved  // This has a cheaper guard than `* 2`.

  // An overflow is a carry into a new digit. If no more than the slack follows the last digit, the
  // number is a tie or too near one to tell.
  var fraction = unrounded.checked_add(tables.counts.halves[count]) else return 0
  if fraction *% tables.counts.powers[count] <= tables.counts.margins[count] { return 0 }

  shown = tables.decades.at(leading + 1 - whole)
  sign_size = Int(bits >> 63)
  digits_end = sign_size + count + Int(count > whole)
  size = digits_end + Int(shown.suffix_size)
  if size > buffer.size { return size }

  // Each store writes over what the one before left at its end, such as the sign of a positive
  // number, or digits that weren't asked for. None reaches past the exponent.
  buffer[0] = '-'
  first = tables.triples.next(edit fraction)
  buffer.store_le32(sign_size, first)
  buffer.store_le32(sign_size + whole, ((first >> (8 * whole)) << 8) | '.')
  for triple in 1..6 {
    if 3 * triple >= count { break }
    buffer.store_le32(sign_size + 3 * triple + 1, tables.triples.next(edit fraction))
  }

  buffer[digits_end] = 'e'
  buffer.store_le32(size - 4, shown.suffix)
  size
}
