// Scientific and engineering notation, for up to 17 digits.
//
// One multiplication by the decade's scale turns a double into a 64-bit fraction from 0.1 up to 1.
// Adding half of the last digit rounds it, and its digits are then read off from the left.

part proofs/exponential

import ./decades { Decade }
import ./double { biased_exponent, exponent_bias, top_aligned_mantissa }
import ./layout { DigitCount, Format }
import ./meaning { exponent, mantissa, rounded, scaled }
import ./proofs/numerals { after, nth, one }
import ./proofs/scaling
import ./proofs/writing { has_put, puts_or_declines, signed_text }
import ./tables { Tables }

pub const max_digits = 17
const max_size = "-.e+000".size + max_digits

// The fraction is rounded down by under four units of its last bit, and half a digit by under one.
// This many are added back, so that their sum is too large instead, by no more than this.
const slack = 5

// Each of these is indexed by a number of digits.
pub type Counts {
  powers: [u64; max_digits + 1],
  halves: [u64; max_digits + 1],   // Half of the last digit, and the slack.
  margins: [u64; max_digits + 1],  // What the slack comes to, as a fraction of the last digit.
}

pub spec fn Counts.is_right(self) -> Bool {
  opaque

  every count in 1..max_digits + 1 {
    @powers[count] == pow10(count)
      and @halves[count] == (1 << 63) / pow10(count) + slack
      and @margins[count] == slack * pow10(count)
  }
}

pub fn build_counts() -> Counts {
  zeros = [u64(0); max_digits + 1]
  var counts = Counts { powers: zeros, halves: zeros, margins: zeros }
  for count in 1..=max_digits {
    power = u64(10).pow(count)
    counts.powers[count] = power
    counts.halves[count] = (1 << 63) / power + slack
    counts.margins[count] = slack * power
  }

  counts
}

// These return a size, or 0 to decline the number, as quick.stet describes.
pub simd fn write_scientific(tables: Tables, bits: u64, count: Size, edit buffer: [u8]) -> Size {
  require 1 <= count <= max_digits
  spec format = Format { notation: :scientific, precision: :significant(DigitCount(count)) }
  claim result == 0 or meaning.is_finite(bits)
  claim puts_or_declines(result, signed_text(bits, format), old buffer, buffer)
  claim result <= max_size

  leading = leading_position(tables, bits) else return 0
  write(tables, bits, proof_only(format), leading, 1, count, edit buffer)
}

pub simd fn write_engineering(tables: Tables, bits: u64, count: Size, edit buffer: [u8]) -> Size {
  require 1 <= count <= max_digits
  spec format = Format { notation: :engineering, precision: :significant(DigitCount(count)) }
  claim result == 0 or meaning.is_finite(bits)
  claim puts_or_declines(result, signed_text(bits, format), old buffer, buffer)
  claim result <= max_size

  leading = leading_position(tables, bits) else return 0
  whole = engineering_digits(tables, leading)
  if count < whole { return 0 }
  write(tables, bits, proof_only(format), leading, whole, count, edit buffer)
}

pub simd fn write_engineering_places(
  tables: Tables,
  bits: u64,
  places: Size,
  edit buffer: [u8],
) -> Size {
  require places + 3 <= max_digits
  spec format = Format { notation: :engineering, precision: :places(places) }
  claim result == 0 or meaning.is_finite(bits)
  claim puts_or_declines(result, signed_text(bits, format), old buffer, buffer)
  claim result <= max_size

  leading = leading_position(tables, bits) else return 0
  whole = engineering_digits(tables, leading)
  write(tables, bits, proof_only(format), leading, whole, whole + places, edit buffer)
}

// Returns none for a zero, a subnormal, an infinity or a NaN.
inline fn leading_position(tables: Tables, bits: u64) -> Int? {
  claim if result is some(leading) { is_normal_at(bits, leading) }

  biased = biased_exponent(bits)
  if not (1 <= biased <= 2 * exponent_bias) { return none }
  proof decades.normal_has_top_bit(bits)
  tables.decades.leading_position(bits, biased - exponent_bias)
}

inline fn engineering_digits(tables: Tables, leading: Int) -> Int {
  claim result == leading - meaning.shown_exponent(:engineering, leading) + 1

  Int(tables.decades.at(leading).engineering_digits)
}

// Writes `count` digits, of which `whole` are before the point, and then the exponent.
inline fn write(
  tables: Tables,
  bits: u64,
  format: ProofOnly<Format>,
  leading: Int,
  whole: Int,
  count: Int,
  edit buffer: [u8],
) -> Size {
  require 1 <= whole <= 3, whole <= count <= max_digits
  spec is_as_asked = is_normal_at(bits, leading) and has_shape(format, leading, whole, count)
  claim if is_as_asked {
    puts_or_declines(result, signed_text(bits, format), old buffer, buffer)
  }

  claim result <= max_size

  fraction = round(tables, bits, leading, count) else return 0
  proof if is_as_asked { is_the_text(bits, format, leading, whole, count, fraction) }
  store(tables, bits, fraction, whole, count, leading + 1 - whole, edit buffer)
}

// Returns a fraction whose first `count` digits are the double's, rounded.
inline fn round(tables: Tables, bits: u64, leading: Int, count: Int) -> u64? {
  require 1 <= count <= max_digits
  spec last = leading + 1 - count
  claim if is_normal_at(bits, leading) and result is some(fraction) {
    rounded(mantissa(bits), exponent(bits), last) == fraction * pow10(count) / one()
  }

  decade = tables.decades.at(leading)
  proof if is_normal_at(bits, leading) { fraction_is_close(bits, leading, decade) }
  shift = Int(decade.scale_shift) - biased_exponent(bits)
  halved = top_aligned_mantissa(bits).mul_high(decade.scale) >> shift
  unrounded = halved + halved  // This has a cheaper guard than `* 2`.

  // An overflow is a carry into a new digit. If no more than the slack follows the last digit, the
  // number is a tie or too near one to tell.
  fraction = try unrounded.checked_add(tables.counts.halves[count])
  if fraction *% tables.counts.powers[count] <= tables.counts.margins[count] { return none }

  proof if is_normal_at(bits, leading) {
    writing.settles(mantissa(bits), exponent(bits), last, count, unrounded, slack - 1, fraction)
  }

  fraction
}

// Returns the size of the text, and writes it if there's room.
inline fn store(
  tables: Tables,
  bits: u64,
  fraction: u64,
  whole: Int,
  count: Int,
  shown: Int,
  edit buffer: [u8],
) -> Size {
  require 1 <= whole <= 3, whole <= count <= max_digits
  spec text = laid_out(bits, fraction, whole, count, shown)
  claim result == text.size and 0 < result <= max_size
  claim has_put(text, old buffer, buffer)

  decade = tables.decades.at(shown)
  proof laid_out_by_index(bits, fraction, whole, count, shown)
  sign_size = Int(bits >> 63)
  digits_end = sign_size + count + Int(count > whole)
  size = digits_end + Int(decade.suffix_size)
  if size > buffer.size { return size }

  // Each store writes over what the one before left at its end, such as the sign of a positive
  // number, or digits that weren't asked for. None reaches past the exponent.
  store_digits(tables, sign_size, fraction, whole, count, edit buffer)
  buffer[digits_end] = 'e'
  buffer.store_le32(size - 4, decade.suffix)
  size
}

// Stores the sign, the digits and the point, and may spill into the four bytes after them.
inline fn store_digits(
  tables: Tables,
  sign_size: Int,
  fraction: u64,
  whole: Int,
  count: Int,
  edit buffer: [u8],
) {
  require 0 <= sign_size <= 1, 1 <= whole <= 3, whole <= count <= max_digits
  spec end = sign_size + count + Int(count > whole)
  claim every i in 0..end { buffer[i] == byte_at(fraction, whole, i - sign_size) }
  claim every i in end + 4..buffer.size { buffer[i] == (old buffer)[i] }

  var rest = fraction
  buffer[0] = '-'
  first = tables.triples.next(edit rest)
  buffer.store_le32(sign_size, first)
  buffer.store_le32(sign_size + whole, ((first >> (8 * whole)) << 8) | '.')

  for triple in 1..6 {
    invariant rest == after(fraction, 3 * triple)
    invariant sign_size + 3 * triple + 1 <= buffer.size
    invariant every i in 0..sign_size + 3 * triple + 1 {
      buffer[i] == byte_at(fraction, whole, i - sign_size)
    }

    if 3 * triple >= count { break }
    proof numerals.next_three(fraction, 3 * triple)
    tables.triples.store_next(edit rest, sign_size + 3 * triple + 1, edit buffer)
  }
}
