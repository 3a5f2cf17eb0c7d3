// A shortcut for the usual case, in which no more than two blocks' worth of digits are wanted. They
// fit in a word, so one multiplication by a power of ten gives all of them, and what follows them.

part proofs/short

import u128 { U128, mul_wide }
import ./decades { first_bits, log2, log2_of_power }
import ./digits { write_number }
import ./double { Magnitude, max_leading, min_leading, power_of_ten }
import ./layout { Layout }
import ./meaning { rounded, scaled }
import ./proofs/numerals { one }
import ./proofs/scaling
import ./proofs/writing
import ./tables { tables }

pub const max_digits = 18

// The positions that a short number can end at.
const min_last = min_leading + 1 - max_digits
const max_last = max_leading

// For each of them, the 64 bits of 10^-last that come after those in the table of decades.
const low_halves =
  List.filled_by(max_last - min_last + 1, index => first_bits(-(min_last + index)).low)

// The scale and the product are both rounded down, which loses under two units of the last bit.
const slack = 2

// Returns value / 10^last, rounded. `leading` is the value's leading position.
//
// Returns none, and leaves the number to the blocks, if it has too many digits, if it carries into
// a new one, or if it's too near a tie for 128 bits to tell which side it's on.
pub inline fn round(value: Magnitude, leading: Int, last: Int) -> u64? {
  require min_leading <= leading, last <= max_last
  spec is_leading = leading == meaning.leading(value.mantissa, value.exponent)
  claim if is_leading and result is some(digits) {
    digits == rounded(value.mantissa, value.exponent, last)
      and digits < pow10(leading + 1 - last)
      and leading + 1 - last <= max_digits
  }

  count = leading + 1 - last
  if count > max_digits { return none }
  proof scaling.zero_stays(value.exponent, -last)
  proof if is_leading and value.mantissa > 0 and count < 0 {
    below_a_tenth_is_zero(value.mantissa, value.exponent, last)
  }

  if value.mantissa == 0 or count < 0 { return 0 }

  (product, half_bit) = multiply(value, last)
  proof if is_leading { half_is_in_high_word(product, value, last, half_bit) }
  proof if half_bit > 63 { below_a_half_is_zero(product, value, last, half_bit) }
  if half_bit > 63 { return 0 }
  proof if half_bit >= 0 { product_rounds(product, value, last, half_bit) }
  halves = product.high >> half_bit
  var digits = (halves + 1) >> 1

  is_near_tie = product.low <= slack and product.high <<% (63 - half_bit) == 1 << 63
  if is_near_tie {
    if value.has_digits_after(last - 1) { return none }
    digits &= ~u64(1)
    prove digits == (halves + 1) / 4 * 2
  }

  if digits < power_of_ten(count) { digits } else { none }
}

// Returns value / 10^last in 128 bits, and the bit of its high word that's worth a half.
inline fn multiply(value: Magnitude, last: Int) -> (U128, Int) {
  require value.mantissa > 0, min_last <= last <= max_last
  claim is_close(result.0, value, last, result.1)

  zeros = value.mantissa.leading_zeros()
  mantissa = value.mantissa <<% zeros
  scale = scale_for(last)
  proof pow2_is_shift(zeros)
  proof scales_are_right(last)
  proof product_is_close(value, last, zeros, mantissa, scale)
  product = mul_wide(mantissa, scale.high)
    .wrapping_add(U128 { low: mantissa.mul_high(scale.low) })
    .wrapping_add(U128 { low: slack })

  (product, zeros - value.exponent - log2_of_power(-last) - 2)
}

// A layout of `size` bytes has room for the digits, with their position `units` before the point.
pub spec fn fits(digits: u64, units: Int, parts: Layout, size: Int) -> Bool {
  parts.whole >= max(1, 1 - units)
    and parts.fraction == max(units, 0)
    and size == parts.whole + Int(parts.fraction > 0) + parts.fraction
    and digits < min(pow10(parts.whole + units), pow10(max_digits))
}

// Fills `out` with what `round` returned for the position `last`, and the point if there is one.
pub inline fn write(digits: u64, last: Int, parts: Layout, edit out: [u8]) {
  spec units = parts.exponent - last
  spec does_fit = fits(digits, units, parts, (old out).size)
  claim if does_fit {
    out == meaning.numeral(digits, units, parts.whole, parts.fraction)
  }

  proof if does_fit {
    writing.numeral_by_index(digits, units, parts.whole, parts.fraction)
  }

  var number = digits, size = out.size
  if parts.fraction > 0 {
    // The whole part moves up by one digit, which leaves a zero for the point to replace.
    proof if does_fit { makes_room(digits, parts.whole, parts.fraction) }
    unit = power_of_ten(min(parts.fraction, max_digits))
    number += digits / unit * unit * 9
  } else if last > parts.exponent {
    size -= last - parts.exponent
    out[size..].fill('0')
    prove every at in units..0 { meaning.digit(digits, at) == '0' } by {
      unfold meaning.digit(digits, at)
    }
  }

  write_number(number, edit out[..size])
  if parts.fraction > 0 { out[parts.whole] = '.' }
}

// The first 128 bits of 10^-last.
inline fn scale_for(last: Int) -> U128 {
  U128 { high: tables.decades.at(last - 1).scale, low: low_halves[last - min_last] }
}
