// A shortcut for the usual case, in which no more than two blocks' worth of digits are wanted. They
// fit in a word, so one multiplication by a power of ten gives all of them, and what follows them.

import u128 { U128, mul_wide }
import ./decades { first_bits, log2_of_power }
import ./digits { write_number }
import ./double { Magnitude, max_leading, min_leading, powers_of_ten }
import ./layout { Layout }
import ./tables { tables }

const max_digits = 18

// The positions that a short number can end at.
const min_last = min_leading + 1 - max_digits
const max_last = max_leading

// For each of them, the 64 bits of 10^-last that come after those in the table of decades.
const low_halves =
  List.filled_by(max_last - min_last + 1, index => first_bits(-(min_last + index)).low)

// The scale and the product are both rounded down, which loses under two units of the last bit.
const slack = 2

// Returns value / 10^last, rounded. `leading` is the value's leading position.
//
// Returns none, and leaves the number to the blocks, if it has too many digits, if it carries into
// a new one, or if it's too near a tie for 128 bits to tell which side it's on.
pub inline fn round(value: Magnitude, leading: Int, last: Int) -> u64? {
  require min_leading <= leading, last <= max_last

  count = leading + 1 - last
  if count > max_digits { return none }
  if value.mantissa == 0 or count < 0 { return 0 }

  zeros = value.mantissa.leading_zeros()
  mantissa = value.mantissa <<% zeros
  scale = scale_for(last)
  product = mul_wide(mantissa, scale.high)
    .wrapping_add(U128 { low: mantissa.mul_high(scale.low) })
    .wrapping_add(U128 { low: slack })

  // The bit of product.high that's worth half of the last digit.
  half_bit = zeros - value.exponent - log2_of_power(-last) - 2
  if half_bit > 63 { return 0 }
  halves = product.high >> half_bit
  var digits = (halves + 1) >> 1

  is_near_tie = product.low <= slack and product.high <<% (63 - half_bit) == 1 << 63
  if is_near_tie {
    if value.has_digits_after(last - 1) { return none }
    digits &= ~u64(1)
  }

  if digits < powers_of_ten[count] { digits } else { none }
}

// Fills `out` with what `round` returned for the position `last`, and the point if there is one.
pub inline fn write(digits: u64, last: Int, parts: Layout, edit out: [u8]) {
  var number = digits, size = out.size
  if parts.fraction > 0 {
    // The whole part moves up by one digit, which leaves a zero for the point to replace.
    unit = powers_of_ten[min(parts.fraction, max_digits)]
    number += digits / unit * unit * 9
  } else if last > parts.exponent {
    size -= last - parts.exponent
    out[size..].fill('0')
  }

  write_number(number, edit out[..size])
  if parts.fraction > 0 { out[parts.whole] = '.' }
}

// The first 128 bits of 10^-last.
inline fn scale_for(last: Int) -> U128 {
  U128 { high: tables.decades.at(last - 1).scale, low: low_halves[last - min_last] }
}
