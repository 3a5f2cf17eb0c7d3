// Why exponential.stet's fraction has the right digits, and its stores leave the right text.

part of exponential

// What the writers know of a double once they have its leading position.
spec fn is_normal_at(bits: u64, leading: Int) -> Bool {
  estimate = decades.log10(meaning.stored_exponent(bits) - exponent_bias)
  1 <= meaning.stored_exponent(bits) <= 2046
    and leading == meaning.leading(mantissa(bits), exponent(bits))
    and estimate <= leading <= estimate + 1
}

// A format that has `count` digits for a number that starts at `leading`, with `whole` of them
// before the point.
spec fn has_shape(format: Format, leading: Int, whole: Int, count: Int) -> Bool {
  format.notation is not :plain
    and not format.percent
    and meaning.shown_exponent(format.notation, leading) == leading + 1 - whole
    and meaning.last_position(format, leading) == leading + 1 - count
}

// The text with a fraction's first `count` digits, and the exponent `shown`.
spec fn laid_out(bits: u64, fraction: u64, whole: Int, count: Int, shown: Int) -> [u8] {
  opaque

  writing.minus_of(bits)
    + meaning.numeral(fraction * pow10(count) / one(), count - whole, whole, count - whole)
    + meaning.suffix(:scientific, shown)
}

// A byte of that text, up to the exponent.
spec fn byte_at(fraction: u64, whole: Int, at: Int) -> u8 {
  if at < 0 { '-' } else if at == whole { '.' } else { nth(fraction, at - Int(at > whole)) }
}

proof fn laid_out_by_index(bits: u64, fraction: u64, whole: Int, count: Int, shown: Int) {
  require 1 <= whole <= count

  spec text = laid_out(bits, fraction, whole, count, shown)
  spec suffix = meaning.suffix(:scientific, shown)
  spec sign_size = Int(bits >> 63)
  spec digits_end = sign_size + count + Int(count > whole)
  claim text.size == digits_end + suffix.size
  claim every i in 0..digits_end { text[i] == byte_at(fraction, whole, i - sign_size) }
  claim text[digits_end] == 'e'
  claim every i in digits_end..text.size { text[i] == suffix[i - digits_end] }

  number = fraction * pow10(count) / one()
  prove every i in 0..count { nth(fraction, i) == meaning.digit(number, count - 1 - i) } by {
    numerals.nth_is_digit(fraction, count, i)
  }
}

proof fn fraction_is_close(bits: u64, leading: Int, decade: Decade) {
  require is_normal_at(bits, leading), decade.is_right(leading)

  spec shift = decade.scale_shift - meaning.stored_exponent(bits)
  spec halved = top_aligned_mantissa(bits).mul_high(decade.scale) >> shift
  claim 0 <= shift < 64
  claim halved < 1 << 63
  claim 2 * halved <= scaled(mantissa(bits), exponent(bits) + 64, -leading - 1) < 2 * halved + 4

  (m, e, tens) = (mantissa(bits), exponent(bits), -leading - 1)
  twos = 63 - decades.log2(tens)
  writing.product_is_close(top_aligned_mantissa(bits), decade.scale, twos, tens, shift)
  scaling.move_powers(m, e + 52, tens, 11, 0)
  prove halved <= scaled(m, e + 63, tens) <= halved + 1
  scaling.fewer_twos(m, e + 64, tens, 1)
  scaling.fewer_twos(m, e + 63, tens, 63)
  scaling.reaches(m, e, leading + 1)
}

proof fn is_the_text(
  bits: u64,
  format: Format,
  leading: Int,
  whole: Int,
  count: Int,
  fraction: u64,
) {
  spec last = leading + 1 - count

  require is_normal_at(bits, leading), has_shape(format, leading, whole, count), 1 <= whole <= count
  require rounded(mantissa(bits), exponent(bits), last) == fraction * pow10(count) / one()

  claim signed_text(bits, format) == laid_out(bits, fraction, whole, count, leading + 1 - whole)

  writing.keeps_its_leading(mantissa(bits), exponent(bits), last)
}
