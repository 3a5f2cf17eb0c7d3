// What the writers claim of a buffer, and the lemmas that they share.

import ../layout { Format, Padding }
import ../meaning { digit, digit_count, exponent, numeral, padded, rounded, scaled }
import ./numerals { one }
import ./scaling

// The buffer now starts with the text if there was room for it, and nothing else has changed.
pub spec fn has_put(text: [u8], before: [u8], now: [u8]) -> Bool {
  now.size == before.size and every i in 0..now.size {
    now[i] == if i < text.size <= now.size { text[i] } else { before[i] }
  }
}

// A quick writer returns 0 and writes nothing, or else returns the text's size and puts it there.
pub spec fn puts_or_declines(size: Int, text: [u8], before: [u8], now: [u8]) -> Bool {
  if size == 0 { now == before } else { size == text.size and has_put(text, before, now) }
}

// A double's sign in the default style.
pub spec fn minus_of(bits: u64) -> [u8] { meaning.opening(:minus, meaning.has_sign_bit(bits)) }

// A finite number's *unsigned* text is its digits, point and exponent. A percentage's are those of
// a hundred times the value, with no "%".
pub spec fn unsigned_text(bits: u64, format: Format) -> [u8] {
  meaning.unsigned(meaning.shown_mantissa(bits, format), exponent(bits), format)
}

// Its *signed* text also has any minus, but still no padding.
pub spec fn signed_text(bits: u64, format: Format) -> [u8] {
  minus_of(bits) + unsigned_text(bits, format)
}

// The whole text in a *bare* format, as `Format.is_bare` defines it, with its sign and padding.
pub spec fn bare_text(bits: u64, format: Format) -> [u8] {
  opaque

  if not meaning.is_finite(bits) { return bare_not_finite(bits, format) }
  padded(minus_of(bits), unsigned_text(bits, format), format)
}

pub spec fn bare_not_finite(bits: u64, format: Format) -> [u8] {
  padding: Padding = if format.padding is :zeros { :spaces_before } else { format.padding }
  spaced = Format { ..format, padding }
  if meaning.is_nan(bits) {
    padded([], "nan", spaced)
  } else {
    padded(minus_of(bits), "inf", spaced)
  }
}

pub proof fn numeral_by_index(number: Int, units: Int, whole: Int, places: Int) {
  require whole >= 1, places >= 0

  spec text = numeral(number, units, whole, places)
  claim text.size == whole + Int(places > 0) + places
  claim every i in 0..text.size {
    text[i] == if i == whole { '.' } else { digit(number, units + whole - i - Int(i < whole)) }
  }
}

// The high word of a product with a rounded power is under two units too small, however far it's
// then shifted.
pub proof fn product_is_close(factor: u64, scale: u64, twos: Int, tens: Int, shift: Int) {
  require scale == scaled(1, twos, tens), 0 <= shift < 64

  spec estimate = factor.mul_high(scale) >> shift
  claim estimate <= scaled(factor, twos - 64 - shift, tens) <= estimate + 1

  high = factor.mul_high(scale)
  scaling.times_rounded_power(factor, twos, tens)
  scaling.fewer_twos(factor, twos, tens, 64)
  prove high <= scaled(factor, twos - 64, tens) <= high + 1
  scaling.fewer_twos(factor, twos - 64, tens, shift)
  pow2_is_shift(shift)
  scaling.quotient_grows(scaled(factor, twos - 64, tens), high + 1, pow2(shift))
  prove (high + 1) / pow2(shift) <= high / pow2(shift) + 1
}

// Say that `low` is a value as a fraction with `count` digits down to the position `last`, and is
// too small by less than `error`. Add that error, half a digit and one more. If what follows those
// digits is then more than was added, they're the value's own, rounded.
pub proof fn settles(m: Int, twos: Int, last: Int, count: Int, low: Int, error: Int, sum: Int) {
  require m >= 0, count >= 0, low >= 0
  require low <= scaled(m, twos + 64, -last - count) < low + error
  require sum == low + (1 << 63) / pow10(count) + error + 1
  require sum * pow10(count) % one() > (error + 1) * pow10(count)
  claim rounded(m, twos, last) == sum * pow10(count) / one()

  power = pow10(count)
  scaling.fewer_tens(m, twos + 64, -last, count)
  fine = scaled(m, twos + 64, -last)

  // The sum is above the value and its half digit, by no more than was added.
  prove fine + (1 << 63) < sum * power <= fine + (1 << 63) + (error + 1) * power
  scaling.rounds_to(m, twos, last, 64, sum * power / one())
}

// The text of a number whose first digit is at `first` once it's rounded.
pub proof fn is_laid_out(m: Int, twos: Int, format: Format, last: Int, first: Int) {
  spec number = rounded(m, twos, last)
  spec shown = meaning.shown_exponent(format.notation, first)
  spec places = max(shown - meaning.last_position(format, first), 0)

  require last == meaning.last_position(format, meaning.leading(m, twos))
  require first == if number == 0 { 0 } else { last + digit_count(number) - 1 }

  claim meaning.unsigned(m, twos, format)
    == numeral(number, shown - last, max(first - shown, 0) + 1, places)
      + meaning.suffix(format.notation, shown)
}

// A number that doesn't carry keeps its leading position.
pub proof fn keeps_its_leading(m: Int, twos: Int, last: Int) {
  spec count = meaning.leading(m, twos) + 1 - last

  require m > 0, twos >= -1074, count >= 1, rounded(m, twos, last) < pow10(count)

  claim rounded(m, twos, last) > 0 and digit_count(rounded(m, twos, last)) == count

  scaling.digits_kept(m, twos, last)
  scaling.rounds_to_a_neighbor(m, twos, last)
  numerals.has_digits(rounded(m, twos, last), count)
}

// The text to a number of places, where `whole` digits come before the point.
pub proof fn is_plain(m: Int, twos: Int, places: Size, whole: Int) {
  spec number = rounded(m, twos, -places)

  require whole >= 1, 0 <= number < pow10(whole + places)
  require whole == 1 or number >= pow10(whole + places - 1)

  claim meaning.unsigned(m, twos, Format { precision: :places(places) })
    == numeral(number, places, whole, places)

  scaling.has_more_digits(number, whole + places)
  scaling.has_more_digits(number, whole + places - 1)
}

// Two formats that round at the same positions give the same text before it's padded.
pub proof fn asks_the_same(bits: u64, format: Format, other: Format) {
  require format.notation == other.notation, format.percent == other.percent
  require format.precision == other.precision
    or format.notation is :scientific
      and format.precision is :places(places)
      and other.precision is :significant(count)
      and count == places + 1
  claim signed_text(bits, format) == signed_text(bits, other)
}
