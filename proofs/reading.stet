// Reads a number's text back as a person would, knowing nothing of how it was laid out. proved.stet
// uses this to check meaning.stet from the other side.

import ../layout { Format }
import ../meaning { digit, digit_count, leading, numeral, rounded, scaled, suffix }
import ./numerals
import ./scaling
import ./writing

// Where the digits end, and where the point is or would be.
pub spec fn digits_end(text: [u8]) -> Int { text.find_where(byte => byte == 'e') else text.size }

pub spec fn point(text: [u8]) -> Int {
  min(text.find_where(byte => byte == '.') else text.size, digits_end(text))
}

pub spec fn places(text: [u8]) -> Int { max(digits_end(text) - point(text) - 1, 0) }

pub spec fn exponent(text: [u8]) -> Int {
  rest = text[digits_end(text)..]
  if rest.size < 4 { return 0 }
  two = 10 * (Int(rest[2]) - '0') + (Int(rest[3]) - '0')
  size = if rest.size == 4 { two } else { 10 * two + (Int(rest[4]) - '0') }
  if rest[1] == '-' { -size } else { size }
}

// The digit that the text gives for a power of ten.
pub spec fn digit_at(text: [u8], position: Int) -> u8 {
  offset = position - exponent(text)
  at = point(text) - offset - Int(offset >= 0)
  if 0 <= at < digits_end(text) { text[at] } else { '0' }
}

// Whether the text's first digit that isn't zero is the one for this power of ten.
pub spec fn starts_at(text: [u8], first: Int) -> Bool {
  digit_at(text, first) != '0'
    and every position: i32 { position <= first or digit_at(text, position) == '0' }
}

pub proof fn finds_the_parts(
  number: Int,
  units: Int,
  whole: Int,
  count: Int,
  format: Format,
  shown: Int,
) {
  require whole >= 1, count >= 0, -1000 < shown < 1000, shown == 0 or format.notation is not :plain

  spec front = numeral(number, units, whole, count)
  spec back = suffix(format.notation, shown)
  spec text = front + back
  claim digits_end(text) == front.size and point(text) == whole and places(text) == count
  claim exponent(text) == shown
  claim text[0] == digit(number, units + whole - 1)
  claim every offset: Int {
    digit_at(text, shown + offset)
      == if -count <= offset < whole { digit(number, units + offset) } else { '0' }
  }

  writing.numeral_by_index(number, units, whole, count)
  prove every i in 0..front.size { text[i] != 'e' and (text[i] == '.') == (i == whole) }
  prove back.size == 0 or text[front.size] == 'e'
  size = max(shown, -shown)
  prove digit(size, 1) == '0' + size / 10 % 10
  prove digit(size, 2) == '0' + size / 100
}

// A rounded number starts where the value does, unless it has carried to the next power of ten.
pub proof fn carries_to_a_power(m: Int, twos: Int, last: Int) {
  require m > 0, twos >= -1074, leading(m, twos) >= last

  spec count = leading(m, twos) + 1 - last
  spec number = rounded(m, twos, last)
  claim number > 0
  claim digit_count(number) == count
    or (digit_count(number) == count + 1 and number == pow10(count))

  scaling.digits_kept(m, twos, last)
  scaling.rounds_to_a_neighbor(m, twos, last)
  numerals.has_digits(number, if number < pow10(count) { count } else { count + 1 })
}

pub proof fn starts_with_nonzero(number: Int) {
  require number > 0
  claim digit(number, digit_count(number) - 1) != '0'

  count = digit_count(number)
  scaling.has_more_digits(number, count)
}

pub proof fn shown_leading_is_in_range(bits: u64, format: Format) {
  require meaning.is_finite(bits)
  claim -324 <= leading(meaning.shown_mantissa(bits, format), meaning.exponent(bits)) <= 310

  leading_is_in_range(meaning.mantissa(bits), meaning.exponent(bits))
  scaling.times_a_hundred(meaning.mantissa(bits), meaning.exponent(bits), 0)
}

pub proof fn leading_is_in_range(m: Int, twos: Int) {
  require 0 <= m < 1 << 53, -1074 <= twos <= 971
  claim -324 <= leading(m, twos) <= 308

  if m > 0 {
    // The largest double is below 10^309, and the smallest reaches 10^-324.
    prove scaled(1 << 53, 971, -309) == 0 and scaled(1, -1074, 324) > 0
    scaling.scaled_grows(m, twos, 1 << 53, 971, -309)
    scaling.scaled_grows(1, -1074, m, twos, 324)
    scaling.reaches(m, twos, 309)
  }
}
