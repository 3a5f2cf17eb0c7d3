// Where meaning.stet's separators and mark go, byte by byte.

import ../layout { Format }
import ../meaning { exponent, grouped, punctuated, shown_mantissa, shows_only_zeros, whole_size }
import ./numerals { first_position }
import ./reading
import ./scaling
import ./writing { bare_text, unsigned_text }

// A finite number's unsigned text, with its separators and its mark.
pub spec fn punctuated_text(bits: u64, format: Format) -> [u8] {
  punctuated(unsigned_text(bits, format), format)
}

pub spec fn is_shown_negative(bits: u64, format: Format) -> Bool {
  bits >= 1 << 63 and not (format.unsigned_zero and shows_only_zeros(unsigned_text(bits, format)))
}

pub spec fn separator_count(whole: Int, format: Format) -> Int {
  if format.separator is :no_separator { 0 } else { (whole - 1) / 3 }
}

pub spec fn marked(byte: u8, format: Format) -> u8 {
  if byte == '.' { format.mark.byte } else { byte }
}

// The byte that's `distance` before the end of some digits, once they're in groups.
pub spec fn grouped_byte(digits: [u8], distance: Int, format: Format) -> u8 {
  if format.separator is :no_separator { return digits.get(digits.size - distance) else 0 }
  if distance % 4 == 0 { return format.separator.byte }
  digits.get(digits.size - distance + distance / 4) else 0
}

pub proof fn grouped_by_index(digits: [u8], format: Format) {
  require digits.size >= 1
  decreases digits.size

  spec text = grouped(digits, meaning.separator(format.separator))
  claim text.size == digits.size + separator_count(digits.size, format)
  claim every i in 0..text.size { text[i] == grouped_byte(digits, text.size - i, format) }

  if digits.size > 3 { grouped_by_index(digits[..digits.size - 3], format) }
}

pub proof fn punctuated_by_index(unsigned: [u8], format: Format) {
  spec whole = whole_size(unsigned)

  require whole >= 1

  spec count = separator_count(whole, format)
  spec text = punctuated(unsigned, format)
  claim text.size == unsigned.size + count
  claim every i in 0..whole + count {
    text[i] == grouped_byte(unsigned[..whole], whole + count - i, format)
  }

  claim every i in whole + count..text.size { text[i] == marked(unsigned[i - count], format) }
}

// An unsigned text starts with `whole` digits, and can have a point only just after them.
pub spec fn has_whole_digits(unsigned: [u8], whole: Int) -> Bool {
  1 <= whole <= unsigned.size
    and whole == whole_size(unsigned)
    and (every i in 0..whole { '0' <= unsigned[i] <= '9' })
    and every i in whole + 1..unsigned.size { unsigned[i] != '.' }
}

pub proof fn parts_are_found(
  number: Int,
  units: Int,
  whole: Int,
  places: Int,
  format: Format,
  shown: Int,
) {
  require whole >= 1, places >= 0

  spec unsigned =
    meaning.numeral(number, units, whole, places) + meaning.suffix(format.notation, shown)
  claim has_whole_digits(unsigned, whole)
  claim if format.notation is :plain {
    unsigned.size == whole + Int(places > 0) + places and every i in whole..unsigned.size {
      if i == whole { unsigned[i] == '.' } else { '0' <= unsigned[i] <= '9' }
    }
  }

  prove whole == unsigned.size or unsigned[whole] == '.' or unsigned[whole] == 'e'
}

pub proof fn has_its_shape(bits: u64, format: Format) {
  spec unsigned = unsigned_text(bits, format)
  spec whole = whole_size(unsigned)
  claim has_whole_digits(unsigned, whole)
  claim if format.notation is :plain {
    every i in whole..unsigned.size {
      if i == whole { unsigned[i] == '.' } else { '0' <= unsigned[i] <= '9' }
    }
  }

  claim if format.notation is :plain and format.precision is :places(count) {
    unsigned.size == whole + Int(count > 0) + count
  }

  (m, twos) = (shown_mantissa(bits, format), exponent(bits))
  last = meaning.last_position(format, meaning.leading(m, twos))
  number = meaning.rounded(m, twos, last)
  first = first_position(number, last)
  shown = meaning.shown_exponent(format.notation, first)
  places = max(shown - meaning.last_position(format, first), 0)
  parts_are_found(number, shown - last, max(first - shown, 0) + 1, places, format, shown)
}

// A number shows only zeros just when it has been rounded to zero.
pub proof fn zeros_mean_zero(bits: u64, format: Format) {
  spec (m, twos) = (shown_mantissa(bits, format), exponent(bits))
  spec last = meaning.last_position(format, meaning.leading(m, twos))
  spec number = meaning.rounded(m, twos, last)
  claim shows_only_zeros(unsigned_text(bits, format)) == (number == 0)
  claim (number == 0) == (first_position(number, last) == 0 and meaning.digit(number, -last) == '0')

  first = first_position(number, last)
  writing.is_laid_out(m, twos, format, last, first)
  if number > 0 { reading.starts_with_nonzero(number) }
}

// The default choices leave the text as it is.
pub proof fn changes_nothing(bits: u64, format: Format) {
  require format.is_bare()
  claim meaning.text(bits, format) == bare_text(bits, format)

  punctuated_by_index(unsigned_text(bits, format), format)
  prove punctuated(unsigned_text(bits, format), format) == unsigned_text(bits, format)
}
