// Where meaning.stet's separators and mark go, byte by byte.

import ../layout { Format }
import ../meaning { exponent, grouped, punctuated, shown_mantissa, shows_only_zeros, whole_size }
import ./numerals { first_position }
import ./reading
import ./scaling
import ./writing { bare_text }

// A finite double's digits, point and exponent, or its percentage's.
pub spec fn bare_of(bits: u64, format: Format) -> [u8] {
  meaning.unsigned(shown_mantissa(bits, format), exponent(bits), format)
}

pub spec fn is_shown_negative(bits: u64, format: Format) -> Bool {
  bits >= 1 << 63 and not (format.unsigned_zero and shows_only_zeros(bare_of(bits, format)))
}

pub spec fn separator_count(whole: Int, format: Format) -> Int {
  if format.separator is :no_separator { 0 } else { (whole - 1) / 3 }
}

pub spec fn marked(byte: u8, format: Format) -> u8 {
  if byte == '.' { format.mark.byte } else { byte }
}

// The byte that's `distance` before the end of some digits, once they're in groups.
pub spec fn grouped_byte(digits: [u8], distance: Int, format: Format) -> u8 {
  if format.separator is :no_separator { return digits.get(digits.size - distance) else 0 }
  if distance % 4 == 0 { return format.separator.byte }
  digits.get(digits.size - distance + distance / 4) else 0
}

pub proof fn grouped_by_index(digits: [u8], format: Format) {
  require digits.size >= 1
  decreases digits.size

  spec text = grouped(digits, meaning.separator(format.separator))
  claim text.size == digits.size + separator_count(digits.size, format)
  claim every i in 0..text.size { text[i] == grouped_byte(digits, text.size - i, format) }

  if digits.size > 3 { grouped_by_index(digits[..digits.size - 3], format) }
}

pub proof fn punctuated_by_index(bare: [u8], format: Format) {
  spec whole = whole_size(bare)

  require whole >= 1

  spec count = separator_count(whole, format)
  spec text = punctuated(bare, format)
  claim text.size == bare.size + count
  claim every i in 0..whole + count {
    text[i] == grouped_byte(bare[..whole], whole + count - i, format)
  }

  claim every i in whole + count..text.size { text[i] == marked(bare[i - count], format) }
}

// A bare number starts with `whole` digits, and can have a point only just after them.
pub spec fn has_whole_digits(bare: [u8], whole: Int) -> Bool {
  1 <= whole <= bare.size
    and whole == whole_size(bare)
    and (every i in 0..whole { '0' <= bare[i] <= '9' })
    and every i in whole + 1..bare.size { bare[i] != '.' }
}

pub proof fn parts_are_found(
  number: Int,
  units: Int,
  whole: Int,
  places: Int,
  format: Format,
  shown: Int,
) {
  require whole >= 1, places >= 0

  spec bare = meaning.numeral(number, units, whole, places) + meaning.suffix(format.notation, shown)
  claim has_whole_digits(bare, whole)
  claim if format.notation is :plain {
    bare.size == whole + Int(places > 0) + places and every i in whole..bare.size {
      if i == whole { bare[i] == '.' } else { '0' <= bare[i] <= '9' }
    }
  }

  prove whole == bare.size or bare[whole] == '.' or bare[whole] == 'e'
}

pub proof fn has_its_shape(bits: u64, format: Format) {
  spec bare = bare_of(bits, format)
  spec whole = whole_size(bare)
  claim has_whole_digits(bare, whole)
  claim if format.notation is :plain {
    every i in whole..bare.size {
      if i == whole { bare[i] == '.' } else { '0' <= bare[i] <= '9' }
    }
  }

  claim if format.notation is :plain and format.precision is :places(count) {
    bare.size == whole + Int(count > 0) + count
  }

  (m, twos) = (shown_mantissa(bits, format), exponent(bits))
  last = meaning.last_position(format, meaning.leading(m, twos))
  number = meaning.rounded(m, twos, last)
  first = first_position(number, last)
  shown = meaning.shown_exponent(format.notation, first)
  places = max(shown - meaning.last_position(format, first), 0)
  parts_are_found(number, shown - last, max(first - shown, 0) + 1, places, format, shown)
}

// A number shows only zeros just when it has been rounded to zero.
pub proof fn zeros_mean_zero(bits: u64, format: Format) {
  spec (m, twos) = (shown_mantissa(bits, format), exponent(bits))
  spec last = meaning.last_position(format, meaning.leading(m, twos))
  spec number = meaning.rounded(m, twos, last)
  claim shows_only_zeros(bare_of(bits, format)) == (number == 0)
  claim (number == 0) == (first_position(number, last) == 0 and meaning.digit(number, -last) == '0')

  first = first_position(number, last)
  writing.is_laid_out(m, twos, format, last, first)
  if number > 0 { reading.starts_with_nonzero(number) }
}

// The default choices leave the text as it is.
pub proof fn changes_nothing(bits: u64, format: Format) {
  require format.is_bare()
  claim meaning.text(bits, format) == bare_text(bits, format)

  punctuated_by_index(bare_of(bits, format), format)
  prove punctuated(bare_of(bits, format), format) == bare_of(bits, format)
}
