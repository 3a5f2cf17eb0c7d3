// Claims that are about more than one call, and claims that meaning.stet means what it should.

import ./floatprint { DigitCount, Format, write_bits }
import ./meaning { factor, rounded, text }
import ./proofs/numerals
import ./proofs/punctuation
import ./proofs/reading
import ./proofs/reading_ledger { exponent_sign, figures, is_digit }
import ./proofs/scaling
import ./proofs/writing { unsigned_text }

// A number has one size, whether it's written or refused, and any buffer of that size will do. So a
// caller who tries again with `needed` bytes succeeds, and fills them.
pub fn size_needed_is_exact(
  bits: u64,
  format: Format,
  edit first: [u8],
  edit second: [u8],
) -> Bool {
  claim result

  size = write_bits(bits, format, edit first) catch refusal { refusal.needed }
  written = write_bits(bits, format, edit second) catch refusal {
    return refusal.needed == size and second.size < size
  }

  written == size
}

// A rounded number is never off by more than half of its last digit, and only an even one by that
// much. The exact value, in units of that digit, is top / bottom.
pub proof fn rounding_is_to_nearest(mantissa: Size, twos: Int, last: Int) {
  spec top = mantissa * factor(twos, -last)
  spec bottom = factor(-twos, last)
  spec error = rounded(mantissa, twos, last) * bottom - top
  claim -bottom <= 2 * error <= bottom
  claim if 2 * error == bottom or 2 * error == -bottom { rounded(mantissa, twos, last) % 2 == 0 }

  scaling.move_powers(mantissa, twos, -last, 1, 0)
  halves = 2 * top / bottom
  multiply_both_sides(halves, 2 * (halves / 2) + halves % 2, bottom)
}

// Whether or not rounding carries, the text reads back as the rounded number, with the places and
// the notation that were asked for. A percentage is rounded from exactly a hundred times the value.
pub proof fn reads_back_as_asked(bits: u64, format: Format) {
  require meaning.is_finite(bits)

  spec m = meaning.mantissa(bits) * if format.percent { 100 } else { 1 }
  spec twos = meaning.exponent(bits)
  spec last = meaning.last_position(format, meaning.leading(m, twos))
  spec number = rounded(m, twos, last)
  spec printed = unsigned_text(bits, format)
  claim every position: i32 {
    reading.digit_at(printed, position) == meaning.digit(number, position - last)
  }

  // No digit that was asked for is lost to rounding, and then shown as a zero.
  claim if format.precision is :places(count) {
    reading.places(printed) == count and last <= reading.exponent(printed) - count
  }

  claim match format.notation {
    :plain => reading.digits_end(printed) == printed.size
    :scientific => reading.point(printed) == 1
    :engineering => 1 <= reading.point(printed) <= 3 and reading.exponent(printed) % 3 == 0
  }

  // Only zero, or a plain number below 1, starts with a zero, and then it has just the one.
  claim if printed[0] == '0' {
    reading.point(printed) == 1 and (m == 0 or format.notation is :plain)
  }

  first = numerals.first_position(number, last)
  shown = meaning.shown_exponent(format.notation, first)
  whole = max(first - shown, 0) + 1
  places = max(shown - meaning.last_position(format, first), 0)
  size = meaning.digit_count(number)
  reading.shown_leading_is_in_range(bits, format)
  scaling.has_more_digits(number, size)
  if m > 0 and meaning.leading(m, twos) >= last { reading.carries_to_a_power(m, twos, last) }
  if number > 0 { reading.starts_with_nonzero(number) }
  reading.finds_the_parts(number, shown - last, whole, places, format, shown)
  prove every position: i32 {
    shown - places <= position < shown + whole or meaning.digit(number, position - last) == '0'
  } by {
    if position < last or position - last >= size {
      numerals.zeros_outside(number, size, position - last)
    } else if number == pow10(size - 1) {
      numerals.digit_of_joined(1, 0, size - 1, position - last)
    }
  }
}

// Significant digits count from the first that isn't zero, or for zero from the units. Only zeros
// that lead up to the point can follow them, even after a carry.
pub proof fn shows_its_significant_digits(bits: u64, format: Format, count: DigitCount) {
  require meaning.is_finite(bits), format.precision == :significant(count)

  spec m = meaning.mantissa(bits) * if format.percent { 100 } else { 1 }
  spec twos = meaning.exponent(bits)
  spec last = meaning.last_position(format, meaning.leading(m, twos))
  spec number = rounded(m, twos, last)
  spec first = numerals.first_position(number, last)
  spec printed = unsigned_text(bits, format)
  claim if m == 0 { first == 0 } else { reading.starts_at(printed, first) }
  claim reading.places(printed) == max(reading.exponent(printed) - (first + 1 - count), 0)
  claim last <= first + 1 - count
  claim every position: i32 {
    position > first - count or reading.digit_at(printed, position) == '0'
  }

  shown = meaning.shown_exponent(format.notation, first)
  whole = max(first - shown, 0) + 1
  places = max(shown - meaning.last_position(format, first), 0)
  size = meaning.digit_count(number)
  reading.shown_leading_is_in_range(bits, format)
  scaling.has_more_digits(number, size)
  if m > 0 {
    reading.carries_to_a_power(m, twos, last)
    reading.starts_with_nonzero(number)
  } else {
    scaling.zero_stays(twos, -last)
  }

  reading.finds_the_parts(number, shown - last, whole, places, format, shown)
  prove every position: i32 {
    first - count < position <= first or meaning.digit(number, position - last) == '0'
  } by {
    if position < last or position - last >= size {
      numerals.zeros_outside(number, size, position - last)
    } else if number == pow10(size - 1) {
      // A carry leaves one digit too many, but the number is then a 1 and zeros.
      numerals.digit_of_joined(1, 0, size - 1, position - last)
    }
  }
}

// A ledger's choices never change a digit, move the point or change the exponent. Only padding with
// zeros can add a digit, in front.
pub proof fn choices_keep_the_digits(bits: u64, format: Format) {
  require meaning.is_finite(bits)

  spec without = Format {
    notation: format.notation,
    precision: format.precision,
    percent: format.percent,
  }

  spec printed = figures(text(bits, format), if format.mark is :comma { ',' } else { '.' })
  spec expected = figures(text(bits, without), '.')
  spec zeros = if format.padding is :zeros { printed.size - expected.size } else { 0 }
  claim printed == repeated_byte('0', zeros) + expected
  claim exponent_sign(text(bits, format)) == exponent_sign(text(bits, without))

  reading_ledger.keeps_figures(bits, format)
  reading_ledger.keeps_figures(bits, without)
}

// In a column, every number that fits has its last digit at a position that only the format sets.
pub proof fn column_lines_up(bits: u64, format: Format) {
  require meaning.is_finite(bits), format.notation is :plain, format.precision is :places(_)
  require format.padding is not :spaces_after
  require text(bits, Format { ..format, width: 0 }).size <= format.width

  spec printed = text(bits, format)
  spec at = format.width - Int(format.percent) - if format.sign is :parentheses { 2 } else { 1 }
  claim printed.size == format.width and at >= 0 and is_digit(printed[at])
  claim every i in at + 1..printed.size { not is_digit(printed[i]) }

  unsigned = unsigned_text(bits, format)
  body = meaning.punctuated(unsigned, format)
  prove is_digit(body[body.size - 1])
}

// A negative number starts with a minus or a parenthesis, unless it's an unsigned zero. No other
// number has a parenthesis anywhere, or a minus outside its exponent.
pub proof fn only_negatives_read_as_negative(bits: u64, format: Format) {
  spec printed = text(bits, format)
  spec is_unsigned_zero = format.unsigned_zero
    and meaning.is_finite(bits)
    and not reading_ledger.has_nonzero_digit(printed)
  claim if bits >= 1 << 63 and not meaning.is_nan(bits) and not is_unsigned_zero {
    reading_ledger.starts_negative(printed)
  } else {
    not reading_ledger.looks_negative(printed)
  }

  if meaning.is_finite(bits) { reading_ledger.reads_the_sign(bits, format) }
}

// Every finite percentage has exactly one "%", and no other number has any. It's straight after the
// last digit, and only a closing parenthesis and spaces can follow it.
pub proof fn only_percentages_have_a_percent_sign(bits: u64, format: Format) {
  spec printed = text(bits, format)
  claim printed.count(byte => byte == '%') == Int(format.percent and meaning.is_finite(bits))
  claim every at in 0..printed.size {
    if printed[at] == '%' {
      at >= 1
        and is_digit(printed[at - 1])
        and every i in at + 1..printed.size { printed[i] is ')' | ' ' }
    }
  }

  if meaning.is_finite(bits) {
    body = reading_ledger.body_for(unsigned_text(bits, format), format)
    is_negative = punctuation.is_shown_negative(bits, format)
    end = reading_ledger.body_start(is_negative, body.size, format) + body.size
    reading_ledger.ends_with_a_digit(bits, format)
    prove printed == meaning.styled(is_negative, body, format)
    reading_ledger.counts_percent_signs(printed, if format.percent { end - 1 } else { -1 })
  }
}

// Asking for a percentage changes nothing about an infinity or a NaN.
pub proof fn only_finite_numbers_are_percentages(bits: u64, format: Format) {
  require not meaning.is_finite(bits)
  claim text(bits, format) == text(bits, Format { ..format, percent: false })
}

// These are 9.99609375, -0.125, 999.5 and the smallest double.
pub proof fn examples_are_as_worked_by_hand() {
  claim text(0x4023_fe00_0000_0000, Format { precision: :places(2), width: 7 }) == "  10.00"
  claim text(0x4023_fe00_0000_0000, Format { precision: :significant(3) }) == "10.0"
  claim text(0xbfc0_0000_0000_0000, Format { precision: :places(2), width: 7, padding: :zeros })
    == "-000.12"
  claim text(0x408f_3c00_0000_0000, Format { notation: :engineering, precision: :places(0) })
    == "1e+03"
  claim text(1, Format { notation: :scientific, precision: :significant(3) }) == "4.94e-324"
}

// These are -1234.5, 1234.5, 999.99609375 and -0.00390625.
pub proof fn ledger_examples_are_as_worked_by_hand() {
  spec column = Format { precision: :places(2), width: 12, separator: :comma, sign: :parentheses }
  spec continental = Format { precision: :places(2), separator: :point, mark: :comma, sign: :plus }
  claim text(0xc093_4a00_0000_0000, column) == "  (1,234.50)"
  claim text(0x4093_4a00_0000_0000, Format { ..column, padding: :zeros }) == "0001,234.50 "
  claim text(0x408f_3ff8_0000_0000, continental) == "+1.000,00"
  claim text(0xbf70_0000_0000_0000, Format { ..continental, unsigned_zero: true }) == "+0,00"
}
