// Claims that are about more than one call, and claims that meaning.stet means what it should.

import ./floatprint { DigitCount, Format, write_bits }
import ./meaning { factor, rounded, text }
import ./proofs/numerals
import ./proofs/reading
import ./proofs/scaling

// A number has one size, whether it's written or refused, and any buffer of that size will do. So a
// caller who tries again with `needed` bytes succeeds, and fills them.
pub fn size_needed_is_exact(
  bits: u64,
  format: Format,
  edit first: [u8],
  edit second: [u8],
) -> Bool {
  claim result

  size = write_bits(bits, format, edit first) catch refusal { refusal.needed }
  written = write_bits(bits, format, edit second) catch refusal {
    return refusal.needed == size and second.size < size
  }

  written == size
}

// A rounded number is never off by more than half of its last digit, and only an even one by that
// much. The exact value, in units of that digit, is top / bottom.
pub proof fn rounding_is_to_nearest(mantissa: Size, twos: Int, last: Int) {
  spec top = mantissa * factor(twos, -last)
  spec bottom = factor(-twos, last)
  spec error = rounded(mantissa, twos, last) * bottom - top
  claim -bottom <= 2 * error <= bottom
  claim if 2 * error == bottom or 2 * error == -bottom { rounded(mantissa, twos, last) % 2 == 0 }

  scaling.move_powers(mantissa, twos, -last, 1, 0)
  halves = 2 * top / bottom
  multiply_both_sides(halves, 2 * (halves / 2) + halves % 2, bottom)
}

// Whether or not rounding carries, the text reads back as the rounded number, with the places and
// the notation that were asked for.
pub proof fn reads_back_as_asked(bits: u64, format: Format) {
  require meaning.is_finite(bits)

  spec m = meaning.mantissa(bits)
  spec twos = meaning.exponent(bits)
  spec last = meaning.last_position(format, meaning.leading(m, twos))
  spec number = rounded(m, twos, last)
  spec printed = meaning.unsigned(m, twos, format)
  claim every position: i32 {
    reading.digit_at(printed, position) == meaning.digit(number, position - last)
  }

  // No digit that was asked for is lost to rounding, and then shown as a zero.
  claim if format.precision is :places(count) {
    reading.places(printed) == count and last <= reading.exponent(printed) - count
  }

  claim match format.notation {
    :plain => reading.digits_end(printed) == printed.size
    :scientific => reading.point(printed) == 1
    :engineering => 1 <= reading.point(printed) <= 3 and reading.exponent(printed) % 3 == 0
  }

  // Only zero, or a plain number below 1, starts with a zero, and then it has just the one.
  claim if printed[0] == '0' {
    reading.point(printed) == 1 and (m == 0 or format.notation is :plain)
  }

  first = numerals.first_position(number, last)
  shown = meaning.shown_exponent(format.notation, first)
  whole = max(first - shown, 0) + 1
  places = max(shown - meaning.last_position(format, first), 0)
  size = meaning.digit_count(number)
  reading.leading_is_in_range(m, twos)
  scaling.has_more_digits(number, size)
  if m > 0 and meaning.leading(m, twos) >= last { reading.carries_to_a_power(m, twos, last) }
  if number > 0 { reading.starts_with_nonzero(number) }
  reading.finds_the_parts(number, shown - last, whole, places, format, shown)
  prove every position: i32 {
    shown - places <= position < shown + whole or meaning.digit(number, position - last) == '0'
  } by {
    if position < last or position - last >= size {
      numerals.zeros_outside(number, size, position - last)
    } else if number == pow10(size - 1) {
      numerals.digit_of_joined(1, 0, size - 1, position - last)
    }
  }
}

// Significant digits count from the first that isn't zero, or for zero from the units. Only zeros
// that lead up to the point can follow them, even after a carry.
pub proof fn shows_its_significant_digits(bits: u64, format: Format, count: DigitCount) {
  require meaning.is_finite(bits), format.precision == :significant(count)

  spec m = meaning.mantissa(bits)
  spec twos = meaning.exponent(bits)
  spec last = meaning.last_position(format, meaning.leading(m, twos))
  spec number = rounded(m, twos, last)
  spec first = numerals.first_position(number, last)
  spec printed = meaning.unsigned(m, twos, format)
  claim if m == 0 { first == 0 } else { reading.starts_at(printed, first) }
  claim reading.places(printed) == max(reading.exponent(printed) - (first + 1 - count), 0)
  claim last <= first + 1 - count
  claim every position: i32 {
    position > first - count or reading.digit_at(printed, position) == '0'
  }

  shown = meaning.shown_exponent(format.notation, first)
  whole = max(first - shown, 0) + 1
  places = max(shown - meaning.last_position(format, first), 0)
  size = meaning.digit_count(number)
  reading.leading_is_in_range(m, twos)
  scaling.has_more_digits(number, size)
  if m > 0 {
    reading.carries_to_a_power(m, twos, last)
    reading.starts_with_nonzero(number)
  } else {
    scaling.zero_stays(twos, -last)
  }

  reading.finds_the_parts(number, shown - last, whole, places, format, shown)
  prove every position: i32 {
    first - count < position <= first or meaning.digit(number, position - last) == '0'
  } by {
    if position < last or position - last >= size {
      numerals.zeros_outside(number, size, position - last)
    } else if number == pow10(size - 1) {
      // A carry leaves one digit too many, but the number is then a 1 and zeros.
      numerals.digit_of_joined(1, 0, size - 1, position - last)
    }
  }
}

// These are 9.99609375, -0.125, 999.5 and the smallest double.
pub proof fn examples_are_as_worked_by_hand() {
  claim text(0x4023_fe00_0000_0000, Format { precision: :places(2), width: 7 }) == "  10.00"
  claim text(0x4023_fe00_0000_0000, Format { precision: :significant(3) }) == "10.0"
  claim text(0xbfc0_0000_0000_0000, Format { precision: :places(2), width: 7, padding: :zeros })
    == "-000.12"
  claim text(0x408f_3c00_0000_0000, Format { notation: :engineering, precision: :places(0) })
    == "1e+03"
  claim text(1, Format { notation: :scientific, precision: :significant(3) }) == "4.94e-324"
}
