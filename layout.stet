// What a format asks for, and where that puts each part of a number.

import ./meaning

pub type DigitCount = Size where it >= 1

// How many digits come after the point, or how many there are from the first that isn't zero.
pub type Precision = places(Size) | significant(DigitCount)

// These give 12345.6, 1.23456e+04 and 12.3456e+03.
pub type Notation = plain | scientific | engineering

// How a number is brought up to its width. These give "  -1.5", "-1.5  " and "-001.5".
pub type Padding = spaces_before | spaces_after | zeros

// For 1.5 and -1.5, these give "1.5" and "-1.5", "+1.5" and "-1.5", " 1.5" and "-1.5", and "1.5 "
// and "(1.5)".
pub type SignStyle = minus | plus | space | parentheses

pub data Format {
  notation: Notation = :plain,
  precision: Precision,
  width: Size = 0,  // The least size, with the sign and the exponent. A longer number isn't cut.
  padding: Padding = :spaces_before,
  sign: SignStyle = :minus,
}

// Whether it makes none of the choices that ledger.stet is for.
internal inline fn Format.is_bare(self) -> Bool { @sign is :minus }

// The position to round at, for a number whose first digit is at `leading`.
pub fn last_position(format: Format, leading: Int) -> Int {
  claim result == meaning.last_position(format, leading)

  match format.precision {
    :places(count) => exponent_for(format.notation, leading) - count
    :significant(count) => leading + 1 - count
  }
}

// The exponent, which is the position of the digit before the point, and the sizes of the parts.
pub data Layout { exponent: Int, whole: Int, fraction: Int, suffix: Int }

pub spec fn Layout.is_for(self, format: Format, leading: Int) -> Bool {
  @exponent == meaning.shown_exponent(format.notation, leading)
    and @whole == max(leading - @exponent, 0) + 1
    and @fraction == max(@exponent - meaning.last_position(format, leading), 0)
    and @suffix == meaning.suffix(format.notation, @exponent).size
}

// Give this the leading position from after rounding, since a carry changes the layout.
pub fn arrange(format: Format, leading: Int) -> Layout {
  claim result.is_for(format, leading)

  exponent = exponent_for(format.notation, leading)
  Layout {
    exponent,
    whole: max(leading - exponent, 0) + 1,
    fraction: max(exponent - last_position(format, leading), 0),
    suffix: if format.notation is :plain { 0 } else { "e+00".size + Int(exponent.abs() >= 100) },
  }
}

// The size of the digits and the point.
pub fn Layout.digits_size(self) -> Int { @whole + Int(@fraction > 0) + @fraction }

// The size of everything after the sign.
pub fn Layout.size(self) -> Int { @digits_size() + @suffix }

fn exponent_for(notation: Notation, leading: Int) -> Int {
  claim result == meaning.shown_exponent(notation, leading)

  match notation {
    :plain => 0
    :scientific => leading
    :engineering => leading - leading.floor_mod(3)
  }
}
