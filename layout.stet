// What a format asks for, and where that puts each part of a number.

import ./meaning

pub type DigitCount = Size where it >= 1

// How many digits come after the point, or how many there are from the first that isn't zero.
pub type Precision = places(Size) | significant(DigitCount)

// These give 12345.6, 1.23456e+04 and 12.3456e+03.
pub type Notation = plain | scientific | engineering

// How a number is brought up to its width. These give "  -1.5", "-1.5  " and "-001.5".
pub type Padding = spaces_before | spaces_after | zeros

// What comes between a number's whole digits and its places.
pub table Mark | byte: u8 {
  point        | '.'
  comma        | ','
}

// What comes between each three of its whole digits. The byte for no separator is never written.
pub table Separator | byte: u8 {
  no_separator      | 0
  comma             | ','
  point             | '.'
  space             | ' '
  apostrophe        | '\''
}

// For 1.5 and -1.5, these give "1.5" and "-1.5", "+1.5" and "-1.5", " 1.5" and "-1.5", and "1.5 "
// and "(1.5)".
pub type SignStyle = minus | plus | space | parentheses

// A percentage has its value's digits, each this many positions higher.
pub const percent_shift = 2

pub inline fn shift_if(percent: Bool) -> Int {
  if percent { percent_shift } else { 0 }
}

pub data Format {
  notation: Notation = :plain,
  precision: Precision,
  width: Size = 0,  // The least size, with the sign and the exponent. A longer number isn't cut.
  padding: Padding = :spaces_before,
  mark: Mark = :point,
  separator: Separator = :no_separator,
  sign: SignStyle = :minus,
  unsigned_zero: Bool = false,  // Whether a negative number that shows only zeros loses its sign.
  percent: Bool = false,        // Whether to show a hundred times the value, and then a "%".
} where separator.byte != mark.byte

// Returns the format with this separator and mark, or none if they're the same character. Use it
// for those that come from input, since building such a Format panics.
pub fn Format.with_punctuation(self, separator: Separator, mark: Mark) -> Format? {
  claim (result is none)
    == ((separator is :comma and mark is :comma) or (separator is :point and mark is :point))

  claim if result is some(format) { format == Format { ..self, separator, mark } }

  if separator.byte == mark.byte { return none }
  Format { ..self, separator, mark }
}

// A *bare* format makes none of a ledger's choices, and isn't a percentage. Every number pays for
// this test, so it takes one branch, and relies on each default being its type's first case.
internal inline fn Format.is_bare(self) -> Bool {
  claim result
    == (@mark is :point
      and @separator is :no_separator
      and @sign is :minus
      and not @unsigned_zero
      and not @percent)

  (Int(@mark) | Int(@separator) | Int(@sign) | Int(@unsigned_zero) | Int(@percent)) == 0
}

// The position to round at, for a number whose first digit is at `leading`.
pub fn last_position(format: Format, leading: Int) -> Int {
  claim result == meaning.last_position(format, leading)

  match format.precision {
    :places(count) => exponent_for(format.notation, leading) - count
    :significant(count) => leading + 1 - count
  }
}

// The exponent, which is the position of the digit before the point, and the sizes of the parts.
pub data Layout { exponent: Int, whole: Int, fraction: Int, suffix: Int }

pub spec fn Layout.is_for(self, format: Format, leading: Int) -> Bool {
  @exponent == meaning.shown_exponent(format.notation, leading)
    and @whole == max(leading - @exponent, 0) + 1
    and @fraction == max(@exponent - meaning.last_position(format, leading), 0)
    and @suffix == meaning.suffix(format.notation, @exponent).size
}

// Give this the leading position from after rounding, since a carry changes the layout.
pub fn arrange(format: Format, leading: Int) -> Layout {
  claim result.is_for(format, leading)

  exponent = exponent_for(format.notation, leading)
  Layout {
    exponent,
    whole: max(leading - exponent, 0) + 1,
    fraction: max(exponent - last_position(format, leading), 0),
    suffix: if format.notation is :plain { 0 } else { "e+00".size + Int(exponent.abs() >= 100) },
  }
}

// The size of the digits and the point.
pub fn Layout.digits_size(self) -> Int { @whole + Int(@fraction > 0) + @fraction }

// The size of everything after the sign.
pub fn Layout.size(self) -> Int { @digits_size() + @suffix }

fn exponent_for(notation: Notation, leading: Int) -> Int {
  claim result == meaning.shown_exponent(notation, leading)

  match notation {
    :plain => 0
    :scientific => leading
    :engineering => leading - leading.floor_mod(3)
  }
}
