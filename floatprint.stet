// Prints doubles to any number of decimal places or significant digits, into the caller's buffer.
//
// The digits are those of the exact binary value, rounded once, and only true ties go to even.

pub module

import ./digits { write_number }
import ./double
import ./layout { Layout }
import ./rounding { Rounded }

pub type Format = layout.Format
pub type Notation = layout.Notation
pub type Precision = layout.Precision
pub type DigitCount = layout.DigitCount

// The number would take `needed` bytes. None of it has been written.
pub data ShortBuffer { needed: Int }

ShortBuffer is Shown {
  fn text(self) -> Text { "the number needs a buffer of {@needed} bytes" }
}

// Writes a number in ASCII at the start of the buffer, and returns its size.
pub fn write(value: F64, format: Format, edit buffer: [u8]) -> Size fails ShortBuffer {
  write_bits(value.bits(), format, edit buffer)
}

// The same as `write`, for a double that's given as its IEEE 754 bits.
pub fn write_bits(bits: u64, format: Format, edit buffer: [u8]) -> Size fails ShortBuffer {
  value = double.magnitude_of(bits) else return write_not_finite(bits, edit buffer)
  leading = value.leading_position()
  rounded = rounding.round(value, leading, layout.last_position(format, leading))
  parts = layout.arrange(format, rounded.leading)

  start = start_field(double.is_negative(bits), parts.size(), edit buffer)
  digits_end = start + parts.digits_size()
  end = digits_end + parts.suffix
  write_rounded(rounded, parts, edit buffer[start..digits_end])
  if parts.suffix > 0 { write_exponent(parts.exponent, edit buffer[digits_end..end]) }
  end
}

// Checks that there's room for a sign and `size` more bytes, writes the sign, and returns where the
// rest goes.
fn start_field(is_negative: Bool, size: Int, edit buffer: [u8]) -> Size fails ShortBuffer {
  sign_size = Int(is_negative)
  if sign_size + size > buffer.size { fail ShortBuffer { needed: sign_size + size } }

  // Signs are hard to predict, so a positive number gets one too, and then writes over it.
  buffer[0] = '-'
  sign_size
}

fn write_rounded(rounded: Rounded, parts: Layout, edit out: [u8]) {
  rounded.write_digits(parts.exponent + parts.whole - 1, edit out[..parts.whole])
  if parts.fraction > 0 {
    out[parts.whole] = '.'
    rounded.write_digits(parts.exponent - 1, edit out[parts.whole + 1..])
  }
}

fn write_exponent(exponent: Int, edit out: [u8]) {
  out[0] = 'e'
  out[1] = if exponent < 0 { '-' } else { '+' }
  write_number(u64(exponent.abs()), edit out[2..])
}

fn write_not_finite(bits: u64, edit buffer: [u8]) -> Size fails ShortBuffer {
  is_nan = double.is_nan(bits)
  word = if is_nan { "nan" } else { "inf" }
  start = start_field(double.is_negative(bits) and not is_nan, word.size, edit buffer)
  buffer[start..start + word.size].copy_from(word)
  start + word.size
}
