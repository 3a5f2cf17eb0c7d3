// Prints doubles to any number of decimal places or significant digits, into the caller's buffer.
//
// The digits are those of the exact binary value, rounded once, and only true ties go to even.

pub module

import ./double
import ./layout { Layout }
import ./quick
import ./rounding { Rounded }
import ./short
import ./tables { tables }

pub type Format = layout.Format
pub type Notation = layout.Notation
pub type Precision = layout.Precision
pub type DigitCount = layout.DigitCount
pub type Padding = layout.Padding

// The number would take `needed` bytes. None of it has been written.
pub data ShortBuffer { needed: Int }

ShortBuffer is Shown {
  fn text(self) -> Text { "the number needs a buffer of {@needed} bytes" }
}

// Writes a number in ASCII at the start of the buffer, and returns its size.
pub fn write(value: F64, format: Format, edit buffer: [u8]) -> Size fails ShortBuffer {
  claim never allocates
  claim terminates
  claim if fails ShortBuffer(refusal) { refusal.needed > buffer.size and buffer == old buffer }
  claim if succeeds { format.width <= result <= buffer.size }
  claim if succeeds { buffer[result..] == (old buffer)[result..] }

  write_bits(value.bits(), format, edit buffer)
}

// The same as `write`, for a double that's given as its IEEE 754 bits.
pub fn write_bits(bits: u64, format: Format, edit buffer: [u8]) -> Size fails ShortBuffer {
  claim never allocates
  claim terminates
  claim if fails ShortBuffer(refusal) { refusal.needed > buffer.size and buffer == old buffer }
  claim if succeeds { format.width <= result <= buffer.size }
  claim if succeeds { buffer[result..] == (old buffer)[result..] }

  size = quick.write(bits, format, edit buffer)
  if size == 0 { return write_general(bits, format, edit buffer) }
  if size > buffer.size { fail ShortBuffer { needed: size } }
  size
}

// Writes any double in any format.
internal simd fn write_general(bits: u64, format: Format, edit buffer: [u8]) -> Size
    fails ShortBuffer {
  value = double.magnitude_of(bits) else return write_not_finite(bits, format, edit buffer)
  leading = value.leading_position()
  last = layout.last_position(format, leading)
  is_negative = double.is_negative(bits)
  digits = short.round(value, leading, last)
    else return write_blocks(is_negative, rounding.round(value, leading, last), format, edit buffer)

  parts = layout.arrange(format, leading)
  (start, size) = write_frame(is_negative, parts.size(), format, edit buffer)
  edit out = buffer[start..start + parts.size()]
  short.write(digits, last, parts, edit out[..parts.digits_size()])
  write_exponent(parts, edit out[parts.digits_size()..])
  size
}

fn write_blocks(is_negative: Bool, rounded: Rounded, format: Format, edit buffer: [u8]) -> Size
    fails ShortBuffer {
  parts = layout.arrange(format, rounded.leading)
  (start, size) = write_frame(is_negative, parts.size(), format, edit buffer)
  edit out = buffer[start..start + parts.size()]
  rounded.write_digits(parts.exponent + parts.whole - 1, edit out[..parts.whole])
  if parts.fraction > 0 {
    out[parts.whole] = '.'
    rounded.write_digits(parts.exponent - 1, edit out[parts.whole + 1..parts.digits_size()])
  }

  write_exponent(parts, edit out[parts.digits_size()..])
  size
}

// Checks that there's room, and writes the sign and the padding around a gap of `gap` bytes.
// Returns where the gap starts, and the size of the whole.
inline fn write_frame(
  is_negative: Bool,
  gap: Int,
  format: Format,
  edit buffer: [u8],
) -> (Size, Size) fails ShortBuffer {
  sign_size = Int(is_negative)
  size = max(sign_size + gap, format.width)
  if size > buffer.size { fail ShortBuffer { needed: size } }

  var sign_at = 0, start = sign_size
  spare = size - sign_size - gap
  if spare > 0 {
    match format.padding {
      :spaces_before => {
        buffer[..spare].fill(' ')
        sign_at = spare
        start += spare
      }
      :spaces_after => buffer[size - spare..size].fill(' ')
      :zeros => {
        buffer[sign_size..sign_size + spare].fill('0')
        sign_at = if is_negative { 0 } else { spare }
        start += spare
      }
    }
  }

  // Signs are hard to predict, so a positive number gets one too, in the gap, and writes over it.
  buffer[sign_at] = '-'
  (start, size)
}

inline fn write_exponent(parts: Layout, edit out: [u8]) {
  if parts.suffix == 0 { return }

  // The letter and the sign go over the front of this, which hides a hundreds digit that's zero.
  out.store_le32(out.size - 4, tables.triples.of(u64(parts.exponent.abs())) << 8)
  out[0] = 'e'
  out[1] = if parts.exponent < 0 { '-' } else { '+' }
}

fn write_not_finite(bits: u64, format: Format, edit buffer: [u8]) -> Size fails ShortBuffer {
  is_nan = double.is_nan(bits)
  word = if is_nan { "nan" } else { "inf" }
  is_negative = double.is_negative(bits) and not is_nan

  // "000inf" wouldn't read back.
  padding: Padding = if format.padding is :zeros { :spaces_before } else { format.padding }
  (start, size) = write_frame(is_negative, word.size, Format { ..format, padding }, edit buffer)
  buffer[start..start + word.size].copy_from(word)
  size
}
