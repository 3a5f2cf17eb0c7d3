// The general way, which writes any double in a bare format. It takes what quick.stet declines.
//
// The digits come from short.stet's one multiplication if they can, and otherwise from the blocks.

part proofs/general

import ./double
import ./layout { Format, Layout, Padding }
import ./meaning { exponent, mantissa }
import ./proofs/numerals { first_position }
import ./proofs/writing { bare_text, has_put, unsigned_text }
import ./rounding { Rounded }
import ./short
import ./short_buffer { ShortBuffer }
import ./tables { tables }

pub simd fn write(bits: u64, format: Format, edit buffer: [u8]) -> Size fails ShortBuffer {
  require not format.percent
  spec text = bare_text(bits, format)
  claim if succeeds { result == text.size <= buffer.size }
  claim if fails ShortBuffer(refusal) { refusal.needed == text.size > buffer.size }
  claim has_put(text, old buffer, buffer)

  prove meaning.is_finite(bits) or text == writing.bare_not_finite(bits, format) by {
    unfold bare_text(bits, format)
  }

  value = double.magnitude_of(bits) else return write_not_finite(bits, format, edit buffer)
  leading = value.leading_position()
  last = layout.last_position(format, leading)
  digits = short.round(value, leading, last)
    else return write_blocks(bits, rounding.round(value, leading, last), format, edit buffer)

  parts = layout.arrange(format, leading)
  proof keeps_its_layout(bits, format, parts)
  proof has_its_size(bits, format, parts, leading)
  proof pow10_grows(leading + 1 - last, short.max_digits)
  (start, size) = write_frame(double.is_negative(bits), parts.size(), format, edit buffer)
  edit out = buffer[start..start + parts.size()]
  short.write(digits, last, parts, edit out[..parts.digits_size()])
  write_exponent(parts, edit out[parts.digits_size()..])
  prove out == unsigned_text(bits, format)
  proof fills_frame(writing.minus_of(bits), unsigned_text(bits, format), format, old buffer, buffer)
  size
}

fn write_blocks(bits: u64, rounded: Rounded, format: Format, edit buffer: [u8]) -> Size
    fails ShortBuffer {
  spec number = number_of(bits, format)
  spec last = last_of(bits, format)
  spec is_valid = is_rounded_from(bits, format, rounded)
  spec text = bare_text(bits, format)
  claim if is_valid and succeeds { result == text.size <= buffer.size }
  claim if is_valid and fails ShortBuffer(refusal) { refusal.needed == text.size > buffer.size }
  claim if is_valid { has_put(text, old buffer, buffer) }

  parts = layout.arrange(format, rounded.leading)
  proof if is_valid {
    writing.is_laid_out(mantissa(bits), exponent(bits), format, last, rounded.leading)
    has_its_size(bits, format, parts, rounded.leading)
  }

  (start, size) = write_frame(double.is_negative(bits), parts.size(), format, edit buffer)
  edit out = buffer[start..start + parts.size()]
  rounded.write_digits(parts.exponent + parts.whole - 1, edit out[..parts.whole])
  if parts.fraction > 0 {
    out[parts.whole] = '.'
    rounded.write_digits(parts.exponent - 1, edit out[parts.whole + 1..parts.digits_size()])
  }

  proof writing.numeral_by_index(number, parts.exponent - last, parts.whole, parts.fraction)
  prove if is_valid {
    out[..parts.digits_size()]
      == meaning.numeral(number, parts.exponent - last, parts.whole, parts.fraction)
  }

  write_exponent(parts, edit out[parts.digits_size()..])
  prove if is_valid { out == unsigned_text(bits, format) }
  proof if is_valid {
    fills_frame(writing.minus_of(bits), unsigned_text(bits, format), format, old buffer, buffer)
  }

  size
}

// Checks that there's room, and writes the sign and the padding around a gap of `gap` bytes.
// Returns where the gap starts, and the size of the whole.
inline fn write_frame(
  is_negative: Bool,
  gap: Int,
  format: Format,
  edit buffer: [u8],
) -> (Size, Size) fails ShortBuffer {
  require gap >= 1
  spec needed = max(Int(is_negative) + gap, format.width)
  claim if fails ShortBuffer(refusal) {
    refusal.needed == needed > buffer.size and buffer == old buffer
  }

  claim if succeeds {
    result.0 == gap_start(Int(is_negative), gap, format)
      and result.1 == needed
      and is_framed(Int(is_negative), gap, format, old buffer, buffer)
  }

  sign_size = Int(is_negative)
  size = max(sign_size + gap, format.width)
  if size > buffer.size { fail ShortBuffer { needed: size } }

  var sign_at = 0, start = sign_size
  spare = size - sign_size - gap
  if spare > 0 {
    match format.padding {
      :spaces_before => {
        buffer[..spare].fill(' ')
        sign_at = spare
        start += spare
      }
      :spaces_after => buffer[size - spare..size].fill(' ')
      :zeros => {
        buffer[sign_size..sign_size + spare].fill('0')
        sign_at = if is_negative { 0 } else { spare }
        start += spare
      }
    }
  }

  // Signs are hard to predict, so a positive number gets one too, in the gap, and writes over it.
  buffer[sign_at] = '-'
  (start, size)
}

pub inline fn write_exponent(parts: Layout, edit out: [u8]) {
  spec suffix = meaning.suffix(:scientific, parts.exponent)
  claim if out.size == parts.suffix == suffix.size { out == suffix }

  if parts.suffix == 0 { return }

  // The letter and the sign go over the front of this, which hides a hundreds digit that's zero.
  out.store_le32(out.size - 4, tables.triples.of(u64(parts.exponent.abs())) << 8)
  out[0] = 'e'
  out[1] = if parts.exponent < 0 { '-' } else { '+' }
  prove every i in 0..out.size { out.size != suffix.size or out[i] == suffix[i] } by {
    cases out.size, i
  }
}

fn write_not_finite(bits: u64, format: Format, edit buffer: [u8]) -> Size fails ShortBuffer {
  spec text = writing.bare_not_finite(bits, format)
  claim if succeeds { result == text.size <= buffer.size }
  claim if fails ShortBuffer(refusal) { refusal.needed == text.size > buffer.size }
  claim has_put(text, old buffer, buffer)

  is_nan = double.is_nan(bits)
  word = if is_nan { "nan" } else { "inf" }
  is_negative = double.is_negative(bits) and not is_nan

  // "000inf" wouldn't read back.
  padding: Padding = if format.padding is :zeros { :spaces_before } else { format.padding }
  (start, size) = write_frame(is_negative, word.size, Format { ..format, padding }, edit buffer)
  buffer[start..start + word.size].copy_from(word)
  size
}
