// The general way, which writes any double in a bare format. It takes what quick.stet declines.
//
// The digits come from short.stet's one multiplication if they can, and otherwise from the blocks.

part proofs/general

import ./double
import ./frame
import ./layout { Format, Layout }
import ./meaning { exponent, mantissa }
import ./not_finite
import ./proofs/numerals { first_position }
import ./proofs/writing { bare_text, has_put, unsigned_text }
import ./rounding { Rounded }
import ./short
import ./short_buffer { ShortBuffer }
import ./tables { tables }

pub simd fn write(bits: u64, format: Format, edit buffer: [u8]) -> Size fails ShortBuffer {
  require not format.percent
  spec text = bare_text(bits, format)
  claim if succeeds { result == text.size <= buffer.size }
  claim if fails ShortBuffer(refusal) { refusal.needed == text.size > buffer.size }
  claim has_put(text, old buffer, buffer)

  prove meaning.is_finite(bits) or text == writing.bare_not_finite(bits, format) by {
    unfold bare_text(bits, format)
  }

  value = double.magnitude_of(bits) else return not_finite.write_bare(bits, format, edit buffer)
  leading = value.leading_position()
  last = layout.last_position(format, leading)
  digits = short.round(value, leading, last)
    else return write_bare_blocks(bits, rounding.round(value, leading, last), format, edit buffer)

  parts = layout.arrange(format, leading)
  proof keeps_its_layout(bits, format, parts)
  proof has_its_size(bits, format, parts, leading)
  proof pow10_grows(leading + 1 - last, short.max_digits)
  (start, size) = frame.write_bare(double.is_negative(bits), parts.size(), format, edit buffer)
  edit out = buffer[start..start + parts.size()]
  short.write(digits, last, parts, edit out[..parts.digits_size()])
  write_exponent(parts, edit out[parts.digits_size()..])
  prove out == unsigned_text(bits, format)
  proof is_all_written(bits, format, old buffer, buffer)
  size
}

// from_blocks.stet does this job for other formats. This copy is kept for speed, since a bare
// number's whole digits need no separators, and so can go straight into the buffer.
fn write_bare_blocks(bits: u64, rounded: Rounded, format: Format, edit buffer: [u8]) -> Size
    fails ShortBuffer {
  spec number = number_of(bits, format)
  spec last = last_of(bits, format)
  spec is_valid = is_rounded_from(bits, format, rounded)
  spec text = bare_text(bits, format)
  claim if is_valid and succeeds { result == text.size <= buffer.size }
  claim if is_valid and fails ShortBuffer(refusal) { refusal.needed == text.size > buffer.size }
  claim if is_valid { has_put(text, old buffer, buffer) }

  parts = layout.arrange(format, rounded.leading)
  proof if is_valid {
    writing.is_laid_out(mantissa(bits), exponent(bits), format, last, rounded.leading)
    has_its_size(bits, format, parts, rounded.leading)
  }

  (start, size) = frame.write_bare(double.is_negative(bits), parts.size(), format, edit buffer)
  edit out = buffer[start..start + parts.size()]
  rounded.write_digits(parts.exponent + parts.whole - 1, edit out[..parts.whole])
  if parts.fraction > 0 {
    out[parts.whole] = '.'
    rounded.write_digits(parts.exponent - 1, edit out[parts.whole + 1..parts.digits_size()])
  }

  proof writing.numeral_by_index(number, parts.exponent - last, parts.whole, parts.fraction)
  prove if is_valid {
    out[..parts.digits_size()]
      == meaning.numeral(number, parts.exponent - last, parts.whole, parts.fraction)
  }

  write_exponent(parts, edit out[parts.digits_size()..])
  prove if is_valid { out == unsigned_text(bits, format) }
  proof if is_valid { is_all_written(bits, format, old buffer, buffer) }

  size
}

// Fills `out` with the exponent, if the layout has one.
pub inline fn write_exponent(parts: Layout, edit out: [u8]) {
  spec suffix = meaning.suffix(:scientific, parts.exponent)
  claim if out.size == parts.suffix == suffix.size { out == suffix }

  if parts.suffix == 0 { return }

  // The letter and the sign go over the front of this, which hides a hundreds digit that's zero.
  out.store_le32(out.size - 4, tables.triples.of(u64(parts.exponent.abs())) << 8)
  out[0] = 'e'
  out[1] = if parts.exponent < 0 { '-' } else { '+' }
  prove every i in 0..out.size { out.size != suffix.size or out[i] == suffix[i] } by {
    cases out.size, i
  }
}
