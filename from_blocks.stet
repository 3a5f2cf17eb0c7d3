// Writes any finite amount or percentage straight from the blocks. It's the slowest of their
// writers, and takes what the others decline.
//
// The whole digits go on the stack first, to be grouped. The places can be any number, so they go
// straight into the buffer. general.stet's `write_bare_blocks` does this job for a bare format.

part proofs/from_blocks

import ./blocks { block_digits, highest_block }
import ./double { Magnitude }
import ./frame
import ./general { write_exponent }
import ./groups
import ./layout { Format, percent_shift, shift_if }
import ./meaning { exponent, mantissa }
import ./proofs/punctuation { has_whole_digits, is_shown_negative, marked }
import ./proofs/reading
import ./proofs/scaling
import ./proofs/writing { has_put, unsigned_text }
import ./rounding
import ./short_buffer { ShortBuffer }

// `value` is the magnitude of `bits`.
pub fn write(bits: u64, value: Magnitude, format: Format, edit buffer: [u8]) -> Size
    fails ShortBuffer {
  spec m = mantissa(bits)
  spec e = exponent(bits)
  spec is_valid = meaning.is_finite(bits) and value.mantissa == m and value.exponent == e
  spec text = meaning.text(bits, format)
  claim if is_valid and succeeds { result == text.size <= buffer.size }
  claim if is_valid and fails ShortBuffer(refusal) { refusal.needed == text.size > buffer.size }
  claim if is_valid { has_put(text, old buffer, buffer) }

  // `last` and `parts` are of the number shown, where zero still leads with its units.
  shift = shift_if(format.percent and value.mantissa > 0)
  leading = value.leading_position()
  last = layout.last_position(format, leading + shift)
  rounded = rounding.round(value, leading, last - shift)
  is_zero = rounded.is_zero()
  first = if is_zero { 0 } else { rounded.leading + shift }
  parts = layout.arrange(format, first)
  units = parts.exponent - shift
  spec number = meaning.rounded(m, e, last - shift)
  spec unsigned = unsigned_text(bits, format)
  proof if is_valid {
    is_shifted(bits, format, shift, last)
    if number > 0 { reading.starts_with_nonzero(number) }
    prove is_zero == (number == 0)
    writing.is_laid_out(meaning.shown_mantissa(bits, format), e, format, last, first)
    is_laid_out(unsigned, number, last, format, parts)
    frame.is_the_text(bits, format)
    punctuation.zeros_mean_zero(bits, format)
    punctuation.punctuated_by_index(unsigned, format)
  }

  var whole = [u8(0); block_digits * (highest_block + 1) + percent_shift]
  rounded.write_digits(units + parts.whole - 1, edit whole[..parts.whole])
  prove if is_valid { whole[..parts.whole] == unsigned[..parts.whole] }

  is_negative = frame.shows_negative(bits, is_zero, format)
  prove if is_valid { is_negative == is_shown_negative(bits, format) }
  gap = parts.size() - parts.whole
  (start, size) = groups.write_around(
    is_negative,
    whole[..parts.whole],
    gap + Int(format.percent),
    format,
    edit buffer,
  )
  if format.percent { buffer[start + gap] = '%' }
  edit out = buffer[start..start + gap]
  if parts.fraction > 0 {
    out[0] = format.mark.byte
    rounded.write_digits(units - 1, edit out[1..1 + parts.fraction])
  }

  write_exponent(parts, edit out[gap - parts.suffix..])
  prove if is_valid {
    every i in 0..gap { out[i] == marked(unsigned[parts.whole + i], format) }
  }

  proof if is_valid {
    groups.fills_around(is_negative, unsigned, format, old buffer, buffer)
  }

  size
}
