// Writes an infinity or a NaN. Neither is padded with zeros, since "000inf" wouldn't read back.

import ./double
import ./frame
import ./layout { Format, Padding, SignStyle }
import ./meaning
import ./proofs/writing { has_put }
import ./short_buffer { ShortBuffer }

// Takes any sign style.
pub fn write_styled(bits: u64, format: Format, edit buffer: [u8]) -> Size fails ShortBuffer {
  spec text = meaning.not_finite(bits, format)
  claim if succeeds { result == text.size <= buffer.size }
  claim if fails ShortBuffer(refusal) { refusal.needed == text.size > buffer.size }
  claim has_put(text, old buffer, buffer)

  is_nan = double.is_nan(bits)
  word = if is_nan { "nan" } else { "inf" }
  is_negative = double.is_negative(bits) and not is_nan
  sign: SignStyle = if is_nan and format.sign is :plus { :space } else { format.sign }
  padding: Padding = if format.padding is :zeros { :spaces_before } else { format.padding }
  spaced = Format { ..format, sign, padding }
  (start, size) = frame.write_styled(is_negative, word.size, spaced, edit buffer)
  buffer[start..start + word.size].copy_from(word)
  size
}

// Takes only a bare format. This copy is kept for speed, since it uses the bare frame. A report can
// be full of NaNs, and `write_styled` takes about half as long again for each.
pub fn write_bare(bits: u64, format: Format, edit buffer: [u8]) -> Size fails ShortBuffer {
  spec text = writing.bare_not_finite(bits, format)
  claim if succeeds { result == text.size <= buffer.size }
  claim if fails ShortBuffer(refusal) { refusal.needed == text.size > buffer.size }
  claim has_put(text, old buffer, buffer)

  is_nan = double.is_nan(bits)
  word = if is_nan { "nan" } else { "inf" }
  is_negative = double.is_negative(bits) and not is_nan
  padding: Padding = if format.padding is :zeros { :spaces_before } else { format.padding }
  (start, size) =
    frame.write_bare(is_negative, word.size, Format { ..format, padding }, edit buffer)
  buffer[start..start + word.size].copy_from(word)
  size
}
