// Writes any amount, by having a bare writer put its signed text in a line on the stack, and then
// punctuating that as it's copied out. One that's too long for the line goes to from_blocks.stet.

import ./double
import ./frame
import ./from_blocks
import ./general
import ./groups
import ./layout { Format }
import ./meaning { shows_only_zeros, whole_size }
import ./not_finite
import ./proofs/punctuation
import ./proofs/writing { bare_text, has_put, signed_text, unsigned_text }
import ./quick
import ./short_buffer { ShortBuffer }

pub simd fn write(bits: u64, format: Format, edit buffer: [u8]) -> Size fails ShortBuffer {
  require not format.percent
  spec text = meaning.text(bits, format)
  claim if succeeds { result == text.size <= buffer.size }
  claim if fails ShortBuffer(refusal) { refusal.needed == text.size > buffer.size }
  claim has_put(text, old buffer, buffer)

  prove meaning.is_finite(bits) or text == meaning.not_finite(bits, format) by {
    unfold meaning.text(bits, format)
  }

  var line = [u8(0); quick.max_unpadded]
  var size = quick.write_unpadded(bits, format, edit line)
  if size == 0 {
    value = double.magnitude_of(bits) else return not_finite.write_styled(bits, format, edit buffer)
    proof is_unpadded(bits, format)
    size = general.write(bits, Format { ..format, width: 0 }, edit line) catch _ {
      return from_blocks.write(bits, value, format, edit buffer)
    }
  }

  prove line[..size] == signed_text(bits, format)
  prove line[Int(bits >> 63)..size] == unsigned_text(bits, format)
  write_copy(bits, line[Int(bits >> 63)..size], format, edit buffer)
}

// `unsigned` is the number's digits, point and exponent.
inline fn write_copy(bits: u64, unsigned: [u8], format: Format, edit buffer: [u8]) -> Size
    fails ShortBuffer {
  require not format.percent
  spec is_valid = meaning.is_finite(bits) and unsigned == unsigned_text(bits, format)
  spec text = meaning.text(bits, format)
  claim if is_valid and succeeds { result == text.size <= buffer.size }
  claim if is_valid and fails ShortBuffer(refusal) { refusal.needed == text.size > buffer.size }
  claim if is_valid { has_put(text, old buffer, buffer) }

  proof if is_valid {
    frame.is_the_text(bits, format)
    punctuation.has_its_shape(bits, format)
    punctuation.punctuated_by_index(unsigned, format)
  }

  // A search is slow, since where it ends is hard to predict.
  whole = if format.notation is :plain and format.precision is :places(places) {
    unsigned.size - places - Int(places > 0)
  } else {
    unsigned.find_where(byte => byte == '.' or byte == 'e') else unsigned.size
  }

  is_zero = unsigned[0] == '0' and unsigned.all(byte => byte is not '1'..='9')
  prove if is_valid { whole == whole_size(unsigned) }
  prove if is_valid { is_zero == shows_only_zeros(unsigned) } by {
    unfold shows_only_zeros(unsigned)
  }

  is_negative = frame.shows_negative(bits, is_zero, format)
  rest = unsigned[whole..]
  (start, size) =
    groups.write_around(is_negative, unsigned[..whole], rest.size, format, edit buffer)
  buffer[start..start + rest.size].copy_from(rest)
  if rest.size > 0 and rest[0] == '.' { buffer[start] = format.mark.byte }
  proof if is_valid {
    groups.fills_around(is_negative, unsigned, format, old buffer, buffer)
  }

  size
}

proof fn is_unpadded(bits: u64, format: Format) {
  require meaning.is_finite(bits)
  claim bare_text(bits, Format { ..format, width: 0 }) == signed_text(bits, format)
}
