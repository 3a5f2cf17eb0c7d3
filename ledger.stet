// Writes a number as a ledger does, in a format that isn't bare.
//
// The digits are those of the bare number, from the same code. Only what goes around and between
// them is decided here, and its size is known before a byte is written.
//
// A percentage is never multiplied by a hundred, which would round it twice. Its value is rounded
// two positions further right, and the mark goes two positions further right among those digits.

part proofs/ledger

import masks
import ./double
import ./frame { fills_frame }
import ./from_blocks
import ./general
import ./groups
import ./layout { Format }
import ./meaning { percent_sign, punctuated, shows_only_zeros, whole_size }
import ./narrow { Aligned, Shuffle, Vector, max_size }
import ./not_finite
import ./proofs/punctuation { has_whole_digits, marked, punctuated_text, separator_count }
import ./proofs/writing { bare_text, has_put, signed_text, unsigned_text }
import ./quick
import ./short_buffer { ShortBuffer }
import ./tables { tables }

// Percentages have a function of their own, so that other numbers don't pay for them. Each function
// claims that it returns, since showing that for both at once is slow.
pub inline fn write(bits: u64, format: Format, edit buffer: [u8]) -> Size fails ShortBuffer {
  spec text = meaning.text(bits, format)
  claim if succeeds { result == text.size <= buffer.size }
  claim if fails ShortBuffer(refusal) { refusal.needed == text.size > buffer.size }
  claim has_put(text, old buffer, buffer)

  if format.percent { return write_percentage(bits, format, edit buffer) }
  write_amount(bits, format, edit buffer)
}

// Everyday amounts stay in a vector, where their length and sign cost no branch.
simd fn write_amount(bits: u64, format: Format, edit buffer: [u8]) -> Size fails ShortBuffer {
  require not format.percent
  spec text = meaning.text(bits, format)
  claim if succeeds { result == text.size <= buffer.size }
  claim if fails ShortBuffer(refusal) { refusal.needed == text.size > buffer.size }
  claim has_put(text, old buffer, buffer)
  claim never panics
  claim terminates

  (body, is_zero) =
    align(bits, format, false) else return write_from_line(bits, format, edit buffer)
  is_negative = frame.shows_negative(bits, is_zero, format)
  proof frame.is_the_text(bits, format)
  (start, size) = frame.write_styled(is_negative, body.size, format, edit buffer)
  _ = narrow.store(tables, body, edit buffer[start..])
  proof fills_frame(
    is_negative,
    punctuated_text(bits, format) + percent_sign(format),
    format,
    old buffer,
    buffer,
  )
  size
}

// The bare writers can't move the point, so what the vector declines goes straight to the blocks.
simd fn write_percentage(bits: u64, format: Format, edit buffer: [u8]) -> Size fails ShortBuffer {
  require format.percent
  spec text = meaning.text(bits, format)
  claim if succeeds { result == text.size <= buffer.size }
  claim if fails ShortBuffer(refusal) { refusal.needed == text.size > buffer.size }
  claim has_put(text, old buffer, buffer)
  claim never panics
  claim terminates

  prove meaning.is_finite(bits) or text == meaning.not_finite(bits, format) by {
    unfold meaning.text(bits, format)
  }

  (body, is_zero) = align(bits, format, true) else {
    value = double.magnitude_of(bits) else return not_finite.write_styled(bits, format, edit buffer)
    return from_blocks.write(bits, value, format, edit buffer)
  }

  is_negative = frame.shows_negative(bits, is_zero, format)
  proof frame.is_the_text(bits, format)
  (start, size) = frame.write_styled(is_negative, body.size + 1, format, edit buffer)
  _ = narrow.store(tables, body, edit buffer[start..])
  buffer[start + body.size] = '%'
  proof fills_frame(
    is_negative,
    punctuated_text(bits, format) + percent_sign(format),
    format,
    old buffer,
    buffer,
  )
  size
}

// Returns a number without its sign, and whether its digits are all zeros. Returns none if
// narrow.stet declines it, or its separators don't fit. `percent` is the format's, as a constant.
inline fn align(bits: u64, format: Format, percent: Bool) -> (Aligned, Bool)? {
  require percent == format.percent
  claim if result is some((body, is_zero)) {
    meaning.is_finite(bits)
      and body.text[max_size - body.size..] == punctuated_text(bits, format)
      and is_zero == shows_only_zeros(unsigned_text(bits, format))
  }

  if format.notation is not :plain { return none }
  signed = try narrow.align_plain(tables, bits, format.precision, percent)
  proof reads_the_vector(bits, format, signed)
  unsigned_size = signed.size - Int(bits >> 63)
  size = unsigned_size + groups.separators_among(unsigned_size - signed.tail, format)
  if size > max_size { return none }
  proof punctuation.has_its_shape(bits, format)
  proof lanes_are_punctuated(unsigned_text(bits, format), format, signed)

  // Spaces, signs and points all come before the digits in ASCII.
  is_zero = masks.bitmask_x16(k => signed.text[k] > '0') == 0
  (Aligned { ..signed, text: punctuate(signed, format), size }, is_zero)
}

// Every fourth byte before the point becomes a separator, and the digits move left to make room.
inline fn punctuate(signed: Aligned, format: Format) -> Vector {
  claim every k in 0..max_size { result[k] == lane_byte(signed, format, k) }

  end = if format.separator is :no_separator { 0 } else { u8(max_size - signed.tail) }
  (separator, mark) = (format.separator.byte, format.mark.byte)
  var distances: Vector = [0; max_size], order: Shuffle = [0; max_size]
  for k in 0..max_size { distances[k] = end.saturating_sub(u8(k)) }
  for k in 0..max_size { order[k] = u8(k) + distances[k] / 4 }

  var text = narrow.shuffle(signed.text, order)
  for k in 0..max_size {
    is_between = (distances[k] > 0) & (distances[k] % 4 == 0)
    text[k] = if is_between { separator } else if text[k] == '.' { mark } else { text[k] }
  }

  text
}

// Writes the signed text on the stack, if it's short enough, and copies it out.
simd fn write_from_line(bits: u64, format: Format, edit buffer: [u8]) -> Size fails ShortBuffer {
  require not format.percent
  spec text = meaning.text(bits, format)
  claim if succeeds { result == text.size <= buffer.size }
  claim if fails ShortBuffer(refusal) { refusal.needed == text.size > buffer.size }
  claim has_put(text, old buffer, buffer)

  prove meaning.is_finite(bits) or text == meaning.not_finite(bits, format) by {
    unfold meaning.text(bits, format)
  }

  var line = [u8(0); quick.max_unpadded]
  var size = quick.write_unpadded(bits, format, edit line)
  if size == 0 {
    value = double.magnitude_of(bits) else return not_finite.write_styled(bits, format, edit buffer)
    proof is_unpadded(bits, format)
    size = general.write(bits, Format { ..format, width: 0 }, edit line) catch _ {
      return from_blocks.write(bits, value, format, edit buffer)
    }
  }

  prove line[..size] == signed_text(bits, format)
  prove line[Int(bits >> 63)..size] == unsigned_text(bits, format)
  write_copy(bits, line[Int(bits >> 63)..size], format, edit buffer)
}

// `unsigned` is the number's digits, point and exponent.
inline fn write_copy(bits: u64, unsigned: [u8], format: Format, edit buffer: [u8]) -> Size
    fails ShortBuffer {
  require not format.percent
  spec is_valid = meaning.is_finite(bits) and unsigned == unsigned_text(bits, format)
  spec text = meaning.text(bits, format)
  claim if is_valid and succeeds { result == text.size <= buffer.size }
  claim if is_valid and fails ShortBuffer(refusal) { refusal.needed == text.size > buffer.size }
  claim if is_valid { has_put(text, old buffer, buffer) }

  proof if is_valid {
    frame.is_the_text(bits, format)
    punctuation.has_its_shape(bits, format)
    punctuation.punctuated_by_index(unsigned, format)
  }

  // A search is slow, since where it ends is hard to predict.
  whole = if format.notation is :plain and format.precision is :places(places) {
    unsigned.size - places - Int(places > 0)
  } else {
    unsigned.find_where(byte => byte == '.' or byte == 'e') else unsigned.size
  }

  is_zero = unsigned[0] == '0' and unsigned.all(byte => byte is not '1'..='9')
  prove if is_valid { whole == whole_size(unsigned) }
  prove if is_valid { is_zero == shows_only_zeros(unsigned) } by {
    unfold shows_only_zeros(unsigned)
  }

  is_negative = frame.shows_negative(bits, is_zero, format)
  rest = unsigned[whole..]
  (start, size) =
    groups.write_around(is_negative, unsigned[..whole], rest.size, format, edit buffer)
  buffer[start..start + rest.size].copy_from(rest)
  if rest.size > 0 and rest[0] == '.' { buffer[start] = format.mark.byte }
  proof if is_valid {
    groups.fills_around(is_negative, unsigned, format, old buffer, buffer)
  }

  size
}
