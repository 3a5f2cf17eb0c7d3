// Writes a number as a ledger does, in a format that isn't bare.
//
// The digits are those of the bare number, from the same code. Only what goes around and between
// them is decided here, and its size is known before a byte is written.
//
// A percentage is never multiplied by a hundred, which would round it twice. Its value is rounded
// two positions further right, and the mark goes two positions further right among those digits.

part proofs/ledger

import masks
import ./blocks { block_digits, highest_block }
import ./double { Magnitude }
import ./frame { fills_frame, framed_size, gap_start, is_framed }
import ./general { write_exponent }
import ./layout { Format, percent_shift, shift_if }
import ./meaning {
  exponent, mantissa, percent_sign, punctuated, shows_only_zeros, styled, whole_size,
}
import ./narrow { Aligned, Shuffle, Vector, max_size }
import ./not_finite
import ./proofs/punctuation { grouped_byte, has_whole_digits, marked, separator_count }
import ./proofs/punctuation { is_shown_negative }
import ./proofs/reading
import ./proofs/scaling
import ./proofs/writing { bare_text, has_put, signed_text, unsigned_text }
import ./quick
import ./rounding
import ./short_buffer { ShortBuffer }
import ./tables { tables }

// Percentages have a function of their own, so that other numbers don't pay for them. Each function
// claims that it returns, since showing that for both at once is slow.
pub inline fn write(bits: u64, format: Format, edit buffer: [u8]) -> Size fails ShortBuffer {
  spec text = meaning.text(bits, format)
  claim if succeeds { result == text.size <= buffer.size }
  claim if fails ShortBuffer(refusal) { refusal.needed == text.size > buffer.size }
  claim has_put(text, old buffer, buffer)

  if format.percent { return write_percentage(bits, format, edit buffer) }
  write_amount(bits, format, edit buffer)
}

// Everyday amounts stay in a vector, where their length and sign cost no branch.
simd fn write_amount(bits: u64, format: Format, edit buffer: [u8]) -> Size fails ShortBuffer {
  require not format.percent
  spec text = meaning.text(bits, format)
  claim if succeeds { result == text.size <= buffer.size }
  claim if fails ShortBuffer(refusal) { refusal.needed == text.size > buffer.size }
  claim has_put(text, old buffer, buffer)
  claim never panics
  claim terminates

  (body, is_zero) =
    align(bits, format, false) else return write_from_line(bits, format, edit buffer)
  is_negative = shows_negative(bits, is_zero, format)
  proof is_the_text(bits, format)
  (start, size) = frame.write_styled(is_negative, body.size, format, edit buffer)
  _ = narrow.store(tables, body, edit buffer[start..])
  proof fills_frame(
    is_negative,
    body_of(bits, format) + percent_sign(format),
    format,
    old buffer,
    buffer,
  )
  size
}

// The bare writers can't move the point, so what the vector declines goes straight to the blocks.
simd fn write_percentage(bits: u64, format: Format, edit buffer: [u8]) -> Size fails ShortBuffer {
  require format.percent
  spec text = meaning.text(bits, format)
  claim if succeeds { result == text.size <= buffer.size }
  claim if fails ShortBuffer(refusal) { refusal.needed == text.size > buffer.size }
  claim has_put(text, old buffer, buffer)
  claim never panics
  claim terminates

  prove meaning.is_finite(bits) or text == meaning.not_finite(bits, format) by {
    unfold meaning.text(bits, format)
  }

  (body, is_zero) = align(bits, format, true) else {
    value = double.magnitude_of(bits) else return not_finite.write_styled(bits, format, edit buffer)
    return write_blocks(bits, value, format, edit buffer)
  }

  is_negative = shows_negative(bits, is_zero, format)
  proof is_the_text(bits, format)
  (start, size) = frame.write_styled(is_negative, body.size + 1, format, edit buffer)
  _ = narrow.store(tables, body, edit buffer[start..])
  buffer[start + body.size] = '%'
  proof fills_frame(
    is_negative,
    body_of(bits, format) + percent_sign(format),
    format,
    old buffer,
    buffer,
  )
  size
}

// Returns a number without its sign, and whether its digits are all zeros. Returns none if
// narrow.stet declines it, or its separators don't fit. `percent` is the format's, as a constant.
inline fn align(bits: u64, format: Format, percent: Bool) -> (Aligned, Bool)? {
  require percent == format.percent
  claim if result is some((body, is_zero)) {
    meaning.is_finite(bits)
      and body.text[max_size - body.size..] == body_of(bits, format)
      and is_zero == shows_only_zeros(unsigned_text(bits, format))
  }

  if format.notation is not :plain { return none }
  signed = try narrow.align_plain(tables, bits, format.precision, percent)
  proof reads_the_vector(bits, format, signed)
  unsigned_size = signed.size - Int(bits >> 63)
  size = unsigned_size + separators_among(unsigned_size - signed.tail, format)
  if size > max_size { return none }
  proof punctuation.has_its_shape(bits, format)
  proof lanes_are_punctuated(unsigned_text(bits, format), format, signed)

  // Spaces, signs and points all come before the digits in ASCII.
  is_zero = masks.bitmask_x16(k => signed.text[k] > '0') == 0
  (Aligned { ..signed, text: punctuate(signed, format), size }, is_zero)
}

// Every fourth byte before the point becomes a separator, and the digits move left to make room.
inline fn punctuate(signed: Aligned, format: Format) -> Vector {
  claim every k in 0..max_size { result[k] == lane_byte(signed, format, k) }

  end = if format.separator is :no_separator { 0 } else { u8(max_size - signed.tail) }
  (separator, mark) = (format.separator.byte, format.mark.byte)
  var distances: Vector = [0; max_size], order: Shuffle = [0; max_size]
  for k in 0..max_size { distances[k] = end.saturating_sub(u8(k)) }
  for k in 0..max_size { order[k] = u8(k) + distances[k] / 4 }

  var text = narrow.shuffle(signed.text, order)
  for k in 0..max_size {
    is_between = (distances[k] > 0) & (distances[k] % 4 == 0)
    text[k] = if is_between { separator } else if text[k] == '.' { mark } else { text[k] }
  }

  text
}

// Writes the signed text on the stack, if it's short enough, and copies it out.
simd fn write_from_line(bits: u64, format: Format, edit buffer: [u8]) -> Size fails ShortBuffer {
  require not format.percent
  spec text = meaning.text(bits, format)
  claim if succeeds { result == text.size <= buffer.size }
  claim if fails ShortBuffer(refusal) { refusal.needed == text.size > buffer.size }
  claim has_put(text, old buffer, buffer)

  prove meaning.is_finite(bits) or text == meaning.not_finite(bits, format) by {
    unfold meaning.text(bits, format)
  }

  var line = [u8(0); quick.max_unpadded]
  var size = quick.write_unpadded(bits, format, edit line)
  if size == 0 {
    value = double.magnitude_of(bits) else return not_finite.write_styled(bits, format, edit buffer)
    proof is_unpadded(bits, format)
    size = general.write(bits, Format { ..format, width: 0 }, edit line) catch _ {
      return write_blocks(bits, value, format, edit buffer)
    }
  }

  prove line[..size] == signed_text(bits, format)
  prove line[Int(bits >> 63)..size] == unsigned_text(bits, format)
  write_copy(bits, line[Int(bits >> 63)..size], format, edit buffer)
}

// `unsigned` is the number's digits, point and exponent.
inline fn write_copy(bits: u64, unsigned: [u8], format: Format, edit buffer: [u8]) -> Size
    fails ShortBuffer {
  require not format.percent
  spec is_valid = meaning.is_finite(bits) and unsigned == unsigned_text(bits, format)
  spec text = meaning.text(bits, format)
  claim if is_valid and succeeds { result == text.size <= buffer.size }
  claim if is_valid and fails ShortBuffer(refusal) { refusal.needed == text.size > buffer.size }
  claim if is_valid { has_put(text, old buffer, buffer) }

  proof if is_valid {
    is_the_text(bits, format)
    punctuation.has_its_shape(bits, format)
    punctuation.punctuated_by_index(unsigned, format)
  }

  // A search is slow, since where it ends is hard to predict.
  whole = if format.notation is :plain and format.precision is :places(places) {
    unsigned.size - places - Int(places > 0)
  } else {
    unsigned.find_where(byte => byte == '.' or byte == 'e') else unsigned.size
  }

  is_zero = unsigned[0] == '0' and unsigned.all(byte => byte is not '1'..='9')
  prove if is_valid { whole == whole_size(unsigned) }
  prove if is_valid { is_zero == shows_only_zeros(unsigned) } by {
    unfold shows_only_zeros(unsigned)
  }

  is_negative = shows_negative(bits, is_zero, format)
  rest = unsigned[whole..]
  (start, size) = write_around(is_negative, unsigned[..whole], rest.size, format, edit buffer)
  buffer[start..start + rest.size].copy_from(rest)
  if rest.size > 0 and rest[0] == '.' { buffer[start] = format.mark.byte }
  proof if is_valid {
    fills_around(is_negative, unsigned, format, old buffer, buffer)
  }

  size
}

// The places can be any number, so they go straight into the buffer.
fn write_blocks(bits: u64, value: Magnitude, format: Format, edit buffer: [u8]) -> Size
    fails ShortBuffer {
  spec m = mantissa(bits)
  spec e = exponent(bits)
  spec is_valid = meaning.is_finite(bits) and value.mantissa == m and value.exponent == e
  spec text = meaning.text(bits, format)
  claim if is_valid and succeeds { result == text.size <= buffer.size }
  claim if is_valid and fails ShortBuffer(refusal) { refusal.needed == text.size > buffer.size }
  claim if is_valid { has_put(text, old buffer, buffer) }

  // `last` and `parts` are of the number shown, where zero still leads with its units.
  shift = shift_if(format.percent and value.mantissa > 0)
  leading = value.leading_position()
  last = layout.last_position(format, leading + shift)
  rounded = rounding.round(value, leading, last - shift)
  is_zero = rounded.is_zero()
  first = if is_zero { 0 } else { rounded.leading + shift }
  parts = layout.arrange(format, first)
  units = parts.exponent - shift
  spec number = meaning.rounded(m, e, last - shift)
  spec unsigned = unsigned_text(bits, format)
  proof if is_valid {
    is_shifted(bits, format, shift, last)
    if number > 0 { reading.starts_with_nonzero(number) }
    prove is_zero == (number == 0)
    writing.is_laid_out(meaning.shown_mantissa(bits, format), e, format, last, first)
    is_laid_out(unsigned, number, last, format, parts)
    is_the_text(bits, format)
    punctuation.zeros_mean_zero(bits, format)
    punctuation.punctuated_by_index(unsigned, format)
  }

  var whole = [u8(0); block_digits * (highest_block + 1) + percent_shift]
  rounded.write_digits(units + parts.whole - 1, edit whole[..parts.whole])
  prove if is_valid { whole[..parts.whole] == unsigned[..parts.whole] }

  is_negative = shows_negative(bits, is_zero, format)
  prove if is_valid { is_negative == is_shown_negative(bits, format) }
  gap = parts.size() - parts.whole
  (start, size) =
    write_around(is_negative, whole[..parts.whole], gap + Int(format.percent), format, edit buffer)
  if format.percent { buffer[start + gap] = '%' }
  edit out = buffer[start..start + gap]
  if parts.fraction > 0 {
    out[0] = format.mark.byte
    rounded.write_digits(units - 1, edit out[1..1 + parts.fraction])
  }

  write_exponent(parts, edit out[gap - parts.suffix..])
  prove if is_valid {
    every i in 0..gap { out[i] == marked(unsigned[parts.whole + i], format) }
  }

  proof if is_valid {
    fills_around(is_negative, unsigned, format, old buffer, buffer)
  }

  size
}

// `is_zero` is whether a finite number's digits are all zeros, once it's rounded.
inline fn shows_negative(bits: u64, is_zero: Bool, format: Format) -> Bool {
  double.is_negative(bits) & (not (format.unsigned_zero & is_zero))
}

inline fn separators_among(digits: Int, format: Format) -> Int {
  require digits >= 1

  if format.separator is :no_separator { 0 } else { (digits - 1) / 3 }
}

// Checks that there's room, and writes all of a number but the `gap` bytes that follow its whole
// digits. Returns where the gap starts, and the number's size.
inline fn write_around(
  is_negative: Bool,
  whole: [u8],
  gap: Int,
  format: Format,
  edit buffer: [u8],
) -> (Size, Size) fails ShortBuffer {
  require whole.size >= 1, gap >= 0
  spec body_size = whole.size + separator_count(whole.size, format) + gap
  spec needed = framed_size(is_negative, body_size, format)
  claim if fails ShortBuffer(refusal) {
    refusal.needed == needed > buffer.size and buffer == old buffer
  }

  claim if succeeds {
    result.0 == gap_start(is_negative, body_size, format) + body_size - gap
      and result.1 == needed
      and is_framed(is_negative, body_size, format, old buffer, buffer)
      and has_groups(buffer, result.0, whole, format)
  }

  separators = separators_among(whole.size, format)
  grouped_size = whole.size + separators
  (start, size) = frame.write_styled(is_negative, grouped_size + gap, format, edit buffer)
  write_groups(whole, separators, format.separator.byte, edit buffer[start..start + grouped_size])
  (start + grouped_size, size)
}

// Fills `out` with the digits, and puts a separator before each of their last `count` threes.
inline fn write_groups(digits: [u8], count: Int, separator: u8, edit out: [u8]) {
  require 0 <= 3 * count < digits.size, out.size == digits.size + count
  claim every i in 0..out.size { out[i] == byte_in_groups(digits, count, separator, i) }

  first = digits.size - 3 * count
  out[..first].copy_from(digits[..first])
  for group in 0..count {
    out[first + 4 * group] = separator
    for k in 0..3 {
      out[first + 4 * group + 1 + k] = digits[first + 3 * group + k]
    }
  }
}
