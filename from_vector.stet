// Writes an everyday amount or percentage, in plain notation and up to 16 bytes. It's punctuated in
// narrow.stet's vector, where its length and sign cost no branch.
//
// `percent` is always the format's own. It's passed as a constant, so that each caller gets code
// for just its kind of number.

part proofs/from_vector

import masks
import ./frame
import ./groups
import ./layout { Format }
import ./meaning { percent_sign, punctuated, shows_only_zeros, whole_size }
import ./narrow { Aligned, Shuffle, Vector, max_size }
import ./proofs/punctuation { has_whole_digits, marked, punctuated_text, separator_count }
import ./proofs/writing { has_put, signed_text, unsigned_text }
import ./short_buffer { ShortBuffer }
import ./tables { tables }

// A number's punctuated text, and whether its digits are all zeros.
pub data Punctuated { aligned: Aligned, is_zero: Bool }

pub spec fn Punctuated.is_for(self, bits: u64, format: Format) -> Bool {
  meaning.is_finite(bits)
    and @aligned.text[max_size - @aligned.size..] == punctuated_text(bits, format)
    and @is_zero == shows_only_zeros(unsigned_text(bits, format))
}

// Returns none if narrow.stet declines the number, or its separators don't fit.
pub inline fn align(bits: u64, format: Format, percent: Bool) -> Punctuated? {
  require percent == format.percent
  claim if result is some(number) { number.is_for(bits, format) }

  if format.notation is not :plain { return none }
  signed = try narrow.align_plain(tables, bits, format.precision, percent)
  proof reads_the_vector(bits, format, signed)
  unsigned_size = signed.size - Int(bits >> 63)
  size = unsigned_size + groups.separators_among(unsigned_size - signed.tail, format)
  if size > max_size { return none }
  proof punctuation.has_its_shape(bits, format)
  proof lanes_are_punctuated(unsigned_text(bits, format), format, signed)

  // Spaces, signs and points all come before the digits in ASCII.
  is_zero = masks.bitmask_x16(k => signed.text[k] > '0') == 0
  Punctuated { aligned: Aligned { ..signed, text: punctuate(signed, format), size }, is_zero }
}

// Writes what `align` returned, with any "%", in its frame.
pub inline fn write(
  bits: u64,
  number: Punctuated,
  format: Format,
  percent: Bool,
  edit buffer: [u8],
) -> Size fails ShortBuffer {
  require percent == format.percent
  spec is_valid = number.is_for(bits, format)
  spec text = meaning.text(bits, format)
  claim if is_valid and succeeds { result == text.size <= buffer.size }
  claim if is_valid and fails ShortBuffer(refusal) { refusal.needed == text.size > buffer.size }
  claim if is_valid { has_put(text, old buffer, buffer) }

  // The text is the punctuated number and any "%", in a frame.
  proof if is_valid { frame.is_the_text(bits, format) }
  is_negative = frame.shows_negative(bits, number.is_zero, format)
  gap = number.aligned.size + Int(percent)
  (start, size) = frame.write_styled(is_negative, gap, format, edit buffer)

  // The "%" goes in first, which saves a jump after the store.
  if percent { buffer[start + number.aligned.size] = '%' }
  _ = narrow.store(tables, number.aligned, edit buffer[start..])
  spec body = punctuated_text(bits, format) + percent_sign(format)
  proof if is_valid {
    frame.fills_frame(is_negative, body, format, old buffer, buffer)
  }

  size
}

// Every fourth byte before the point becomes a separator, and the digits move left to make room.
inline fn punctuate(signed: Aligned, format: Format) -> Vector {
  claim every k in 0..max_size { result[k] == lane_byte(signed, format, k) }

  end = if format.separator is :no_separator { 0 } else { u8(max_size - signed.tail) }
  (separator, mark) = (format.separator.byte, format.mark.byte)
  var distances: Vector = [0; max_size], order: Shuffle = [0; max_size]
  for k in 0..max_size { distances[k] = end.saturating_sub(u8(k)) }
  for k in 0..max_size { order[k] = u8(k) + distances[k] / 4 }

  var text = narrow.shuffle(signed.text, order)
  for k in 0..max_size {
    is_between = (distances[k] > 0) & (distances[k] % 4 == 0)
    text[k] = if is_between { separator } else if text[k] == '.' { mark } else { text[k] }
  }

  text
}
