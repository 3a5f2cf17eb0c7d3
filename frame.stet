// A number's *frame* is its sign and its padding. `write_styled` and `write_bare` each check that
// there's room, and write the frame around a gap of `gap` bytes, which the caller then fills. They
// return where the gap starts, and the size of the whole.

part proofs/frame

import ./double
import ./layout { Format }
import ./meaning { percent_sign, styled }
import ./proofs/punctuation { is_shown_negative, punctuated_text }
import ./proofs/writing { has_put }
import ./short_buffer { ShortBuffer }

// For each style in turn, what opens a positive number and a negative one, if anything does.
const openings: [[u8; 2]; 4] = [[0, '-'], ['+', '-'], [' ', '-'], [0, '(']]
const closings: [u8; 2] = [' ', ')']

// `is_zero` is whether a finite number's digits are all zeros, once it's rounded.
pub inline fn shows_negative(bits: u64, is_zero: Bool, format: Format) -> Bool {
  double.is_negative(bits) & (not (format.unsigned_zero & is_zero))
}

// Writes the frame in any sign style.
pub inline fn write_styled(
  is_negative: Bool,
  gap: Int,
  format: Format,
  edit buffer: [u8],
) -> (Size, Size) fails ShortBuffer {
  require gap >= 1
  spec needed = framed_size(is_negative, gap, format)
  claim if fails ShortBuffer(refusal) {
    refusal.needed == needed > buffer.size and buffer == old buffer
  }

  claim if succeeds {
    result.0 == gap_start(is_negative, gap, format)
      and result.1 == needed
      and is_framed(is_negative, gap, format, old buffer, buffer)
  }

  opening = openings[Int(format.sign)][Int(is_negative)]
  opening_size = Int(opening != 0)
  is_enclosed = format.sign is :parentheses
  unpadded = opening_size + gap + Int(is_enclosed)
  size = max(unpadded, format.width)
  if size > buffer.size { fail ShortBuffer { needed: size } }

  // Filling the whole width is quicker than filling what's spare, whose size is hard to predict.
  spare = size - unpadded
  if spare > 0 {
    buffer[..size].fill(if format.padding is :zeros { '0' } else { ' ' })
  }

  start = opening_size + if format.padding is :spaces_after { 0 } else { spare }

  // So are signs, so a number with no opening gets one too, in the gap, and writes over it.
  opening_at = if (format.padding is :zeros) & (opening != 0) { 0 } else { start - opening_size }
  buffer[opening_at] = opening
  if is_enclosed { buffer[start + gap] = closings[Int(is_negative)] }
  (start, size)
}

// Writes the frame of a bare format, whose only sign is a minus. This copy is kept for speed. It
// looks up no style, and fills only what's spare, since the general way's numbers can be very long.
pub inline fn write_bare(
  is_negative: Bool,
  gap: Int,
  format: Format,
  edit buffer: [u8],
) -> (Size, Size) fails ShortBuffer {
  require gap >= 1
  spec style = with_minus(format)
  spec needed = framed_size(is_negative, gap, style)
  claim if fails ShortBuffer(refusal) {
    refusal.needed == needed > buffer.size and buffer == old buffer
  }

  claim if succeeds {
    result.0 == gap_start(is_negative, gap, style)
      and result.1 == needed
      and is_framed(is_negative, gap, style, old buffer, buffer)
  }

  sign_size = Int(is_negative)
  size = max(sign_size + gap, format.width)
  if size > buffer.size { fail ShortBuffer { needed: size } }

  var sign_at = 0, start = sign_size
  spare = size - sign_size - gap
  if spare > 0 {
    match format.padding {
      :spaces_before => {
        buffer[..spare].fill(' ')
        sign_at = spare
        start += spare
      }
      :spaces_after => buffer[size - spare..size].fill(' ')
      :zeros => {
        buffer[sign_size..sign_size + spare].fill('0')
        sign_at = if is_negative { 0 } else { spare }
        start += spare
      }
    }
  }

  // Signs are hard to predict, so a positive number gets one too, in the gap, and writes over it.
  buffer[sign_at] = '-'
  (start, size)
}
