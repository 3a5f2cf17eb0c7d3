// Puts separators between each three of a number's whole digits, as it copies them to the buffer.

part proofs/groups

import ./frame { fills_frame, framed_size, gap_start, is_framed }
import ./layout { Format }
import ./meaning { percent_sign, punctuated, styled, whole_size }
import ./proofs/punctuation { grouped_byte, marked, separator_count }
import ./proofs/writing { has_put }
import ./short_buffer { ShortBuffer }

pub inline fn separators_among(digits: Int, format: Format) -> Int {
  require digits >= 1

  if format.separator is :no_separator { 0 } else { (digits - 1) / 3 }
}

// Checks that there's room, and writes all of a number but the `gap` bytes that follow its whole
// digits. Returns where the gap starts, and the number's size.
pub inline fn write_around(
  is_negative: Bool,
  whole: [u8],
  gap: Int,
  format: Format,
  edit buffer: [u8],
) -> (Size, Size) fails ShortBuffer {
  require whole.size >= 1, gap >= 0
  spec body_size = whole.size + separator_count(whole.size, format) + gap
  spec needed = framed_size(is_negative, body_size, format)
  claim if fails ShortBuffer(refusal) {
    refusal.needed == needed > buffer.size and buffer == old buffer
  }

  claim if succeeds {
    result.0 == gap_start(is_negative, body_size, format) + body_size - gap
      and result.1 == needed
      and is_framed(is_negative, body_size, format, old buffer, buffer)
      and has_groups(buffer, result.0, whole, format)
  }

  separators = separators_among(whole.size, format)
  grouped_size = whole.size + separators
  (start, size) = frame.write_styled(is_negative, grouped_size + gap, format, edit buffer)
  write_groups(whole, separators, format.separator.byte, edit buffer[start..start + grouped_size])
  (start + grouped_size, size)
}

// Fills `out` with the digits, and puts a separator before each of their last `count` threes.
inline fn write_groups(digits: [u8], count: Int, separator: u8, edit out: [u8]) {
  require 0 <= 3 * count < digits.size, out.size == digits.size + count
  claim every i in 0..out.size { out[i] == byte_in_groups(digits, count, separator, i) }

  first = digits.size - 3 * count
  out[..first].copy_from(digits[..first])
  for group in 0..count {
    out[first + 4 * group] = separator
    for k in 0..3 {
      out[first + 4 * group + 1 + k] = digits[first + 3 * group + k]
    }
  }
}
