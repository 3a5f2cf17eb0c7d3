// Writes an *amount*, which is a number in a format that makes any of a ledger's choices, and isn't
// a percentage. Those choices are the mark, the separator, the sign style and unsigned zero.
//
// The digits come from the same code as a bare format's. Only what goes around and between them
// differs, and its size is known before a byte is written.

import ./from_line
import ./from_vector
import ./layout { Format }
import ./meaning
import ./proofs/writing { has_put }
import ./short_buffer { ShortBuffer }

// This and `percentage.write` each claim to return, since showing that for both at once is slow.
pub simd fn write(bits: u64, format: Format, edit buffer: [u8]) -> Size fails ShortBuffer {
  require not format.percent
  spec text = meaning.text(bits, format)
  claim if succeeds { result == text.size <= buffer.size }
  claim if fails ShortBuffer(refusal) { refusal.needed == text.size > buffer.size }
  claim has_put(text, old buffer, buffer)
  claim never panics
  claim terminates

  number =
    from_vector.align(bits, format, false) else return from_line.write(bits, format, edit buffer)
  from_vector.write(bits, number, format, false, edit buffer)
}
