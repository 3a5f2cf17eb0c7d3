// Writes a number as a ledger does, in a format that isn't bare.
//
// The digits are those of the bare number, from the same code. Only what goes around and between
// them is decided here, and its size is known before a byte is written.
//
// A percentage is never multiplied by a hundred, which would round it twice. Its value is rounded
// two positions further right, and the mark goes two positions further right among those digits.

import ./double
import ./from_blocks
import ./from_line
import ./from_vector
import ./layout { Format }
import ./meaning
import ./not_finite
import ./proofs/writing { has_put }
import ./short_buffer { ShortBuffer }

// Percentages have a function of their own, so that other numbers don't pay for them. Each function
// claims that it returns, since showing that for both at once is slow.
pub inline fn write(bits: u64, format: Format, edit buffer: [u8]) -> Size fails ShortBuffer {
  spec text = meaning.text(bits, format)
  claim if succeeds { result == text.size <= buffer.size }
  claim if fails ShortBuffer(refusal) { refusal.needed == text.size > buffer.size }
  claim has_put(text, old buffer, buffer)

  if format.percent { return write_percentage(bits, format, edit buffer) }
  write_amount(bits, format, edit buffer)
}

// Everyday amounts stay in a vector, where their length and sign cost no branch.
simd fn write_amount(bits: u64, format: Format, edit buffer: [u8]) -> Size fails ShortBuffer {
  require not format.percent
  spec text = meaning.text(bits, format)
  claim if succeeds { result == text.size <= buffer.size }
  claim if fails ShortBuffer(refusal) { refusal.needed == text.size > buffer.size }
  claim has_put(text, old buffer, buffer)
  claim never panics
  claim terminates

  body =
    from_vector.align(bits, format, false) else return from_line.write(bits, format, edit buffer)
  from_vector.write(bits, body, format, false, edit buffer)
}

// The bare writers can't move the point, so what the vector declines goes straight to the blocks.
simd fn write_percentage(bits: u64, format: Format, edit buffer: [u8]) -> Size fails ShortBuffer {
  require format.percent
  spec text = meaning.text(bits, format)
  claim if succeeds { result == text.size <= buffer.size }
  claim if fails ShortBuffer(refusal) { refusal.needed == text.size > buffer.size }
  claim has_put(text, old buffer, buffer)
  claim never panics
  claim terminates

  prove meaning.is_finite(bits) or text == meaning.not_finite(bits, format) by {
    unfold meaning.text(bits, format)
  }

  body = from_vector.align(bits, format, true) else {
    value = double.magnitude_of(bits) else return not_finite.write_styled(bits, format, edit buffer)
    return from_blocks.write(bits, value, format, edit buffer)
  }

  from_vector.write(bits, body, format, true, edit buffer)
}
