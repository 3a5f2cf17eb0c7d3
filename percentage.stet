// Writes a ratio as a percentage, with any of a ledger's choices.
//
// It's never multiplied by a hundred, which would round it twice. Its value is rounded two
// positions further right, and the mark goes two positions further right among those digits.

import ./double
import ./from_blocks
import ./from_vector
import ./layout { Format }
import ./meaning
import ./not_finite
import ./proofs/writing { has_put }
import ./short_buffer { ShortBuffer }

// This is apart from `ledger.write`, so that amounts don't pay for percentages.
pub simd fn write(bits: u64, format: Format, edit buffer: [u8]) -> Size fails ShortBuffer {
  require format.percent
  spec text = meaning.text(bits, format)
  claim if succeeds { result == text.size <= buffer.size }
  claim if fails ShortBuffer(refusal) { refusal.needed == text.size > buffer.size }
  claim has_put(text, old buffer, buffer)
  claim never panics
  claim terminates

  prove meaning.is_finite(bits) or text == meaning.not_finite(bits, format) by {
    unfold meaning.text(bits, format)
  }

  if from_vector.align(bits, format, true) is some(number) {
    return from_vector.write(bits, number, format, true, edit buffer)
  }

  // The bare writers can't move the point, so from_line.stet is no use here.
  value = double.magnitude_of(bits) else return not_finite.write_styled(bits, format, edit buffer)
  from_blocks.write(bits, value, format, edit buffer)
}
