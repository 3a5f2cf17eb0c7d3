// Prints doubles to any number of decimal places or significant digits, into the caller's buffer.
//
// The digits are those of the exact binary value, rounded once, and only true ties go to even.

pub module

import ./general
import ./layout
import ./ledger
import ./meaning
import ./percentage
import ./proofs/punctuation
import ./quick
import ./short_buffer

// A format and its choices, which layout.stet describes.
pub type Format = layout.Format
pub type Notation = layout.Notation
pub type Precision = layout.Precision
pub type DigitCount = layout.DigitCount
pub type Padding = layout.Padding
pub type Mark = layout.Mark
pub type Separator = layout.Separator
pub type SignStyle = layout.SignStyle

// The number would take `needed` bytes. None of it has been written.
pub type ShortBuffer = short_buffer.ShortBuffer

// Writes a number in ASCII at the start of the buffer, and returns its size. meaning.stet says what
// the text is.
//
// This only picks a writer, so it's inlined. A constant format's is then picked at compile time.
pub inline fn write(value: F64, format: Format, edit buffer: [u8]) -> Size fails ShortBuffer {
  spec text = meaning.text(value.bits(), format)
  claim succeeds == (text.size <= buffer.size)
  claim if succeeds { result == text.size and buffer[..result] == text }
  claim if fails ShortBuffer(refusal) { refusal.needed == text.size }
  claim never allocates
  claim never panics
  claim terminates
  claim if fails ShortBuffer(refusal) { refusal.needed > buffer.size and buffer == old buffer }
  claim if succeeds { format.width <= result <= buffer.size }
  claim if succeeds { buffer[result..] == (old buffer)[result..] }

  write_bits(value.bits(), format, edit buffer)
}

// The same as `write`, for a double that's given as its IEEE 754 bits.
pub inline fn write_bits(bits: u64, format: Format, edit buffer: [u8]) -> Size fails ShortBuffer {
  spec text = meaning.text(bits, format)
  claim succeeds == (text.size <= buffer.size)
  claim if succeeds { result == text.size and buffer[..result] == text }
  claim if fails ShortBuffer(refusal) { refusal.needed == text.size }
  claim never allocates
  claim never panics
  claim terminates
  claim if fails ShortBuffer(refusal) { refusal.needed > buffer.size and buffer == old buffer }
  claim if succeeds { format.width <= result <= buffer.size }
  claim if succeeds { buffer[result..] == (old buffer)[result..] }

  if not format.is_bare() {
    if format.percent { return percentage.write(bits, format, edit buffer) }
    return ledger.write(bits, format, edit buffer)
  }

  proof punctuation.changes_nothing(bits, format)
  size = quick.write(bits, format, edit buffer)
  if size == 0 { return general.write(bits, format, edit buffer) }
  if size > buffer.size { fail ShortBuffer { needed: size } }
  size
}
