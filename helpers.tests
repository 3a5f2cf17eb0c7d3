// What several files of tests share: the numbers that they draw, and ways to print and check them.

import ./double { Magnitude, magnitude_of }
import ./floatprint { Format, write_bits }
import ./model

// A finite double. Generated u64s lean toward small numbers, which would all be subnormal, so this
// draws the fields apart, and scrambles the fraction. `zeros` clears its low bits, to make ties.
pub data Sample { is_negative: Bool, biased: Biased, seed: u64, zeros: Zeros }

pub type Biased = u64 where it < 2047
pub type Zeros = Int where 0 <= it <= 52

pub fn Sample.bits(self) -> u64 {
  fraction = ((@seed *% 0x9e37_79b9_7f4a_7c15) >> 12 >> @zeros) << @zeros
  (u64(@is_negative) << 63) | (@biased << 52) | fraction
}

// The doubles from 2^low up to 2^high. Few samples are in any one band, so a test moves them there.
pub data Band { low: Int, high: Int }

// The sample's bits, with the one of the band's exponents that `pick` chooses.
pub fn Sample.bits_in(self, band: Band, pick: u64) -> u64 {
  power = band.low + Int(pick % u64(band.high - band.low))
  Sample { ..self, biased: biased_for(power) }.bits()
}

// The exponent that's stored for 2^power.
pub fn biased_for(power: Int) -> Biased { Biased(1023 + power) }

// The bits of the double that's nearest to a number in text.
pub fn bits_of(text: Str) -> u64 { (text.to_float() else panic("not a number")).bits() }

pub fn finite(bits: u64) -> Magnitude { magnitude_of(bits) else panic("not finite") }

// Counts of digits. `Few` goes past all that fit in a word, and `Many` past the 1,074 places that
// the smallest double has.
pub type Few = Int where 0 <= it <= 24
pub type Many = Int where 0 <= it <= 1100

pub const cents = Format { precision: :places(2) }
pub const commas = Format { ..cents, separator: :comma }
pub const continental = Format { ..cents, separator: :point, mark: :comma }
pub const enclosed = Format { ..commas, sign: :parentheses }
pub const unsigned = Format { ..cents, unsigned_zero: true }
pub const percent = Format { ..cents, percent: true }

pub fn printed_bits(bits: u64, format: Format) -> Text {
  var buffer = [u8(0); 2048]
  size = write_bits(bits, format, edit buffer) catch e { panic("{e}") }
  buffer[..size].utf8_lossy()
}

pub fn printed(value: F64, format: Format) -> Text { printed_bits(value.bits(), format) }

// The size that a buffer of this size is told, or none if the number fits or the buffer changes.
pub fn told(value: F64, format: Format, room: Size) -> Int? {
  var buffer = List.filled(room, u8('?'))
  _ = floatprint.write(value, format, edit buffer) catch short {
    return if buffer.all(byte => byte == '?') { short.needed } else { none }
  }

  none
}

// Compares the text with the model's, in a buffer that's too short, one that just fits, and one
// with room to spare.
pub fn check(bits: u64, format: Format) {
  expected = model.print(bits, format)
  for room in [0, expected.size - 1, expected.size, expected.size + 32] {
    var buffer = List.filled(room, u8('?'))
    if room < expected.size {
      needed = write_bits(bits, format, edit buffer) catch e { -e.needed }
      expect needed == -expected.size and buffer.utf8_lossy() == "?".repeat(room)
    } else {
      expect write_bits(bits, format, edit buffer) == expected.size
      expect buffer.utf8_lossy() == expected.pad_end(room, '?')
    }
  }
}
