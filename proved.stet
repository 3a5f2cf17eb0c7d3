// Claims that are about more than one call, and claims that meaning.stet means what it should.

import ./floatprint { Format, write_bits }
import ./meaning { factor, rounded, text }
import ./proofs/scaling

// A number has one size, whether it's written or refused, and any buffer of that size will do. So a
// caller who tries again with `needed` bytes succeeds, and fills them.
pub fn size_needed_is_exact(
  bits: u64,
  format: Format,
  edit first: [u8],
  edit second: [u8],
) -> Bool {
  claim result

  size = write_bits(bits, format, edit first) catch refusal { refusal.needed }
  written = write_bits(bits, format, edit second) catch refusal {
    return refusal.needed == size and second.size < size
  }

  written == size
}

// A rounded number is never off by more than half of its last digit, and only an even one by that
// much. The exact value, in units of that digit, is top / bottom.
pub proof fn rounding_is_to_nearest(mantissa: Size, twos: Int, last: Int) {
  spec top = mantissa * factor(twos, -last)
  spec bottom = factor(-twos, last)
  spec error = rounded(mantissa, twos, last) * bottom - top
  claim -bottom <= 2 * error <= bottom
  claim if 2 * error == bottom or 2 * error == -bottom { rounded(mantissa, twos, last) % 2 == 0 }

  scaling.move_powers(mantissa, twos, -last, 1, 0)
  unfold rounded(mantissa, twos, last)
  halves = 2 * top / bottom
  multiply_both_sides(halves, 2 * (halves / 2) + halves % 2, bottom)
}

// These are 9.99609375, -0.125, 999.5 and the smallest double.
pub proof fn examples_are_as_worked_by_hand() {
  claim text(0x4023_fe00_0000_0000, Format { precision: :places(2), width: 7 }) == "  10.00"
  claim text(0x4023_fe00_0000_0000, Format { precision: :significant(3) }) == "10.0"
  claim text(0xbfc0_0000_0000_0000, Format { precision: :places(2), width: 7, padding: :zeros })
    == "-000.12"
  claim text(0x408f_3c00_0000_0000, Format { notation: :engineering, precision: :places(0) })
    == "1e+03"
  claim text(1, Format { notation: :scientific, precision: :significant(3) }) == "4.94e-324"
}
