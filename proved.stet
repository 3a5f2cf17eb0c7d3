// Claims that are about more than one call.

import ./exponential
import ./floatprint { Format, write_bits }
import ./long
import ./narrow
import ./quick

// A number has one size, whether it's written or refused, and any buffer of that size will do. So a
// caller who tries again with `needed` bytes succeeds, and fills them.
pub fn size_needed_is_exact(
  bits: u64,
  format: Format,
  edit first: [u8],
  edit second: [u8],
) -> Bool {
  // No writer looks at the buffer until it has worked out the size.
  claim result by {
    unfold write_bits
    unfold floatprint.write_general
    unfold quick.write
    unfold quick.write_padded
    unfold narrow.write_column
    unfold narrow.write_places
    unfold narrow.write_significant
    unfold long.write
    unfold exponential.write_scientific
    unfold exponential.write_engineering
    unfold exponential.write_engineering_places
  }

  size = write_bits(bits, format, edit first) catch refusal { refusal.needed }
  written = write_bits(bits, format, edit second) catch refusal {
    return refusal.needed == size and second.size < size
  }

  written == size
}
