// Claims that are about more than one call.

import ./floatprint { Format, write_bits }

// A number has one size, whether it's written or refused, and any buffer of that size will do. So a
// caller who tries again with `needed` bytes succeeds, and fills them.
pub fn size_needed_is_exact(
  bits: u64,
  format: Format,
  edit first: [u8],
  edit second: [u8],
) -> Bool {
  tested claim result

  size = write_bits(bits, format, edit first) catch refusal { refusal.needed }
  written = write_bits(bits, format, edit second) catch refusal {
    return refusal.needed == size and second.size < size
  }

  written == size
}
