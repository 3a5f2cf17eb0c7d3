// Plain notation to many places, for numbers of everyday sizes.
//
// From 2^-12 up to 2^52, a double is exactly a 64-bit whole number and a 64-bit fraction. So these
// blocks need only one word of a power of ten, where those in blocks.stet need three. Multiplying
// the fraction by 10^n, and dropping what overflows, jumps to the block after its first n digits.

import u128 { U128, mul_wide }
import ./blocks { block_digits }
import ./double { biased_exponent, exponent_bias, fraction_bits, scaled_power }
import ./tables { Tables }

// A 64-bit fraction has only zeros after 64 places.
pub const min_places = block_digits
pub const max_places = 64

// The least biased exponent whose mantissa has no bit below 2^-64.
const min_biased = exponent_bias + fraction_bits - 64

pub const max_whole_digits = 16

// For the doubles with one exponent: what takes a mantissa to 128 bits of fixed point, and the
// position of the whole part's first digit, which is one higher from `edge` up.
data Binade { multiplier: u64, edge: u64, leading: Leading }

type Leading = Int where 0 <= it < max_whole_digits

pub type Powers {
  binades: [Binade; 65],  // The first is for zero, and the rest start at `min_biased`.
  wrapped: [u64; max_places],  // The low 64 bits of 10^n.
  inverses: [U128; max_whole_digits + 1],  // 10^-(n + 1) as a fraction, and a little more.
}

// Returns a size, or 0 to decline the number, as quick.stet describes.
pub simd fn write(tables: Tables, bits: u64, places: Size, edit buffer: [u8]) -> Size {
  require min_places <= places <= max_places

  // Zeros are common among other numbers, so they take no branch of their own.
  is_tiny = (bits <<% 1) -% 1 < (min_biased << (fraction_bits + 1)) - 1
  if is_tiny { return 0 }
  binade = tables.powers.binades.get(max(biased_exponent(bits) - min_biased + 1, 0)) else return 0
  mantissa = double.top_aligned_mantissa(bits) >> (63 - fraction_bits)
  U128 { high: whole, low: fraction } = mul_wide(mantissa, binade.multiplier)
  leading = binade.leading + Int(whole >= binade.edge)

  // What's left after the last three digits is exact. Setting its lowest bit for an odd digit tips
  // a tie, and nothing else, over a half. A carry out of those digits is rare enough to decline.
  tail = mul_wide(1000, fraction *% tables.powers.wrapped[places - 3])
  last_three = tail.high + u64((tail.low | (tail.high & 1)) > 1 << 63)
  if last_three == 1000 { return 0 }

  sign_size = Int(bits >> 63)
  point = sign_size + leading + 1
  size = point + 1 + places
  if size > buffer.size { return size }

  // Each store writes over what the one before left at its end, so the whole part can be written as
  // full blocks, from the left.
  inverse = tables.powers.inverses[leading]
  var rest = whole * inverse.high + whole.mul_high(inverse.low)
  buffer[0] = '-'
  store_block(tables, edit rest, sign_size, edit buffer)
  if leading >= block_digits {
    store_block(tables, edit rest, sign_size + block_digits, edit buffer)
  }

  buffer[point] = '.'
  rest = fraction
  var at = point + 1
  while at < size - block_digits {
    store_block(tables, edit rest, at, edit buffer)
    at += block_digits
  }

  // The last block ends where the number does, and may overlap the one before.
  rest = fraction *% tables.powers.wrapped[places - block_digits]
  buffer.store_le32(size - 9, tables.triples.next(edit rest))
  buffer.store_le32(size - 6, tables.triples.next(edit rest))
  last = tables.triples.of(last_three)
  buffer.store_le16(size - 3, u16.wrap(last))
  buffer[size - 1] = u8(last >> 16)
  size
}

// Takes nine digits off a fraction, and stores them and one byte more.
inline fn store_block(tables: Tables, edit fraction: u64, at: Int, edit buffer: [u8]) {
  buffer.store_le32(at, tables.triples.next(edit fraction))
  buffer.store_le32(at + 3, tables.triples.next(edit fraction))
  buffer.store_le32(at + 6, tables.triples.next(edit fraction))
}

pub fn build_powers() -> Powers {
  var powers = Powers {
    binades: [Binade { multiplier: 0, edge: 10, leading: 0 }; 65],
    wrapped: [1; max_places],
    inverses: [u128.zero; max_whole_digits + 1],
  }

  for shift in 0..64 {
    least_whole = u64(1) << max(shift + fraction_bits - 64, 0)
    leading = least_whole.ilog10()
    edge = u64(10).pow(leading + 1)
    powers.binades[shift + 1] = Binade { multiplier: 1 << shift, edge, leading }
  }

  for n in 1..max_places { powers.wrapped[n] = powers.wrapped[n - 1] *% 10 }

  // The extra makes a whole number's fraction too large by 2 to 20 units of 2^-64. Rounding down
  // loses under two of them, and the sixteenth digit is worth over a thousand.
  for n in 0..=max_whole_digits {
    extra = scaled_power(-n, 65)
    inverse = scaled_power(-n - 1, 128).add(extra)
    powers.inverses[n] = U128 { high: inverse.limbs[1], low: inverse.limbs[0] }
  }

  powers
}
