// Plain notation to many places, for numbers of everyday sizes.
//
// From 2^-12 up to 2^52, a double is exactly a 64-bit whole number and a 64-bit fraction. So these
// blocks need only one word of a power of ten, where those in blocks.stet need three. Multiplying
// the fraction by 10^n, and dropping what overflows, jumps to the block after its first n digits.

part proofs/long

import u128 { U128, mul_wide }
import ./blocks { block_digits }
import ./double { biased_exponent, exponent_bias, fraction_bits, scaled_power }
import ./layout { Format }
import ./meaning { digit, exponent, mantissa, rounded, scaled }
import ./proofs/numerals { after, nth, one }
import ./proofs/scaling
import ./proofs/writing { puts_or_declines, signed_text }
import ./tables { Tables }

// A 64-bit fraction has only zeros after 64 places.
pub const min_places = block_digits
pub const max_places = 64

// The least biased exponent whose mantissa has no bit below 2^-64.
const min_biased = exponent_bias + fraction_bits - 64

pub const max_whole_digits = 16

// For the doubles with one exponent: what takes a mantissa to 128 bits of fixed point, and the
// position of the whole part's first digit, which is one higher from `edge` up.
data Binade { multiplier: u64, edge: u64, leading: Leading }

type Leading = Int where 0 <= it < max_whole_digits

pub type Powers {
  binades: [Binade; 65],  // The first is for zero, and the rest start at `min_biased`.
  wrapped: [u64; max_places],  // The low 64 bits of 10^n.
  inverses: [U128; max_whole_digits + 1],  // 10^-(n + 1) as a fraction, and a little more.
}

pub spec fn Powers.is_right(self) -> Bool {
  opaque

  @binades[0] == Binade { multiplier: 0, edge: 10, leading: 0 }
    and (every shift in 0..64 { @binades[shift + 1].is_right(shift) })
    and (every n in 0..max_places { @wrapped[n] == pow10(n) % one() })
    and every n in 0..max_whole_digits { is_inverse(@inverses[n], n + 1) }
}

// A double in fixed point, and the position of its whole part's first digit.
type Fixed { whole: u64, fraction: u64, leading: Int }
  claim 0 <= @leading < max_whole_digits
  claim @whole < pow10(@leading + 1) and (@leading == 0 or @whole >= pow10(@leading))

// Returns a size, or 0 to decline the number, as quick.stet describes.
pub simd fn write(tables: Tables, bits: u64, places: Size, edit buffer: [u8]) -> Size {
  require min_places <= places <= max_places
  spec text = signed_text(bits, Format { precision: :places(places) })
  claim result == 0 or meaning.is_finite(bits)
  claim puts_or_declines(result, text, old buffer, buffer)
  claim result <= "-.".size + max_whole_digits + max_places

  number = to_fixed(tables, bits) else return 0

  // A carry out of the last three digits is rare enough to decline.
  last_three = round_tail(tables, number.fraction, places)
  if last_three == 1000 { return 0 }
  proof is_the_text(bits, number, places, last_three)

  sign_size = Int(bits >> 63)
  point = sign_size + number.leading + 1
  size = point + 1 + places
  if size > buffer.size { return size }

  // Each store writes over what the one before left at its end.
  store_whole(tables, number, sign_size, edit buffer)
  buffer[point] = '.'
  store_places(tables, number.fraction, last_three, point + 1, places, edit buffer)
  size
}

// Returns none for a double that's too large or too small.
inline fn to_fixed(tables: Tables, bits: u64) -> Fixed? {
  claim if result is some(number) { number.is_value_of(bits) }

  // Zeros are common among other numbers, so they take no branch of their own.
  is_tiny = (bits <<% 1) -% 1 < (min_biased << (fraction_bits + 1)) - 1
  if is_tiny { return none }
  binade = try tables.powers.binades.get(max(biased_exponent(bits) - min_biased + 1, 0))
  normal = double.top_aligned_mantissa(bits) >> (63 - fraction_bits)
  U128 { high: whole, low: fraction } = mul_wide(normal, binade.multiplier)

  proof {
    if meaning.stored_exponent(bits) >= min_biased {
      splits_exactly(bits, binade, meaning.stored_exponent(bits) - min_biased)
    }
  }

  Fixed { whole, fraction, leading: binade.leading + Int(whole >= binade.edge) }
}

// What's left after the last three digits is exact. Setting its lowest bit for an odd digit tips a
// tie, and nothing else, over a half.
inline fn round_tail(tables: Tables, fraction: u64, places: Size) -> u64 {
  claim result == rounded_tail(fraction, places)
  claim result <= 1000

  tail = mul_wide(1000, skip(tables, fraction, places - 3))
  prove tail.high * one() + tail.low == after(fraction, places - 3) * 1000
  prove ((tail.low | (tail.high & 1)) > 1 << 63)
    == (tail.low > one() / 2 or (tail.low == one() / 2 and tail.high % 2 == 1))
  tail.high + u64((tail.low | (tail.high & 1)) > 1 << 63)
}

// Drops a fraction's first `count` digits.
inline fn skip(tables: Tables, fraction: u64, count: Int) -> u64 {
  claim result == after(fraction, count)

  wrapped = tables.powers.wrapped[count]
  prove wrapped == pow10(count) % one() by { unfold tables.powers.is_right() }
  proof multiply_both_sides(pow10(count), pow10(count) / one() * one() + wrapped, fraction)
  proof unfold after(fraction, count)
  fraction *% wrapped
}

// Stores the sign, and then the whole part as full blocks, from the left. That spills into as many
// as nine bytes after it.
inline fn store_whole(tables: Tables, number: Fixed, sign_size: Int, edit buffer: [u8]) {
  require 0 <= sign_size <= 1
  spec point = sign_size + number.leading + 1
  claim sign_size == 0 or buffer[0] == '-'
  claim every i in sign_size..point { buffer[i] == digit(number.whole, point - 1 - i) }
  claim every i in point + 9..buffer.size { buffer[i] == (old buffer)[i] }

  inverse = tables.powers.inverses[number.leading]
  proof unfold tables.powers.is_right()
  proof inverse_gives_digits(number.whole, inverse, number.leading + 1)
  var rest = number.whole * inverse.high + number.whole.mul_high(inverse.low)
  spec fraction = rest
  buffer[0] = '-'
  store_block(tables, edit rest, sign_size, edit buffer)
  if number.leading >= block_digits {
    store_block(tables, edit rest, sign_size + block_digits, edit buffer)
    prove every i in sign_size + 9..point { buffer[i] == nth(fraction, i - sign_size) } by {
      numerals.nth_after(fraction, 9, i - sign_size - 9)
    }
  }

  prove every i in sign_size..point { buffer[i] == digit(number.whole, point - 1 - i) } by {
    numerals.nth_is_digit(fraction, number.leading + 1, i - sign_size)
  }
}

// Stores `places` digits at `start`, and nothing else.
inline fn store_places(
  tables: Tables,
  fraction: u64,
  last_three: u64,
  start: Int,
  places: Size,
  edit buffer: [u8],
) {
  require start >= 0, min_places <= places <= max_places, start + places <= buffer.size
  spec end = start + places
  claim every i in 0..buffer.size { start <= i < end or buffer[i] == (old buffer)[i] }
  claim every i in start..end - 3 { buffer[i] == nth(fraction, i - start) }
  claim every i in end - 3..end { buffer[i] == digit(last_three, end - 1 - i) }

  size = start + places
  var rest = fraction, at = start
  proof unfold after(fraction, 0)
  while at < size - block_digits {
    invariant start <= at <= buffer.size and rest == after(fraction, at - start)
    invariant every i in 0..buffer.size { start <= i < end or buffer[i] == (old buffer)[i] }
    invariant every i in start..at { buffer[i] == nth(fraction, i - start) }

    store_block(tables, edit rest, at, edit buffer)
    proof numerals.after_after(fraction, at - start, 9)
    prove every i in at..at + 9 { buffer[i] == nth(fraction, i - start) } by {
      numerals.nth_after(fraction, at - start, i - at)
    }

    at += block_digits
  }

  // The last block ends where the number does, and may overlap the one before.
  rest = skip(tables, fraction, places - block_digits)
  proof numerals.next_three(fraction, places - 9)
  tables.triples.store_next(edit rest, size - 9, edit buffer)
  prove every i in end - 9..end - 6 { buffer[i] == nth(fraction, i - start) } by { cases end - i }
  proof numerals.next_three(fraction, places - 6)
  tables.triples.store_next(edit rest, size - 6, edit buffer)
  prove every i in end - 6..end - 3 { buffer[i] == nth(fraction, i - start) } by { cases end - i }
  last = tables.triples.of(last_three)
  buffer.store_le16(size - 3, u16.wrap(last))
  buffer[size - 1] = u8(last >> 16)
  prove every i in end - 3..end { buffer[i] == digit(last_three, end - 1 - i) } by { cases end - i }
}

// Takes nine digits off a fraction, and stores them and one byte more.
inline fn store_block(tables: Tables, edit fraction: u64, at: Int, edit buffer: [u8]) {
  claim every i in at..at + 9 { buffer[i] == nth(old fraction, i - at) }
  claim every i in 0..buffer.size { at <= i < at + 10 or buffer[i] == (old buffer)[i] }
  claim fraction == after(old fraction, 9)

  proof numerals.next_three(fraction, 3)
  proof numerals.next_three(fraction, 6)
  tables.triples.store_next(edit fraction, at, edit buffer)
  tables.triples.store_next(edit fraction, at + 3, edit buffer)
  tables.triples.store_next(edit fraction, at + 6, edit buffer)
  prove every i in at..at + 9 { buffer[i] == nth(old fraction, i - at) } by { cases i - at }
}

pub fn build_powers() -> Powers {
  var powers = Powers {
    binades: [Binade { multiplier: 0, edge: 10, leading: 0 }; 65],
    wrapped: [1; max_places],
    inverses: [u128.zero; max_whole_digits + 1],
  }

  for shift in 0..64 {
    least_whole = u64(1) << max(shift + fraction_bits - 64, 0)
    leading = least_whole.ilog10()
    edge = u64(10).pow(leading + 1)
    powers.binades[shift + 1] = Binade { multiplier: 1 << shift, edge, leading }
  }

  for n in 1..max_places { powers.wrapped[n] = powers.wrapped[n - 1] *% 10 }

  // The extra makes a whole number's fraction too large by 2 to 20 units of 2^-64. Rounding down
  // loses under two of them, and the sixteenth digit is worth over a thousand.
  for n in 0..=max_whole_digits {
    extra = scaled_power(-n, 65)
    inverse = scaled_power(-n - 1, 128).add(extra)
    powers.inverses[n] = U128 { high: inverse.limbs[1], low: inverse.limbs[0] }
  }

  powers
}
