// Works out any nine digits of a double, without the digits before them.
//
// Block k has the digits at positions 9k to 9k + 8. If the value is divided by 10^(9k + 9), those
// are the first nine after the point, so only the fraction of that quotient matters:
//
//     fraction(mantissa × 2^exponent / 10^(9k + 9))
//
// The mantissa is whole, so the whole part of 2^exponent / 10^(9k + 9) can't affect that either.
// What's left is a run of bits from the binary expansion of 1 / 10^(9k + 9), and the exponent only
// says where the run starts. So the table has one such expansion for each block, and a block takes
// 192 bits of it, times the mantissa, times 10^9.

part proofs/blocks

import u128 { U128, mul_wide }
import ./digits { spells, write_fraction, write_nine }
import ./double { Magnitude, max_exponent, min_exponent, scaled_power }
import ./meaning { factor, scaled }
import ./proofs/numerals { after, one }
import ./proofs/scaling

pub const block_digits = 9
pub const block_base = 1_000_000_000

// No double has a nonzero digit outside these blocks.
pub const lowest_block = -120
pub const highest_block = 34

pub type Block = u64 where it < block_base

const row_count = highest_block - lowest_block + 1
const window_bytes = 24

// A window starts at a whole byte, so it serves eight exponents, and the mantissa is shifted to
// make up the difference. The group of an exponent is an eighth of it, rounded down.
const lowest_group = min_exponent >> 3
const highest_group = max_exponent >> 3
const row_bytes = highest_group - lowest_group + window_bytes

// The window and the product are both rounded down, which loses under two units of the fraction's
// last bit. That would turn an exact 5000… into 4999…, so two units are added back. The fraction is
// then too large instead, but no double comes near enough to the next block's worth for it to show.
const slack = 2

// Each row is an expansion as a little-endian number, so the largest exponents come first. Most of
// a row is the zeros at its two ends, so those are left out, apart from one window of them that it
// shares with the next row.
data Expansions { bytes: List<u8>, rows: [Row; row_count] }

// Where group 0's window would start in the bytes, and the groups whose windows aren't all zeros.
data Row { origin: i16, lowest: i16, highest: i16 }

const expansions = build_expansions()

pub fn block_of(position: Int) -> Int { position.floor_div(block_digits) }

// What a block of the exact value is.
pub spec fn exact_block(value: Magnitude, index: Int) -> Int {
  opaque

  claim 0 <= result < block_base

  scaled(value.mantissa, value.exponent, -block_digits * index) % block_base
}

pub fn block(value: Magnitude, index: Int) -> Block {
  require lowest_block <= index <= highest_block
  claim result == exact_block(value, index)

  proof window_gives_block(value, index)
  window = window_for(index, value.exponent >> 3) else return 0
  mantissa = value.mantissa << (value.exponent & 7)

  // What overflows here is the whole part, which is the digits before the block.
  top = U128 { high: mantissa *% window.load_le64(16), low: slack }
  middle = mul_wide(mantissa, window.load_le64(8))
  bottom = U128 { low: mantissa.mul_high(window.load_le64(0)) }
  fraction = top.wrapping_add(middle).wrapping_add(bottom)
  proof by_words(mantissa, window.load_le64(0), window.load_le64(8), window.load_le64(16))
  prove fraction.value() == fraction_of(mantissa, window_value(index, value.exponent >> 3))

  carried = U128 { low: fraction.low.mul_high(block_base) }
  mul_wide(fraction.high, block_base).wrapping_add(carried).high
}

// Writes the digits that `block` returns, with fewer multiplications. The top word of the fraction
// is too small by under two units, which only shows if nothing but nines follow the block.
pub inline fn write_block(value: Magnitude, index: Int, edit out: [u8]) {
  require lowest_block <= index <= highest_block, out.size == block_digits
  claim spells(out, exact_block(value, index))

  if window_for(index, value.exponent >> 3) is some(window) {
    mantissa = value.mantissa << (value.exponent & 7)
    fraction = mantissa *% window.load_le64(16) +% mantissa.mul_high(window.load_le64(8))
    rest = write_fraction(fraction, edit out)
    proof {
      window_gives_block(value, index)
      top_word_will_do(mantissa, window.load_le64(0), window.load_le64(8), window.load_le64(16))
    }

    if rest <= u64.max_value() - 2 * block_base { return }
  }

  write_nine(block(value, index), edit out)
}

// Returns none for a window that's all zeros.
inline fn window_for(index: Int, group: Int) -> [u8]? {
  row = expansions.rows[index - lowest_block]
  if not (row.lowest <= group <= row.highest) { return none }
  at = Int(row.origin) - group
  expansions.bytes[at..at + window_bytes]
}

fn build_expansions() -> Expansions {
  var bytes = List.filled(window_bytes, u8(0))
  var rows = [Row { origin: 0, lowest: 0, highest: 0 }; row_count]
  for index in lowest_block..=highest_block {
    power = scaled_power(-block_digits * (index + 1), 8 * (highest_group + window_bytes))
    padded = power.low_bits(8 * row_bytes).padded_bytes(row_bytes) else panic("it was cut to fit")
    row = padded.reversed()
    from = row.find_where(byte => byte != 0) else panic("every power has a bit in its row")
    to = row.find_last_where(byte => byte != 0) else from

    rows[index - lowest_block] = Row {
      origin: i16(bytes.size - from + highest_group),
      lowest: i16(highest_group - to),
      highest: i16(highest_group - from + window_bytes - 1),
    }

    bytes.extend(row[from..to + 1])
    bytes.grow_by(window_bytes, 0)
  }

  Expansions { bytes, rows }
}
