// A *decade* is the numbers whose first digit is at one position, such as those from 100 up to
// 1,000. This is the table of what each decade's doubles have in common.

part proofs/decades

import u128 { U128 }
import ./double { max_leading, min_leading, scaled_power }
import ./meaning { exponent, mantissa, scaled }
import ./proofs/scaling

// These go beyond the doubles' own, to the last of 18 digits and to the bits of an infinity.
pub const lowest = min_leading - 18
pub const highest = max_leading + 1

const count = highest - lowest + 1

pub data Decade {
  end: u64,          // The bits of the first double above the decade, shifted left by one.
  scale: u64,        // The first 64 bits of 10^-(leading + 1), which takes it to 0.1 up to 1.
  scale_shift: i16,  // `shift_for` that power, for a fraction of 63 bits.
  suffix: u32,       // The last four bytes of an exponent such as "e+05" or "e-300".
  suffix_size: SuffixSize,
  engineering_digits: WholeDigits,  // How many digits engineering notation has before the point.
}

type SuffixSize = u8 where 4 <= it <= 5
type WholeDigits = u8 where 1 <= it <= 3

pub type Decades { all: [Decade; count] }

// tables.stet claims this of the table that's built.
pub spec fn Decades.is_right(self) -> Bool {
  opaque

  every index in 0..count { @all[index].is_right(index + lowest) }
}

pub spec fn Decade.is_right(self, leading: Int) -> Bool {
  opaque

  first_above = @end / 2
  text = meaning.suffix(:scientific, leading)
  @end % 2 == 0
    and 0 < first_above <= double.infinity_bits
    and not is_above(first_above - 1, leading)
    and (first_above == double.infinity_bits or is_above(first_above, leading))
    and @scale == scaled(1, 63 - log2(-leading - 1), -leading - 1)
    and @scale >= 1 << 63
    and @scale_shift == 1022 - log2(-leading - 1)
    and @suffix_size == text.size
    and (every k in 0..4 { byte_of(@suffix, k) == text[text.size - 4 + k] })
    and @engineering_digits == leading - meaning.shown_exponent(:engineering, leading) + 1
}

pub spec fn is_above(bits: u64, position: Int) -> Bool {
  scaled(mantissa(bits), exponent(bits), -position - 1) > 0
}

// The two logarithms that this module estimates: of 10^tens in base 2, and of 2^twos in base 10.
pub spec fn log2(tens: Int) -> Int { (tens * 1_741_647) >> 19 }
pub spec fn log10(twos: Int) -> Int { (twos * 78_913) >> 18 }

pub inline fn Decades.at(self, leading: Int) -> read Decade {
  claim if @is_right() { result.is_right(leading) }

  @all[leading - lowest]
}

// The position of the first digit of a double that's at least 2^twos, and less than twice that.
pub inline fn Decades.leading_position(self, bits: u64, twos: Int) -> Int {
  claim log10(twos) <= result <= log10(twos) + 1
  claim if @is_right() and has_top_bit(bits, twos) {
    result == meaning.leading(mantissa(bits), exponent(bits))
  }

  proof if @is_right() and has_top_bit(bits, twos) { one_comparison_decides(self, bits, twos) }

  // Between two powers of two there's at most one power of ten. 78,913 / 2^18 is about log10(2).
  index = (twos * 78_913 - lowest * (1 << 18)) >> 18
  index + Int(bits <<% 1 >= @all[index].end) + lowest
}

pub spec fn has_top_bit(bits: u64, twos: Int) -> Bool {
  top = twos - exponent(bits)
  meaning.is_finite(bits) and 0 <= top <= 52 and pow2(top) <= mantissa(bits) < pow2(top + 1)
}

pub fn build() -> Decades {
  var all = [decade_of(0); count]
  for index in 0..count { all[index] = decade_of(lowest + index) }
  Decades { all }
}

fn decade_of(leading: Int) -> Decade {
  suffix = "e{if leading < 0 { "-" } else { "+" }}{leading.abs().zero_pad(2)}"
  Decade {
    end: first_bits_reaching(leading + 1) << 1,
    scale: first_bits(-leading - 1).high,
    scale_shift: i16(shift_for(-leading - 1, 63)),
    suffix: suffix.bytes.load_le32(suffix.size - 4),
    suffix_size: u8(suffix.size),
    engineering_digits: u8(leading.floor_mod(3) + 1),
  }
}

// Multiply a top-aligned mantissa by the first 64 bits of 10^tens, and shift the product's high
// half right by this less the biased exponent. That gives the double × 10^tens, with `point` bits
// after the point, rounded down by under two units of the last.
pub fn shift_for(tens: Int, point: Int) -> Int {
  double.exponent_bias + 62 - point - log2_of_power(tens)
}

// Returns log2(10^tens), rounded down. 1,741,647 / 2^19 is about log2(10).
pub fn log2_of_power(tens: Int) -> Int { (tens * 1_741_647) >> 19 }

// Returns the first 128 bits of 10^tens. This allocates, and is only for building tables.
pub fn first_bits(tens: Int) -> U128 {
  power = scaled_power(tens, 127 - log2_of_power(tens))
  if power.bit_length() != 128 { panic("log2_of_power is wrong for {tens}") }
  U128 { high: power.limbs[1], low: power.limbs[0] }
}

fn first_bits_reaching(position: Int) -> u64 {
  if position > max_leading { return double.infinity_bits }

  // Counted in steps of the smallest double, the power is rounded up to 53 bits.
  steps = scaled_power(position, -double.min_exponent)
  excess = max(steps.bit_length() - 53, 0)
  mantissa = steps.shr(excess).to_u64() else panic("53 bits fit in a word")
  is_exact = position >= 0 and steps.low_bits(excess).is_zero()
  (u64(excess) << double.fraction_bits) + mantissa + u64(not is_exact)
}
