// What can be read from a double's bits without working out any of its digits.
//
// A digit's *position* is its power of ten: 0 for the units, 2 for the hundreds, -1 for the tenths.

part proofs/double

import big { Nat }
import ./decades
import ./meaning
import ./proofs/scaling
import ./tables { tables }

pub const fraction_bits = 52
const sign_bit: u64 = 1 << 63
pub const infinity_bits: u64 = 0x7ff << fraction_bits

pub const exponent_bias = 1023
pub const min_exponent = -1074
pub const max_exponent = 971

// The positions of the leading digits of the smallest double and the largest.
pub const min_leading = -324
pub const max_leading = 308

pub type Exponent = Int where min_exponent <= it <= max_exponent

const powers_of_ten = List.filled_by(20, n => u64(10).pow(n))

pub inline fn power_of_ten(n: Int) -> u64 {
  claim result == pow10(n)

  prove every each in 0..powers_of_ten.size { powers_of_ten[each] == pow10(each) }
  powers_of_ten[n]
}

// A finite double without its sign. Its value is mantissa × 2^exponent.
pub data Magnitude { mantissa: u64, exponent: Exponent } where mantissa < 1 << 53

// Only a subnormal, or zero, has a mantissa of under 53 bits.
pub spec fn Magnitude.is_as_stored(self) -> Bool {
  @mantissa >= 1 << fraction_bits or @exponent == min_exponent
}

pub fn is_negative(bits: u64) -> Bool {
  claim result == (bits >= 1 << 63)

  bits & sign_bit != 0
}

pub fn is_nan(bits: u64) -> Bool {
  claim result == meaning.is_nan(bits)

  bits & ~sign_bit > infinity_bits
}

// The exponent as it's stored.
pub inline fn biased_exponent(bits: u64) -> Int {
  claim result == meaning.stored_exponent(bits)

  Int((bits <<% 1) >> (fraction_bits + 1))
}

// A normal double's mantissa, with its leading one in the top bit.
pub inline fn top_aligned_mantissa(bits: u64) -> u64 {
  claim result == 2048 * (bits % (1 << 52) + (1 << 52))

  (bits <<% (63 - fraction_bits)) | (1 << 63)
}

// Returns none for an infinity or a NaN.
pub fn magnitude_of(bits: u64) -> Magnitude? {
  claim (result is not none) == meaning.is_finite(bits)
  claim if result is some(value) {
    value.mantissa == meaning.mantissa(bits) and value.exponent == meaning.exponent(bits)
  }

  biased = biased_exponent(bits)
  fraction = bits & ((1 << fraction_bits) - 1)
  if biased == 0x7ff { return none }
  if biased == 0 {
    return Magnitude { mantissa: fraction, exponent: min_exponent }
  }

  Magnitude { mantissa: fraction + (1 << fraction_bits), exponent: min_exponent + biased - 1 }
}

// The position of the first nonzero digit. Zero counts as having a digit in the units.
pub fn Magnitude.leading_position(self) -> Int {
  claim if @is_as_stored() { result == meaning.leading(@mantissa, @exponent) }
  claim min_leading <= result <= max_leading

  if @mantissa == 0 { return 0 }
  prove if @is_as_stored() {
    meaning.mantissa(@bits()) == @mantissa and meaning.exponent(@bits()) == @exponent
  }

  prove if @is_as_stored() {
    decades.has_top_bit(@bits(), @exponent + @mantissa.bit_width() - 1)
  }

  tables.decades.leading_position(@bits(), @exponent + @mantissa.bit_width() - 1)
}

// The position of the last digit of the full expansion, which for a whole number is the units.
pub fn Magnitude.final_position(self) -> Int {
  claim min_exponent <= result <= 0
  claim meaning.is_whole(@mantissa, @exponent, -result)

  proof if @mantissa > 0 {
    ends_by_factors(@mantissa, @exponent, min(@exponent + @mantissa.trailing_zeros(), 0))
  }

  if @mantissa == 0 { 0 } else { min(@exponent + @mantissa.trailing_zeros(), 0) }
}

// Whether any digit to the right of the position is nonzero, which is to say that the value isn't
// a multiple of 2^position × 5^position.
pub fn Magnitude.has_digits_after(self, position: Int) -> Bool {
  claim result == not meaning.is_whole(@mantissa, @exponent, -position)
  claim if result { position > min_exponent }

  if @mantissa == 0 { return false }
  proof ends_by_factors(@mantissa, @exponent, position)
  proof powers_of_five_are_right(position)
  if @exponent + @mantissa.trailing_zeros() < position { return true }
  if position <= 0 { return false }
  position >= powers_of_five.size or @mantissa % powers_of_five[position] != 0
}

// Doubles without a sign are in the same order as their bits.
fn Magnitude.bits(self) -> u64 { (u64(@exponent - min_exponent) << fraction_bits) + @mantissa }

// Every power of five that's small enough to divide a mantissa.
const powers_of_five = List.filled_by(23, n => u64(5).pow(n))

// Returns 10^tens × 2^twos, rounded down. This allocates, and is only for building tables.
pub fn scaled_power(tens: Int, twos: Int) -> Nat {
  ten = Nat.from_u64(10)
  numerator = ten.pow(max(tens, 0)).shl(max(twos, 0))
  denominator = ten.pow(max(-tens, 0)).shl(max(-twos, 0))
  division = numerator.div_rem(denominator) else panic("a power isn't zero")
  division.quotient
}
