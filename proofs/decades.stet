// Why an estimate and one comparison give a double's leading position.

part of decades

// A power of two has reached its estimate, and twice it hasn't reached two decades more.
spec fn is_close(twos: Int) -> Bool {
  scaled(1, twos, -log10(twos)) > 0 and scaled(1, twos + 1, -log10(twos) - 2) == 0
}

proof fn estimates_are_close() {
  claim every twos in -1074..1024 { is_close(twos) }
}

// Doubles without a sign are in the same order as their bits.
proof fn bits_are_in_order(low: u64, high: u64, position: Int) {
  require low <= high < 1 << 63
  claim if is_above(low, position) { is_above(high, position) }

  tens = -position - 1
  if meaning.stored_exponent(low) == 0 or exponent(low) == exponent(high) {
    scaling.scaled_grows(mantissa(low), exponent(low), mantissa(high), exponent(high), tens)
  } else {
    scaling.scaled_grows(mantissa(low), exponent(low), 2 * mantissa(high), exponent(high) - 1, tens)
    scaling.move_powers(mantissa(high), exponent(high) - 1, tens, 1, 0)
  }
}

proof fn end_is_exact(decade: Decade, position: Int, bits: u64) {
  require decade.is_right(position), meaning.is_finite(bits)
  claim (bits <<% 1 >= decade.end) == is_above(bits, position)

  unsigned = bits % (1 << 63)
  if unsigned >= decade.end / 2 {
    bits_are_in_order(decade.end / 2, unsigned, position)
  } else {
    bits_are_in_order(unsigned, decade.end / 2 - 1, position)
  }
}

proof fn one_comparison_decides(decades: Decades, bits: u64, twos: Int) {
  require decades.is_right(), has_top_bit(bits, twos)

  spec estimate = log10(twos)
  claim lowest <= estimate <= highest
  claim meaning.leading(mantissa(bits), exponent(bits))
    == estimate + Int(bits <<% 1 >= decades.all[estimate - lowest].end)

  end_is_exact(decades.all[estimate - lowest], estimate, bits)
  prove is_close(twos) by { estimates_are_close() }
  (m, e) = (mantissa(bits), exponent(bits))
  scaling.move_powers(1, e, -estimate, twos - e, 0)
  scaling.scaled_grows(pow2(twos - e), e, m, e, -estimate)
  scaling.move_powers(1, e, -estimate - 2, twos + 1 - e, 0)
  scaling.scaled_grows(m, e, pow2(twos + 1 - e), e, -estimate - 2)
  scaling.reaches(m, e, estimate)
  scaling.reaches(m, e, estimate + 1)
  scaling.reaches(m, e, estimate + 2)
}

pub proof fn normal_has_top_bit(bits: u64) {
  require 1 <= meaning.stored_exponent(bits) <= 2046
  claim has_top_bit(bits, meaning.stored_exponent(bits) - double.exponent_bias)
}
