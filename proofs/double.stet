// Why a mantissa's factors of two and five tell whether any digits follow a position.

part of double

spec fn pow5(n: Int) -> Int {
  decreases n
  claim result > 0 and result % 2 == 1

  if n <= 0 { 1 } else { 5 * pow5(n - 1) }
}

proof fn ten_is_two_fives(n: Int) {
  decreases n
  claim pow10(n) == pow2(n) * pow5(n)

  if n > 0 { ten_is_two_fives(n - 1) }
}

proof fn odd_divisor_ignores_twos(n: Int, twos: Int, divisor: Int) {
  require n >= 0, divisor > 0, divisor % 2 == 1
  decreases twos
  claim (n * pow2(twos) % divisor == 0) == (n % divisor == 0)

  if twos > 0 {
    odd_divisor_ignores_twos(n, twos - 1, divisor)
    half = n * pow2(twos - 1)
    over = Int(2 * (half % divisor) >= divisor)
    division_is_unique(
      2 * half,
      divisor,
      2 * (half / divisor) + over,
      2 * (half % divisor) - over * divisor,
    )
  }
}

proof fn even_never_divides_odd(a: Int, b: Int, half: Int) {
  require a > 0, b > 0, a % 2 == 1, b % 2 == 1, half > 0
  claim a * b % (2 * half) != 0
}

// The twos of a power of ten can be counted with the others.
proof fn in_twos_and_fives(n: Int, twos: Int, position: Int) {
  require n >= 0

  spec top = n * pow2(twos - position) * pow5(-position)
  spec bottom = pow2(position - twos) * pow5(position)
  claim meaning.is_whole(n, twos, -position) == (top % bottom == 0)

  ten_is_two_fives(position)
  ten_is_two_fives(-position)
  if twos >= position {
    scaling.twos_cancel(position, twos - position)
  } else {
    scaling.twos_cancel(twos, position - twos)
  }

  left = pow2(twos) * pow2(-position) * pow2(position - twos)
  right = pow2(twos - position) * pow2(-twos) * pow2(position)
  multiply_both_sides(left, right, n * pow5(-position) * pow5(position))
  above = n * pow2(twos) * pow2(-position) * pow5(-position)
  below = pow2(-twos) * pow2(position) * pow5(position)
  scaling.equal_fractions(above, below, top, bottom)
  unfold meaning.is_whole(n, twos, -position)
}

// A number ends at a position exactly when it has that many factors of both two and five.
proof fn ends_by_factors(mantissa: u64, twos: Int, position: Int) {
  require mantissa > 0

  spec zeros = mantissa.trailing_zeros()
  claim meaning.is_whole(mantissa, twos, -position)
    == (twos + zeros >= position and mantissa % pow5(position) == 0)

  pow2_is_shift(zeros)
  odd = mantissa / pow2(zeros)
  prove mantissa == odd * pow2(zeros) and odd % 2 == 1
  scaling.move_powers(odd, twos, -position, zeros, 0)
  in_twos_and_fives(odd, twos + zeros, position)
  spare = twos + zeros - position
  if spare < 0 {
    even_never_divides_odd(odd, pow5(-position), pow2(-spare - 1) * pow5(position))
  } else if position > 0 {
    odd_divisor_ignores_twos(odd, spare, pow5(position))
    odd_divisor_ignores_twos(odd, zeros, pow5(position))
  }
}

proof fn powers_of_five_are_right(position: Int) {
  claim if 0 <= position < powers_of_five.size { powers_of_five[position] == pow5(position) }
  claim if position >= powers_of_five.size { pow5(position) >= 1 << 53 }
}
