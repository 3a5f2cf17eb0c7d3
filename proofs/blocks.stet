// Why 192 bits of a power are enough for any block of any double.
//
// The product is a little too large, so it could only be wrong if the exact value were just below
// a whole number of the block's last digit. For each window, Euclid's algorithm finds how near any
// mantissa comes to that, and the prover runs it in exact arithmetic.

part of blocks

// A mantissa that has been shifted to its group is below this.
const mantissa_limit = 1 << 60

// Take any multiplier a × q1 + b × q2 that's positive and within the limit. This is a least value
// for b × below - a × above, where that's positive. The two start as the distances of q1 × top
// above a multiple of bottom, and of q2 × top below one.
spec fn least_gap(q1: Int, above: Int, q2: Int, below: Int) -> Int {
  opaque

  decreases above + below

  if q1 <= 0 or above <= 0 or below <= 0 or q1 + q2 > mantissa_limit { return below }
  if above >= below {
    return least_gap(q1 + above / below * q2, above % below, q2, below)
  }

  times = min((below - 1) / above, (mantissa_limit - q2) / q1)
  least_gap(q1, above, q2 + times * q1, below - times * above)
}

proof fn gap_is_least(q1: Int, above: Int, q2: Int, below: Int, a: Int, b: Int) {
  require q1 > 0, above >= 0, q2 >= 0, below > 0
  require 0 < a * q1 + b * q2 <= mantissa_limit, b * below - a * above > 0
  decreases above + below
  claim b * below - a * above >= least_gap(q1, above, q2, below)

  // Once q1 + q2 is past the limit, a and b can't both be positive, so the gap is at least `below`.
  if above == 0 or q1 + q2 > mantissa_limit { return }
  if above >= below {
    times = above / below
    gap_is_least(q1 + times * q2, above - times * below, q2, below, a, b - times * a)
  } else {
    times = min((below - 1) / above, (mantissa_limit - q2) / q1)
    gap_is_least(q1, above, q2 + times * q1, below - times * above, a - times * b, b)
  }
}

// No mantissa comes near enough to the next block's worth for the slack to push it over.
spec fn is_wide_enough(index: Int, group: Int) -> Bool {
  top = factor(8 * group, -block_digits * index)
  bottom = factor(-8 * group, block_digits * index)
  least_gap(1, top % bottom, 0, bottom) * (1 << 128) > slack * block_base * bottom
}

spec fn window_value(index: Int, group: Int) -> Int {
  require lowest_block <= index <= highest_block, lowest_group <= group <= highest_group

  window = window_for(index, group) else return 0
  window.load_le64(0) + one() * window.load_le64(8) + one() * one() * window.load_le64(16)
}

spec fn has_its_power(index: Int, group: Int) -> Bool {
  require lowest_block <= index <= highest_block, lowest_group <= group <= highest_group

  power = scaled(1, 8 * group + 192, -block_digits * (index + 1))
  window_value(index, group) == power % (1 << 192)
}

spec fn rows_are_right(from: Int, to: Int) -> Bool {
  require lowest_block <= from, to <= highest_block + 1

  every index in from..to {
    every group in lowest_group..highest_group + 1 {
      has_its_power(index, group) and is_wide_enough(index, group)
    }
  }
}

// The prover limits its work on each lemma, so these take ten rows at a time.
proof fn rows_1() { claim rows_are_right(-120, -110) }
proof fn rows_2() { claim rows_are_right(-110, -100) }
proof fn rows_3() { claim rows_are_right(-100, -90) }
proof fn rows_4() { claim rows_are_right(-90, -80) }
proof fn rows_5() { claim rows_are_right(-80, -70) }
proof fn rows_6() { claim rows_are_right(-70, -60) }
proof fn rows_7() { claim rows_are_right(-60, -50) }
proof fn rows_8() { claim rows_are_right(-50, -40) }
proof fn rows_9() { claim rows_are_right(-40, -30) }
proof fn rows_10() { claim rows_are_right(-30, -20) }
proof fn rows_11() { claim rows_are_right(-20, -10) }
proof fn rows_12() { claim rows_are_right(-10, 0) }
proof fn rows_13() { claim rows_are_right(0, 10) }
proof fn rows_14() { claim rows_are_right(10, 20) }
proof fn rows_15() { claim rows_are_right(20, 30) }
proof fn rows_16() { claim rows_are_right(30, 35) }

proof fn window_is_right(index: Int, group: Int) {
  require lowest_block <= index <= highest_block, lowest_group <= group <= highest_group
  claim has_its_power(index, group) and is_wide_enough(index, group)

  rows_1()
  rows_2()
  rows_3()
  rows_4()
  rows_5()
  rows_6()
  rows_7()
  rows_8()
  rows_9()
  rows_10()
  rows_11()
  rows_12()
  rows_13()
  rows_14()
  rows_15()
  rows_16()
}

proof fn stays_clear(mantissa: Int, index: Int, group: Int) {
  require 0 <= mantissa < mantissa_limit, is_wide_enough(index, group)

  spec fine = scaled(mantissa, 8 * group + 128, -block_digits * index)
  claim fine % (1 << 128) + slack * block_base < 1 << 128

  (twos, tens) = (8 * group, -block_digits * index)
  scaling.move_powers(mantissa, twos, tens, 128, 0)
  fraction_stays_clear(mantissa, factor(twos, tens), factor(-twos, -tens))
}

proof fn fraction_stays_clear(mantissa: Int, top: Int, bottom: Int) {
  require 0 <= mantissa < mantissa_limit, top > 0, bottom > 0
  require least_gap(1, top % bottom, 0, bottom) * (1 << 128) > slack * block_base * bottom
  claim mantissa * (1 << 128) * top / bottom % (1 << 128) + slack * block_base < 1 << 128

  if mantissa > 0 {
    product = mantissa * (top % bottom)
    rest = product % bottom
    whole = mantissa * (top / bottom) + product / bottom
    gap_is_least(1, top % bottom, 0, bottom, mantissa, product / bottom + 1)
    fraction = rest * (1 << 128) / bottom
    quotient_bound(rest * (1 << 128), bottom, (1 << 128) - slack * block_base)
    division_is_unique(
      mantissa * (1 << 128) * top,
      bottom,
      whole * (1 << 128) + fraction,
      rest * (1 << 128) % bottom,
    )
  }
}

// The 128 bits after the point of a mantissa times a window, with the slack.
spec fn fraction_of(mantissa: Int, window: Int) -> Int {
  (mantissa * window / one() + slack) % (1 << 128)
}

proof fn window_gives_block(value: Magnitude, index: Int) {
  require lowest_block <= index <= highest_block

  spec mantissa = value.mantissa << (value.exponent & 7)
  spec window = window_value(index, value.exponent >> 3)
  claim mantissa < mantissa_limit
  claim fraction_of(mantissa, window) * block_base / (1 << 128) == exact_block(value, index)

  (group, tens) = (value.exponent >> 3, -block_digits * index)
  prove mantissa < mantissa_limit and mantissa == value.mantissa * pow2(value.exponent & 7) by {
    cases value.exponent & 7
  }

  scaling.move_powers(value.mantissa, 8 * group, tens, value.exponent & 7, 0)
  window_is_right(index, group)
  stays_clear(mantissa, index, group)
  product_gives_block(mantissa, 8 * group, tens)
  prove window == scaled(1, 8 * group + 192, tens - block_digits) % (1 << 192)
  unfold exact_block(value, index)
}

proof fn product_gives_block(mantissa: Int, twos: Int, tens: Int) {
  spec power = scaled(1, twos + 192, tens - block_digits)
  spec window = power % (1 << 192)
  spec fine = scaled(mantissa, twos + 128, tens)

  require 0 <= mantissa < mantissa_limit
  require fine % (1 << 128) + slack * block_base < 1 << 128

  claim fraction_of(mantissa, window) * block_base / (1 << 128)
    == scaled(mantissa, twos, tens) % block_base

  prove pow2(64) == one() and pow2(128) == 1 << 128 and pow10(block_digits) == block_base
  estimate = mantissa * power / one() + slack
  scaling.times_rounded_power(mantissa, twos + 192, tens - block_digits)
  scaling.fewer_twos(mantissa, twos + 192, tens - block_digits, 64)
  scaling.fewer_tens(mantissa, twos + 128, tens, block_digits)
  scaling.fewer_twos(mantissa, twos + 128, tens, 128)
  prove estimate * block_base / (1 << 128) == scaled(mantissa, twos, tens)

  // The power's bits above the window only add to the whole part.
  multiply_both_sides(power, power / (1 << 192) * (1 << 192) + window, mantissa)
  prove estimate == mantissa * (power / (1 << 192)) * (1 << 128) + mantissa * window / one() + slack
  prove fraction_of(mantissa, window) == estimate % (1 << 128)
  drops_whole_part(estimate)
}

proof fn drops_whole_part(number: Int) {
  require number >= 0
  claim number % (1 << 128) * block_base / (1 << 128)
    == number * block_base / (1 << 128) % block_base

  digits = number % (1 << 128) * block_base / (1 << 128)
  prove number * block_base / (1 << 128) == number / (1 << 128) * block_base + digits
}

// The fraction, from a window's three words.
proof fn by_words(mantissa: u64, low: u64, middle: u64, high: u64) {
  spec window = low + one() * middle + one() * one() * high
  claim fraction_of(mantissa, window)
    == ((mantissa *% high) * one() + mantissa * middle + mantissa.mul_high(low) + slack)
      % (1 << 128)

  prove mantissa * window / one()
    == mantissa * high * one() + mantissa * middle + mantissa.mul_high(low)
}

// The fraction's top word gives the same block, unless nothing but nines follow it.
proof fn top_word_will_do(mantissa: u64, low: u64, middle: u64, high: u64) {
  spec window = low + one() * middle + one() * one() * high
  spec top = mantissa *% high +% mantissa.mul_high(middle)

  require mantissa < mantissa_limit

  claim if top * block_base % one() < one() - 2 * block_base {
    top * block_base / one() == fraction_of(mantissa, window) * block_base / (1 << 128)
  }

  by_words(mantissa, low, middle, high)
  rest = mantissa * middle % one() + mantissa.mul_high(low) + slack
  prove fraction_of(mantissa, window) == (top * one() + rest) % (1 << 128)
}
