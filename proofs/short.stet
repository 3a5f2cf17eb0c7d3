// Why short.stet's product rounds as the exact value does.

part of short

proof fn scales_are_right(last: Int) {
  require min_last <= last <= max_last

  spec scale = scale_for(last)
  claim scale.value() == scaled(1, 127 - log2(-last), -last) and scale.high >= 1 << 63

  prove every index in 0..low_halves.size {
    low_halves[index] == scaled(1, 127 - log2(-min_last - index), -min_last - index) % one()
  }

  scaling.fewer_twos(1, 127 - log2(-last), -last, 64)
}

// The product has `half_bit + 65` bits after the last digit, and is too large by up to the slack.
spec fn is_close(product: U128, value: Magnitude, last: Int, half_bit: Int) -> Bool {
  fine = scaled(value.mantissa, value.exponent + half_bit + 65, -last)
  fine < product.value() <= fine + slack and fine >= 1 << 126
}

proof fn product_is_close(value: Magnitude, last: Int, zeros: Int, aligned: u64, scale: U128) {
  require zeros >= 0, aligned == value.mantissa * pow2(zeros), aligned >= 1 << 63
  require scale.value() == scaled(1, 127 - log2(-last), -last), scale.high >= 1 << 63

  spec low = aligned * scale.high + aligned.mul_high(scale.low)
  claim low <= scaled(value.mantissa, zeros + 63 - log2(-last), -last) <= low + 1
  claim 1 << 126 <= low < (1 << 128) - slack

  twos = 127 - log2(-last)
  scaling.times_rounded_power(aligned, twos, -last)
  scaling.fewer_twos(aligned, twos, -last, 64)
  scaling.move_powers(value.mantissa, twos - 64, -last, zeros, 0)
}

// Eighteen digits leave room in the high word for the half that follows them.
proof fn half_is_in_high_word(product: U128, value: Magnitude, last: Int, half_bit: Int) {
  require is_close(product, value, last, half_bit)
  require value.mantissa > 0, meaning.leading(value.mantissa, value.exponent) < last + max_digits
  claim half_bit > 0

  (m, e) = (value.mantissa, value.exponent)
  scaling.digits_kept(m, e, last)
  pow10_grows(meaning.leading(m, e) + 1 - last, max_digits)
  scaling.fewer_twos(m, e + 65, -last, 65)
  if half_bit <= 0 { scaling.scaled_grows(m, e + half_bit + 65, m, e + 65, -last) }
}

proof fn below_a_tenth_is_zero(m: Int, twos: Int, last: Int) {
  require m > 0, twos >= -1074, meaning.leading(m, twos) + 1 < last
  claim rounded(m, twos, last) == 0

  scaling.reaches(m, twos, last - 1)
  scaling.fewer_twos(m, twos + 1, 1 - last, 1)
  scaling.fewer_tens(m, twos + 1, 1 - last, 1)
}

proof fn below_a_half_is_zero(product: U128, value: Magnitude, last: Int, half_bit: Int) {
  require is_close(product, value, last, half_bit), half_bit > 63
  claim rounded(value.mantissa, value.exponent, last) == 0

  pow2_grows(128, half_bit + 64)
  scaling.rounds_to(value.mantissa, value.exponent, last, half_bit + 65, 0)
}

proof fn product_rounds(product: U128, value: Magnitude, last: Int, half_bit: Int) {
  require is_close(product, value, last, half_bit), 0 <= half_bit <= 63

  spec halves = product.high >> half_bit
  spec number = rounded(value.mantissa, value.exponent, last)
  spec is_near_tie = product.low <= slack and product.high <<% (63 - half_bit) == 1 << 63
  claim if not is_near_tie { number == (halves + 1) / 2 }
  claim if is_near_tie and meaning.is_whole(value.mantissa, value.exponent, 1 - last) {
    number == (halves + 1) / 4 * 2
  }

  (m, e) = (value.mantissa, value.exponent)
  unit = pow2(half_bit)
  rest = product.high % unit
  pow2_is_shift(half_bit)
  pow2_of_sum(half_bit, 64)
  prove (product.high <<% (63 - half_bit) == 1 << 63) == (halves % 2 == 1 and rest == 0)

  prove product.high == halves * unit + rest
  if not is_near_tie {
    scaling.rounds_to(m, e, last, half_bit + 65, (halves + 1) / 2)
  } else if meaning.is_whole(m, e, 1 - last) {
    is_true_tie(m, e, last, half_bit + 64, halves)
  }
}

// A number that ends one digit after `last`, and is very near a tie, is that tie.
proof fn is_true_tie(m: Int, twos: Int, last: Int, extra: Int, halves: Int) {
  require m >= 0, extra >= 64, halves % 2 == 1, meaning.is_whole(m, twos, 1 - last)
  require -slack <= scaled(m, twos + extra + 1, -last) - halves * pow2(extra) <= slack
  claim rounded(m, twos, last) == (halves + 1) / 4 * 2

  twentieths = scaled(m, twos + 1, 1 - last)
  scaling.fewer_twos(m, twos + 1, 1 - last, 1)
  scaling.fewer_twos(m, twos + extra + 1, 1 - last, extra + 1)
  scaling.fewer_twos(m, twos + extra + 1, 1 - last, extra)
  scaling.fewer_tens(m, twos + extra + 1, 1 - last, 1)
  pow2_grows(8, extra)
  prove twentieths == 10 * halves
  scaling.fewer_tens(m, twos + 1, 1 - last, 1)
}

// Moving the whole part up by one digit leaves the others as they were.
proof fn makes_room(number: u64, whole: Int, places: Int) {
  require whole >= 1, places >= 1, number < pow10(whole + places), number < pow10(max_digits)

  spec unit = pow10(min(places, max_digits))
  spec moved = number + number / unit * unit * 9
  claim 0 <= number / unit * unit <= number
  claim moved < pow10(whole + places + 1)
  claim every at in 0..whole + places + 1 {
    at == places or meaning.digit(moved, at) == meaning.digit(number, at - Int(at > places))
  } by {
    (high, low) = (number / pow10(places), number % pow10(places))
    pow10_grows(min(places, max_digits), places)
    numerals.digit_of_joined(high, low, places + 1, at)
    numerals.digit_of_joined(high, low, places, at - Int(at > places))
  }
}
