// Why long.stet's fixed-point number has the right digits.

part of long

spec fn Binade.is_right(self, shift: Int) -> Bool {
  least = pow2(shift + fraction_bits) / one()
  @multiplier == pow2(shift)
    and @edge == pow10(@leading + 1)
    and (@leading == 0 or least >= pow10(@leading))
    and 2 * least < pow10(min(@leading + 2, max_whole_digits))
    and (@leading + 1 < max_whole_digits or 2 * least < @edge)
}

// Any whole number of `count` digits comes back from its product with this, rounded down to a word.
spec fn is_inverse(inverse: U128, count: Int) -> Bool {
  excess = inverse.value() * pow10(count) - one() * one()
  excess >= 10 * one() and excess * pow10(count) < one() * one()
}

// The double is exactly this number.
spec fn Fixed.is_value_of(self, bits: u64) -> Bool {
  meaning.is_finite(bits)
    and scaled(mantissa(bits), exponent(bits) + 64, 0) == @whole * one() + @fraction
    and meaning.is_whole(mantissa(bits), exponent(bits) + 64, 0)
}

// The last three of `places` digits, rounded. That's 1,000 if they carry.
spec fn rounded_tail(fraction: u64, places: Int) -> Int {
  to_nearest_even(after(fraction, places - 3) * 1000)
}

spec fn to_nearest_even(fixed: Int) -> Int {
  (kept, rest) = (fixed / one(), fixed % one())
  kept + Int(rest > one() / 2 or (rest == one() / 2 and kept % 2 == 1))
}

// A byte of the text, counting from the first after the sign.
spec fn Fixed.byte_at(self, places: Int, last_three: Int, at: Int) -> u8 {
  place = at - @leading - 2
  if at < 0 { return '-' }
  if place < -1 { return digit(@whole, @leading - at) }
  if place == -1 { return '.' }
  if place < places - 3 { nth(@fraction, place) } else { digit(last_three, places - 1 - place) }
}

proof fn splits_exactly(bits: u64, binade: Binade, shift: Int) {
  require 0 <= shift < 64, meaning.stored_exponent(bits) == min_biased + shift
  require binade.is_right(shift)

  spec product = mantissa(bits) * binade.multiplier
  claim scaled(mantissa(bits), exponent(bits) + 64, 0) == product
  claim meaning.is_whole(mantissa(bits), exponent(bits) + 64, 0)
  claim product / one() < pow10(min(binade.leading + 2, max_whole_digits))
  claim binade.leading == 0 or product / one() >= pow10(binade.leading)
  claim binade.leading + 1 < max_whole_digits or product / one() < binade.edge

  scaling.move_powers(mantissa(bits), 0, 0, shift, 0)
  scaling.unscaled(product)
  pow2_of_sum(shift, fraction_bits)
  prove pow2(fraction_bits) == 1 << 52
  scaling_keeps_order(mantissa(bits), 1 << 53, pow2(shift))
}

proof fn inverse_gives_digits(whole: u64, inverse: U128, count: Int) {
  require count >= 1, is_inverse(inverse, count)
  require whole < pow10(count), count == 1 or whole >= pow10(count - 1)

  spec fraction = whole * inverse.high + whole.mul_high(inverse.low)
  claim fraction * pow10(count) / one() == whole
  claim fraction < one()

  power = pow10(count)
  excess = inverse.value() * power - one() * one()
  exact = whole * inverse.value()
  prove fraction * one() <= exact < fraction * one() + one()
  mul_monotonic(fraction * one(), exact, power)
  scaling_keeps_order(exact, fraction * one() + one(), power)
  mul_monotonic(whole, power, excess)
  mul_monotonic(10 * one(), excess, whole)
  prove whole * one() <= fraction * power < (whole + 1) * one()
}

// The rounded number is the whole part, the fraction's first digits and the last three, joined.
proof fn rounds_in_the_tail(bits: u64, number: Fixed, places: Int) {
  require number.is_value_of(bits), places >= 3

  spec head = number.fraction * pow10(places - 3) / one()
  claim rounded(mantissa(bits), exponent(bits), -places)
    == (number.whole * pow10(places - 3) + head) * 1000 + rounded_tail(number.fraction, places)

  (m, e) = (mantissa(bits), exponent(bits))
  kept = number.whole * pow10(places - 3) + head
  scaling.more_tens(m, e + 64, 0, places)
  splits_at_the_tail(number.whole, number.fraction, places)
  rounds_exactly(m, e, -places, kept, after(number.fraction, places - 3) * 1000)
}

proof fn splits_at_the_tail(whole: Int, fraction: Int, places: Int) {
  require fraction >= 0, places >= 3

  spec kept = whole * pow10(places - 3) + fraction * pow10(places - 3) / one()
  claim (whole * one() + fraction) * pow10(places)
    == kept * 1000 * one() + after(fraction, places - 3) * 1000

  pow10_of_sum(places - 3, 3)
}

proof fn rounds_exactly(m: Int, twos: Int, last: Int, thousands: Int, tail: Int) {
  require m >= 0, tail >= 0, meaning.is_whole(m, twos + 64, -last)
  require scaled(m, twos + 64, -last) == thousands * 1000 * one() + tail
  claim rounded(m, twos, last) == thousands * 1000 + to_nearest_even(tail)

  scaling.fewer_twos(m, twos + 64, -last, 63)
}

proof fn digit_of_rounded(number: Fixed, places: Int, last_three: Int, position: Int) {
  require places >= 3, 0 <= last_three < 1000, position >= 0

  spec head = number.fraction * pow10(places - 3) / one()
  spec kept = number.whole * pow10(places - 3) + head
  claim digit(kept * 1000 + last_three, position)
    == if position < 3 {
      digit(last_three, position)
    } else if position < places {
      nth(number.fraction, places - 1 - position)
    } else {
      digit(number.whole, position - places)
    }

  numerals.digit_of_joined(kept, last_three, 3, position)
  numerals.digit_of_joined(number.whole, head, places - 3, position - 3)
  if 3 <= position < places {
    numerals.nth_is_digit(number.fraction, places - 3, places - 1 - position)
  }
}

proof fn is_the_text(bits: u64, number: Fixed, places: Size, last_three: Int) {
  require number.is_value_of(bits), places >= 3
  require last_three == rounded_tail(number.fraction, places), last_three < 1000

  spec text = signed_text(bits, Format { precision: :places(places) })
  spec sign_size = Int(bits >> 63)
  claim text.size == sign_size + number.leading + 2 + places
  claim every i in 0..text.size { text[i] == number.byte_at(places, last_three, i - sign_size) }

  unit = pow10(places - 3)
  head = number.fraction * unit / one()
  all = rounded(mantissa(bits), exponent(bits), -places)
  rounds_in_the_tail(bits, number, places)
  scaling_keeps_order(number.fraction, one(), unit)
  scaling_keeps_order(number.whole, pow10(number.leading + 1), unit)
  scaling_keeps_order(number.whole, pow10(number.leading), unit)
  pow10_of_sum(number.leading + 1, places - 3)
  pow10_of_sum(number.leading + places - 2, 3)
  prove all < pow10(number.leading + 1 + places)

  writing.is_plain(mantissa(bits), exponent(bits), places, number.leading + 1)
  body = meaning.numeral(all, places, number.leading + 1, places)
  prove every at in 0..body.size { body[at] == number.byte_at(places, last_three, at) } by {
    position = places + number.leading + 1 - at - Int(at <= number.leading)
    digit_of_rounded(number, places, last_three, position)
  }
}
