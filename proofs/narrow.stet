// What narrow.stet's tables hold, and why its fraction has the right digits.

part of narrow

// The number that a fraction's twelve digits make.
spec fn digits_of(fraction: u64) -> Int { fraction * 1_000_000_000_000 / one() }

// Whether what follows those digits is more than their error could be.
spec fn is_clear(fraction: u64) -> Bool { fraction * 1_000_000_000_000 % one() >= 1 << margin_bits }

// The text for those digits, if the number has `count` of them.
spec fn laid_out(bits: u64, fraction: u64, places: Int, count: Int) -> [u8] {
  opaque

  writing.minus_of(bits)
    + meaning.numeral(digits_of(fraction), places, max(count - places, 1), max(places, 0))
}

spec fn length_for(places: Int, count: Int) -> Int {
  max(count - places, 1) + if places > 0 { 1 + places } else { 0 }
}

pub spec fn Aligned.holds(self, text: [u8]) -> Bool {
  start = max_size - @size
  @size == text.size and every k in 0..max_size {
    @text[k] == if k < start { ' ' } else { text[k - start] }
  }
}

// Its only point is where its tail starts.
pub spec fn Aligned.has_its_tail(self) -> Bool {
  @tail < @size and every k in 0..max_size { (@text[k] == '.') == (k == max_size - @tail) }
}

// Which of the number's digits is `back` bytes before the text's last.
spec fn position_at(places: Int, back: Int) -> Int {
  if places > 0 { back - Int(back > places) } else { back + places }
}

spec fn byte_at(fraction: u64, places: Int, back: Int) -> u8 {
  if back == places > 0 { '.' } else { digit(digits_of(fraction), position_at(places, back)) }
}

spec fn lane_at(places: Int, back: Int) -> Int {
  index = digits - 1 - position_at(places, back)
  if back == places > 0 { return point_lane }
  if 0 <= index < digits { index + index / 3 } else { zero_lane }
}

// The vector as it starts, with the digits in triples and the marks between them.
spec fn has_triples(characters: Vector, fraction: u64) -> Bool {
  characters[point_lane] == '.'
    and characters[zero_lane] == '0'
    and every index in 0..digits { characters[index + index / 3] == nth(fraction, index) }
}

spec fn Places.is_right(self, places: Int) -> Bool {
  opaque

  tens = places - digits
  (every k in 0..max_size { @order[k] == lane_at(places, max_size - 1 - k) })
    and (every count in 0..digits + 1 { @lengths[count] == length_for(places, count) })
    and @scale == scaled(1, 63 - decades.log2(tens), tens)
    and @scale >= 1 << 63
    and @scale_shift == 1021 - decades.log2(tens)
}

// The least fraction with more than `count` digits.
spec fn is_edge(edge: u64, count: Int) -> Bool {
  edge > 0 and digits_of(u64(edge - 1)) < pow10(count) <= digits_of(edge)
}

spec fn Estimate.is_right(self, shift: Int) -> Bool {
  require 0 <= shift < 64

  least = (1 << 62) >> shift
  most = min(((one() - 1) >> shift) + half, one() - 1)
  is_edge(@edge, @count)
    and (@count == 0 or digits_of(u64(least)) >= pow10(@count - 1))
    and digits_of(u64(most)) < pow10(@count + 1)
}

spec fn front_at(index: Int) -> u8 {
  if index % (2 * max_size) >= max_size {
    0xff
  } else if index == 3 * max_size - 1 {
    '-'
  } else {
    ' '
  }
}

// Where each byte of a vector is stored, in a text of a certain size.
spec fn half_at(size: Int, k: Int) -> Int {
  if k < 8 { k } else { size - max_size + k }
}

spec fn quarter_at(size: Int, k: Int) -> Int {
  inset = size / 8 * 4
  if size < 4 {
    return if k == 1 { size / 2 } else if k == 2 { size - 1 } else { 0 }
  }

  k % 4
    + if k < 4 { 0 } else if k < 8 { inset } else if k < 12 { size - 4 - inset } else { size - 4 }
}

spec fn Layouts.gathers(self, size: Int) -> Bool {
  require 1 <= size <= max_size

  every k in 0..max_size {
    (size < min_column or @halves[size][k] == max_size - size + half_at(size, k))
      and (size < 4 and k >= 3 or @quarters[size][k] == max_size - size + quarter_at(size, k))
  }
}

proof fn is_ordered(characters: Vector, fraction: u64, places: Int, back: Int) {
  require has_triples(characters, fraction)
  claim characters[lane_at(places, back)] == byte_at(fraction, places, back)

  position = position_at(places, back)
  if 0 <= position < digits {
    numerals.nth_is_digit(fraction, digits, digits - 1 - position)
  } else {
    numerals.zeros_outside(digits_of(fraction), digits, position)
  }
}

proof fn fraction_is_right(bits: u64, layout: Places, places: Int, shift: Int, fraction: u64) {
  require min_places <= places <= max_places, layout.is_right(places)
  require shift == min(layout.scale_shift - meaning.stored_exponent(bits), 63), shift >= 0

  spec low = top_aligned_mantissa(bits).mul_high(layout.scale) >> shift

  require fraction == low + half

  claim (1 << 62) >> shift <= fraction <= ((one() - 1) >> shift) + half
  claim if is_clear(fraction) {
    rounded(mantissa(bits), exponent(bits), -places) == digits_of(fraction)
  }

  (m, e, tens) = (mantissa(bits), exponent(bits), places - digits)
  aligned = top_aligned_mantissa(bits)
  twos = 63 - decades.log2(tens)
  prove aligned.mul_high(layout.scale) >= 1 << 62
  writing.product_is_close(aligned, layout.scale, twos, tens, shift)
  scaling.move_powers(m, e + 53, tens, 11, 0)
  prove pow10(digits) == 1_000_000_000_000 and pow2(11) == 2048
  if shift == 63 {
    // The double is far less than the last digit, and so is the fraction.
    scaling.scaled_grows(m * 2048, e + 53, aligned, twos - 127, tens)
    scaling.fewer_tens(m, e + 64, places, digits)
    scaling.rounds_to(m, e, -places, 64, 0)
  } else if is_clear(fraction) {
    writing.settles(m, e, -places, digits, low, 2, fraction)
  }
}

proof fn is_the_text_to_places(bits: u64, fraction: u64, places: Size, count: Int, percent: Bool) {
  spec format = Format { precision: :places(places), percent }

  require rounded(mantissa(bits), exponent(bits), -places - shift_if(percent))
    == digits_of(fraction)
  require count >= 0, digits_of(fraction) < pow10(count)
  require count == 0 or digits_of(fraction) >= pow10(count - 1)

  claim signed_text(bits, format) == laid_out(bits, fraction, places, count)

  whole = max(count - places, 1)
  if percent {
    scaling.times_a_hundred(mantissa(bits), exponent(bits), -places - 2)
  }

  writing.is_plain(meaning.shown_mantissa(bits, format), exponent(bits), places, whole)
}

proof fn is_the_text_to_digits(
  bits: u64,
  fraction: u64,
  places: Int,
  count: DigitCount,
  percent: Bool,
) {
  spec leading = meaning.leading(mantissa(bits), exponent(bits))
  spec format = Format { precision: :significant(count), percent }

  require mantissa(bits) > 0, places == count - 1 - leading
  require rounded(mantissa(bits), exponent(bits), -places) == digits_of(fraction) < pow10(count)

  claim signed_text(bits, format) == laid_out(bits, fraction, places - shift_if(percent), count)

  if percent {
    scaling.times_a_hundred(mantissa(bits), exponent(bits), -places)
  }

  writing.keeps_its_leading(
    meaning.shown_mantissa(bits, format),
    exponent(bits),
    shift_if(percent) - places,
  )
}
