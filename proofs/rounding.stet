// Why changing one block rounds the whole number.

part of rounding

// The exact value's digits above a block.
spec fn above(value: Magnitude, index: Int) -> Int {
  claim result >= 0

  scaled(value.mantissa, value.exponent, -block_digits * (index + 1))
}

// The value's own digits, down to a block that's replaced with `digits`, are the rounded number.
spec fn is_rounded_in(value: Magnitude, last: Int, index: Int, digits: Int) -> Bool {
  number = rounded(value.mantissa, value.exponent, last)
  is_same(above(value, index) * block_base + digits, block_digits * index, number, last)
}

proof fn joins_blocks(value: Magnitude, index: Int) {
  claim above(value, index) * block_base + exact_block(value, index)
    == scaled(value.mantissa, value.exponent, -block_digits * index)

  scaling.fewer_tens(value.mantissa, value.exponent, -block_digits * index, block_digits)
}

// A value that has ended by both positions is the same number at either.
proof fn needs_no_rounding(value: Magnitude, last: Int, final: Int, index: Int) {
  spec (m, e) = (value.mantissa, value.exponent)

  require is_whole(m, e, -last), is_whole(m, e, -final), block_digits * index <= final

  claim is_rounded_in(value, last, index, exact_block(value, index))
  claim first_position(rounded(m, e, last), last) == meaning.leading(m, e)

  units = block_digits * index
  joins_blocks(value, index)
  scaling.rounds_to_a_neighbor(m, e, last)
  scaling.more_tens(m, e, -final, final - units)
  if units <= last {
    scaling.more_tens(m, e, -last, last - units)
    numerals.with_more_zeros(scaled(m, e, -last), last, last - units)
  } else {
    scaling.more_tens(m, e, -units, units - last)
    numerals.with_more_zeros(scaled(m, e, -units), units, units - last)
  }

  if m > 0 {
    leading = meaning.leading(m, e)
    scaling.digits_kept(m, e, last)
    numerals.has_digits(scaled(m, e, -last), leading + 1 - last)
  }
}

// The school rule: look at what's dropped, and at whether anything follows it.
spec fn rounds_up(value: Magnitude, last: Int, index: Int) -> Bool {
  (m, e, unit) = (value.mantissa, value.exponent, pow10(last - block_digits * index))
  dropped = exact_block(value, index) % unit
  is_tipped = not is_whole(m, e, -block_digits * index) or scaled(m, e, -last) % 2 == 1
  dropped > unit / 2 or (dropped == unit / 2 and is_tipped)
}

proof fn by_the_school_rule(m: Int, twos: Int, units: Int, count: Int) {
  require m >= 0, count >= 1

  spec kept = scaled(m, twos, -units - count)
  spec dropped = scaled(m, twos, -units) % pow10(count)
  spec half = pow10(count) / 2
  spec is_tipped = not is_whole(m, twos, -units) or kept % 2 == 1
  claim rounded(m, twos, units + count)
    == kept + Int(dropped > half or (dropped == half and is_tipped))

  fine = scaled(m, twos + 1, -units)
  scaling.fewer_tens(m, twos, -units, count)
  scaling.fewer_tens(m, twos + 1, -units, count)
  scaling.fewer_twos(m, twos + 1, -units, 1)
  rest = 2 * dropped + fine % 2
  if dropped < half {
    division_is_unique(fine, pow10(count), 2 * kept, rest)
  } else {
    division_is_unique(fine, pow10(count), 2 * kept + 1, rest - pow10(count))
  }
}

// What's above a block doesn't affect the digits that are dropped from it.
proof fn divides_block(high: Int, low: Int, count: Int) {
  require high >= 0, low >= 0, 0 <= count <= block_digits

  spec number = high * block_base + low
  claim number / pow10(count) == high * pow10(block_digits - count) + low / pow10(count)
  claim number % pow10(count) == low % pow10(count)

  pow10_of_sum(block_digits - count, count)
}

proof fn stays_in_block(digits: Int, count: Int) {
  require 0 <= digits < block_base, 0 <= count <= block_digits
  claim 0 <= digits - digits % pow10(count) <= block_base - pow10(count)
}

proof fn rounds_in_block(value: Magnitude, last: Int, index: Int) {
  spec count = last - block_digits * index

  require 1 <= count <= block_digits

  spec exact = exact_block(value, index)
  spec digits = exact - exact % pow10(count) + pow10(count) * Int(rounds_up(value, last, index))
  claim 0 <= digits <= block_base
  claim is_rounded_in(value, last, index, digits)

  (m, e, units) = (value.mantissa, value.exponent, block_digits * index)
  joins_blocks(value, index)
  scaling.fewer_tens(m, e, -units, count)
  divides_block(above(value, index), exact, count)
  by_the_school_rule(m, e, units, count)
  stays_in_block(exact, count)
  numerals.with_more_zeros(rounded(m, e, last), last, count)
}

proof fn carries(value: Magnitude, last: Int, index: Int) {
  require is_rounded_in(value, last, index, block_base)
  claim is_rounded_in(value, last, index + 1, exact_block(value, index + 1) + 1)

  joins_blocks(value, index + 1)
  numerals.with_more_zeros(above(value, index) + 1, block_digits * (index + 1), block_digits)
}

// No double has more than three digits in the highest block, so nothing carries out of it.
proof fn highest_block_is_small(value: Magnitude) {
  require meaning.leading(value.mantissa, value.exponent) <= max_leading
  claim exact_block(value, highest_block) < 1000

  (m, e, units) = (value.mantissa, value.exponent, block_digits * highest_block)
  if m > 0 {
    scaling.digits_kept(m, e, units)
    pow10_grows(meaning.leading(m, e) + 1 - units, 3)
  }
}

// Only a change in the value's leading block, or above it, can move its first digit.
proof fn leads_from(value: Magnitude, index: Int, digits: u64) {
  require value.mantissa > 0, digits < block_base

  spec leading = meaning.leading(value.mantissa, value.exponent)
  spec first = first_position(above(value, index) * block_base + digits, block_digits * index)
  claim first
    == if block_digits * (index + 1) <= leading {
      leading
    } else if digits == 0 {
      0
    } else {
      block_digits * index + digits.ilog10()
    }

  count = leading + 1 - block_digits * (index + 1)
  scaling.digits_kept(value.mantissa, value.exponent, block_digits * (index + 1))
  if count > 0 {
    pow10_of_sum(count, block_digits)
    numerals.has_digits(above(value, index) * block_base + digits, count + block_digits)
  } else if digits > 0 {
    counts_digits(digits)
  }
}

proof fn counts_digits(digits: u64) {
  require 0 < digits < block_base
  claim 0 <= digits.ilog10() < block_digits
  claim meaning.digit_count(digits) == digits.ilog10() + 1

  prove pow10(digits.ilog10()) <= digits < pow10(digits.ilog10() + 1) by { cases digits.ilog10() }
}

proof fn parity_is_in_block(value: Magnitude, position: Int, index: Int) {
  spec count = position - block_digits * index

  require 0 <= count < block_digits

  claim exact_block(value, index) / pow10(count) % 2
    == scaled(value.mantissa, value.exponent, -position) % 2

  joins_blocks(value, index)
  scaling.fewer_tens(value.mantissa, value.exponent, -block_digits * index, count)
  divides_block(above(value, index), exact_block(value, index), count)
}

// A block of the rounded number.
spec fn Rounded.block_at(self, index: Int) -> Int {
  if index < @last_index { return 0 }
  if index == @last_index { @last_block } else { exact_block(@value, index) }
}

proof fn Rounded.digit_is_in_block(self, index: Int, offset: Int) {
  require 0 <= offset < block_digits
  claim @digit_at(block_digits * index + offset) == digit(@block_at(index), offset)

  later = block_digits * (index - @last_index - 1)
  high = above(@value, @last_index)
  numerals.digit_of_joined(high, @last_block, block_digits, later + block_digits + offset)
  if index > @last_index {
    scaling.fewer_tens(@value.mantissa, @value.exponent, -block_digits * (@last_index + 1), later)
    numerals.digit_of_quotient(high, later, offset)
    numerals.digit_of_remainder(high / pow10(later), block_digits, offset)
  }
}

proof fn Rounded.has_zeros_outside(self, position: Int) {
  claim if (@is_sound() and position > @leading) or position < block_digits * @last_index {
    @digit_at(position) == '0'
  }

  count = meaning.digit_count(@number())
  offset = position - block_digits * @last_index
  scaling.has_more_digits(@number(), count)
  if offset < 0 or offset >= count { numerals.zeros_outside(@number(), count, offset) }
}

// Of a block's last `left` digits, these are the first `count`.
proof fn cuts_digits(digits: Int, left: Int, count: Int) {
  require 0 <= digits < block_base, 0 < count <= left <= block_digits

  spec part = digits % pow10(left) / pow10(left - count)
  claim part < pow10(count)
  claim every at in 0..count { digit(part, at) == digit(digits, at + left - count) } by {
    numerals.digit_of_quotient(digits % pow10(left), left - count, at)
    numerals.digit_of_remainder(digits, left, at + left - count)
  }

  pow10_of_sum(count, left - count)
}
