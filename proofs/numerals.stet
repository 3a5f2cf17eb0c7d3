// Lemmas about the digits of whole numbers, and of fractions that are in units of 2^-64.

import ../meaning { digit, digit_count }
import ./scaling { divide_twice, has_more_digits }

pub spec fn one() -> Int { 1 << 64 }

// What's left of a fraction once `count` digits have been taken off it.
pub spec fn after(fraction: Int, count: Int) -> Int {
  opaque

  claim if fraction >= 0 { 0 <= result < one() }

  fraction * pow10(count) % one()
}

// A fraction's digit, counting from 0 for the tenths.
pub spec fn nth(fraction: Int, index: Int) -> u8 {
  opaque

  claim '0' <= result <= '9'

  digit(fraction * pow10(index + 1) / one(), 0)
}

// Three characters in a word, with the first in the lowest byte.
pub spec fn packed(first: u8, second: u8, third: u8) -> Int {
  first + 256 * second + 65_536 * third
}

// The last three digits of a number.
pub spec fn triple(number: Int) -> Int {
  packed(digit(number, 2), digit(number, 1), digit(number, 0))
}

pub proof fn digit_of_quotient(number: Int, count: Int, position: Int) {
  require number >= 0, count >= 0, position >= 0
  claim digit(number / pow10(count), position) == digit(number, position + count)

  pow10_of_sum(count, position)
  divide_twice(number, pow10(count), pow10(position))
}

// The digits of two numbers that are written one after the other.
pub proof fn digit_of_joined(high: Int, low: Int, count: Int, position: Int) {
  require high >= 0, count >= 0, 0 <= low < pow10(count)
  claim digit(high * pow10(count) + low, position)
    == if position < count { digit(low, position) } else { digit(high, position - count) }

  joined = high * pow10(count) + low
  if position >= count {
    digit_of_quotient(joined, count, position - count)
  } else if position >= 0 {
    unit = pow10(position)
    above = high * pow10(count - position - 1)
    pow10_of_sum(count - position - 1, position + 1)
    division_is_unique(joined, unit, 10 * above + low / unit, low % unit)
  }
}

pub proof fn digit_of_remainder(number: Int, count: Int, position: Int) {
  require number >= 0, 0 <= position < count
  claim digit(number % pow10(count), position) == digit(number, position)

  digit_of_joined(number / pow10(count), number % pow10(count), count, position)
}

pub proof fn zeros_outside(number: Int, count: Int, position: Int) {
  require 0 <= number < pow10(count), position < 0 or position >= count
  claim digit(number, position) == '0'

  if position >= 0 { pow10_grows(count, position) }
}

pub proof fn has_digits(number: Int, count: Int) {
  require count >= 1, pow10(count - 1) <= number < pow10(count)
  claim digit_count(number) == count
}

// The position of a number's first digit, if its last is at `units`.
pub spec fn first_position(number: Int, units: Int) -> Int {
  if number == 0 { 0 } else { units + digit_count(number) - 1 }
}

// Two numbers that end at different positions, and differ only by zeros there.
pub spec fn is_same(a: Int, a_units: Int, b: Int, b_units: Int) -> Bool {
  first_position(a, a_units) == first_position(b, b_units)
    and every position: Int { digit(a, position - a_units) == digit(b, position - b_units) }
}

pub proof fn with_more_zeros(number: Int, units: Int, count: Int) {
  require number >= 0, count >= 0
  claim is_same(number * pow10(count), units - count, number, units)

  prove every position: Int {
    digit(number * pow10(count), position - (units - count)) == digit(number, position - units)
  } by {
    digit_of_joined(number, 0, count, position - (units - count))
  }

  if number > 0 {
    size = digit_count(number)
    has_more_digits(number, size)
    has_more_digits(number, size - 1)
    pow10_of_sum(size, count)
    has_digits(number * pow10(count), size + count)
  }
}

// A fraction's first digits are those of the whole number that they make.
pub proof fn nth_is_digit(fraction: Int, count: Int, index: Int) {
  require fraction >= 0, 0 <= index < count
  claim nth(fraction, index) == digit(fraction * pow10(count) / one(), count - 1 - index)

  later = count - 1 - index
  part = fraction * pow10(index + 1)
  pow10_of_sum(index + 1, later)
  divide_twice(part * pow10(later), one(), pow10(later))
  divide_twice(part * pow10(later), pow10(later), one())
}

// Taking off digits in two steps is the same as in one.
pub proof fn take_more(fraction: Int, count: Int, more: Int) {
  require fraction >= 0, count >= 0, more >= 0

  spec taken = fraction * pow10(count) / one()
  claim fraction * pow10(count + more)
    == taken * pow10(more) * one() + after(fraction, count) * pow10(more)
}

pub proof fn after_after(fraction: Int, count: Int, more: Int) {
  require fraction >= 0, count >= 0, more >= 0

  about after(after(fraction, count), more)
  claim after(after(fraction, count), more) == after(fraction, count + more)

  take_more(fraction, count, more)
}

pub proof fn nth_after(fraction: Int, count: Int, index: Int) {
  require fraction >= 0, count >= 0, index >= 0

  about nth(after(fraction, count), index)
  claim nth(after(fraction, count), index) == nth(fraction, count + index)

  take_more(fraction, count, index + 1)
  taken = fraction * pow10(count) / one() * pow10(index)
  next = after(fraction, count) * pow10(index + 1) / one()
  prove fraction * pow10(count + index + 1) / one() == 10 * taken + next
  unfold nth(after(fraction, count), index)
  unfold digit(next, 0)
}

pub proof fn next_three(fraction: u64, done: Size) {
  spec rest = after(fraction, done)
  claim nth(rest, 0) == nth(fraction, done)
  claim nth(rest, 1) == nth(fraction, done + 1)
  claim nth(rest, 2) == nth(fraction, done + 2)
  claim after(rest, 3) == after(fraction, done + 3)
}

pub proof fn takes_three(fraction: u64) {
  claim triple(fraction * 1000 / one())
    == packed(nth(fraction, 0), nth(fraction, 1), nth(fraction, 2))
  claim after(fraction, 3) == fraction * 1000 % one()
}

// The digits of a number are those of its quotient and its remainder.
pub proof fn splits(number: Int, count: Int, most: Int) {
  require number >= 0, count >= 0
  claim every at in 0..count { digit(number % pow10(count), at) == digit(number, at) } by {
    digit_of_remainder(number, count, at)
  }

  claim every at in 0..most {
    digit(number / pow10(count), at) == digit(number, at + count)
  } by {
    digit_of_quotient(number, count, at)
  }
}
