// Lemmas about exact values: how scaling by powers of two and ten combines with rounding down, and
// how an approximation settles a number's leading position and its rounding.

import ../meaning { digit_count, factor, is_whole, leading, rounded, scaled }

// Equal fractions round down alike.
pub proof fn equal_fractions(a: Int, b: Int, c: Int, d: Int) {
  require a >= 0, b > 0, c >= 0, d > 0, a * d == c * b
  claim a / b == c / d
  claim (a % b == 0) == (c % d == 0)

  common_factor(a, b, d)
}

proof fn common_factor(a: Int, b: Int, by: Int) {
  require a >= 0, b > 0, by > 0
  claim a * by / (b * by) == a / b
  claim (a * by % (b * by) == 0) == (a % b == 0)
}

pub proof fn divide_twice(n: Int, first: Int, second: Int) {
  require n >= 0, first > 0, second > 0
  claim n / first / second == n / (first * second)
  claim (n % (first * second) == 0) == (n % first == 0 and n / first % second == 0)
}

pub proof fn twos_cancel(twos: Int, more: Int) {
  require more >= 0
  claim pow2(twos + more) * pow2(-twos) == pow2(more) * pow2(twos) * pow2(-twos - more)

  if twos >= 0 {
    pow2_of_sum(twos, more)
  } else if twos + more >= 0 {
    pow2_of_sum(twos + more, -twos)
  } else {
    pow2_of_sum(more, -twos - more)
  }
}

proof fn tens_cancel(tens: Int, more: Int) {
  require more >= 0
  claim pow10(tens + more) * pow10(-tens) == pow10(more) * pow10(tens) * pow10(-tens - more)

  if tens >= 0 {
    pow10_of_sum(tens, more)
  } else if tens + more >= 0 {
    pow10_of_sum(tens + more, -tens)
  } else {
    pow10_of_sum(more, -tens - more)
  }
}

proof fn factors_cancel(twos: Int, tens: Int, a: Int, b: Int) {
  require a >= 0, b >= 0
  claim factor(twos + a, tens + b) * factor(-twos, -tens)
    == pow2(a) * pow10(b) * factor(twos, tens) * factor(-twos - a, -tens - b)

  twos_cancel(twos, a)
  tens_cancel(tens, b)
}

// Powers can move between the number and its scale.
pub proof fn move_powers(n: Int, twos: Int, tens: Int, a: Int, b: Int) {
  require n >= 0, a >= 0, b >= 0
  claim scaled(n * pow2(a) * pow10(b), twos, tens) == scaled(n, twos + a, tens + b)
  claim is_whole(n * pow2(a) * pow10(b), twos, tens) == is_whole(n, twos + a, tens + b)

  factors_cancel(twos, tens, a, b)
  equal_fractions(
    n * pow2(a) * pow10(b) * factor(twos, tens),
    factor(-twos, -tens),
    n * factor(twos + a, tens + b),
    factor(-twos - a, -tens - b),
  )
}

// A coarser scale is a finer one divided down.
pub proof fn coarser(n: Int, twos: Int, tens: Int, a: Int, b: Int) {
  require n >= 0, a >= 0, b >= 0

  spec fine = scaled(n, twos + a, tens + b)
  claim scaled(n, twos, tens) == fine / (pow2(a) * pow10(b))
  claim is_whole(n, twos, tens)
    == (is_whole(n, twos + a, tens + b) and fine % (pow2(a) * pow10(b)) == 0)

  unit = pow2(a) * pow10(b)
  move_powers(n, twos, tens, a, b)
  common_factor(n * factor(twos, tens), factor(-twos, -tens), unit)
  divide_twice(n * unit * factor(twos, tens), factor(-twos, -tens), unit)
}

pub proof fn fewer_twos(n: Int, twos: Int, tens: Int, count: Int) {
  require n >= 0, count >= 0

  spec fine = scaled(n, twos, tens)
  claim scaled(n, twos - count, tens) == fine / pow2(count)
  claim is_whole(n, twos - count, tens) == (is_whole(n, twos, tens) and fine % pow2(count) == 0)

  coarser(n, twos - count, tens, count, 0)
}

pub proof fn fewer_tens(n: Int, twos: Int, tens: Int, count: Int) {
  require n >= 0, count >= 0

  spec fine = scaled(n, twos, tens)
  claim scaled(n, twos, tens - count) == fine / pow10(count)
  claim is_whole(n, twos, tens - count) == (is_whole(n, twos, tens) and fine % pow10(count) == 0)

  coarser(n, twos, tens - count, 0, count)
}

pub proof fn more_tens(n: Int, twos: Int, tens: Int, count: Int) {
  require n >= 0, count >= 0, is_whole(n, twos, tens)
  claim scaled(n, twos, tens + count) == scaled(n, twos, tens) * pow10(count)
  claim is_whole(n, twos, tens + count)

  fewer_tens(n, twos, tens + count, count)
}

pub proof fn unscaled(n: Int) { claim scaled(n, 0, 0) == n and is_whole(n, 0, 0) }

// Multiplying by a power that was rounded down loses less than the multiplier.
pub proof fn times_rounded_power(n: Int, twos: Int, tens: Int) {
  require n >= 0
  claim n * scaled(1, twos, tens) <= scaled(n, twos, tens)
  claim scaled(n, twos, tens) <= n * scaled(1, twos, tens) + max(n - 1, 0)

  multiple_of_quotient(n, factor(twos, tens), factor(-twos, -tens))
}

proof fn multiple_of_quotient(n: Int, a: Int, b: Int) {
  require n >= 0, a >= 0, b > 0
  claim n * (a / b) <= n * a / b <= n * (a / b) + max(n - 1, 0)
}

pub proof fn scaled_grows(n: Int, twos: Int, more: Int, more_twos: Int, tens: Int) {
  require 0 <= n <= more, twos <= more_twos
  claim scaled(n, twos, tens) <= scaled(more, more_twos, tens)

  fewer_twos(more, more_twos, tens, more_twos - twos)
}

pub proof fn quotient_grows(a: Int, b: Int, divisor: Int) {
  require 0 <= a <= b, divisor > 0
  claim a / divisor <= b / divisor
}

pub proof fn has_more_digits(number: Int, count: Int) {
  require number >= 0, count >= 0
  decreases count
  claim (digit_count(number) > count) == (number >= pow10(count))

  if count > 0 { has_more_digits(number / 10, count - 1) }
}

// A double's first digit is at a position or above exactly when it has reached that power of ten.
pub proof fn reaches(mantissa: Int, twos: Int, position: Int) {
  require mantissa > 0, twos >= -1074
  claim (leading(mantissa, twos) >= position) == (scaled(mantissa, twos, -position) > 0)

  finest = scaled(mantissa, twos, 324)
  if position >= -324 {
    has_more_digits(finest, position + 324)
    fewer_tens(mantissa, twos, 324, position + 324)
  } else {
    scaled_grows(1, -1074, mantissa, twos, 324)
    fewer_tens(mantissa, twos, -position, -position - 324)
  }
}

// How many digits are kept, before rounding, down to the position `last`.
pub proof fn digits_kept(mantissa: Int, twos: Int, last: Int) {
  require mantissa > 0, twos >= -1074

  spec count = leading(mantissa, twos) + 1 - last
  claim scaled(mantissa, twos, -last) < pow10(count)
  claim if count > 0 { scaled(mantissa, twos, -last) >= pow10(count - 1) }

  if count > 0 {
    reaches(mantissa, twos, last + count)
    reaches(mantissa, twos, last + count - 1)
    fewer_tens(mantissa, twos, -last, count)
    fewer_tens(mantissa, twos, -last, count - 1)
  } else {
    reaches(mantissa, twos, last)
  }
}

pub proof fn rounds_to_a_neighbor(mantissa: Int, twos: Int, last: Int) {
  require mantissa >= 0

  spec kept = scaled(mantissa, twos, -last)
  claim kept <= rounded(mantissa, twos, last) <= kept + 1
  claim if is_whole(mantissa, twos, -last) { rounded(mantissa, twos, last) == kept }

  fewer_twos(mantissa, twos + 1, -last, 1)
}

// With `extra` more bits, a value that's strictly within half a unit of a number rounds to it.
pub proof fn rounds_to(mantissa: Int, twos: Int, last: Int, extra: Int, number: Int) {
  require mantissa >= 0, extra >= 1

  spec half = pow2(extra - 1)
  spec fine = scaled(mantissa, twos + extra, -last)

  require (2 * number - 1) * half < fine < (2 * number + 1) * half

  claim rounded(mantissa, twos, last) == number

  fewer_twos(mantissa, twos + extra, -last, extra - 1)
}

// A hundred times a value has the value's own digits, two positions higher.
pub proof fn times_a_hundred(mantissa: Int, twos: Int, last: Int) {
  require mantissa >= 0, twos >= -1074
  claim rounded(100 * mantissa, twos, last + 2) == rounded(mantissa, twos, last)
  claim mantissa == 0 or leading(100 * mantissa, twos) == leading(mantissa, twos) + 2

  move_powers(mantissa, twos + 1, -last - 2, 0, 2)
  if mantissa > 0 {
    first = leading(mantissa, twos)
    move_powers(mantissa, twos, -first - 2, 0, 2)
    move_powers(mantissa, twos, -first - 3, 0, 2)
    reaches(mantissa, twos, first)
    reaches(mantissa, twos, first + 1)
    reaches(100 * mantissa, twos, first + 2)
    reaches(100 * mantissa, twos, first + 3)
  }
}

// Zero, at any scale.
pub proof fn zero_stays(twos: Int, tens: Int) {
  claim scaled(0, twos, tens) == 0 and is_whole(0, twos, tens)
  claim rounded(0, twos, -tens) == 0 and leading(0, twos) == 0
}
