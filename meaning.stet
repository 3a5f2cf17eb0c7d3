// What the package should print, as mathematics. Claims compare the code with this, and none of it
// is compiled. Its numbers are exact, and it uses only the package's types.
//
// A finite double's value is mantissa × 2^exponent. A digit's *position* is its power of ten.

import ./layout { Format, Mark, Notation, Padding, Separator, SignStyle }

// The whole text for a double.
pub spec fn text(bits: u64, format: Format) -> [u8] {
  opaque

  if not is_finite(bits) { return not_finite(bits, format) }
  unsigned_text = unsigned(shown_mantissa(bits, format), exponent(bits), format)
  is_negative =
    has_sign_bit(bits) and not (format.unsigned_zero and shows_only_zeros(unsigned_text))
  styled(is_negative, punctuated(unsigned_text, format) + percent_sign(format), format)
}

// A percentage is exactly a hundred times the value, which may well not be a double.
pub spec fn shown_mantissa(bits: u64, format: Format) -> Int {
  if format.percent { 100 * mantissa(bits) } else { mantissa(bits) }
}

pub spec fn percent_sign(format: Format) -> [u8] {
  if format.percent { "%" } else { "" }
}

pub spec fn shows_only_zeros(unsigned_text: [u8]) -> Bool {
  opaque

  every i in 0..unsigned_text.size { not ('1' <= unsigned_text[i] <= '9') }
}

// An infinity or a NaN is never padded with zeros, and a NaN has no sign.
pub spec fn not_finite(bits: u64, format: Format) -> [u8] {
  padding: Padding = if format.padding is :zeros { :spaces_before } else { format.padding }
  spaced = Format { ..format, padding }
  if not is_nan(bits) { return styled(has_sign_bit(bits), "inf", spaced) }
  match format.sign {
    :minus => padded([], "nan", spaced)
    :plus | :space => padded([], " nan", spaced)
    :parentheses => padded([], "nan ", spaced)
  }
}

// The fields of an IEEE 754 double.
pub spec fn has_sign_bit(bits: u64) -> Bool { bits >= 1 << 63 }
pub spec fn stored_exponent(bits: u64) -> Int { bits / (1 << 52) % 2048 }
pub spec fn is_finite(bits: u64) -> Bool { stored_exponent(bits) != 2047 }
pub spec fn is_nan(bits: u64) -> Bool { not is_finite(bits) and bits % (1 << 52) != 0 }
pub spec fn exponent(bits: u64) -> Int { max(stored_exponent(bits), 1) - 1075 }

pub spec fn mantissa(bits: u64) -> Int {
  bits % (1 << 52) + if stored_exponent(bits) == 0 { 0 } else { 1 << 52 }
}

// Gives a number its sign and its padding.
pub spec fn styled(is_negative: Bool, body: [u8], format: Format) -> [u8] {
  padded(opening(format.sign, is_negative), body + closing(format.sign, is_negative), format)
}

pub spec fn opening(style: SignStyle, is_negative: Bool) -> [u8] {
  match style {
    :minus => if is_negative { "-" } else { "" }
    :plus => if is_negative { "-" } else { "+" }
    :space => if is_negative { "-" } else { " " }
    :parentheses => if is_negative { "(" } else { "" }
  }
}

pub spec fn closing(style: SignStyle, is_negative: Bool) -> [u8] {
  if style is not :parentheses { "" } else if is_negative { ")" } else { " " }
}

pub spec fn padded(sign: [u8], body: [u8], format: Format) -> [u8] {
  spare = format.width - sign.size - body.size
  match format.padding {
    :spaces_before => repeated_byte(' ', spare) + sign + body
    :spaces_after => sign + body + repeated_byte(' ', spare)
    :zeros => sign + repeated_byte('0', spare) + body
  }
}

// Puts separators among a number's whole digits, and the mark in place of its point.
pub spec fn punctuated(unsigned_text: [u8], format: Format) -> [u8] {
  opaque

  whole = whole_size(unsigned_text)
  grouped(unsigned_text[..whole], separator(format.separator))
    + unsigned_text[whole..].map(byte => if byte == '.' { mark(format.mark) } else { byte })
}

pub spec fn whole_size(unsigned_text: [u8]) -> Int {
  unsigned_text.find_where(byte => byte == '.' or byte == 'e') else unsigned_text.size
}

pub spec fn grouped(digits: [u8], between: [u8]) -> [u8] {
  decreases digits.size

  if digits.size <= 3 { return digits }
  grouped(digits[..digits.size - 3], between) + between + digits[digits.size - 3..]
}

pub spec fn separator(choice: Separator) -> [u8] {
  match choice {
    :no_separator => ""
    :comma => ","
    :point => "."
    :space => " "
    :apostrophe => "'"
  }
}

pub spec fn mark(choice: Mark) -> u8 {
  if choice is :comma { ',' } else { '.' }
}

// The text for mantissa × 2^twos, with a point and no separators. It's rounded once, and then laid
// out by what that gave, so a carry moves the point and the exponent.
pub spec fn unsigned(mantissa: Int, twos: Int, format: Format) -> [u8] {
  opaque

  last = last_position(format, leading(mantissa, twos))
  number = rounded(mantissa, twos, last)
  first = if number == 0 { 0 } else { last + digit_count(number) - 1 }
  shown = shown_exponent(format.notation, first)
  whole = max(first - shown, 0) + 1
  places = max(shown - last_position(format, first), 0)
  numeral(number, shown - last, whole, places) + suffix(format.notation, shown)
}

// The position of the last digit that a format asks for, given that of the first.
pub spec fn last_position(format: Format, first: Int) -> Int {
  match format.precision {
    :places(count) => shown_exponent(format.notation, first) - count
    :significant(count) => first - count + 1
  }
}

pub spec fn shown_exponent(notation: Notation, first: Int) -> Int {
  match notation {
    :plain => 0
    :scientific => first
    :engineering => first - (first % 3 + 3) % 3
  }
}

// The position of the first digit, which for zero is the units. No double is below 10^-324.
pub spec fn leading(mantissa: Int, twos: Int) -> Int {
  opaque

  if mantissa == 0 { 0 } else { digit_count(scaled(mantissa, twos, 324)) - 1 - 324 }
}

// The nearest whole number to mantissa × 2^twos / 10^last, or the even one if two are as near.
pub spec fn rounded(mantissa: Int, twos: Int, last: Int) -> Int {
  opaque

  halves = scaled(mantissa, twos + 1, -last)
  is_tie = halves % 2 == 1 and is_whole(mantissa, twos + 1, -last)
  if is_tie and halves / 2 % 2 == 0 { halves / 2 } else { (halves + 1) / 2 }
}

// n × 2^twos × 10^tens, rounded down.
pub spec fn scaled(n: Int, twos: Int, tens: Int) -> Int {
  opaque

  claim if n >= 0 { result >= 0 }

  n * factor(twos, tens) / factor(-twos, -tens)
}

// Whether `scaled` drops nothing.
pub spec fn is_whole(n: Int, twos: Int, tens: Int) -> Bool {
  opaque

  n * factor(twos, tens) % factor(-twos, -tens) == 0
}

// The numerator of 2^twos × 10^tens. Both pow2 and pow10 give 1 for a negative power.
pub spec fn factor(twos: Int, tens: Int) -> Int {
  opaque

  claim result > 0

  pow2(twos) * pow10(tens)
}

// `whole` digits of a number, down to its position `units`, and then a point and `places` more.
pub spec fn numeral(number: Int, units: Int, whole: Int, places: Int) -> [u8] {
  before = digits(number, units + whole - 1, whole)
  if places > 0 { before + "." + digits(number, units - 1, places) } else { before }
}

pub spec fn suffix(notation: Notation, shown: Int) -> [u8] {
  if notation is :plain { return [] }
  size = if shown < 0 { -shown } else { shown }
  start = if shown < 0 { "e-" } else { "e+" }
  start + if size < 100 { digits(size, 1, 2) } else { digits(size, 2, 3) }
}

// `count` digits of a number, from the position `first` downward.
pub spec fn digits(number: Int, first: Int, count: Int) -> [u8] {
  decreases count
  claim result.size == max(count, 0)
  claim every i in 0..count { result[i] == digit(number, first - i) }

  if count <= 0 {
    []
  } else {
    digits(number, first, count - 1) + [digit(number, first - count + 1)]
  }
}

// A whole number has zeros on both sides of its own digits.
pub spec fn digit(number: Int, position: Int) -> u8 {
  opaque

  claim '0' <= result <= '9'

  if number < 0 or position < 0 { '0' } else { u8(number / pow10(position) % 10) + '0' }
}

// Zero has no digits.
pub spec fn digit_count(number: Int) -> Int {
  decreases number
  claim result >= 0

  if number <= 0 { 0 } else { digit_count(number / 10) + 1 }
}
