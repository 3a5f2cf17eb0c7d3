// Reads a ledger's number as a person would, with its sign, separators and padding. proved.stet
// uses this to check meaning.stet from the other side.

import ../layout { Format }
import ../meaning { closing, grouped, opening, punctuated, shows_only_zeros, styled, whole_size }
import ./punctuation { has_whole_digits, marked, separator_count }
import ./writing { unsigned_text }

pub spec fn is_digit(byte: u8) -> Bool { '0' <= byte <= '9' }

// Just the digits, the "e" of an exponent, and a point for the mark.
pub spec fn figures(text: [u8], mark: u8) -> [u8] {
  text
    .filter(byte => is_digit(byte) or byte == 'e' or byte == mark)
    .map(byte => if byte == mark { '.' } else { byte })
}

// The sign that follows the "e", if there is one.
pub spec fn exponent_sign(text: [u8]) -> u8? {
  at = try text.find_where(byte => byte == 'e')
  text.get(at + 1)
}

// Whether a minus or an opening parenthesis comes first, after any spaces.
pub spec fn starts_negative(text: [u8]) -> Bool {
  at = text.find_where(byte => byte != ' ') else return false
  text[at] == '-' or text[at] == '('
}

// Whether there's a parenthesis anywhere, or a minus that isn't an exponent's.
pub spec fn looks_negative(text: [u8]) -> Bool {
  any i in 0..text.size {
    text[i] == '(' or text[i] == ')' or (text[i] == '-' and (i == 0 or text[i - 1] != 'e'))
  }
}

pub spec fn has_nonzero_digit(text: [u8]) -> Bool {
  any i in 0..text.size { '1' <= text[i] <= '9' }
}

// All that's inside the sign and the padding.
pub spec fn body_for(unsigned: [u8], format: Format) -> [u8] {
  punctuated(unsigned, format) + meaning.percent_sign(format)
}

// Where a number is, in its text.
pub spec fn body_start(is_negative: Bool, size: Int, format: Format) -> Int {
  before = opening(format.sign, is_negative).size
  spare = max(format.width - before - size - closing(format.sign, is_negative).size, 0)
  before + if format.padding is :spaces_after { 0 } else { spare }
}

// What's around a number has no digits but zeros, and looks negative only if it's meant to.
pub proof fn reads_the_frame(is_negative: Bool, body: [u8], format: Format) {
  require body.size >= 1, body[0] != ' ' and body[0] != '-' and body[0] != '('

  spec text = styled(is_negative, body, format)
  spec start = body_start(is_negative, body.size, format)
  claim appears_at(text, body, start)
  claim starts_negative(text) == is_negative
  claim every i in 0..text.size {
    start <= i < start + body.size
      or text[i] is ' ' | '+' | '0'
      or (is_negative and text[i] is '-' | '(' | ')')
  }
}

// It starts with a digit, and its only minus is an exponent's.
pub spec fn is_unsigned(text: [u8]) -> Bool {
  text.size >= 1 and is_digit(text[0]) and every i in 1..text.size {
    text[i] != '(' and text[i] != ')' and (text[i] != '-' or text[i - 1] == 'e')
  }
}

pub spec fn is_well_formed(unsigned: [u8]) -> Bool {
  has_whole_digits(unsigned, whole_size(unsigned))
    and is_unsigned(unsigned)
    and every i in 0..unsigned.size {
      unsigned[i] != ','
        and (unsigned[i] != 'e' or (i + 1 < unsigned.size and unsigned[i + 1] != '.'))
    }
}

pub proof fn is_always_well_formed(bits: u64, format: Format) {
  claim is_well_formed(unsigned_text(bits, format))

  (m, twos) = (meaning.shown_mantissa(bits, format), meaning.exponent(bits))
  last = meaning.last_position(format, meaning.leading(m, twos))
  number = meaning.rounded(m, twos, last)
  first = if number == 0 { 0 } else { last + meaning.digit_count(number) - 1 }
  punctuation.has_its_shape(bits, format)
  writing.is_laid_out(m, twos, format, last, first)
}

pub proof fn reads_the_body(unsigned: [u8], format: Format) {
  require is_well_formed(unsigned)

  spec body = body_for(unsigned, format)
  claim is_unsigned(body)
  claim has_nonzero_digit(body) == not shows_only_zeros(unsigned)

  punctuation.punctuated_by_index(unsigned, format)
  whole = whole_size(unsigned)
  count = separator_count(whole, format)
  prove every i in 0..unsigned.size {
    at = if i >= whole or count == 0 { i + count } else { i + count - (whole - 1 - i) / 3 }
    0 <= at < body.size and body[at] == marked(unsigned[i], format)
  }
}

proof fn figures_of_joined(a: [u8], b: [u8], mark: u8) {
  claim figures(a + b, mark) == figures(a, mark) + figures(b, mark)
}

proof fn figures_of_digits(digits: [u8], mark: u8) {
  require not is_digit(mark), every i in 0..digits.size { is_digit(digits[i]) }
  claim figures(digits, mark) == digits
}

proof fn figures_of_others(text: [u8], mark: u8) {
  require every i in 0..text.size { not is_digit(text[i]) and text[i] != 'e' and text[i] != mark }
  claim figures(text, mark).size == 0
}

proof fn figures_of_groups(digits: [u8], format: Format) {
  require every i in 0..digits.size { is_digit(digits[i]) }
  decreases digits.size

  spec between = meaning.separator(format.separator)
  spec mark = meaning.mark(format.mark)
  claim figures(grouped(digits, between), mark) == digits

  if digits.size > 3 { figures_of_groups(digits[..digits.size - 3], format) }
}

proof fn figures_of_marked(text: [u8], mark: u8) {
  require mark == '.' or mark == ',', every i in 0..text.size { text[i] != ',' }
  decreases text.size
  claim figures(text.map(byte => if byte == '.' { mark } else { byte }), mark) == figures(text, '.')

  if text.size > 0 { figures_of_marked(text[..text.size - 1], mark) }
}

pub proof fn punctuation_keeps_figures(unsigned: [u8], format: Format) {
  require is_well_formed(unsigned)

  spec mark = meaning.mark(format.mark)
  claim figures(body_for(unsigned, format), mark) == figures(unsigned, '.')

  figures_of_joined(punctuated(unsigned, format), meaning.percent_sign(format), mark)
  (whole, rest) = (unsigned[..whole_size(unsigned)], unsigned[whole_size(unsigned)..])
  figures_of_groups(whole, format)
  figures_of_digits(whole, '.')
  figures_of_marked(rest, mark)
  figures_of_joined(whole, rest, '.')
  figures_of_joined(
    grouped(whole, meaning.separator(format.separator)),
    rest.map(byte => if byte == '.' { mark } else { byte }),
    mark,
  )
}

pub proof fn frame_keeps_figures(is_negative: Bool, body: [u8], format: Format) {
  spec mark = meaning.mark(format.mark)
  spec text = styled(is_negative, body, format)
  spec before = opening(format.sign, is_negative)
  spec after = closing(format.sign, is_negative)
  spec spare = format.width - before.size - body.size - after.size
  claim figures(text, mark)
    == repeated_byte('0', if format.padding is :zeros { spare } else { 0 }) + figures(body, mark)

  (spaces, zeros) = (repeated_byte(' ', spare), repeated_byte('0', spare))
  figures_of_others(before, mark)
  figures_of_others(after, mark)
  figures_of_others(spaces, mark)
  figures_of_digits(zeros, mark)
  match format.padding {
    :spaces_before => figures_of_joined(spaces + before, body + after, mark)
    :spaces_after => figures_of_joined(before, body + after, mark)
    :zeros => figures_of_joined(before, zeros, mark)
  }
}

pub proof fn keeps_exponent_sign(is_negative: Bool, unsigned: [u8], format: Format) {
  require is_well_formed(unsigned)
  claim exponent_sign(styled(is_negative, body_for(unsigned, format), format))
    == exponent_sign(unsigned)

  body = body_for(unsigned, format)
  text = styled(is_negative, body, format)
  punctuation.punctuated_by_index(unsigned, format)
  reads_the_frame(is_negative, body, format)
  offset =
    body_start(is_negative, body.size, format) + separator_count(whole_size(unsigned), format)
  prove every i in whole_size(unsigned)..unsigned.size {
    text[offset + i] == marked(unsigned[i], format)
  }

  prove every i in 0..text.size {
    text[i] != 'e'
      or (whole_size(unsigned) <= i - offset < unsigned.size and unsigned[i - offset] == 'e')
  }
}

pub proof fn keeps_figures(bits: u64, format: Format) {
  require meaning.is_finite(bits)

  spec expected = figures(unsigned_text(bits, format), '.')
  spec printed = figures(meaning.text(bits, format), meaning.mark(format.mark))
  claim printed
    == repeated_byte('0', if format.padding is :zeros { printed.size - expected.size } else { 0 })
      + expected
  claim exponent_sign(meaning.text(bits, format)) == exponent_sign(unsigned_text(bits, format))

  is_negative = punctuation.is_shown_negative(bits, format)
  is_always_well_formed(bits, format)
  punctuation_keeps_figures(unsigned_text(bits, format), format)
  frame_keeps_figures(is_negative, body_for(unsigned_text(bits, format), format), format)
  keeps_exponent_sign(is_negative, unsigned_text(bits, format), format)
}

// A number has no percent sign but the one that's put after it, and it ends with a digit.
pub proof fn ends_with_a_digit(bits: u64, format: Format) {
  spec number = punctuated(unsigned_text(bits, format), format)
  claim number.size >= 1 and is_digit(number[number.size - 1])
  claim every i in 0..number.size { number[i] != '%' }

  unsigned = unsigned_text(bits, format)
  prove is_digit(unsigned[unsigned.size - 1])
  prove every i in 0..unsigned.size { unsigned[i] != '%' }
  punctuation.punctuated_by_index(unsigned, format)
}

pub proof fn counts_percent_signs(text: [u8], at: Int) {
  require every i in 0..text.size { (text[i] == '%') == (i == at) }
  decreases text.size
  claim text.count(byte => byte == '%') == Int(0 <= at < text.size)

  if text.size > 0 { counts_percent_signs(text[..text.size - 1], at) }
}

proof fn reads_what_is_styled(is_negative: Bool, body: [u8], format: Format) {
  require is_unsigned(body)

  spec text = styled(is_negative, body, format)
  claim if is_negative { starts_negative(text) } else { not looks_negative(text) }
  claim has_nonzero_digit(text) == has_nonzero_digit(body)
}

pub proof fn reads_the_sign(bits: u64, format: Format) {
  require meaning.is_finite(bits)

  spec text = meaning.text(bits, format)
  claim if punctuation.is_shown_negative(bits, format) {
    starts_negative(text)
  } else {
    not looks_negative(text)
  }

  claim has_nonzero_digit(text) == not shows_only_zeros(unsigned_text(bits, format))

  is_always_well_formed(bits, format)
  reads_the_body(unsigned_text(bits, format), format)
  reads_what_is_styled(
    punctuation.is_shown_negative(bits, format),
    body_for(unsigned_text(bits, format), format),
    format,
  )
}
