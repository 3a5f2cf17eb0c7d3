// How a ledger's pieces make up the whole text.

part of ledger

spec fn body_of(bits: u64, format: Format) -> [u8] {
  punctuated(unsigned_text(bits, format), format)
}

proof fn is_the_text(bits: u64, format: Format) {
  require meaning.is_finite(bits)

  spec is_negative = is_shown_negative(bits, format)
  spec body = body_of(bits, format) + percent_sign(format)
  claim meaning.text(bits, format) == styled(is_negative, body, format)
  claim meaning.text(bits, format).size == framed_size(is_negative, body.size, format)
}

// What a vector that holds a plain number says about its text.
proof fn reads_the_vector(bits: u64, format: Format, number: Aligned) {
  require format.notation is :plain, number.holds(signed_text(bits, format)), number.has_its_tail()

  spec unsigned = unsigned_text(bits, format)
  claim unsigned.size == number.size - Int(bits >= 1 << 63)
  claim whole_size(unsigned) == unsigned.size - number.tail >= 1
  claim every i in 0..unsigned.size { unsigned[i] == number.text[max_size - unsigned.size + i] }
  claim shows_only_zeros(unsigned) == every k in 0..max_size { number.text[k] <= '0' }

  punctuation.has_its_shape(bits, format)
}

// What `punctuate` puts in a lane.
spec fn lane_byte(signed: Aligned, format: Format, k: Int) -> u8 {
  require 0 <= k < max_size

  distance = if format.separator is :no_separator { 0 } else { max(max_size - signed.tail - k, 0) }
  if distance > 0 and distance % 4 == 0 { return format.separator.byte }
  marked(signed.text[k + distance / 4], format)
}

proof fn lanes_are_punctuated(unsigned: [u8], format: Format, number: Aligned) {
  spec whole = whole_size(unsigned)
  spec text = punctuated(unsigned, format)

  require has_whole_digits(unsigned, whole), whole == unsigned.size - number.tail
  require unsigned.size + separator_count(whole, format) <= max_size
  require every i in 0..unsigned.size { unsigned[i] == number.text[max_size - unsigned.size + i] }

  claim text.size == unsigned.size + separator_count(whole, format)
  claim every i in 0..text.size {
    text[i] == lane_byte(number, format, max_size - text.size + i)
  }

  punctuation.punctuated_by_index(unsigned, format)
}

// What `write_groups` puts at a position.
spec fn byte_in_groups(digits: [u8], count: Int, separator: u8, at: Int) -> u8 {
  past = at - (digits.size - 3 * count)
  if past >= 0 and past % 4 == 0 { return separator }
  digits.get(if past < 0 { at } else { at - past / 4 - 1 }) else 0
}

// The whole digits and their separators end at `end`.
spec fn has_groups(now: [u8], end: Int, whole: [u8], format: Format) -> Bool {
  start = end - whole.size - separator_count(whole.size, format)
  0 <= start
    and end <= now.size
    and every i in start..end { now[i] == grouped_byte(whole, end - i, format) }
}

proof fn fills_around(is_negative: Bool, unsigned: [u8], format: Format, before: [u8], now: [u8]) {
  spec whole = whole_size(unsigned)
  spec size = unsigned.size + separator_count(whole, format) + Int(format.percent)
  spec end = gap_start(is_negative, size, format) + whole + separator_count(whole, format)

  require whole >= 1, is_framed(is_negative, size, format, before, now)
  require has_groups(now, end, unsigned[..whole], format)
  require every i in end..end + unsigned.size - whole {
    now[i] == marked(unsigned[whole + i - end], format)
  }

  require not format.percent or now[end + unsigned.size - whole] == '%'

  spec body = punctuated(unsigned, format) + percent_sign(format)
  claim has_put(styled(is_negative, body, format), before, now)

  punctuation.punctuated_by_index(unsigned, format)
  fills_frame(is_negative, body, format, before, now)
}

proof fn is_unpadded(bits: u64, format: Format) {
  require meaning.is_finite(bits)
  claim bare_text(bits, Format { ..format, width: 0 }) == signed_text(bits, format)
}

// Rounding a value `shift` positions further right gives the digits of the number shown.
proof fn is_shifted(bits: u64, format: Format, shift: Int, last: Int) {
  spec (m, e, shown) = (mantissa(bits), exponent(bits), meaning.shown_mantissa(bits, format))

  require shift == shift_if(format.percent and m > 0)

  claim meaning.leading(shown, e) == meaning.leading(m, e) + shift
  claim meaning.rounded(shown, e, last) == meaning.rounded(m, e, last - shift)

  if shift > 0 { scaling.times_a_hundred(m, e, last - shift) }
}

// Each byte of an unsigned text, in terms of its layout.
proof fn is_laid_out(unsigned: [u8], number: Int, last: Int, format: Format, parts: layout.Layout) {
  spec units = parts.exponent - last
  spec suffix = meaning.suffix(format.notation, parts.exponent)
  spec end = parts.whole + Int(parts.fraction > 0) + parts.fraction

  require parts.whole >= 1, parts.fraction >= 0
  require unsigned == meaning.numeral(number, units, parts.whole, parts.fraction) + suffix

  claim has_whole_digits(unsigned, parts.whole) and unsigned.size == end + suffix.size
  claim every i in 0..parts.whole {
    unsigned[i] == meaning.digit(number, units + parts.whole - 1 - i)
  }

  claim parts.fraction == 0 or unsigned[parts.whole] == '.'
  claim every i in parts.whole + 1..end {
    unsigned[i] == meaning.digit(number, units + parts.whole - i)
  }

  claim every i in end..unsigned.size { unsigned[i] == suffix[i - end] and unsigned[i] != '.' }
}
