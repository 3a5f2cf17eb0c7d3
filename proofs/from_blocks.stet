// Which of the value's digits is each byte of the number shown.

part of from_blocks

// Rounding a value `shift` positions further right gives the digits of the number shown.
proof fn is_shifted(bits: u64, format: Format, shift: Int, last: Int) {
  spec (m, e, shown) = (mantissa(bits), exponent(bits), meaning.shown_mantissa(bits, format))

  require shift == shift_if(format.percent and m > 0)

  claim meaning.leading(shown, e) == meaning.leading(m, e) + shift
  claim meaning.rounded(shown, e, last) == meaning.rounded(m, e, last - shift)

  if shift > 0 { scaling.times_a_hundred(m, e, last - shift) }
}

// Each byte of an unsigned text, in terms of its layout.
proof fn is_laid_out(unsigned: [u8], number: Int, last: Int, format: Format, parts: layout.Layout) {
  spec units = parts.exponent - last
  spec suffix = meaning.suffix(format.notation, parts.exponent)
  spec end = parts.whole + Int(parts.fraction > 0) + parts.fraction

  require parts.whole >= 1, parts.fraction >= 0
  require unsigned == meaning.numeral(number, units, parts.whole, parts.fraction) + suffix

  claim has_whole_digits(unsigned, parts.whole) and unsigned.size == end + suffix.size
  claim every i in 0..parts.whole {
    unsigned[i] == meaning.digit(number, units + parts.whole - 1 - i)
  }

  claim parts.fraction == 0 or unsigned[parts.whole] == '.'
  claim every i in parts.whole + 1..end {
    unsigned[i] == meaning.digit(number, units + parts.whole - i)
  }

  claim every i in end..unsigned.size { unsigned[i] == suffix[i - end] and unsigned[i] != '.' }
}
