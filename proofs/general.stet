// How the general way's pieces make up the whole text.

part of general

spec fn last_of(bits: u64, format: Format) -> Int {
  meaning.last_position(format, meaning.leading(mantissa(bits), exponent(bits)))
}

spec fn number_of(bits: u64, format: Format) -> Int {
  meaning.rounded(mantissa(bits), exponent(bits), last_of(bits, format))
}

spec fn is_rounded_from(bits: u64, format: Format, rounded: Rounded) -> Bool {
  (number, last) = (number_of(bits, format), last_of(bits, format))
  meaning.is_finite(bits)
    and not format.percent
    and rounded.is_sound()
    and rounded.leading == first_position(number, last)
    and every position: Int {
      rounded.digit_at(position) == meaning.digit(number, position - last)
    }
}

// The text that follows the sign is the digits and then the exponent.
spec fn is_laid_out_by(bits: u64, format: Format, parts: Layout) -> Bool {
  units = parts.exponent - last_of(bits, format)
  unsigned_text(bits, format)
    == meaning.numeral(number_of(bits, format), units, parts.whole, parts.fraction)
      + meaning.suffix(format.notation, parts.exponent)
}

// Without a carry, the layout is that of the value's own leading position. That's so even for a
// number that rounds to zero, which only plain notation can do.
proof fn keeps_its_layout(bits: u64, format: Format, parts: Layout) {
  spec (m, e) = (mantissa(bits), exponent(bits))
  spec leading = meaning.leading(m, e)
  spec last = last_of(bits, format)

  require not format.percent
  require parts.is_for(format, leading), 0 <= number_of(bits, format) < pow10(leading + 1 - last)

  claim is_laid_out_by(bits, format, parts)
  claim number_of(bits, format) < pow10(parts.whole + parts.exponent - last)
  claim parts.whole + parts.exponent - last >= 1

  pow10_grows(leading + 1 - last, parts.whole + parts.exponent - last)
  if m > 0 and leading >= last { writing.keeps_its_leading(m, e, last) }
}

proof fn has_its_size(bits: u64, format: Format, parts: Layout, leading: Int) {
  require meaning.is_finite(bits),
    parts.is_for(format, leading),
    is_laid_out_by(bits, format, parts)

  spec body = unsigned_text(bits, format)
  spec text = bare_text(bits, format)
  claim body.size == parts.whole + Int(parts.fraction > 0) + parts.fraction + parts.suffix
  claim text == meaning.padded(writing.minus_of(bits), body, format)
  claim text.size == max(Int(bits >= 1 << 63) + body.size, format.width)
}

proof fn is_all_written(bits: u64, format: Format, before: [u8], now: [u8]) {
  spec (is_negative, style) = (meaning.has_sign_bit(bits), frame.with_minus(format))
  spec unsigned = unsigned_text(bits, format)

  require frame.is_framed(is_negative, unsigned.size, style, before, now)
  require appears_at(now, unsigned, frame.gap_start(is_negative, unsigned.size, style))

  claim has_put(meaning.padded(writing.minus_of(bits), unsigned, format), before, now)

  // A bare frame is a styled one whose style is a minus.
  frame.fills_frame(is_negative, unsigned, style, before, now)
}
