// Where a frame's bytes are, and how a frame and its gap make up the whole text.

part of frame

// The format whose frame `write_bare` writes.
pub spec fn with_minus(format: Format) -> Format { Format { ..format, sign: :minus } }

spec fn opening_size_of(is_negative: Bool, format: Format) -> Int {
  Int(is_negative or format.sign is :plus | :space)
}

spec fn unpadded_size(is_negative: Bool, gap: Int, format: Format) -> Int {
  opening_size_of(is_negative, format) + gap + Int(format.sign is :parentheses)
}

pub spec fn framed_size(is_negative: Bool, gap: Int, format: Format) -> Int {
  max(unpadded_size(is_negative, gap, format), format.width)
}

pub spec fn gap_start(is_negative: Bool, gap: Int, format: Format) -> Int {
  spare = max(format.width - unpadded_size(is_negative, gap, format), 0)
  opening_size_of(is_negative, format) + if format.padding is :spaces_after { 0 } else { spare }
}

// The byte at a position in the number that's outside the gap.
spec fn frame_byte(is_negative: Bool, gap: Int, format: Format, at: Int) -> u8 {
  start = gap_start(is_negative, gap, format)
  opening_at = if format.padding is :zeros { 0 } else { start - 1 }
  if opening_size_of(is_negative, format) == 1 and at == opening_at {
    if format.sign is :parentheses {
      '('
    } else if is_negative {
      '-'
    } else if format.sign is :plus {
      '+'
    } else {
      ' '
    }
  } else if format.sign is :parentheses and at == start + gap {
    if is_negative { ')' } else { ' ' }
  } else if format.padding is :zeros {
    '0'
  } else {
    ' '
  }
}

// The sign and the padding are around a gap, and what follows them hasn't changed.
pub spec fn is_framed(
  is_negative: Bool,
  gap: Int,
  format: Format,
  before: [u8],
  now: [u8],
) -> Bool {
  size = framed_size(is_negative, gap, format)
  start = gap_start(is_negative, gap, format)
  size <= now.size == before.size and every i in 0..now.size {
    start <= i < start + gap
      or now[i] == if i >= size { before[i] } else { frame_byte(is_negative, gap, format, i) }
  }
}

pub proof fn fills_frame(is_negative: Bool, body: [u8], format: Format, before: [u8], now: [u8]) {
  require is_framed(is_negative, body.size, format, before, now)
  require appears_at(now, body, gap_start(is_negative, body.size, format))
  claim has_put(styled(is_negative, body, format), before, now)
}

pub proof fn is_the_text(bits: u64, format: Format) {
  require meaning.is_finite(bits)

  spec is_negative = is_shown_negative(bits, format)
  spec body = punctuated_text(bits, format) + percent_sign(format)
  claim meaning.text(bits, format) == styled(is_negative, body, format)
  claim meaning.text(bits, format).size == framed_size(is_negative, body.size, format)
}
